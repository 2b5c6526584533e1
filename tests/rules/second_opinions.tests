// The one trial on another rig that a set is due when a single rig has given it up.

import release_planner { Outcome, Planner, Purpose }
import ./helpers {
  changes_of, finish, last_purpose, planner_for, planner_with, planner_with_chosen_fault, released,
  run, run_chosen, start, verdicts,
}

// The work has ended on r0, the only rig that has been asked so far.
fn planner_after_one_rig(bad: [Str], trouble: Outcome = :failed) -> Planner {
  var planner = planner_with([("a", 1, 0.1), ("b", 2, 0.1), ("c", 5, 0.1)])
  finish(edit planner, "r0", bad, trouble)
  planner
}

test "a good change isn't lost to a rig that passes only the baseline" {
  var planner = planner_for("a", 0.1)
  run(edit planner, "r1", "", :passed)
  finish(edit planner, "r0 r1", [], each(:failed, :rig_fault), bad_rig: "r0")
  expect released(planner) == "a"
}

test "a change that fails on both rigs is faulty, and both have tried it" {
  var planner = planner_for("a", 0.1)
  run(edit planner, "r1", "", :passed)
  finish(edit planner, "r0 r1", ["a"])
  expect verdicts(planner) == "a: faulty"
  expect planner.report().left_out[0].failed_in.any(id => planner.trial(id)?.rig == "r1")
}

test "a set that one rig gave up gets one trial on another, whatever comes of it" {
  set = each("a", "a c")
  var planner = planner_after_one_rig([set], each(:failed, :rig_fault))
  before = verdicts(planner)
  for rig in ["r1", "r2"] { run_chosen(edit planner, rig, "", :passed) }
  expect planner.next_trial("r0") is none

  retry = start(edit planner, "r1", set)
  expect last_purpose(planner) == :retry and verdicts(planner) == before
  expect planner.next_trial("r2") is none

  outcome = each(Outcome.all)
  planner.record(retry, outcome)
  finish(edit planner, "r0 r1 r2", [])
  expect released(planner) == if outcome == :passed { "a b c" } else { "b c" }
}

test "that trial waits for a rig whose last trial passed, and that has no other work" {
  var planner = planner_after_one_rig(["a"])
  expect planner.next_trial("r1") is none
  run_chosen(edit planner, "r1", "", each(:failed, :rig_fault))
  expect planner.next_trial("r1") is none

  run_chosen(edit planner, "r1", "", :passed)
  planner.propose(changes_of("d"), [])
  run(edit planner, "r1", "b c d", :passed)
  chosen = planner.choose("r0", ["a"])
  expect planner.next_trial("r1") is none
  planner.record(chosen.id, :failed)
  run(edit planner, "r1", "a", :passed)
}

test "the most important change gets its other rig first, and one that's withdrawn gets none" {
  var planner = planner_after_one_rig(["a", "b", "c"])
  planner.withdraw("c")
  for rig in ["r1", "r2", "r3"] { run_chosen(edit planner, rig, "", :passed) }
  _ = start(edit planner, "r1", "b")
  _ = start(edit planner, "r2", "a")
  expect planner.next_trial("r3") is none
}

test "a fault that was shown by chosen trials on one rig is tried on another too" {
  var planner = planner_with_chosen_fault(2)
  run(edit planner, "r2", "a c", :passed)
  run(edit planner, "r2", "b", :passed)
  run(edit planner, "r2", "a b c", :passed)
}

test "a swap that one rig gave up is tried on another" {
  var planner = planner_with([("a", 1, 0.001), ("b", 9, 0.01), ("c", 5, 0.6)])
  run(edit planner, "r0", "", :passed)
  run(edit planner, "r0", "a b", :passed)
  finish(edit planner, "r0", ["a c"], need: ("b", "a"))
  expect released(planner) == "a b"

  for (set, outcome) in [("a c", Outcome.failed), ("b c", :passed)] {
    run_chosen(edit planner, "r1", "", :passed)
    run(edit planner, "r1", set, outcome)
  }

  expect released(planner) == "b c"
}

test "that trial is still given after winding down, once the new batches are done" {
  var planner = planner_for("a b", 0.1)
  finish(edit planner, "r0", ["b"])
  expect verdicts(planner) == "b: faulty"
  planner.wind_down()
  run_chosen(edit planner, "r1", "", :passed)
  planner.propose(changes_of("c"), [])

  for (changes, purpose) in [("a c", Purpose.batch), ("b", :retry), ("a b c", :batch)] {
    run(edit planner, "r1", changes, :passed)
    expect last_purpose(planner) == purpose
  }

  expect planner.next_trial("r1") is none
}

test "a rig that has failed one such trial gets no check, and no other until it passes" {
  var planner = planner_for("a b", 0.1)
  finish(edit planner, "r0", [], bad_rig: "r0")
  expect verdicts(planner) == "a: faulty, b: faulty"
  run_chosen(edit planner, "r1", "", :passed)
  run(edit planner, "r1", "a", :failed)
  expect last_purpose(planner) == :retry
  expect planner.next_trial("r0") is none and planner.next_trial("r1") is none
  expect verdicts(planner) == "a: faulty, b: faulty"

  run_chosen(edit planner, "r1", "", :passed)
  run(edit planner, "r1", "b", :passed)
  expect last_purpose(planner) == :retry
  expect planner.next_trial("r0") is none and planner.next_trial("r1") is none
  expect released(planner) == "b" and verdicts(planner) == "a: faulty"
}

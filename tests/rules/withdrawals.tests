// Withdrawn changes, stale trials, and the remainder that's tried next.

import release_planner { Planner, Release }
import ./helpers {
  changes_of, finish, last_purpose, planner_for, planner_with, released, run, run_chosen, start,
  verdicts,
}

// Trial 1 has a and b, and trial 2 has c and d. Both pass, and trial 2 is recorded first.
fn planner_with_two_passes(ids: Str) -> Planner {
  var planner = planner_for(ids, 0.25)
  run(edit planner, "r1", "", :passed)
  (first, second) = (start(edit planner, "r1", "a b"), start(edit planner, "r2", "c d"))
  for id in [second, first] { planner.record(id, :passed) }
  planner
}

test "a withdrawn change takes its group out, which keeps its evidence" {
  var planner = planner_for("a b c d", 0.1, [["b", "c", "d"]])
  finish(edit planner, "r1", [])
  planner.withdraw("d")
  expect planner.release() == Release { changes: [], priority: 0, trial: 0 }
  expect verdicts(planner) == "a: passed elsewhere, b c d: withdrawn d"
  expect planner.report().left_out[1].passed_in == [1]

  before = copy planner
  planner.withdraw("d")
  expect planner.withdraw("z") fails :never_proposed("z")
  expect planner == before

  planner.withdraw("b")
  finish(edit planner, "r1", [])
  expect released(planner) == "a" and verdicts(planner) == "b c d: withdrawn b d"
}

test "a withdrawal can leave no release" {
  var planner = planner_for("a", 0.1)
  baseline = start(edit planner, "r1", "")
  run(edit planner, "r2", "a", :passed)
  planner.withdraw("a")
  expect planner.release() is none
  planner.record(baseline, :passed)
  expect released(planner) == ""
}

test "a stale trial is recorded and vouches for its rig, but is never released" {
  var planner = planner_for("a b", 0.4)
  run(edit planner, "r1", "", :passed)
  run(edit planner, "r1", "a", :failed)
  run(edit planner, "r2", "b", :rig_fault)
  run(edit planner, "r2", "", :passed)
  run(edit planner, "r2", "a", :failed)
  stale = planner.choose("r2", ["b"]).id
  planner.withdraw("b")
  planner.record(stale, :passed)
  run(edit planner, "r1", "", :passed)
  expect released(planner) == "" and verdicts(planner) == "a: faulty, b: withdrawn b"
  expect planner.report().left_out[1].passed_in == [stale]
}

test "a change that a withdrawn one kept out returns, and no report names their clash" {
  var planner = planner_with([("a", 5, 0.1), ("b", 2, 0.1), ("c", 1, 0.1)])
  finish(edit planner, "r1", ["a c"])
  expect released(planner) == "a b" and verdicts(planner) == "c: clash with a"
  planner.withdraw("a")
  expect planner.release() == Release { changes: ["c"], priority: 1, trial: 4 }
  expect verdicts(planner) == "a: withdrawn a, b: passed elsewhere"
  run(edit planner, "r1", "b", :passed)
  expect verdicts(planner) == "a: withdrawn a, c: passed elsewhere"
  finish(edit planner, "r1", ["a c"])
  expect released(planner) == "b c" and verdicts(planner) == "a: withdrawn a"
}

test "a failed batch is followed up until it needs a withdrawn change" {
  var planner = planner_for("a b c d e f g h", 0.05)
  run(edit planner, "r1", "", :passed)
  run(edit planner, "r1", "a b c d e f g h", :failed)
  planner.withdraw("f")
  run(edit planner, "r1", "a b c d", :passed)
  run(edit planner, "r1", "a b c d e g h", :passed)
  expect planner.next_trial("r1") is none
}

test "what's left of the release is tried next, with nothing added, even after winding down" {
  var planner = planner_for("a b c d", 0.1)
  finish(edit planner, "r1", [])
  planner.wind_down()
  planner.withdraw("b")
  planner.withdraw("d")
  planner.propose(changes_of("e"), [])
  expect planner.release() == Release { changes: [], priority: 0, trial: 0 }
  expect verdicts(planner)
    == "a: passed elsewhere, b: withdrawn b, c: passed elsewhere, d: withdrawn d, e: untested"
  left_out = planner.report().left_out
  expect left_out[1].passed_in == [1] and left_out[3].passed_in == [1]

  run(edit planner, "r1", "a c", :passed)
  expect planner.release() == Release { changes: ["a", "c"], priority: 2, trial: 2 }
  finish(edit planner, "r1", [])
  expect released(planner) == "a c e"
}

test "of equal remainders only the earliest trial's is tried, and a rig fault gets it retried" {
  var planner = planner_with_two_passes("a b c d e")
  for id in ["d", "b"] { planner.withdraw(id) }
  remainder = start(edit planner, "r1", "a")
  expect last_purpose(planner) == :batch
  _ = start(edit planner, "r2", "a c e")
  planner.record(remainder, :rig_fault)
  run_chosen(edit planner, "r3", "", :passed)
  run(edit planner, "r3", "a", :passed)
}

test "a remainder that's worth no more than the release gets no trial of its own" {
  var planner = planner_with_two_passes("a b c d")
  planner.withdraw("d")
  run(edit planner, "r1", "a b c", :passed)
}

test "a remainder goes before a failed batch" {
  var planner = planner_for("a b c d", 0.25)
  run(edit planner, "r1", "", :passed)
  (first, second) = (start(edit planner, "r1", "a b"), start(edit planner, "r2", "c d"))
  planner.record(first, :passed)
  planner.record(second, :failed)
  planner.withdraw("a")
  _ = start(edit planner, "r2", "b")
  _ = start(edit planner, "r1", "c")
}

test "a rig's check goes before a remainder" {
  var planner = planner_for("a b c d e f g", 0.25)
  run(edit planner, "r1", "", :passed)
  run(edit planner, "r1", "a b", :passed)
  for changes in ["a b c d", "a b e f", "a b g", ""] {
    run(edit planner, "r1", changes, :rig_fault)
  }

  planner.withdraw("a")
  run(edit planner, "r1", "", :passed)
  run(edit planner, "r1", "b", :passed)
}

test "a remainder counts as handed out if it was chosen, even if that result was lost" {
  var planner = planner_for("a b c", 0.1)
  finish(edit planner, "r1", [])
  expect planner.release() == Release { changes: ["a", "b", "c"], priority: 3, trial: 1 }
  run_chosen(edit planner, "r1", "a c", :rig_fault)
  planner.propose(changes_of("x"), [])
  planner.withdraw("b")
  expect released(planner) == ""
  _ = start(edit planner, "r1", "a c x")
  expect last_purpose(planner) == :batch
}

// When a rig is checked, and what it gets while it's out of order.

import release_planner { Outcome }
import ./helpers {
  changes_of, finish, ids_of, last_purpose, planner_for, released, run, run_chosen, start, verdicts,
}

test "a rig is checked straight after it fails a set that has had a wreck" {
  var planner = planner_for("a b c d e", 0.4)
  run(edit planner, "r1", "", :passed)
  for changes in ["a", "b", "c", "d", ""] { run(edit planner, "r1", changes, :failed) }
  run(edit planner, "r1", "", :passed)
  run(edit planner, "r1", "a", :failed)
  run(edit planner, "r1", "", :passed)
  expect last_purpose(planner) == :rig_check
}

test "a rig that keeps having rig faults gets only checks until it passes one" {
  var planner = planner_for("a b c d e", 0.4)
  run(edit planner, "r1", "", :passed)
  for id in "a b c d".words() { run(edit planner, "r1", id, :rig_fault) }
  for outcome in [Outcome.rig_fault, :failed, :passed] {
    run(edit planner, "r1", "", outcome)
    expect last_purpose(planner) == :rig_check
  }

  run(edit planner, "r1", "a", :passed)
}

test "a rig that breaks down is reported, and gets nothing blamed" {
  var planner = planner_for("a b c", 0.1)
  run(edit planner, "r1", "", :passed)
  for _ in 0..20 {
    trial = planner.next_trial("r1") else panic("there's work left")
    planner.record(trial.id, :failed)
  }

  expect planner.report().rigs_out_of_order == ["r1"]
  expect verdicts(planner) == "a: unresolved, b: unresolved, c: unresolved"

  finish(edit planner, "r2", [])
  expect released(planner) == "a b c"
}

test "rigs are checked on the baseline, and not on a held set that may have passed by luck" {
  var planner = planner_for("a b", 0.4)
  run(edit planner, "r1", "", :failed)
  run(edit planner, "r1", "a", :passed)
  run(edit planner, "r1", "", :failed)
  run(edit planner, "r1", "a b", :rig_fault)
  run(edit planner, "r1", "", :passed)
  expect last_purpose(planner) == :rig_check
}

test "a broken rig's checks don't keep the baseline from a working rig" {
  var planner = planner_for("", 0.1)
  run(edit planner, "r1", "", :failed)
  _ = start(edit planner, "r1", "")
  run(edit planner, "r2", "", :passed)
  expect released(planner) == ""
}

test "a rig that's out of order when the work ends gets no check until the work resumes" {
  var planner = planner_for("a", 0.1)
  run(edit planner, "r0", "", :passed)
  for _ in 0..4 { run_chosen(edit planner, "r1", "", :failed) }
  run(edit planner, "r1", "", :failed)
  expect last_purpose(planner) == :rig_check
  run(edit planner, "r0", "a", :passed)
  expect planner.next_trial("r1") is none and planner.report().rigs_out_of_order == ["r1"]
  expect planner.choose("r1", ids_of(each("", "a"))) fails :rig_out_of_order("r1")

  planner.propose(changes_of("b"), [])
  run(edit planner, "r1", "", :passed)
  expect last_purpose(planner) == :rig_check
  _ = start(edit planner, "r1", "a b")
}

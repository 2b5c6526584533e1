// When a failure or a rig fault is repeated, and when its set is given up.

import release_planner { Change, Outcome }
import ./helpers { finish, last_purpose, planner_for, released, run, run_chosen, start, verdicts }

test "a rig fault is retried on another rig, once a trial has passed since" {
  var planner = planner_for("a b", 0.1)
  run(edit planner, "r1", "", :passed)
  run(edit planner, "r1", "a b", :rig_fault)
  run(edit planner, "r2", "", :passed)
  expect last_purpose(planner) == :rig_check
  run(edit planner, "r2", "a b", :passed)
  expect last_purpose(planner) == :retry and released(planner) == "a b"
}

test "a lone rig is checked before it retries" {
  var planner = planner_for("a", 0.1)
  run(edit planner, "r1", "", :passed)
  run(edit planner, "r1", "a", each(:failed, :rig_fault))
  run(edit planner, "r1", "", :passed)
  expect last_purpose(planner) == :rig_check
  run(edit planner, "r1", "a", :passed)
  expect released(planner) == "a" and planner.next_trial("r1") is none
}

test "a failure or a rig fault is repeated only after a pass, and on a rig that has no setback" {
  var planner = planner_for("a b", 0.4)
  run(edit planner, "r1", "", :passed)
  (a, b) = (start(edit planner, "r1", "a"), start(edit planner, "r2", "b"))
  for id in [a, b] { planner.record(id, each(:failed, :rig_fault)) }
  run(edit planner, "r3", "", :passed)
  _ = start(edit planner, "r2", "")
  _ = start(edit planner, "r3", "a")
}

test "a baseline that fails is retried" {
  var planner = planner_for("", 0.1)
  run(edit planner, "r1", "", :failed)
  expect planner.release() is none
  run(edit planner, "r2", "", :passed)
  expect released(planner) == "" and planner.next_trial("r1") is none
}

test "a baseline that always fails gets no change blamed" {
  var planner = planner_for("a b", 0.4)
  for _ in 0..10 {
    for rig in ["r1", "r2"] {
      if planner.next_trial(rig) is some(trial) { planner.record(trial.id, :failed) }
    }
  }

  expect planner.release() is none and verdicts(planner) == "a: unresolved, b: unresolved"
}

test "a change that crashes every rig is left out, and isn't called faulty" {
  var planner = planner_for("a b c d", 0.1)
  finish(edit planner, List.filled_by(each(1..=6), at => "r{at}").join(" "), ["b"], :rig_fault)
  expect released(planner) == "a c d" and verdicts(planner) == "b: untested"
  expect planner.report().left_out[0].rig_faults_in.size >= 4
}

test "a change that puts its rig out of order doesn't hold up the others" {
  var planner = planner_for("a b c d", 0.1), down_for = 0
  wreck = each(Outcome.rig_fault, Outcome.failed)
  for _ in 0..200 {
    trial = planner.next_trial("r1") else break
    if down_for > 0 {
      down_for -= 1
      planner.record(trial.id, :rig_fault)
    } else if trial.changes.has("b") {
      down_for = 5
      planner.record(trial.id, wreck)
    } else {
      planner.record(trial.id, :passed)
    }
  }

  expect released(planner) == "a c d"
  expect verdicts(planner) == if wreck == :failed { "b: unresolved" } else { "b: untested" }
  expect planner.next_trial("r1") is none
}

test "an outage that's recorded as rig faults drops no change, however many rigs it hits" {
  rigs = List.filled_by(each(1..=16), at => "r{at}")
  var planner = planner_for("a b", 0.1)
  finish(edit planner, "r0", [])
  for rig in rigs { run_chosen(edit planner, rig, "a b", :passed) }
  planner.propose([Change { id: "f", priority: 50, risk: 0.1 }], [])
  for rig in rigs {
    if planner.next_trial(rig) is some(trial) { planner.record(trial.id, :rig_fault) }
  }

  finish(edit planner, rigs.join(" "), [])
  expect released(planner) == "a b f"
}

// Changes that are replaced by a fix.

import release_planner { Change, LeftOut, Outcome, Planner, TrialId }
import ./helpers { changes_of, finish, planner_for, released, revision, run, start, verdicts }

fn evidence(item: LeftOut) -> List<TrialId> { item.passed_in + item.failed_in + item.rig_faults_in }

test "a faulty change is replaced, and its group starts afresh" {
  var planner = planner_for("a b c", 0.1, [["b", "c"]])
  finish(edit planner, "r1", ["b"])
  expect released(planner) == "a" and verdicts(planner) == "b c: faulty"
  failures = planner.report().left_out[0].failed_in

  planner.replace("b", revision("b2"))
  expect verdicts(planner) == "b: replaced by b2, c b2: untested"
  left_out = planner.report().left_out
  expect failures.size == 3 and left_out[0].failed_in == failures
  expect evidence(left_out[1]).is_empty()
  expect planner.trial(failures[0])?.changes == ["a", "b", "c"]

  if each(true, false) {
    run(edit planner, "r1", "a c b2", :passed)
    expect released(planner) == "a c b2"
  } else {
    finish(edit planner, "r1", ["b2"])
    expect verdicts(planner) == "b: replaced by b2, c b2: faulty"
    for id in evidence(planner.report().left_out[1]) {
      expect planner.trial(id) is some(trial) and trial.changes.has("b2")
    }
  }
}

test "a change is replaced while its trial runs" {
  var planner = planner_for("a b", 0.1)
  run(edit planner, "r1", "", :passed)
  running = start(edit planner, "r1", "a b")
  planner.replace("b", revision("b2"))
  outcome = each(Outcome.passed, Outcome.failed)
  planner.record(running, outcome)
  expect planner.release()?.trial == 0
  if outcome == :passed { run(edit planner, "r1", "a", :passed) }
  finish(edit planner, "r1", [])
  expect released(planner) == "a b2"
}

test "a released change has to be withdrawn before it's replaced, and refusals change nothing" {
  var planner = planner_for("a b", 0.1)
  finish(edit planner, "r1", [])
  unchanged = copy planner
  expect planner.replace("a", revision("a2")) fails :in_release("a")
  expect planner == unchanged
  for _ in 0..2 { planner.withdraw("a") }
  planner.replace("a", revision("a2"))

  before = copy planner
  expect planner.propose(changes_of("a"), []) fails :duplicate_change("a")
  expect planner.replace("a", revision("a3")) fails :already_replaced("a")
  expect planner.replace("a2", revision("a")) fails :duplicate_change("a")
  expect planner.replace("a2", revision("a2")) fails :duplicate_change("a2")
  expect planner.replace("z", revision("z2")) fails :never_proposed("z")
  expect planner.withdraw("a") fails :already_replaced("a")
  expect planner.withdraw("z") fails :never_proposed("z")
  expect planner.propose(changes_of("x y"), [["x", "b"]]) fails :earlier_change("b")
  expect planner == before

  finish(edit planner, "r1", [])
  expect released(planner) == "b a2"
}

test "a group returns once no withdrawn member is left in it" {
  var planner = planner_for("a b", 0.1, [["a", "b"]])
  finish(edit planner, "r1", [])
  planner.withdraw("a")
  planner.replace("b", revision("b2"))
  expect verdicts(planner) == "a b2: withdrawn a, b: replaced by b2"
  expect evidence(planner.report().left_out[0]).is_empty()
  expect planner.next_trial("r1") is none

  planner.replace("a", revision("a2"))
  finish(edit planner, "r1", [])
  expect released(planner) == "b2 a2"
  expect verdicts(planner) == "a: replaced by a2, b: replaced by b2"
  expect planner.report().left_out.all(item => item.passed_in == [1] and evidence(item) == [1])
}

test "a revision can be faulty with a change that passed with its predecessor" {
  var planner = planner_for("a b", 0.1, [["a", "b"]])
  finish(edit planner, "r1", [])
  planner.withdraw("b")
  planner.replace("b", revision("b2"))
  finish(edit planner, "r1", ["b2"])
  expect verdicts(planner) == "a b2: faulty, b: replaced by b2"

  planner.replace("b2", revision("b3"))
  finish(edit planner, "r1", ["b2"])
  expect released(planner) == "a b3"
  expect verdicts(planner) == "b: replaced by b2, b2: replaced by b3"
}

test "a group that starts afresh goes behind its equals in the queue, but not in the report" {
  changes = [
    Change { id: "a", priority: 1, risk: 0.4 },
    Change { id: "b", priority: 2, risk: 0.4 },
    Change { id: "c", priority: 1, risk: 0.0 },
  ]

  var planner = Planner.new(changes, [["a", "c"]])
  run(edit planner, "r1", "", :passed)
  if each(true, false) {
    _ = start(edit planner, "r1", "a c")
  } else {
    planner.replace("c", Change { id: "c2", priority: 1, risk: 0.0 })
    _ = start(edit planner, "r1", "b")
    expect verdicts(planner) == "a c2: untested, b: untested, c: replaced by c2"
  }
}

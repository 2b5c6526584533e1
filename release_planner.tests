import ./tests/rules/helpers {
  changes_of, finish, ids_of, last_purpose, planner_for, planner_with, released, revision, run,
  run_chosen, start, verdicts,
}

test "work that has ended resumes for changes that are proposed late" {
  var planner = planner_for("a b", 0.1)
  finish(edit planner, "r1", [])
  planner.propose(changes_of("c d"), [["c", "d"]])
  expect planner.release() == Release { changes: ["a", "b"], priority: 2, trial: 1 }
  expect verdicts(planner) == "c d: untested"
  run(edit planner, "r1", "a b c d", :passed)
  expect planner.release() == Release { changes: ["a", "b", "c", "d"], priority: 4, trial: 2 }
}

test "failures from before and after a proposal confirm each other" {
  var planner = planner_for("a", 0.1)
  run(edit planner, "r1", "", :passed)
  first = start(edit planner, "r1", "a")
  planner.propose(changes_of("b"), [])
  planner.record(first, :failed)
  run(edit planner, "r1", "b", :passed)
  run(edit planner, "r1", "a", :failed)
  run(edit planner, "r1", "", :passed)
  expect verdicts(planner) == "a: faulty" and planner.next_trial("r1") is none
}

test "proposing before the first trial is the same as giving the changes at the start" {
  var at_once = planner_for("a b c d e f g", 0.1, [["a", "c"], ["g", "e"]])
  var in_parts = planner_for("", 0.1)
  in_parts.propose(changes_of("a b c"), [["a", "c"]])
  in_parts.propose([], [])
  in_parts.propose(changes_of("d e f g"), [["g", "e"]])
  expect in_parts == at_once

  rigs = each("r1", "r1 r2 r3")
  finish(edit at_once, rigs, ["b", "d g"])
  finish(edit in_parts, rigs, ["b", "d g"])
  expect in_parts.report() == at_once.report()
}

test "a proposal is refused whole if it reuses an id, or ties anything but its own changes" {
  var planner = planner_for("a b", 0.1)
  finish(edit planner, "r1", [])
  before = copy planner
  expect planner.propose(changes_of("x a"), []) fails :duplicate_change("a")
  expect planner.propose(changes_of("x y x"), []) fails :duplicate_change("x")
  expect planner.propose(changes_of("x y"), [["x", "b"]]) fails :earlier_change("b")
  expect planner.propose(changes_of("x y"), [["x", "y"], ["z"]]) fails :unknown_change("z")
  expect planner == before
}

test "a withdrawn change takes its group out, which keeps its evidence" {
  var planner = planner_for("a b c d", 0.1, [["b", "c", "d"]])
  finish(edit planner, "r1", [])
  planner.withdraw("d")
  expect planner.release() == Release { changes: [], priority: 0, trial: 0 }
  expect verdicts(planner) == "a: passed elsewhere, b c d: withdrawn d"
  expect planner.report().left_out[1].passed_in == [1]

  before = copy planner
  planner.withdraw("d")
  expect planner.withdraw("z") fails :never_proposed("z")
  expect planner == before

  planner.withdraw("b")
  finish(edit planner, "r1", [])
  expect released(planner) == "a" and verdicts(planner) == "b c d: withdrawn b d"
}

test "a withdrawal can leave no release" {
  var planner = planner_for("a", 0.1)
  baseline = start(edit planner, "r1", "")
  run(edit planner, "r2", "a", :passed)
  planner.withdraw("a")
  expect planner.release() is none
  planner.record(baseline, :passed)
  expect released(planner) == ""
}

test "a stale trial is recorded and vouches for its rig, but is never released" {
  var planner = planner_for("a b", 0.4)
  run(edit planner, "r1", "", :passed)
  run(edit planner, "r1", "a", :failed)
  run(edit planner, "r2", "b", :rig_fault)
  run(edit planner, "r2", "", :passed)
  run(edit planner, "r2", "a", :failed)
  stale = planner.choose("r2", ["b"]).id
  planner.withdraw("b")
  planner.record(stale, :passed)
  run(edit planner, "r1", "", :passed)
  expect released(planner) == "" and verdicts(planner) == "a: faulty, b: withdrawn b"
  expect planner.report().left_out[1].passed_in == [stale]
}

test "a change that a withdrawn one kept out returns, and no report names their clash" {
  var planner = planner_with([("a", 5, 0.1), ("b", 2, 0.1), ("c", 1, 0.1)])
  finish(edit planner, "r1", ["a c"])
  expect released(planner) == "a b" and verdicts(planner) == "c: clash with a"
  planner.withdraw("a")
  expect planner.release() == Release { changes: ["c"], priority: 1, trial: 4 }
  expect verdicts(planner) == "a: withdrawn a, b: passed elsewhere"
  run(edit planner, "r1", "b", :passed)
  expect verdicts(planner) == "a: withdrawn a, c: passed elsewhere"
  finish(edit planner, "r1", ["a c"])
  expect released(planner) == "b c" and verdicts(planner) == "a: withdrawn a"
}

test "a failed batch is followed up until it needs a withdrawn change" {
  var planner = planner_for("a b c d e f g h", 0.05)
  run(edit planner, "r1", "", :passed)
  run(edit planner, "r1", "a b c d e f g h", :failed)
  planner.withdraw("f")
  run(edit planner, "r1", "a b c d", :passed)
  run(edit planner, "r1", "a b c d e g h", :passed)
  expect planner.next_trial("r1") is none
}

test "what's left of the release is tried next, with nothing added, even after winding down" {
  var planner = planner_for("a b c d", 0.1)
  finish(edit planner, "r1", [])
  planner.wind_down()
  planner.withdraw("b")
  planner.withdraw("d")
  planner.propose(changes_of("e"), [])
  expect planner.release() == Release { changes: [], priority: 0, trial: 0 }
  expect verdicts(planner)
    == "a: passed elsewhere, b: withdrawn b, c: passed elsewhere, d: withdrawn d, e: untested"
  left_out = planner.report().left_out
  expect left_out[1].passed_in == [1] and left_out[3].passed_in == [1]

  run(edit planner, "r1", "a c", :passed)
  expect planner.release() == Release { changes: ["a", "c"], priority: 2, trial: 2 }
  finish(edit planner, "r1", [])
  expect released(planner) == "a c e"
}

// Trial 1 has a and b, and trial 2 has c and d. Both pass, and trial 2 is recorded first.
fn planner_with_two_passes(ids: Str) -> Planner {
  var planner = planner_for(ids, 0.25)
  run(edit planner, "r1", "", :passed)
  (first, second) = (start(edit planner, "r1", "a b"), start(edit planner, "r2", "c d"))
  for id in [second, first] { planner.record(id, :passed) }
  planner
}

test "of equal remainders only the earliest trial's is tried, and a rig fault gets it retried" {
  var planner = planner_with_two_passes("a b c d e")
  for id in ["d", "b"] { planner.withdraw(id) }
  remainder = start(edit planner, "r1", "a")
  expect last_purpose(planner) == :batch
  _ = start(edit planner, "r2", "a c e")
  planner.record(remainder, :rig_fault)
  run_chosen(edit planner, "r3", "", :passed)
  run(edit planner, "r3", "a", :passed)
}

test "a remainder that's worth no more than the release gets no trial of its own" {
  var planner = planner_with_two_passes("a b c d")
  planner.withdraw("d")
  run(edit planner, "r1", "a b c", :passed)
}

test "a remainder goes before a failed batch" {
  var planner = planner_for("a b c d", 0.25)
  run(edit planner, "r1", "", :passed)
  (first, second) = (start(edit planner, "r1", "a b"), start(edit planner, "r2", "c d"))
  planner.record(first, :passed)
  planner.record(second, :failed)
  planner.withdraw("a")
  _ = start(edit planner, "r2", "b")
  _ = start(edit planner, "r1", "c")
}

test "a rig's check goes before a remainder" {
  var planner = planner_for("a b c d e f g", 0.25)
  run(edit planner, "r1", "", :passed)
  run(edit planner, "r1", "a b", :passed)
  for changes in ["a b c d", "a b e f", "a b g", ""] {
    run(edit planner, "r1", changes, :rig_fault)
  }

  planner.withdraw("a")
  run(edit planner, "r1", "", :passed)
  run(edit planner, "r1", "b", :passed)
}

fn evidence(item: LeftOut) -> List<TrialId> { item.passed_in + item.failed_in + item.rig_faults_in }

test "a faulty change is replaced, and its group starts afresh" {
  var planner = planner_for("a b c", 0.1, [["b", "c"]])
  finish(edit planner, "r1", ["b"])
  expect released(planner) == "a" and verdicts(planner) == "b c: faulty"
  failures = planner.report().left_out[0].failed_in

  planner.replace("b", revision("b2"))
  expect verdicts(planner) == "b: replaced by b2, c b2: untested"
  left_out = planner.report().left_out
  expect failures.size == 3 and left_out[0].failed_in == failures
  expect evidence(left_out[1]).is_empty()
  expect planner.trial(failures[0])?.changes == ["a", "b", "c"]

  if each(true, false) {
    run(edit planner, "r1", "a c b2", :passed)
    expect released(planner) == "a c b2"
  } else {
    finish(edit planner, "r1", ["b2"])
    expect verdicts(planner) == "b: replaced by b2, c b2: faulty"
    for id in evidence(planner.report().left_out[1]) {
      expect planner.trial(id) is some(trial) and trial.changes.has("b2")
    }
  }
}

test "a change is replaced while its trial runs" {
  var planner = planner_for("a b", 0.1)
  run(edit planner, "r1", "", :passed)
  running = start(edit planner, "r1", "a b")
  planner.replace("b", revision("b2"))
  outcome = each(Outcome.passed, Outcome.failed)
  planner.record(running, outcome)
  expect planner.release()?.trial == 0
  if outcome == :passed { run(edit planner, "r1", "a", :passed) }
  finish(edit planner, "r1", [])
  expect released(planner) == "a b2"
}

test "a released change has to be withdrawn before it's replaced, and refusals change nothing" {
  var planner = planner_for("a b", 0.1)
  finish(edit planner, "r1", [])
  unchanged = copy planner
  expect planner.replace("a", revision("a2")) fails :in_release("a")
  expect planner == unchanged
  for _ in 0..2 { planner.withdraw("a") }
  planner.replace("a", revision("a2"))

  before = copy planner
  expect planner.propose(changes_of("a"), []) fails :duplicate_change("a")
  expect planner.replace("a", revision("a3")) fails :already_replaced("a")
  expect planner.replace("a2", revision("a")) fails :duplicate_change("a")
  expect planner.replace("a2", revision("a2")) fails :duplicate_change("a2")
  expect planner.replace("z", revision("z2")) fails :never_proposed("z")
  expect planner.withdraw("a") fails :already_replaced("a")
  expect planner.withdraw("z") fails :never_proposed("z")
  expect planner.propose(changes_of("x y"), [["x", "b"]]) fails :earlier_change("b")
  expect planner == before

  finish(edit planner, "r1", [])
  expect released(planner) == "b a2"
}

test "a group returns once no withdrawn member is left in it" {
  var planner = planner_for("a b", 0.1, [["a", "b"]])
  finish(edit planner, "r1", [])
  planner.withdraw("a")
  planner.replace("b", revision("b2"))
  expect verdicts(planner) == "a b2: withdrawn a, b: replaced by b2"
  expect evidence(planner.report().left_out[0]).is_empty()
  expect planner.next_trial("r1") is none

  planner.replace("a", revision("a2"))
  finish(edit planner, "r1", [])
  expect released(planner) == "b2 a2"
  expect verdicts(planner) == "a: replaced by a2, b: replaced by b2"
  expect planner.report().left_out.all(item => item.passed_in == [1] and evidence(item) == [1])
}

test "a revision can be faulty with a change that passed with its predecessor" {
  var planner = planner_for("a b", 0.1, [["a", "b"]])
  finish(edit planner, "r1", [])
  planner.withdraw("b")
  planner.replace("b", revision("b2"))
  finish(edit planner, "r1", ["b2"])
  expect verdicts(planner) == "a b2: faulty, b: replaced by b2"

  planner.replace("b2", revision("b3"))
  finish(edit planner, "r1", ["b2"])
  expect released(planner) == "a b3"
  expect verdicts(planner) == "b: replaced by b2, b2: replaced by b3"
}

test "the first trial can be chosen, and lists its changes in the order that they were proposed" {
  var planner = planner_for("a b c", 0.1)
  trial = planner.choose("r1", ["c", "a"])
  expect trial == Trial { id: 0, rig: "r1", purpose: :chosen, changes: ["a", "c"], outcome: none }
  planner.record(0, :passed)
  expect planner.release() == Release { changes: ["a", "c"], priority: 2, trial: 0 }
  expect verdicts(planner) == "b: untested"
  finish(edit planner, "r1", [])
  expect released(planner) == "a b c"
}

test "the release is tried without a change, and takes over as soon as that's withdrawn" {
  var planner = planner_for("a b c", 0.1)
  finish(edit planner, "r1", [])
  run_chosen(edit planner, "r1", "a c", :passed)
  expect planner.release()?.trial == 1
  planner.withdraw("b")
  expect planner.release() == Release { changes: ["a", "c"], priority: 2, trial: 2 }
  expect planner.next_trial("r1") is none
}

test "a chosen failure isn't followed up, but it's evidence" {
  var planner = planner_for("a b", 0.1)
  run(edit planner, "r1", "", :passed)
  run_chosen(edit planner, "r1", "b", :failed)
  expect verdicts(planner) == "a: untested, b: unresolved"
  expect planner.report().left_out[1].failed_in == [1]
  run(edit planner, "r1", "a b", :failed)
  expect last_purpose(planner) == :batch

  finish(edit planner, "r1", ["b"])
  expect released(planner) == "a"
  expect planner.report().left_out[0].verdict is :faulty(fault) and fault.failures.first == 1
}

test "a choice is refused for its ids or its rig, and that changes nothing" {
  var planner = planner_for("a b c", 0.1)
  finish(edit planner, "r1", [])
  for id in ["b", "c"] { planner.withdraw(id) }
  planner.replace("c", revision("c2"))
  for _ in 0..4 { run_chosen(edit planner, "broken", "", :failed) }
  run(edit planner, "broken", "", :failed)
  expect planner.report().rigs_out_of_order == ["broken"]
  running = start(edit planner, "busy", "a")

  before = copy planner
  expect planner.choose("r1", ["z"]) fails :never_proposed("z")
  expect planner.choose("r1", ["a", "a"]) fails :given_twice("a")
  expect planner.choose("r1", ["a", "b"]) fails :withdrawn("b")
  expect planner.choose("r1", ["c"]) fails :replaced("c")
  expect running == 7 and planner.choose("busy", ["a"]) fails :rig_busy(7)
  expect planner.choose("broken", ids_of(each("a", ""))) fails :rig_out_of_order("broken")
  expect planner == before
}

test "inseparable changes are chosen together or not at all" {
  var planner = planner_for("a b c d", 0.1, [["a", "b"], ["b", "c"]])
  expect planner.choose("r1", ["d", "c", "b"]) fails :inseparable("b", "a")
  expect planner.choose("r1", ["c", "b", "a"]).changes == ["a", "b", "c"]

  planner.withdraw("b")
  expect planner.choose("r2", ["a", "c"]) fails :inseparable("a", "b")
  expect planner.choose("r2", ["a", "b", "c"]) fails :withdrawn("b")

  planner.replace("b", revision("b2"))
  expect planner.choose("r2", ["a", "c"]) fails :inseparable("a", "b2")
  expect planner.choose("r2", ["b2", "a", "c"]).changes == ["a", "c", "b2"]
}

test "a chosen trial goes before a check and a remainder, which are still due afterward" {
  var planner = planner_for("a b c", 0.1)
  finish(edit planner, "r1", [])
  planner.withdraw("b")
  for _ in 0..5 { run_chosen(edit planner, "r1", "a", :rig_fault) }
  run(edit planner, "r1", "", :passed)
  expect last_purpose(planner) == :rig_check
  run(edit planner, "r1", "a c", :passed)
}

test "an empty choice tries the baseline, and isn't a check" {
  var planner = planner_for("a", 0.1)
  run_chosen(edit planner, "r1", "", each(:failed, :rig_fault))
  expect last_purpose(planner) == :chosen and planner.report().rigs_out_of_order.is_empty()
  run_chosen(edit planner, "r1", "", :passed)
  expect planner.release() == Release { changes: [], priority: 0, trial: 1 }
  run(edit planner, "r1", "a", :passed)
}

test "a new batch is handed out as usual, though a chosen trial of the same set has failed" {
  var planner = planner_for("a b", 0.1)
  run(edit planner, "r1", "", :passed)
  run_chosen(edit planner, "r1", "a b", :failed)
  _ = start(edit planner, "r2", "a b")
  expect last_purpose(planner) == :retry
}

test "a clash that only chosen trials have shown leaves the queue as it was" {
  var planner = planner_for("a b c", 0.1)
  run(edit planner, "r1", "", :passed)
  for alone in ["a", "b"] {
    run_chosen(edit planner, "r1", "a b", :failed)
    run_chosen(edit planner, "r1", alone, :passed)
  }

  expect verdicts(planner) == "b: clash with a, c: untested"
  _ = start(edit planner, "r1", "a b c")
}

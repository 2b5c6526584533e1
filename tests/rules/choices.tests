// Trials that the coordinator chooses.

import release_planner { Release, Trial }
import ./helpers {
  finish, ids_of, last_purpose, planner_for, released, revision, run, run_chosen, start, verdicts,
}

test "the first trial can be chosen, and lists its changes in the order that they were proposed" {
  var planner = planner_for("a b c", 0.1)
  trial = planner.choose("r1", ["c", "a"])
  expect trial == Trial { id: 0, rig: "r1", purpose: :chosen, changes: ["a", "c"], outcome: none }
  planner.record(0, :passed)
  expect planner.release() == Release { changes: ["a", "c"], priority: 2, trial: 0 }
  expect verdicts(planner) == "b: untested"
  finish(edit planner, "r1", [])
  expect released(planner) == "a b c"
}

test "the release is tried without a change, and takes over as soon as that's withdrawn" {
  var planner = planner_for("a b c", 0.1)
  finish(edit planner, "r1", [])
  run_chosen(edit planner, "r1", "a c", :passed)
  expect planner.release()?.trial == 1
  planner.withdraw("b")
  expect planner.release() == Release { changes: ["a", "c"], priority: 2, trial: 2 }
  expect planner.next_trial("r1") is none
}

test "a chosen failure isn't followed up, but it's evidence" {
  var planner = planner_for("a b", 0.1)
  run(edit planner, "r1", "", :passed)
  run_chosen(edit planner, "r1", "b", :failed)
  expect verdicts(planner) == "a: untested, b: unresolved"
  expect planner.report().left_out[1].failed_in == [1]
  run(edit planner, "r1", "a b", :failed)
  expect last_purpose(planner) == :batch

  finish(edit planner, "r1", ["b"])
  expect released(planner) == "a"
  expect planner.report().left_out[0].verdict is :faulty(fault) and fault.failures.first == 1
}

test "a choice is refused for its ids or its rig, and that changes nothing" {
  var planner = planner_for("a b c", 0.1)
  finish(edit planner, "r1", [])
  for id in ["b", "c"] { planner.withdraw(id) }
  planner.replace("c", revision("c2"))
  for _ in 0..4 { run_chosen(edit planner, "broken", "", :failed) }
  run(edit planner, "broken", "", :failed)
  expect planner.report().rigs_out_of_order == ["broken"]
  running = start(edit planner, "busy", "a")

  before = copy planner
  expect planner.choose("r1", ["z"]) fails :never_proposed("z")
  expect planner.choose("r1", ["a", "a"]) fails :given_twice("a")
  expect planner.choose("r1", ["a", "b"]) fails :withdrawn("b")
  expect planner.choose("r1", ["c"]) fails :replaced("c")
  expect running == 7 and planner.choose("busy", ["a"]) fails :rig_busy(7)
  expect planner.choose("broken", ids_of(each("a", ""))) fails :rig_out_of_order("broken")
  expect planner == before
}

test "inseparable changes are chosen together or not at all" {
  var planner = planner_for("a b c d", 0.1, [["a", "b"], ["b", "c"]])
  expect planner.choose("r1", ["d", "c", "b"]) fails :inseparable("b", "a")
  expect planner.choose("r1", ["c", "b", "a"]).changes == ["a", "b", "c"]

  planner.withdraw("b")
  expect planner.choose("r2", ["a", "c"]) fails :inseparable("a", "b")
  expect planner.choose("r2", ["a", "b", "c"]) fails :withdrawn("b")

  planner.replace("b", revision("b2"))
  expect planner.choose("r2", ["a", "c"]) fails :inseparable("a", "b2")
  expect planner.choose("r2", ["b2", "a", "c"]).changes == ["a", "c", "b2"]
}

test "a chosen trial goes before a check and a remainder, which are still due afterward" {
  var planner = planner_for("a b c", 0.1)
  finish(edit planner, "r1", [])
  planner.withdraw("b")
  for _ in 0..5 { run_chosen(edit planner, "r1", "a", :rig_fault) }
  run(edit planner, "r1", "", :passed)
  expect last_purpose(planner) == :rig_check
  run(edit planner, "r1", "a c", :passed)
}

test "an empty choice tries the baseline, and isn't a check" {
  var planner = planner_for("a", 0.1)
  run_chosen(edit planner, "r1", "", each(:failed, :rig_fault))
  expect last_purpose(planner) == :chosen and planner.report().rigs_out_of_order.is_empty()
  run_chosen(edit planner, "r1", "", :passed)
  expect planner.release() == Release { changes: [], priority: 0, trial: 1 }
  run(edit planner, "r1", "a", :passed)
}

test "a new batch is handed out as usual, though a chosen trial of the same set has failed" {
  var planner = planner_for("a b", 0.1)
  run(edit planner, "r1", "", :passed)
  run_chosen(edit planner, "r1", "a b", :failed)
  _ = start(edit planner, "r2", "a b")
  expect last_purpose(planner) == :retry
}

test "a clash that only chosen trials have shown leaves the queue as it was" {
  var planner = planner_for("a b c", 0.1)
  run(edit planner, "r1", "", :passed)
  for alone in ["a", "b"] {
    run_chosen(edit planner, "r1", "a b", :failed)
    run_chosen(edit planner, "r1", alone, :passed)
  }

  expect verdicts(planner) == "b: clash with a, c: untested"
  _ = start(edit planner, "r1", "a b c")
}

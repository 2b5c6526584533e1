// Changes that are proposed after the start.

import release_planner { Release }
import ./helpers { changes_of, finish, planner_for, run, start, verdicts }

test "work that has ended resumes for changes that are proposed late" {
  var planner = planner_for("a b", 0.1)
  finish(edit planner, "r1", [])
  planner.propose(changes_of("c d"), [["c", "d"]])
  expect planner.release() == Release { changes: ["a", "b"], priority: 2, trial: 1 }
  expect verdicts(planner) == "c d: untested"
  run(edit planner, "r1", "a b c d", :passed)
  expect planner.release() == Release { changes: ["a", "b", "c", "d"], priority: 4, trial: 2 }
}

test "failures from before and after a proposal confirm each other" {
  var planner = planner_for("a", 0.1)
  run(edit planner, "r1", "", :passed)
  first = start(edit planner, "r1", "a")
  planner.propose(changes_of("b"), [])
  planner.record(first, :failed)
  run(edit planner, "r1", "b", :passed)
  run(edit planner, "r1", "a", :failed)
  run(edit planner, "r1", "", :passed)
  expect verdicts(planner) == "a: faulty" and planner.next_trial("r1") is none
}

test "proposing before the first trial is the same as giving the changes at the start" {
  var at_once = planner_for("a b c d e f g", 0.1, [["a", "c"], ["g", "e"]])
  var in_parts = planner_for("", 0.1)
  in_parts.propose(changes_of("a b c"), [["a", "c"]])
  in_parts.propose([], [])
  in_parts.propose(changes_of("d e f g"), [["g", "e"]])
  expect in_parts == at_once

  rigs = each("r1", "r1 r2 r3")
  finish(edit at_once, rigs, ["b", "d g"])
  finish(edit in_parts, rigs, ["b", "d g"])
  expect in_parts.report() == at_once.report()
}

test "a proposal is refused whole if it reuses an id, or ties anything but its own changes" {
  var planner = planner_for("a b", 0.1)
  finish(edit planner, "r1", [])
  before = copy planner
  expect planner.propose(changes_of("x a"), []) fails :duplicate_change("a")
  expect planner.propose(changes_of("x y x"), []) fails :duplicate_change("x")
  expect planner.propose(changes_of("x y"), [["x", "b"]]) fails :earlier_change("b")
  expect planner.propose(changes_of("x y"), [["x", "y"], ["z"]]) fails :unknown_change("z")
  expect planner == before
}

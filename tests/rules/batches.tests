// How batches are formed and handed out.

import release_planner { Change, Outcome, Planner, Release }
import ./helpers { finish, planner_for, planner_with, released, run, start, verdicts }

test "the baseline goes first, and each batch builds on what's held" {
  var planner = planner_for("a b c", 0.25)
  expect planner.release() is none
  run(edit planner, "r1", "", :passed)
  expect released(planner) == ""
  run(edit planner, "r1", "a b", :passed)
  run(edit planner, "r1", "a b c", :passed)
  expect planner.next_trial("r1") is none
  expect planner.release() == Release { changes: ["a", "b", "c"], priority: 3, trial: 2 }
}

test "passes on two rigs aren't released together until they have passed together" {
  var planner = planner_for("a b c d", 0.25)
  run(edit planner, "r1", "", :passed)
  first = start(edit planner, "r1", "a b")
  second = start(edit planner, "r2", "c d")
  planner.record(second, :passed)
  planner.record(first, :passed)
  merge = start(edit planner, "r1", "a b c d")
  expect planner.next_trial("r2") is none
  expect released(planner) == "c d"
  planner.record(merge, :passed)
  expect released(planner) == "a b c d"
}

test "inseparable changes share a batch, however risky that makes it" {
  var planner = planner_for("a b c", 0.4, [["a", "c"]])
  run(edit planner, "r1", "", :passed)
  run(edit planner, "r1", "b", :passed)
  run(edit planner, "r1", "a b c", :failed)
  expect released(planner) == "b"
}

test "a rig runs one trial at a time" {
  var planner = planner_for("a", 0.1)
  id = start(edit planner, "r1", "")
  expect planner.next_trial("r1") fails :rig_busy(0)
  expect planner.trial(id)?.rig == "r1" and planner.trial(id + 1) is none
}

test "a merge that failed isn't proposed again while it's being split" {
  var planner = Planner.new(
    [("a", 1), ("b", 1), ("c", 1), ("d", 1), ("e", 2)].map(((id, priority)) => {
      Change { id, priority: u32(priority), risk: if id == "e" { 0.6 } else { 0.0 } }
    }),
    [],
  )

  run(edit planner, "r1", "", :passed)
  run(edit planner, "r1", "a b c d", :passed)
  run(edit planner, "r1", "a b c d e", :failed)
  run(edit planner, "r1", "e", :passed)
  run(edit planner, "r1", "a b c d e", :failed)
  run(edit planner, "r1", "a b e", :failed)
  run(edit planner, "r1", "a e", :failed)
  run(edit planner, "r1", "", :passed)
  run(edit planner, "r1", "a e", :failed)
  run(edit planner, "r1", "a", :passed)

  // With e in place of a, the failure leads to held changes, so e itself isn't reserved.
  run(edit planner, "r1", "b c d e", :failed)
  run(edit planner, "r1", "b c", :failed)
  planner.wind_down()
  run(edit planner, "r1", "b", :passed)
}

test "a set that's running as a split isn't also handed out as a new batch" {
  var planner = planner_with([("a", 1, 0.5), ("b", 1, 0.5), ("c", 1, 0.5), ("d", 1, 0.1)])
  for rig in ["r0", "r1", "r2"] { _ = planner.next_trial(rig) }
  for id in [1, 2] { planner.record(id, :passed) }
  for rig in ["r1", "r2"] { _ = planner.next_trial(rig) }
  planner.record(0, :passed)
  for id in [3, 4] { planner.record(id, :failed) }
  expect start(edit planner, "r0", "a d") == 5
  expect planner.next_trial("r1") is none

  planner.record(5, :failed)
  finish(edit planner, "r0 r1 r2", ["a d"])
  expect verdicts(planner) is "a: clash with d" | "d: clash with a"
}

test "a batch is held back while a chosen trial of the same set runs" {
  var planner = planner_for("a b", 0.1)
  finish(edit planner, "r1", [])
  planner.propose([Change { id: "f", priority: 50, risk: 0.4 }], [])
  chosen = planner.choose("r1", ["a", "b", "f"])
  expect planner.next_trial("r2") is none

  planner.record(chosen.id, each(Outcome.all))
  finish(edit planner, "r1 r2", [])
  expect released(planner) == "a b f"
}

test "a batch that's held back keeps its place, and doesn't hold up the rest of the queue" {
  var planner = planner_for("a b c d", 0.25)
  run(edit planner, "r1", "", :passed)
  chosen = planner.choose("r1", ["a", "b"])
  _ = start(edit planner, "r2", "c d")
  expect planner.next_trial("r3") is none
  planner.record(chosen.id, :failed)
  _ = start(edit planner, "r3", "a b")
}

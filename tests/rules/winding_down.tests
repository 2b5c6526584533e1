// What goes first once the planner is wound down.

import release_planner { Change, Outcome, Release }
import ./helpers { changes_of, finish, planner_for, released, run, run_chosen, start }

test "winding down merges what has passed, then tries new changes, and only then splits" {
  var planner = planner_for("a b c d e f g h", 0.25)
  run(edit planner, "r1", "", :passed)
  ids = [
    start(edit planner, "r1", "a b"),
    start(edit planner, "r2", "c d"),
    start(edit planner, "r3", "e f"),
  ]
  for at, outcome in [Outcome.passed, :passed, :failed] { planner.record(ids[at], outcome) }

  planner.wind_down()
  _ = start(edit planner, "r1", "a b c d")
  _ = start(edit planner, "r2", "a b c d g h")
  _ = start(edit planner, "r3", "e")
}

test "the baseline still goes first if there's only time for one round" {
  var planner = planner_for("a b", 0.1)
  planner.wind_down()
  baseline = start(edit planner, "r1", "")
  run(edit planner, "r2", "a b", :failed)
  planner.record(baseline, :passed)
  expect released(planner) == ""
}

test "an urgent fix is chosen after winding down, and the next batch builds on it" {
  var planner = planner_for("a b", 0.1)
  finish(edit planner, "r1", [])
  expect planner.release()?.trial == 1
  planner.propose([Change { id: "f", priority: 50, risk: 0.4 }] + changes_of("g"), [])
  planner.wind_down()
  run_chosen(edit planner, "r1", "a b f", :passed)
  expect planner.release() == Release { changes: ["a", "b", "f"], priority: 52, trial: 2 }
  _ = start(edit planner, "r1", "a b f g")
}

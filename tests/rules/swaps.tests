// When a change takes the place of lesser ones that it clashes with.

import release_planner { Change, Planner }
import ./helpers { finish, planner_with, released, run, start, verdicts }

test "the more important side of a clash is released, even if the other was held first" {
  var planner = Planner.new(
    [
      Change { id: "radio", priority: 1, risk: 0.01 },
      Change { id: "seats", priority: 1, risk: 0.01 },
      Change { id: "brakes", priority: 9, risk: 0.6 },
    ],
    [],
  )

  run(edit planner, "r1", "", :passed)
  run(edit planner, "r1", "radio seats", :passed)
  finish(edit planner, each("r1", "r1 r2"), ["radio brakes"])
  expect released(planner) == "seats brakes"
  expect verdicts(planner) == "radio: clash with brakes"
}

test "a failure for want of another change isn't taken for a clash" {
  var planner =
    planner_with([("a", 1, 0.01), ("b", 1, 0.01), ("c", 1, 0.6), ("d", 9, 0.99), ("e", 1, 0.01)])
  finish(edit planner, "r1", ["c e", "d e"], need: ("a", "b"))
  expect released(planner) == "a b c d"
}

test "a held change that fails alone doesn't stop an unrelated one from being displaced" {
  var planner = planner_with([
    ("radio", 1, 0.01),
    ("a", 5, 0.01),
    ("b", 5, 0.01),
    ("c", 6, 0.6),
    ("brakes", 2, 0.99),
  ])
  bad = ["a c", "radio brakes"]
  run(edit planner, "r1", "", :passed)
  run(edit planner, "r1", "radio a b", :passed)
  first = start(edit planner, "r1", "radio a b c")
  slow = start(edit planner, "slow", "radio a b brakes")
  planner.record(first, :failed)

  // Putting c in place of a shows that b fails by itself.
  finish(edit planner, "r1", bad, need: ("b", "a"))
  planner.record(slow, :failed)
  finish(edit planner, "r1", bad, need: ("b", "a"), fails_once: each(none, "a b brakes"))
  expect released(planner) == "a b brakes"
}

test "a doubtful swap is tried again after one false failure" {
  var planner = planner_with([("a", 5, 0.6), ("b", 1, 0.1), ("c", 5, 0.1), ("d", 1, 0.01)])
  finish(edit planner, "r1", ["a b"], need: ("c", "d"), fails_once: "a c d")
  expect released(planner) == "a c d" and planner.release()?.priority == 11
}

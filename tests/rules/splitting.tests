// How a batch that fails is followed up, and its innocent changes return to the queue.

import ./helpers { finish, planner_for, planner_with, released, run, start }

test "a failed batch is split, and the changes after its culprit go back to the queue" {
  var planner = planner_for("a b c d e f g h", 0.05)
  run(edit planner, "r1", "", :passed)
  run(edit planner, "r1", "a b c d e f g h", :failed)
  run(edit planner, "r1", "a b c d", :failed)
  split = start(edit planner, "r1", "a b")
  run(edit planner, "r2", "e f g h", :passed)
  planner.record(split, :passed)
  run(edit planner, "r1", "a b c", :failed)
  run(edit planner, "r2", "c", :failed)
  run(edit planner, "r1", "a b d e f g h", :passed)
  run(edit planner, "r3", "c", :failed)
  expect released(planner) == "a b d e f g h"
}

test "every innocent change is released, whichever are faulty" {
  ids = "a b c d e f".words().list()
  (first, second) = (ids[each(0..6)], ids[each(0..6)])
  var planner = planner_for("a b c d e f", 0.05)
  finish(edit planner, each("r1", "r1 r2 r3"), [first, second])
  expect released(planner) == ids.filter(id => id != first and id != second).join(" ")
}

test "a false failure that's been split costs no change its place" {
  var planner = planner_for("a b", 0.1)
  run(edit planner, "r1", "", :passed)
  run(edit planner, "r1", "a b", :failed)
  run(edit planner, "r1", "a", :passed)
  run(edit planner, "r1", "b", :passed)
  run(edit planner, "r1", "a b", :passed)
  expect released(planner) == "a b" and planner.next_trial("r1") is none
}

test "a merge that fails is split with its most important changes first" {
  var planner = planner_with([("a", 9, 0.4), ("b", 1, 0.4), ("c", 5, 0.4)])
  run(edit planner, "r1", "", :passed)
  ids = [
    start(edit planner, "r1", "a"),
    start(edit planner, "r2", "c"),
    start(edit planner, "r3", "b"),
  ]
  for id in ids { planner.record(id, :passed) }
  run(edit planner, "r1", "a b c", :failed)
  run(edit planner, "r1", "a c", :passed)
}

test "partners are sought by halves, and a failure is repeated once more for each culprit" {
  var planner =
    planner_with([("a", 99, 0.3), ("b", 1, 0.01), ("c", 1, 0.01), ("d", 1, 0.01), ("e", 1, 0.1)])
  run(edit planner, "r1", "", :passed)
  run(edit planner, "r1", "a b c d e", :failed)
  for changes in ["a", "a b c d", "e"] { run(edit planner, "r1", changes, :passed) }
  run(edit planner, "r1", "a b c d e", :failed)
  run(edit planner, "r1", "a b e", :failed)
  for changes in ["a e", "b e"] { run(edit planner, "r1", changes, :passed) }
  run(edit planner, "r1", "a b e", :failed)
  run(edit planner, "r1", "", :passed)
  run(edit planner, "r1", "a b e", :failed)
}

test "a batch is dropped once another has explained its failure" {
  var planner = planner_for("a b c d", 0.4)
  run(edit planner, "r1", "", :passed)
  for id in [start(edit planner, "r1", "a"), start(edit planner, "r2", "b")] {
    planner.record(id, :passed)
  }

  (first, slow) = (start(edit planner, "r1", "a b c"), start(edit planner, "slow", "a b d"))
  planner.record(first, :failed)
  finish(edit planner, "r1", ["a b"])
  expect released(planner) == "a c d"
  planner.record(slow, :failed)
  expect planner.next_trial("r1") is none
}

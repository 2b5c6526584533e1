// How a clash is found, and which partners the report names.

import release_planner { Change, Confirmation, Planner }
import ./helpers {
  changes_of, fail_twice, finish, planner_for, planner_with, released, run, run_chosen, start,
  verdicts,
}

test "one change of a clash is left out, whether they meet in a batch or in a merge" {
  var planner = planner_for("a b c d e f", each(0.05, 0.25))
  finish(edit planner, each("r1", "r1 r2 r3"), [each("b e", "a c f")])
  expect planner.release()?.priority == 5
}

test "a clash of three is reported with both partners" {
  var planner = planner_for("a b c d e", 0.05)
  finish(edit planner, "r1 r2", ["a c d"])
  expect verdicts(planner) == "d: clash with a c"
}

test "a clash names the change that's released, and not another that's left out" {
  var planner = planner_with([("a", 5, 0.01), ("b", 7, 0.05), ("c", 8, 0.6)])
  finish(edit planner, "r1", ["a b", "a c", "b c"])
  expect released(planner) == "c"
  expect verdicts(planner) == "a: clash with c, b: clash with c"
}

test "a change that has passed within a larger set survives two false failures" {
  var planner = planner_for("a b c d", 0.25)
  run(edit planner, "r1", "", :passed)
  for id in [start(edit planner, "r1", "a b"), start(edit planner, "r2", "c d")] {
    planner.record(id, :passed)
  }

  run(edit planner, "r1", "a b c d", :failed)
  run(edit planner, "r1", "a b c", :passed)
  fail_twice(edit planner, "d")
  for id in [start(edit planner, "r1", ""), start(edit planner, "r2", "")] {
    planner.record(id, :passed)
  }

  if each(true, false) {
    finish(edit planner, "r1 r2", [])
    expect released(planner) == "a b c d"
  } else {
    finish(edit planner, "r1 r2", ["a d"])
    expect verdicts(planner) == "d: clash with a"
  }
}

test "a clash is reported though the released partner has had two false failures" {
  var planner = planner_for("a b c", 0.25)
  run(edit planner, "r1", "", :passed)
  run(edit planner, "r1", "a b", :passed)
  run(edit planner, "r1", "a b c", :failed)
  run(edit planner, "r1", "c", :passed)
  run(edit planner, "leaves", "a b c", :failed)
  for changes in ["a c", "a"] { fail_twice(edit planner, changes) }
  for id in [start(edit planner, "r1", ""), start(edit planner, "r2", "")] {
    planner.record(id, :passed)
  }

  finish(edit planner, "r1 r2", ["a c"])
  expect verdicts(planner) == "c: clash with a"
}

test "a false clash is overturned when a slow rig passes a larger set" {
  changes = "a b c".words().map(id => Change { id, priority: 1, risk: 0.4 })
  var planner = Planner.new(changes + [Change { id: "d", priority: 3, risk: 0.9 }], [])
  run(edit planner, "r1", "", :passed)
  for id in [start(edit planner, "r1", "a"), start(edit planner, "r2", "b")] {
    planner.record(id, :passed)
  }

  slow = start(edit planner, "slow", "a b c")
  run(edit planner, "r1", "a b d", :failed)
  run(edit planner, "r1", "a b", :failed)
  run(edit planner, "r2", "a d", :passed)
  run(edit planner, "r2", "a b", :failed)
  upholding = [start(edit planner, "r1", ""), start(edit planner, "r2", "")]

  is_late = each(true, false)
  if not is_late { planner.record(slow, :passed) }
  for id in upholding { planner.record(id, :passed) }
  if is_late { planner.record(slow, :passed) }
  finish(edit planner, "r1 r2", [])
  expect released(planner) == "a b c d"
}

test "a clash is reported though the partner that's tried first needs another change" {
  var planner = planner_for("a b c", 0.25)
  run(edit planner, "r1", "", :passed)
  run(edit planner, "r1", "a b", :passed)
  run(edit planner, "r1", "a b c", :failed)
  run(edit planner, "r1", "c", :passed)
  run(edit planner, "leaves", "a b c", :failed)
  finish(edit planner, "r1", ["b c"], need: ("a", "b"))
  expect verdicts(planner) == "c: clash with a b"
}

test "a clash names its real partners, and not a chosen set that has an innocent one" {
  partners = each("b c", "b c d")
  urgent = partners.words().map(id => Change { id, priority: 2, risk: 0.1 })
  var planner = Planner.new(changes_of("a") + urgent + changes_of("i x"), [])
  run_chosen(edit planner, "r1", partners, :passed)
  for between in ["a i", ""] {
    run_chosen(edit planner, "r1", "a i x", :failed)
    run_chosen(edit planner, "r1", between, :passed)
  }

  finish(edit planner, "r1", ["a x", "{partners} x"])
  expect released(planner) == "a {partners} i"
  expect verdicts(planner) == "x: clash with {partners}"
}

test "of two clashes that rank equally, the one that failed first is named" {
  (early, late) = each(("b", "c"), ("c", "b"))
  var planner = planner_for("a b c", 0.1)
  for changes in ["a", "b", "c", "b c"] { run_chosen(edit planner, "r1", changes, :passed) }
  for partner in [early, late, late, early] {
    run_chosen(edit planner, "r1", "a {partner}", :failed)
    run_chosen(edit planner, "r1", "", :passed)
  }

  expect verdicts(planner) == "a: clash with {early}"
  expect planner.report().left_out[0].verdict is :clash(clash)
    and clash.failures == Confirmation { first: 4, second: 10 }
}

test "inseparable partners are taken out together to see whether a clash is exact" {
  var planner = planner_for("a b c d e x", 0.1, [["b", "c"]])
  for changes in ["x", "a b c d e", "d e", "a b c", "a x", "b c x"] {
    run_chosen(edit planner, "r1", changes, :passed)
  }

  for changes in ["d e x", "d e x", "a b c x", "a b c x"] {
    run_chosen(edit planner, "r1", changes, :failed)
    run_chosen(edit planner, "r1", "", :passed)
  }

  expect verdicts(planner) == "x: clash with a b c"
  expect planner.report().left_out[0].verdict is :clash(clash)
    and clash.failures == Confirmation { first: 10, second: 12 }
}

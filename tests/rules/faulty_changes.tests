// When a change is called faulty, how it stays out of new batches, and how it returns.

import release_planner { Change, Confirmation, Planner }
import ./helpers {
  finish, planner_for, planner_with_chosen_fault, released, run, run_chosen, start, verdicts,
}

test "the report names faulty changes and clashes" {
  var planner = planner_for("a b c d e f g", 0.05, [["b", "g"]])
  finish(edit planner, each("r1", "r1 r2", "r1 r2 r3 r4 r5"), ["g", "a e"])
  expect released(planner) == "a c d f"
  expect verdicts(planner) == "b g: faulty, e: clash with a"
}

test "an early cutoff blames nothing" {
  var planner = planner_for("a b c d e", 0.4, [["b", "c"]])
  expect planner.report().release is none
  run(edit planner, "r1", "", :passed)
  first = start(edit planner, "r1", "a")
  run(edit planner, "r2", "d", :passed)
  planner.record(first, :passed)
  run(edit planner, "r1", "a d e", :failed)
  _ = start(edit planner, "r1", "a d")
  expect released(planner) == "d"
  expect verdicts(planner) == "a: passed elsewhere, b c: untested, e: unresolved"
}

test "a change that passes after its failure was confirmed goes back to the queue" {
  changes = [Change { id: "a", priority: 9, risk: 0.0 }, Change { id: "b", priority: 1, risk: 0.6 }]
  var planner = Planner.new(changes, [])
  (baseline, a, b) =
    (start(edit planner, "x", ""), start(edit planner, "z", "a"), start(edit planner, "y", "b"))
  planner.record(a, :passed)
  planner.record(baseline, :passed)
  planner.record(b, :failed)
  run(edit planner, "x", "", :passed)
  run(edit planner, "x", "b", :failed)
  run(edit planner, "x", "", :passed)

  (check, slow) = (start(edit planner, "y", ""), start(edit planner, "z", "b"))
  planner.record(check, :passed)
  expect verdicts(planner) == "b: faulty"
  planner.record(slow, :passed)
  run(edit planner, "x", "a b", :passed)
  expect released(planner) == "a b" and planner.next_trial("x") is none
}

test "a chosen pass clears a faulty change, and the work resumes" {
  var planner = planner_for("a b", 0.1)
  finish(edit planner, "r1", ["b"])
  expect released(planner) == "a" and verdicts(planner) == "b: faulty"
  release = planner.release()
  run_chosen(edit planner, "r1", "b", :passed)
  expect planner.release() == release and verdicts(planner) == "b: passed elsewhere"
  run(edit planner, "r1", "a b", :passed)
  expect released(planner) == "a b"
}

test "a change that chosen trials have shown to be faulty stays out of the next batch" {
  var planner = planner_with_chosen_fault(2)
  if each(true, false) { planner.wind_down() }
  run(edit planner, "r1", "a c", :passed)
  expect released(planner) == "a c" and planner.next_trial("r1") is none
}

test "a faulty change returns once it passes within a larger set, however often it has failed" {
  var planner = planner_with_chosen_fault(each(2..6))
  finish(edit planner, "r1", ["b"])
  run_chosen(edit planner, "r1", "a b", :passed)
  expect released(planner) == "a c"
  run(edit planner, "r1", "a b c", :passed)
}

test "a failed batch is dropped once chosen trials have shown that one of its changes is faulty" {
  var planner = planner_for("a b c", 0.1)
  run(edit planner, "r1", "", :passed)
  run(edit planner, "r1", "a b c", :failed)
  for _ in 0..2 {
    run_chosen(edit planner, "r1", "b", :failed)
    run_chosen(edit planner, "r1", "", :passed)
  }

  run(edit planner, "r1", "a c", :passed)
}

test "failures on two rigs make a change faulty once both rigs have passed, until it passes too" {
  var planner = planner_for("a", 0.1)
  run_chosen(edit planner, "r0", "", :passed)
  expect start(edit planner, "r0", "a") == 1
  run_chosen(edit planner, "r1", "", :passed)
  run_chosen(edit planner, "r1", "a", :failed)
  planner.record(1, :failed)
  run_chosen(edit planner, "r1", "", :passed)
  expect verdicts(planner) == "a: unresolved"

  run_chosen(edit planner, "r0", "", :passed)
  expect planner.report().left_out[0].verdict is :faulty(fault)
    and fault.failures == Confirmation { first: 1, second: 3 }

  run_chosen(edit planner, "r1", "a", :passed)
  expect released(planner) == "a"
}

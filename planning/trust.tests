import ./history { checked, ran, set_of }

test "a failure is upheld by its own rig's next pass" {
  failure = ran("r1", [0], :failed)
  expect credit_of([failure, ran("r2", [1], :passed), ran("r1", [2], none)], 0) == :unchecked
  expect credit_of([failure, ran("r1", [1], :failed), ran("r1", [2], :passed)], 0) == :upheld
}

test "a failure stays discounted after its rig is mended" {
  runs = [ran("r1", [0], :failed), checked("r1", each(:failed, :rig_fault)), checked("r1", :passed)]
  expect is_out_of_order(runs[..2], "r1") and not is_out_of_order(runs[..2], "r2")
  expect not is_out_of_order(runs, "r1")
  expect credit_of(runs, 0) == :discounted
}

test "a wreck follows a pass on its rig, which then doesn't pass a check before anything else" {
  (pass, failure) = (ran("r1", [1], :passed), ran("r1", [0], :failed))
  bad_check = checked("r1", each(:failed, :rig_fault))
  expect is_wreck([pass, failure, bad_check], 1)
  expect is_wreck([pass, failure, ran("r1", [2], :failed), checked("r2", :passed), bad_check], 1)

  expect not is_wreck([pass, failure, checked("r2", :failed)], 1)
  expect not is_wreck([pass, failure, pass, bad_check], 1)
  expect not is_wreck([pass, failure, failure, bad_check], 2)
  expect not is_wreck([checked("r2", :passed), failure, bad_check], 1)
}

test "failures on two rigs confirm each other once both rigs have passed" {
  runs = [
    ran("r1", [0], :failed),
    ran("r2", [3], :passed),
    ran("r2", [0], :failed),
    ran("r1", [1], :passed),
    ran("r2", [2], :passed),
  ]

  expect confirmation(runs[..4], set_of([0])) is none
  expect confirmation(runs, set_of([0])) == Confirmation { first: 0, second: 2 }
  expect confirmation(runs, set_of([0, 1])) is none
}

test "a trial that was handed out between the failures has to pass, on any rig" {
  passes: List<Run> = [checked("r1", :passed), checked("r2", :passed)]
  between = each(none, Outcome.passed, Outcome.failed, Outcome.rig_fault)
  failures = [ran("r1", [0], :failed), ran("r3", [1], between), ran("r2", [0], :failed)]
  expect (confirmation(passes + failures + passes, set_of([0])) is not none) == (between == :passed)
}

test "one of the failures has to come straight after a pass on its own rig" {
  var runs = List<Run>(), has_followed_a_pass = false
  for rig in ["r1", "r2"] {
    before = each(none, Outcome.passed, Outcome.failed, Outcome.rig_fault)
    if before is not none { runs += [checked(rig, :passed), ran(rig, [1], before)] }
    if before == :passed { has_followed_a_pass = true }
    runs += [checked("r3", :passed), ran(rig, [0], :failed), checked(rig, :passed)]
  }

  expect (confirmation(runs, set_of([0])) is not none) == has_followed_a_pass
}

test "one rig has to pass between its two failures" {
  failure = ran("r1", [0], :failed)
  pass = checked("r1", :passed)
  expect confirmation([failure, failure, pass], set_of([0])) is none
  expect confirmation([pass, failure, checked("r2", :passed), failure, pass], set_of([0])) is none
  expect confirmation([failure, pass, failure, pass], set_of([0])) is not none
}

test "rig faults confirm nothing" {
  rig_fault = ran("r1", [0], :rig_fault)
  pass = checked("r1", :passed)
  expect confirmation([rig_fault, pass, rig_fault, pass], set_of([0])) is none
}

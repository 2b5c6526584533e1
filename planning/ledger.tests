fn Ledger.start_one(edit self, group: Size, priority: Int) -> TrialId {
  combination = Combination.of([group])
  @start(Run { rig: "rig {group}", purpose: :batch, combination, priority })
}

test "the best pass is held, in whatever order the results arrive" {
  var ledger = Ledger.new()
  for group, priority in [5, 9, 2, 20] { _ = ledger.start_one(group, priority) }
  ledger.record(3, :failed)
  expect ledger.held is none
  ledger.record(0, :passed)
  expect ledger.held == 0
  ledger.record(1, :passed)
  ledger.record(2, :passed)
  expect ledger.held == 1
}

test "a trial has one outcome, which frees its rig" {
  var ledger = Ledger.new()
  expect ledger.record(0, :passed) fails :unknown_trial(0)
  id = ledger.start_one(2, 1)
  expect ledger.running_on("rig 2") == id and ledger.running_on("rig 1") is none
  ledger.record(id, :rig_fault)
  expect ledger.running_on("rig 2") is none
  expect ledger.record(id, :passed) fails :already_recorded(0)
}

test "when what's held goes stale, the best other pass is held, and of equals the first recorded" {
  var ledger = Ledger.new()
  for group, priority in [5, 5, 2, 9] { _ = ledger.start_one(group, priority) }
  for id in [2, 1, 3, 0] { ledger.record(id, :passed) }
  ledger.retire(3)
  expect ledger.held == 1
  ledger.retire(0)
  expect ledger.held == 1
  ledger.retire(1)
  expect ledger.held == 2
  ledger.retire(2)
  expect ledger.held is none
}

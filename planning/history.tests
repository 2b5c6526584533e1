// Lets a test write out a history of trials.

import ./combination { Combination, GroupId }
import ./ledger { Ledger, Outcome, Run }

pub fn set_of(groups: [GroupId]) -> Combination { Combination.of(groups) }

pub fn ran(rig: Str, groups: [GroupId], outcome: Outcome?) -> Run {
  Run { rig, purpose: :batch, combination: set_of(groups), priority: groups.size, outcome }
}

pub fn checked(rig: Str, outcome: Outcome) -> Run {
  Run { ..ran(rig, [], outcome), purpose: :rig_check }
}

pub fn ledger_of(runs: [Run]) -> Ledger {
  var ledger = Ledger.new()
  for run in runs {
    id = ledger.start(Run { ..run, outcome: none })
    if run.outcome is some(outcome) { ledger.record(id, outcome) }
  }

  ledger
}

// What the trials so far say of one exact combination, as a guide to the search.

import ./combination { Combination }
import ./ledger { Run }
import ./trust

// A change can hang or crash the rig that tests it. So that the search finds such a change and
// doesn't retry it forever, rig faults steer it too, but more weakly than failures.
const faults_per_strike = 2

// This many strikes are enough to give up on a combination.
pub const strikes_to_settle = 2

pub data Standing {
  has_passed: Bool,
  // The failures and rig faults that haven't been discounted, counted as failures.
  strikes: Size,
  // True if there's no need to run the combination again.
  is_settled: Bool,
}

pub fn Standing.of(runs: [Run], combination: Combination) -> Standing {
  var failures = 0, faults = 0, upheld_faults = 0
  for id, run in runs {
    outcome = run.outcome else continue
    if run.combination != combination { continue }
    match outcome {
      :passed => return Standing { has_passed: true, strikes: 0, is_settled: true }
      :failed => if trust.credit_of(runs, id) != :discounted { failures += 1 }
      :rig_fault => {
        credit = trust.credit_of(runs, id)
        if credit != :discounted { faults += 1 }
        if credit == :upheld { upheld_faults += 1 }
      }
    }
  }

  is_settled = upheld_faults / faults_per_strike >= strikes_to_settle
    or failures >= strikes_to_settle and trust.confirmation(runs, combination) is not none

  Standing { has_passed: false, strikes: failures + faults / faults_per_strike, is_settled }
}

pub fn Standing.is_unknown(self) -> Bool { not @has_passed and @strikes == 0 }

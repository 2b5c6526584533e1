// What the trials so far say of one exact combination, as a guide to the search.

import ./combination { Combination }
import ./ledger { Run }
import ./trust

// A change can hang or crash the rig that tests it. So that the search finds such a change and
// doesn't retry it forever, rig faults steer it too, but more weakly than failures.
const faults_per_strike = 2

// This many strikes are enough to give up on a combination.
const strikes_to_settle = 2

// If it has passed within a larger set, then either it needs the others or its strikes were the
// rigs' doing. It takes more trials to tell which.
const strikes_to_outweigh_a_pass = 4

pub data Standing {
  has_passed: Bool,
  // The failures and rig faults that haven't been discounted, counted as failures.
  strikes: Size,
  // True if it has struck out, though its rigs may have yet to show that they work.
  has_enough_strikes: Bool = false,
  // True if there's no need to run the combination again.
  is_settled: Bool,
}

pub fn Standing.of(runs: [Run], combination: Combination) -> Standing {
  var failures = 0, faults = 0, upheld_faults = 0
  for id, run in runs {
    outcome = run.outcome else continue
    if run.combination != combination { continue }
    match outcome {
      :passed => return Standing { has_passed: true, strikes: 0, is_settled: true }
      :failed => if trust.credit_of(runs, id) != :discounted { failures += 1 }
      :rig_fault => {
        credit = trust.credit_of(runs, id)
        if credit != :discounted { faults += 1 }
        if credit == :upheld { upheld_faults += 1 }
      }
    }
  }

  strikes = failures + faults / faults_per_strike
  is_disputed = strikes >= strikes_to_settle and trust.is_within_a_pass(runs, combination)
  needed = if is_disputed { strikes_to_outweigh_a_pass } else { strikes_to_settle }
  is_settled = upheld_faults / faults_per_strike >= needed
    or failures >= needed and trust.confirmation(runs, combination) is not none

  Standing { has_passed: false, strikes, has_enough_strikes: strikes >= needed, is_settled }
}

pub fn Standing.is_unknown(self) -> Bool { not @has_passed and @strikes == 0 }

pub fn Standing.is_given_up(self) -> Bool { @is_settled and not @has_passed }

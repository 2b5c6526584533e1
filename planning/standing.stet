// What the trials so far say of one exact combination, as a guide to the search.

import ./combination { Combination, GroupId }
import ./ledger { Run }
import ./trust { Confirmation }

// A change can hang or crash the rig that tests it. So that the search finds such a change and
// doesn't retry it forever, rig faults steer it too, but more weakly than failures.
const rig_faults_per_strike = 2

// This many strikes are enough to give up on a combination.
const strikes_to_settle = 2

// If it has passed within a larger set, then either it needs the others or its strikes were the
// rigs' doing. It takes more trials to tell which.
const strikes_to_outweigh_a_pass = 4

pub data Standing {
  has_passed: Bool,
  // The failures and rig faults that haven't been discounted, counted as failures.
  strikes: Size,
  // True if it has struck out, though its rigs may have yet to show that they work.
  has_enough_strikes: Bool = false,
  // True if there's no need to run the combination again.
  is_settled: Bool,
}

pub fn Standing.of(runs: [Run], combination: Combination) -> Standing {
  claim result.has_passed == ever_passed(runs, combination)
  claim if result.is_settled { is_decided(runs, combination) }

  var failures = 0, upheld_failures = 0, rig_faults = 0, upheld_rig_faults = 0
  for id, run in runs {
    invariant 0 <= upheld_rig_faults <= rig_faults_before(runs, id, combination)

    outcome = run.outcome else continue
    if run.combination != combination { continue }
    match outcome {
      :passed => return Standing { has_passed: true, strikes: 0, is_settled: true }
      :failed => {
        credit = trust.credit_of(runs, id)
        if credit == :upheld { upheld_failures += 1 }
        if credit != :discounted { failures += 1 }
        if trust.is_wreck(runs, id) {
          rig_faults += 1
          upheld_rig_faults += 1
        }
      }
      :rig_fault => {
        credit = trust.credit_of_rig_fault(runs, id)
        if credit != :discounted { rig_faults += 1 }
        if credit == :upheld { upheld_rig_faults += 1 }
      }
    }
  }

  strikes = failures + rig_faults / rig_faults_per_strike
  is_disputed = strikes >= strikes_to_settle and trust.is_within_a_pass(runs, combination)
  needed = if is_disputed { strikes_to_outweigh_a_pass } else { strikes_to_settle }

  // Only what's upheld settles it, since the rest may yet be discounted.
  is_settled = upheld_rig_faults / rig_faults_per_strike >= needed
    or upheld_failures >= needed and trust.confirmation(runs, combination) is not none

  Standing { has_passed: false, strikes, has_enough_strikes: strikes >= needed, is_settled }
}

pub fn Standing.is_unknown(self) -> Bool { not @has_passed and @strikes == 0 }

pub fn Standing.is_given_up(self) -> Bool { @is_settled and not @has_passed }

pub spec fn ever_passed(runs: [Run], combination: Combination) -> Bool {
  any run in runs { run.outcome == :passed and run.combination == combination }
}

// Those that were recorded, and the failures that were wrecks.
pub spec fn rig_faults(runs: [Run], combination: Combination) -> Int {
  rig_faults_before(runs, runs.size, combination)
}

spec fn rig_faults_before(runs: [Run], end: Int, combination: Combination) -> Int {
  if not 0 < end <= runs.size { return 0 }
  rig_faults_before(runs, end - 1, combination)
    + if is_rig_fault(runs, end - 1, combination) { 1 } else { 0 }
}

spec fn is_rig_fault(runs: [Run], id: Int, combination: Combination) -> Bool {
  0 <= id < runs.size
    and runs[id].combination == combination
    and (runs[id].outcome == :rig_fault or trust.is_wreck_spec(runs, id))
}

// The limit is written out, so that lowering a constant above breaks a proof.
pub spec fn is_struck_out(runs: [Run], combination: Combination) -> Bool {
  rig_faults(runs, combination) >= 4
    or any failures: Confirmation { trust.confirms(runs, failures, combination) }
}

pub spec fn is_decided(runs: [Run], combination: Combination) -> Bool {
  ever_passed(runs, combination) or is_struck_out(runs, combination)
}

// More trials can't take away the evidence that's there. Since a rig runs one trial at a time, no
// late rig check can come between a failure and the pass that upheld it.
pub proof fn evidence_lasts(before: [Run], after: [Run], combination: Combination) {
  require ledger.runs_one_at_a_time(before) and ledger.continues(after, before)
  claim if ever_passed(before, combination) { ever_passed(after, combination) }
  claim if is_struck_out(before, combination) { is_struck_out(after, combination) }

  rig_faults_last(before, after, after.size, combination)
}

proof fn rig_faults_last(before: [Run], after: [Run], count: Int, combination: Combination) {
  require ledger.runs_one_at_a_time(before) and ledger.continues(after, before)
  require 0 <= count <= after.size
  claim rig_faults_before(before, min(count, before.size), combination)
    <= rig_faults_before(after, count, combination)

  if count > 0 { rig_faults_last(before, after, count - 1, combination) }
}

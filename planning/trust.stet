// How far to believe a trial that didn't pass. A broken rig fails good software, so a failure only
// counts against changes once its rig has shown that it still works.

import ./combination { Combination, GroupId }
import ./ledger { Outcome, Run, TrialId }

// A failure is unchecked until its rig either passes something, which upholds it, or doesn't pass a
// rig check, which discounts it.
pub type Credit = unchecked | upheld | discounted

pub fn credit_of(runs: [Run], id: TrialId) -> Credit {
  require id < runs.size
  claim (result == :upheld) == is_upheld(runs, id)
  claim (result == :discounted) == is_discounted(runs, id)

  for later in id + 1..runs.size {
    run = runs[later]
    if run.rig != runs[id].rig or run.outcome is none { continue }
    if run.outcome == :passed { return :upheld }
    if run.purpose == :rig_check { return :discounted }
  }

  :unchecked
}

// A change can wreck the rig that tests it. So a rig fault is judged by whether the rig worked just
// before: the set that took it down is to blame, and not those that followed.
pub fn credit_of_rig_fault(runs: [Run], id: TrialId) -> Credit {
  require id < runs.size

  before = outcome_before(runs, id) else return credit_of(runs, id)
  if before == :passed { :upheld } else { :discounted }
}

// A wreck is a failure that took a working rig down. It counts as a rig fault that its set caused.
pub fn is_wreck(runs: [Run], id: TrialId) -> Bool {
  require id < runs.size
  claim result == is_wreck_spec(runs, id)

  runs[id].outcome == :failed
    and outcome_before(runs, id) == :passed
    and credit_of(runs, id) == :discounted
}

pub fn has_had_a_wreck(runs: [Run], combination: Combination) -> Bool {
  for id, run in runs {
    if run.outcome == :failed and run.combination == combination and is_wreck(runs, id) {
      return true
    }
  }

  false
}

pub spec fn is_wreck_spec(runs: [Run], id: Int) -> Bool {
  follows_a_pass(runs, id) and runs[id].outcome == :failed and is_discounted(runs, id)
}

// Returns how the same rig's previous trial ended, if it had one.
pub fn outcome_before(runs: [Run], id: TrialId) -> Outcome? {
  require id < runs.size
  claim (result == :passed) == follows_a_pass(runs, id)

  previous = try runs[..id].last_where(run => run.rig == runs[id].rig)
  previous.outcome
}

spec fn tests_rig(run: Run, rig: Str) -> Bool {
  run.rig == rig
    and run.outcome is not none
    and (run.outcome == :passed or run.purpose == :rig_check)
}

spec fn is_upheld(runs: [Run], id: Int) -> Bool {
  0 <= id < runs.size and any later in id + 1..runs.size {
    runs[later].rig == runs[id].rig
      and runs[later].outcome == :passed
      and every between in id + 1..later { not tests_rig(runs[between], runs[id].rig) }
  }
}

spec fn is_discounted(runs: [Run], id: Int) -> Bool {
  0 <= id < runs.size and any later in id + 1..runs.size {
    tests_rig(runs[later], runs[id].rig)
      and runs[later].outcome != :passed
      and every between in id + 1..later { not tests_rig(runs[between], runs[id].rig) }
  }
}

// The same rig's previous trial passed. A rig's first trial has none.
spec fn follows_a_pass(runs: [Run], id: Int) -> Bool {
  0 <= id < runs.size and any before in 0..id {
    runs[before].rig == runs[id].rig
      and runs[before].outcome == :passed
      and every between in before + 1..id { runs[between].rig != runs[id].rig }
  }
}

// Two failures of the same set that rig trouble doesn't explain. A trial passed between them, on
// their own rig if they shared one. At least one came straight after a pass on its rig, and each
// rig passed something afterward.
pub data Confirmation { first: TrialId, second: TrialId }

pub spec fn confirms(runs: [Run], failures: Confirmation, combination: Combination) -> Bool {
  failures.first < failures.second
    and is_upheld_failure(runs, failures.first, combination)
    and is_upheld_failure(runs, failures.second, combination)
    and (follows_a_pass(runs, failures.first) or follows_a_pass(runs, failures.second))
    and has_pass_between_spec(runs, failures.first, failures.second)
}

spec fn has_pass_between_spec(runs: [Run], first: Int, second: Int) -> Bool {
  0 <= first < second < runs.size and any between in first..second {
    runs[between].outcome == :passed
      and (runs[first].rig != runs[second].rig or runs[between].rig == runs[first].rig)
  }
}

spec fn is_upheld_failure(runs: [Run], id: Int, combination: Combination) -> Bool {
  is_upheld(runs, id) and runs[id].combination == combination and runs[id].outcome == :failed
}

pub fn confirmation(runs: [Run], combination: Combination) -> Confirmation? {
  claim if result is some(failures) { confirms(runs, failures, combination) }
  claim if result is none {
    every failures: Confirmation { not confirms(runs, failures, combination) }
  }

  for second in 0..runs.size {
    invariant every failures: Confirmation {
      if failures.second < second { not confirms(runs, failures, combination) }
    }

    if not counts_against(runs, second, combination) { continue }
    for first in 0..second {
      invariant every failures: Confirmation {
        if failures.second == second and failures.first < first {
          not confirms(runs, failures, combination)
        }
      }

      if counts_against(runs, first, combination) and are_independent(runs, first, second) {
        return Confirmation { first, second }
      }
    }
  }

  none
}

fn counts_against(runs: [Run], id: TrialId, combination: Combination) -> Bool {
  runs[id].outcome == :failed
    and runs[id].combination == combination
    and credit_of(runs, id) == :upheld
}

fn are_independent(runs: [Run], first: TrialId, second: TrialId) -> Bool {
  (outcome_before(runs, first) == :passed or outcome_before(runs, second) == :passed)
    and has_pass_between(runs, first, second)
}

fn has_pass_between(runs: [Run], first: TrialId, second: TrialId) -> Bool {
  require first < second < runs.size
  claim result == has_pass_between_spec(runs, first, second)

  rig = runs[first].rig
  runs[first..second].any(run => {
    run.outcome == :passed and (runs[second].rig != rig or run.rig == rig)
  })
}

// Returns true if the set has had a failure or a rig fault, and a trial on this rig now could be in
// the same spell of trouble as the last of those, or in one that's just the rig's.
pub fn is_too_soon_to_repeat(runs: [Run], rig: Str, combination: Combination) -> Bool {
  latest = runs.find_last_where(run => {
    run.outcome is some(outcome) and outcome != :passed and run.combination == combination
  })

  latest is some(id)
    and not (setbacks_of(runs, rig).is_empty() and runs[id..].any(run => run.outcome == :passed))
}

pub fn did_last_trial_pass(runs: [Run], rig: Str) -> Bool {
  claim result == did_last_trial_pass_spec(runs, rig)

  runs.last_where(run => run.rig == rig)?.outcome == :passed
}

pub spec fn did_last_trial_pass_spec(runs: [Run], rig: Str) -> Bool {
  any id in 0..runs.size {
    runs[id].rig == rig
      and runs[id].outcome == :passed
      and every later in id + 1..runs.size { runs[later].rig != rig }
  }
}

// Returns true if the set has been tried on just one rig, which isn't this one.
pub fn is_tried_on_one_other_rig(runs: [Run], combination: Combination, rig: Str) -> Bool {
  claim result == is_tried_on_one_other_rig_spec(runs, combination, rig)

  first = runs.first_where(run => run.combination == combination) else return false
  first.rig != rig and runs.all(run => run.combination != combination or run.rig == first.rig)
}

pub spec fn is_tried_on_one_other_rig_spec(
  runs: [Run],
  combination: Combination,
  rig: Str,
) -> Bool {
  any first in runs {
    first.combination == combination and first.rig != rig and every run in runs {
      if run.combination == combination { run.rig == first.rig }
    }
  }
}

pub fn first_pass(runs: [Run], combination: Combination) -> TrialId? {
  runs.find_where(run => run.outcome == :passed and run.combination == combination)
}

pub fn is_within_a_pass(runs: [Run], combination: Combination) -> Bool {
  claim result == any run in runs {
    run.outcome == :passed and every group: GroupId {
      if combination.has(group) { run.combination.has(group) }
    }
  }

  groups = combination.groups()
  runs.any(run => run.outcome == :passed and run.combination.has_all(groups))
}

// Returns the trials that a rig has finished since it last passed one, newest first.
pub fn setbacks_of(runs: [Run], rig: Str) -> List<TrialId> {
  claim every id: TrialId { result.has(id) == is_setback(runs, id, rig) }

  var setbacks = List<TrialId>()
  for id, run in reverse runs {
    invariant every other: TrialId {
      setbacks.has(other) == (other >= id and is_setback(runs, other, rig))
    }

    if run.rig != rig or run.outcome is none { continue }
    if run.outcome == :passed { break }
    setbacks.push(id)
  }

  setbacks
}

// A rig is out of order from when it doesn't pass a rig check until it passes one.
pub fn is_out_of_order(runs: [Run], rig: Str) -> Bool {
  claim result == is_out_of_order_spec(runs, rig)

  setbacks_of(runs, rig).any(id => runs[id].purpose == :rig_check)
}

// The rig failed a check, or had a rig fault in one, and has passed nothing since.
pub spec fn is_out_of_order_spec(runs: [Run], rig: Str) -> Bool {
  any id in 0..runs.size { runs[id].purpose == :rig_check and is_setback(runs, id, rig) }
}

spec fn is_setback(runs: [Run], id: Int, rig: Str) -> Bool {
  0 <= id < runs.size
    and runs[id].rig == rig
    and runs[id].outcome is not none
    and every later in id..runs.size {
      not (runs[later].rig == rig and runs[later].outcome == :passed)
    }
}

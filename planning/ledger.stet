// The record of every trial, and the best combination that has passed. The search only proposes
// trials. What's released, and what's said of the rest, is read from here.

import ./combination { Combination, GroupId }

// Trials are numbered from 0, in the order that they're handed out.
pub type TrialId = Size

pub type Outcome =
  | passed
  // The software failed its tests, or didn't build.
  | failed
  // The trial gave no answer, because the rig misbehaved or the result was lost.
  | rig_fault

// Why a trial was asked for.
pub type Purpose =
  // To see that the software passes with no changes.
  | baseline
  // To add changes to the release.
  | batch
  // To narrow down a batch that failed.
  | split
  // To see whether a suspect fails alone, or only with others.
  | isolate
  // To try a set that has been handed out before. Its failure or rig fault may have been the rig's
  // doing, or only one rig has tried it, or a new batch has come to the same set.
  | retry
  // To see whether a rig can still pass the baseline.
  | rig_check
  // The coordinator named its changes.
  | chosen

pub type TrialError = unknown_trial(TrialId) | already_recorded(TrialId) | rig_busy(TrialId)

TrialError is Shown {
  fn text(self) -> Text {
    match self {
      :unknown_trial(id) => "trial {id} was never handed out"
      :already_recorded(id) => "trial {id} already has an outcome"
      :rig_busy(id) => "the rig is still running trial {id}"
    }
  }
}

pub data Run {
  rig: Text,
  purpose: Purpose,
  combination: Combination,
  // The total priority of the combination's changes.
  priority: Int,
  // This is none while the trial is running.
  outcome: Outcome? = none,
}

pub type Ledger {
  pub readonly runs: List<Run> = [],
  pub readonly held: TrialId? = none,
  // The groups that have a withdrawn or replaced change. A trial that has one of them is stale.
  pub readonly retired: Set<GroupId> = Set(),
  // The passes that aren't stale, in the order that they were recorded.
  releasable: List<TrialId> = [],
}
  claim every id: TrialId {
    @releasable.has(id) == (id < @runs.size and is_releasable(@runs[id], @retired))
  }

  // What's held has passed and isn't stale, and no such trial is better.
  claim if @held is some(id) { id < @runs.size and is_releasable(@runs[id], @retired) }
  claim every run in @runs {
    if is_releasable(run, @retired) { @held is some(id) and run.priority <= @runs[id].priority }
  }

  claim runs_one_at_a_time(@runs)

spec fn is_releasable(run: Run, retired: Set<GroupId>) -> Bool {
  run.outcome == :passed and every group in retired { not run.combination.has(group) }
}

// A rig has finished each of its trials before it gets the next.
pub spec fn runs_one_at_a_time(runs: [Run]) -> Bool {
  every later in 0..runs.size {
    every earlier in 0..later {
      if runs[earlier].rig == runs[later].rig { runs[earlier].outcome is not none }
    }
  }
}

// `after` is `before` with more trials started or finished.
pub spec fn continues(after: [Run], before: [Run]) -> Bool {
  before.size <= after.size and every id in 0..before.size {
    after[id].rig == before[id].rig
      and after[id].purpose == before[id].purpose
      and after[id].combination == before[id].combination
      and (before[id].outcome is none or after[id].outcome == before[id].outcome)
  }
}

pub spec fn is_busy(runs: [Run], rig: Str) -> Bool {
  any run in runs { run.rig == rig and run.outcome is none }
}

pub fn Ledger.new() -> Ledger { Ledger {} }

pub fn Ledger.start(edit self, take run: Run) -> TrialId {
  require run.outcome is none
  proved require not is_busy(@runs, run.rig)
  claim result == old @runs.size and @runs == old @runs + [run] and @held == old @held

  @runs.push(run)
  @runs.size - 1
}

pub fn Ledger.record(edit self, id: TrialId, outcome: Outcome) fails TrialError {
  claim succeeds == (id < @runs.size and old @runs[id].outcome is none)
  claim if fails { identical(self, old self) }
  claim @runs.size == old @runs.size
  claim if succeeds { @runs[id] == Run { ..old @runs[id], outcome } }
  claim every other in 0..@runs.size { other == id or @runs[other] == old @runs[other] }

  if id >= @runs.size { fail :unknown_trial(id) }
  if @runs[id].outcome is not none { fail :already_recorded(id) }

  is_best = @held is none or @held is some(held) and @runs[id].priority > @runs[held].priority
  can_release = outcome == :passed and not @is_stale(@runs[id].combination)
  @runs[id].outcome = outcome
  if can_release {
    @releasable.push(id)
    if is_best { @held = id }
  }
}

// Makes the group's trials stale for good. If one was held, the best of the others takes its place.
pub fn Ledger.retire(edit self, group: GroupId) {
  claim @runs == old @runs
  claim every other: GroupId {
    @retired.has(other) == (other == group or (old @retired).has(other))
  }

  claim (old self).holds(group) or @held == old @held

  was_held = @holds(group)
  @retired.add(group)
  @releasable.retain(id => not @runs[id].combination.has(group))
  if was_held { @held = @releasable.max_by(id => @runs[id].priority) }
}

pub fn Ledger.is_stale(self, combination: Combination) -> Bool {
  claim result == any group: GroupId { @retired.has(group) and combination.has(group) }

  @retired.any(group => combination.has(group))
}

pub fn Ledger.running_on(self, rig: Str) -> TrialId? {
  @runs.find_last_where(run => run.outcome is none and run.rig == rig)
}

// Rig checks don't count, or a broken rig could keep the baseline to itself.
pub fn Ledger.is_running(self, combination: Combination) -> Bool {
  @runs.any(run => {
    run.outcome is none and run.purpose != :rig_check and run.combination == combination
  })
}

pub fn Ledger.holds(self, group: GroupId) -> Bool {
  @held is some(id) and @runs[id].combination.has(group)
}

pub spec fn Ledger.is_idle(self) -> Bool {
  every run in @runs { run.outcome is not none }
}

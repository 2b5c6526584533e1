// Chooses which proposed changes to test together on scarce rigs, and which to release.
//
// The caller keeps the builds, the rigs and the clock. It asks `next_trial` for work whenever a rig
// is free, and gives each outcome to `record`.

pub module

import ./planning/backlog { Backlog }
import ./planning/ledger { Ledger, Run }
import ./planning/search { Search }

pub type Change = backlog.Change
pub type Priority = backlog.Priority
pub type Risk = backlog.Risk
pub type BacklogError = backlog.BacklogError
pub type TrialId = ledger.TrialId
pub type Outcome = ledger.Outcome
pub type Purpose = ledger.Purpose
pub type TrialError = ledger.TrialError

// One test of a set of changes on one rig.
pub data Trial {
  id: TrialId,
  rig: Text,
  purpose: Purpose,
  // Build the baseline with exactly these changes. They're in the order that they were proposed.
  changes: List<Text>,
  // This is none while the trial is running.
  outcome: Outcome?,
}

// A set of changes that has passed as a whole.
pub data Release {
  changes: List<Text>,
  // The total priority of those changes.
  priority: Int,
  // The trial that they passed. Its build is the one to ship.
  trial: TrialId,
}

// The plan for one release.
pub type Planner { backlog: Backlog, ledger: Ledger, search: Search }
  claim every run in @ledger.runs { run.priority == @backlog.priority_of(run.combination) }
  claim every method { identical(@backlog, old @backlog) }

  // **Never worse.** Nothing gives up a release, except for a better one.
  claim every method {
    if (old self).release() is some(before) {
      @release() is some(after) and (after == before or after.priority > before.priority)
    }
  }

// Each list in `inseparable` names changes that travel together. Lists that share a change join up.
export fn Planner.new(changes: [Change], inseparable: [List<Text>]) -> Planner fails BacklogError {
  claim if succeeds {
    result.backlog.lists(changes) and result.ledger.runs.is_empty()
  }

  claim if succeeds {
    every ids in inseparable { result.backlog.keeps_together(ids) }
  }

  proposed = Backlog.new(changes, inseparable)
  Planner { backlog: proposed, ledger: Ledger.new(), search: Search.new(proposed) }
}

// Hands a free rig its next trial. If there's none for it now, ask again after the next `record`.
// The work is over when no trial is running and no rig gets one.
export fn Planner.next_trial(edit self, rig: Str) -> Trial? fails TrialError {
  // What's handed out is what goes on record, under a new id.
  claim if succeeds and result is some(trial) {
    trial.id == old @ledger.runs.size
      and trial.rig == rig
      and trial.outcome is none
      and @trial(trial.id) == trial
      and @ledger.runs.size == trial.id + 1
      and @ledger.runs[..trial.id] == old @ledger.runs
  } else {
    @ledger.runs == old @ledger.runs
  }

  if @ledger.running_on(rig) is some(id) { fail TrialError.rig_busy(id) }
  request = try @search.next_request(rig, @backlog, @ledger)
  id = @ledger.start(Run {
    rig,
    purpose: request.purpose,
    combination: request.combination,
    priority: @backlog.priority_of(request.combination),
  })

  @trial(id)
}

// Takes the outcome of a running trial, which frees its rig.
export fn Planner.record(edit self, id: TrialId, outcome: Outcome) fails TrialError {
  // An outcome goes to the trial that it's for, and is never overwritten.
  claim succeeds == (id < @ledger.runs.size and old @ledger.runs[id].outcome is none)
  claim if fails { identical(self, old self) }
  claim if succeeds { @ledger.runs[id] == Run { ..old @ledger.runs[id], outcome } }
  claim @ledger.runs.size == old @ledger.runs.size
  claim every other in 0..@ledger.runs.size {
    other == id or @ledger.runs[other] == old @ledger.runs[other]
  }

  @ledger.record(id, outcome)
  @search.learn(@ledger.runs[id], @backlog, @ledger)
}

// Looks up a trial that was handed out.
export fn Planner.trial(self, id: TrialId) -> Trial? {
  run = try @ledger.runs.get(id)
  changes = @backlog.ids_in(run.combination)
  Trial { id, rig: run.rig, purpose: run.purpose, changes, outcome: run.outcome }
}

// Returns the best set that has passed so far. It's none until something has.
export fn Planner.release(self) -> Release? {
  // **Passed as a whole.**
  claim if result is some(release) {
    @trial(release.trial) is some(trial)
      and trial.outcome == :passed
      and trial.changes == release.changes
  }

  // **The best.**
  claim every run in @ledger.runs {
    if run.outcome == :passed { result is some(release) and release.priority >= run.priority }
  }

  id = try @ledger.held
  run = @ledger.runs[id]
  Release { changes: @backlog.ids_in(run.combination), priority: run.priority, trial: id }
}

// The terms that the calls' claims use for the trials on record, and the lemmas that they need.

part of release_planner

// The trial is on record under the next id, and is running on the rig. The others are as they were.
spec fn Planner.has_handed_out(self, trial: Trial, rig: Str, before: Planner) -> Bool {
  trial.id == before.ledger.runs.size
    and trial.rig == rig
    and trial.outcome is none
    and @trial(trial.id) == trial
    and @ledger.runs.size == trial.id + 1
    and @ledger.runs[..trial.id] == before.ledger.runs
}

spec fn Planner.releases(self, id: Str) -> Bool {
  @release() is some(release) and release.changes.has(id)
}

// Every trial keeps its number, rig, changes and outcome, and so every rig keeps its record.
spec fn Planner.keeps_the_trials_of(self, before: Planner) -> Bool {
  @ledger.runs == before.ledger.runs and every id: TrialId { @trial(id) == before.trial(id) }
}

proof fn trials_last(before: Planner, after: Backlog) {
  require after.extends(before.backlog)
  claim every run in before.ledger.runs {
    after.ids_in(run.combination) == before.backlog.ids_in(run.combination)
      and after.priority_of_spec(run.combination) == run.priority
  } by {
    backlog.combinations_last(before.backlog, after, run.combination)
  }
}

proof fn staleness_agrees(planner: Planner) {
  claim every run in planner.ledger.runs {
    planner.ledger.is_stale(run.combination) == not planner.backlog.is_current(run.combination)
  }
}

proof fn other_sets_have_other_changes(planner: Planner, set: Combination) {
  require planner.backlog.owns(set) and planner.backlog.is_current(set)
  claim every run in planner.ledger.runs {
    if planner.backlog.ids_in(run.combination) == planner.backlog.ids_in(set) {
      run.combination == set
    }
  } by {
    backlog.same_changes_same_combination(planner.backlog, set, run.combination)
  }
}

// Decides which proposed changes to test together on scarce rigs, and which to release.
//
// The caller keeps the builds, the rigs and the clock. It asks `next_trial` for work whenever a rig
// is free, and gives each outcome to `record`. At the cutoff it asks for the `report`.

pub module

// The terms that the claims use, and their lemmas.
part claims/end_of_work, claims/trials

import ./planning/backlog { Backlog }
import ./planning/batch
import ./planning/choice
import ./planning/combination { Combination, GroupId }
import ./planning/ledger { Ledger, Run }
import ./planning/search { Search }
import ./planning/standing
import ./planning/trust
import ./planning/verdict

pub type Change = backlog.Change
pub type Priority = backlog.Priority
pub type Risk = backlog.Risk
pub type BacklogError = backlog.BacklogError
pub type TrialId = ledger.TrialId
pub type Outcome = ledger.Outcome
pub type Purpose = ledger.Purpose
pub type TrialError = ledger.TrialError
pub type ChoiceError = choice.ChoiceError
pub type LeftOut = verdict.LeftOut
pub type Verdict = verdict.Verdict
pub type Fault = verdict.Fault
pub type Clash = verdict.Clash
pub type Confirmation = trust.Confirmation

// One test of a set of changes on one rig.
pub data Trial {
  id: TrialId,
  rig: Text,
  purpose: Purpose,
  // Build the baseline with exactly these changes. They're in the order that they were proposed.
  changes: List<Text>,
  // This is none while the trial is running.
  outcome: Outcome?,
}

// A set of changes that has passed as a whole.
pub data Release {
  changes: List<Text>,
  // The total priority of those changes.
  priority: Int,
  // The trial that they passed. Its build is the one to ship.
  trial: TrialId,
}

pub data Report {
  // This is none if nothing has passed, not even the baseline.
  release: Release?,
  // Every change that isn't released, in the order that they were proposed.
  left_out: List<LeftOut>,
  // The rigs that didn't pass their latest rig check.
  rigs_out_of_order: List<Text>,
}

// The plan for one release.
pub type Planner { backlog: Backlog, ledger: Ledger, search: Search }
  claim every run in @ledger.runs { run.priority == @backlog.priority_of_spec(run.combination) }
  claim every run in @ledger.runs { @backlog.owns(run.combination) }
  claim @search.is_for(@backlog) and @search.is_current(@ledger)
  claim every group: GroupId { @ledger.retired.has(group) == @backlog.is_retired(group) }

  // A check has no changes, so a faulty change can't get a working rig listed as out of order.
  claim every run in @ledger.runs {
    if run.purpose == :rig_check { run.combination == @backlog.combine([]) }
  }

  // The search steers around a set only while the trials on record are against it.
  claim every conflict in @search.conflicts.known {
    batch.is_isolated(conflict, @backlog, @ledger.runs)
  }

  claim every method except [propose, withdraw, replace] { identical(@backlog, old @backlog) }

  // **Never worse.** Only a withdrawal gives up a release for anything but a better one.
  claim every method except [withdraw] {
    if (old self).release() is some(before) {
      @release() is some(after) and (after == before or after.priority > before.priority)
    }
  }

// Each list in `inseparable` names changes that travel together. Lists that share a change join up.
export fn Planner.new(changes: [Change], inseparable: [List<Text>]) -> Planner fails BacklogError {
  claim if succeeds {
    result.backlog.lists(changes) and result.ledger.runs.is_empty()
  }

  claim if succeeds { result.backlog.inseparable == inseparable }
  claim if succeeds {
    every entry in result.backlog.entries { entry.status == :active }
  }

  claim succeeds == backlog.is_valid(changes, inseparable)

  proposed = Backlog.new(changes, inseparable)
  Planner { backlog: proposed, ledger: Ledger.new(), search: Search.new(proposed) }
}

// Takes more changes, which are listed after the earlier ones. Their ids must never have been used,
// and `inseparable` can name only them.
export fn Planner.propose(edit self, changes: [Change], inseparable: [List<Text>])
    fails BacklogError {
  claim succeeds
    == (backlog.is_valid(changes, inseparable)
      and every change in changes { not backlog.is_listed(change.id, old @backlog.entries) })
  claim if fails { identical(self, old self) }
  claim if succeeds {
    @backlog.has_added(changes, old @backlog)
      and @backlog.inseparable == old @backlog.inseparable + inseparable
  }

  claim @keeps_the_trials_of(old self) and @release() == (old self).release()

  @backlog.propose(changes, inseparable)
  proof trials_last(old self, @backlog)
}

// Takes a change out for good, and leaves out those that are inseparable from it. If it's in the
// release, the best pass without it takes over. Withdrawing it again does nothing.
export fn Planner.withdraw(edit self, id: Str) fails BacklogError {
  claim succeeds == (old @backlog).has_unreplaced(id)
  claim if fails { identical(self, old self) }
  claim if succeeds { @backlog.has_marked(id, :withdrawn, old @backlog) }
  claim @backlog.entries.size == old @backlog.entries.size
  claim @backlog.inseparable == old @backlog.inseparable
  claim @keeps_the_trials_of(old self)

  // It costs the release nothing unless it's in it.
  claim (old self).releases(id) or @release() == (old self).release()

  @ledger.retire(@backlog.withdraw(id))
  @search.drop_stale(@ledger)
  proof trials_last(old self, @backlog)
}

// Puts a revision, which is listed last, in a change's place among those that are inseparable from
// it. They start afresh. A change that's in the release has to be withdrawn first.
export fn Planner.replace(edit self, id: Str, revision: Change) fails BacklogError {
  claim succeeds
    == ((old @backlog).has_unreplaced(id)
      and not (old self).releases(id)
      and not backlog.is_listed(revision.id, old @backlog.entries))
  claim if fails { identical(self, old self) }
  claim if succeeds { @backlog.has_revised(id, revision, old @backlog) }
  claim @keeps_the_trials_of(old self) and @release() == (old self).release()

  former = @backlog.entries[@backlog.find_unreplaced(id)].group
  if @ledger.holds(former) { fail BacklogError.in_release(id) }
  fresh = @backlog.replace(id, revision)
  @ledger.retire(former)

  // Another of its changes may be withdrawn.
  if @backlog.is_retired(fresh) { @ledger.retire(fresh) }
  @search.drop_stale(@ledger)
  proof trials_last(old self, @backlog)
}

// Hands a free rig its next trial. If there's none for it now, ask again after the next `record`.
// The work is over when no trial is running and no rig gets one.
export fn Planner.next_trial(edit self, rig: Str) -> Trial? fails TrialError {
  // What's handed out is what goes on record, under a new id.
  claim if succeeds and result is some(trial) {
    @has_handed_out(trial, rig, old self)
  } else {
    @ledger.runs == old @ledger.runs
  }

  claim fails == ledger.is_busy(old @ledger.runs, rig)

  // **Withdrawn and replaced changes stay out,** and the others travel together.
  claim if succeeds and result is some(trial) {
    not @backlog.is_stale(trial.changes)
      and backlog.keeps_together(trial.changes, @backlog.inseparable)
  }

  // **No set runs twice at once,** unless one of the two is a check.
  claim if succeeds and result is some(trial) and trial.purpose != :rig_check {
    every run in old @ledger.runs {
      if run.outcome is none and run.purpose != :rig_check {
        @backlog.ids_in(run.combination) != trial.changes
      }
    }
  }

  // A rig that's out of order is never given a change to test.
  claim if succeeds
      and result is some(trial)
      and trust.is_out_of_order_spec(old @ledger.runs, rig) {
    trial.purpose == :rig_check and trial.changes.is_empty()
  }

  // **Innocent changes return.** The work goes on until the trials are against all that's left out.
  claim if succeeds and result is none and @ledger.is_idle() { @is_finished(idle_rig: none) }

  // **One rig doesn't decide.** A working rig isn't left idle at the end, while one other rig's
  // trials are all that keeps a change out.
  claim if succeeds
      and result is none
      and @ledger.is_idle()
      and trust.did_last_trial_pass_spec(@ledger.runs, rig) {
    @is_finished(idle_rig: rig)
  }

  if @ledger.running_on(rig) is some(id) { fail TrialError.rig_busy(id) }
  assignment = @search.next_assignment(rig, @backlog, @ledger) else {
    proof if @ledger.is_idle() {
      an_exhausted_search_is_finished(self, none)

      // The same lemma shows that one rig doesn't decide.
      if trust.did_last_trial_pass_spec(@ledger.runs, rig) {
        an_exhausted_search_is_finished(self, rig)
      }
    }

    return none
  }

  proof other_sets_have_other_changes(self, assignment.combination)
  @hand_out(rig, assignment.purpose, assignment.combination)
}

// Starts a trial of exactly these changes on a free rig, ahead of whatever it would have been
// given. Its outcome counts like any other, but a failure isn't followed up.
export fn Planner.choose(edit self, rig: Str, changes: [Text]) -> Trial fails ChoiceError {
  claim succeeds
    == (not ledger.is_busy(old @ledger.runs, rig)
      and not trust.is_out_of_order_spec(old @ledger.runs, rig)
      and choice.can_be_chosen(changes, @backlog))
  claim if fails { identical(self, old self) }

  // **Exactly what was named.**
  claim if succeeds {
    every id: Text { result.changes.has(id) == changes.has(id) }
  }

  claim if succeeds {
    result.purpose == :chosen and @has_handed_out(result, rig, old self)
  }

  // The queue and the batches that are being followed are as they were.
  claim identical(@search, old @search) and @release() == (old self).release()

  // No choice gets in a withdrawn or replaced change, or parts those that are inseparable.
  claim if succeeds {
    not @backlog.is_stale(result.changes)
      and backlog.keeps_together(result.changes, @backlog.inseparable)
  }

  if @ledger.running_on(rig) is some(id) { fail ChoiceError.rig_busy(id) }
  if trust.is_out_of_order(@ledger.runs, rig) { fail ChoiceError.rig_out_of_order(rig) }
  @hand_out(rig, :chosen, choice.combination_of(changes, @backlog))
}

fn Planner.hand_out(edit self, rig: Str, purpose: Purpose, combination: Combination) -> Trial {
  proved require not ledger.is_busy(@ledger.runs, rig) and @backlog.owns(combination)
  proved require purpose != :rig_check or combination == @backlog.combine([])
  claim @has_handed_out(result, rig, old self)
  claim result.purpose == purpose and result.changes == @backlog.ids_in(combination)
  claim identical(@search, old @search) and @release() == (old self).release()

  id = @ledger.start(Run { rig, purpose, combination, priority: @backlog.priority_of(combination) })
  prove every conflict in @search.conflicts.known {
    batch.is_isolated(conflict, @backlog, @ledger.runs)
  } by {
    batch.stays_isolated(conflict, @backlog, old @ledger.runs, @ledger.runs)
  }

  @trial(id) else panic("it has just been started")
}

// Takes the outcome of a running trial, which frees its rig.
export fn Planner.record(edit self, id: TrialId, outcome: Outcome) fails TrialError {
  // An outcome goes to the trial that it's for, and is never overwritten.
  claim succeeds == (id < @ledger.runs.size and old @ledger.runs[id].outcome is none)
  claim if fails { identical(self, old self) }
  claim if succeeds { @ledger.runs[id] == Run { ..old @ledger.runs[id], outcome } }
  claim @ledger.runs.size == old @ledger.runs.size
  claim every other in 0..@ledger.runs.size {
    other == id or @ledger.runs[other] == old @ledger.runs[other]
  }

  @ledger.record(id, outcome)
  prove every conflict in @search.conflicts.known {
    batch.is_isolated(conflict, @backlog, @ledger.runs)
      or search.passes(@ledger.runs[id], conflict.set, @backlog)
  } by {
    batch.stays_isolated(conflict, @backlog, old @ledger.runs, @ledger.runs)
  }

  @search.learn(@ledger.runs[id], @backlog, @ledger)
}

// Call this when the rigs have time for only one more trial each. From then on, trials that could
// add to the release go before those that explain a failure.
export fn Planner.wind_down(edit self) {
  claim identical(@ledger, old @ledger)

  @search.wind_down()
}

// Looks up a trial that was handed out.
export fn Planner.trial(self, id: TrialId) -> Trial? {
  claim (result is not none) == (id < @ledger.runs.size)
  claim if result is some(trial) {
    trial.changes == @backlog.ids_in(@ledger.runs[id].combination)
      and trial.outcome == @ledger.runs[id].outcome
      and trial.rig == @ledger.runs[id].rig
      and trial.purpose == @ledger.runs[id].purpose
      and trial.id == id
  }

  claim if result is some(trial) { @backlog.is_selection(trial.changes) }

  // **Inseparable.** No trial is stale when it's handed out, and the release never is.
  claim if result is some(trial) and not @backlog.is_stale(trial.changes) {
    every ids in @backlog.inseparable { backlog.has_all_or_none(trial.changes, ids) }
  }

  run = try @ledger.runs.get(id)
  changes = @backlog.ids_in(run.combination)
  Trial { id, rig: run.rig, purpose: run.purpose, changes, outcome: run.outcome }
}

// Returns the best set that has passed so far. It's none until something has.
export fn Planner.release(self) -> Release? {
  // **Passed as a whole.**
  claim if result is some(release) {
    @trial(release.trial) is some(trial)
      and trial.outcome == :passed
      and trial.changes == release.changes
  }

  claim if result is some(release) { not @backlog.is_stale(release.changes) }

  claim every entry in @backlog.entries {
    @ledger.holds(entry.group) == (result is some(release) and release.changes.has(entry.id))
  }

  // **The best.**
  claim if result is some(release) { release.priority == @backlog.worth(release.changes) }
  claim every id: TrialId {
    if @trial(id) is some(trial)
        and trial.outcome == :passed
        and not @backlog.is_stale(trial.changes) {
      result is some(release) and release.priority >= @backlog.worth(trial.changes)
    }
  }

  claim if result is some(release) { release.priority == @ledger.runs[release.trial].priority }
  claim every run in @ledger.runs {
    if run.outcome == :passed and not @ledger.is_stale(run.combination) {
      result is some(release) and release.priority >= run.priority
    }
  }

  proof staleness_agrees(self)
  id = try @ledger.held
  run = @ledger.runs[id]
  Release { changes: @backlog.ids_in(run.combination), priority: run.priority, trial: id }
}

// Returns the release and the evidence for everything that's left out. Trials that are still
// running count for nothing. It changes nothing, so it can also be asked for before the cutoff.
export fn Planner.report(self) -> Report {
  claim never panics
  claim result.release == @release()

  // **Nothing is lost.** Exactly the groups that aren't released are explained.
  claim every entry in @backlog.entries {
    @ledger.holds(entry.group)
      or result.left_out.has(verdict.explain(entry.group, @backlog, @ledger))
  }

  claim every entry in @backlog.entries {
    result.left_out.count(item => item.changes.has(entry.id))
      == if @ledger.holds(entry.group) { 0 } else { 1 }
  }

  claim every item in result.left_out {
    any group in 0..@backlog.groups.size {
      not @ledger.holds(group) and item == verdict.explain(group, @backlog, @ledger)
    }
  }

  claim every item in result.left_out { verdict.rests_on_its_trials(item, @backlog, @ledger.runs) }

  // A change is reported as replaced or withdrawn exactly when it is.
  claim every item in result.left_out { verdict.fits_the_requests(item, @backlog) }

  // No clash names a stale trial, since those that it names have just the change and its partners.
  claim every item in result.left_out {
    if item.verdict is :clash(clash) { not @backlog.is_stale(clash.partners) }
  }

  // Changes share a verdict only if there's no way to part them that the declarations allow.
  claim every item in result.left_out {
    every side: List<Text> {
      if backlog.keeps_together(side, @backlog.inseparable) {
        backlog.has_all_or_none(side, item.changes)
      }
    }
  }

  claim every rig: Text {
    result.rigs_out_of_order.has(rig) == trust.is_out_of_order_spec(@ledger.runs, rig)
  }

  claim every rig in result.rigs_out_of_order { result.rigs_out_of_order.count_of(rig) == 1 }

  proof staleness_agrees(self)
  runs = @ledger.runs
  var left_out = List<LeftOut>()
  groups = @backlog.groups_in_order()
  for at, group in groups {
    invariant every done in groups[..at] {
      @ledger.holds(done) or left_out.has(verdict.explain(done, @backlog, @ledger))
    }

    invariant every entry in @backlog.entries {
      left_out.count(item => item.changes.has(entry.id))
        == if @ledger.holds(entry.group) or not groups[..at].has(entry.group) { 0 } else { 1 }
    }

    if not @ledger.holds(group) { left_out.push(verdict.explain(group, @backlog, @ledger)) }
  }

  rigs = Set.of(runs.map(run => run.rig)).keys()
  Report {
    release: @release(),
    left_out,
    rigs_out_of_order: rigs.filter(rig => trust.is_out_of_order(runs, rig)),
  }
}

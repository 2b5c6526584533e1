// Decides what a free rig should test. A mistake here can waste rig time, but it can't release or
// blame anything, since only the ledger does that.

import ./backlog { Backlog }
import ./batch { Batch, Question, Suspect, is_isolated }
import ./combination { Combination, GroupId, same_groups_same_combination }
import ./conflicts { Conflict, Conflicts }
import ./ledger { Ledger, Purpose, Run, TrialId }
import ./queue
import ./standing { Standing }
import ./trust
import ./verdict

// A working rig often fails two or three trials in a row while a batch is being split.
const setbacks_before_rig_check = 4

// The trial that a free rig is to run.
pub data Assignment { combination: Combination, purpose: Purpose }

// `proposed` is what the batch had before any splitting.
data OpenBatch { proposed: Combination, batch: Batch, question: Question }

pub type Search {
  // The batches that need more trials, oldest first.
  open: List<OpenBatch>,
  // The groups that have been in a combination that passed.
  cleared: Set<GroupId> = Set(),
  // The groups that have failed by themselves, and aren't cleared. Only these can be faulty.
  failed_alone: Set<GroupId> = Set(),
  pub readonly conflicts: Conflicts = Conflicts.new(),
  is_winding_down: Bool = false,
}

pub spec fn Search.is_for(self, backlog: Backlog) -> Bool {
  every open in @open { open.question.is_for(backlog) }
}

// No batch is waiting for a trial that would be stale.
pub spec fn Search.is_current(self, ledger: Ledger) -> Bool {
  every open in @open { not ledger.is_stale(open.question.combination) }
}

// The baseline is followed like any batch, so it's retried like one.
pub fn Search.new(backlog: Backlog) -> Search {
  claim result.is_for(backlog) and result.conflicts.known.is_empty()

  Search { open: [OpenBatch.new(Batch.new([], 0), :baseline, backlog)] }
}

fn OpenBatch.new(take batch: Batch, purpose: Purpose, backlog: Backlog) -> OpenBatch {
  proposed = backlog.combine(batch.groups())
  OpenBatch { proposed, batch, question: Question { combination: proposed, purpose } }
}

// Call this whenever the ledger has recorded an outcome, with that trial.
pub fn Search.learn(edit self, run: Run, backlog: Backlog, ledger: Ledger) {
  proved require ledger.runs.has(run)
  claim @is_for(backlog) and @is_current(ledger)

  // A conflict is either newly isolated, or an old one that this trial hasn't just passed.
  claim every conflict in @conflicts.known {
    is_isolated(conflict, backlog, ledger.runs)
      or (old @conflicts.known).has(conflict) and not passes(run, conflict.set, backlog)
  }

  groups = run.combination.groups()
  if run.outcome == :failed and groups is [group] and not @cleared.has(group) {
    @failed_alone.add(group)
  }

  var explained = List<List<GroupId>>()
  if run.outcome == :passed {
    @cleared.extend(groups)
    @conflicts.reconsider(run.combination, backlog, ledger.runs)
    explained = @track_faults(groups, backlog, ledger).map(group => List.filled(1, group))
  }

  for open in replace(edit @open, []) {
    var batch = open.batch
    match batch.advance(backlog, ledger.runs) {
      :asks(question) => @open.push(OpenBatch { proposed: open.proposed, batch, question })
      :passed => {}
      :isolated(found) => for conflict in found {
        // Other batches that have this set fail for the same reason, unless the set is held.
        held = held_combination(backlog, ledger)
        if not held.has_all(conflict.set) { explained.push(conflict.set) }
        @conflicts.add(conflict)
      }
    }
  }

  @open.retain(open => {
    not explained.any(set => backlog.combine(open.batch.groups()).has_all(set))
  })

  @drop_stale(ledger)
}

// Keeps out each group that a pass has just shown to be faulty, whichever trials it failed, and
// returns those. A group that's in the pass returns to the queue, however often it has failed.
fn Search.track_faults(
  edit self,
  passed: [GroupId],
  backlog: Backlog,
  ledger: Ledger,
) -> List<GroupId> {
  claim every conflict in @conflicts.known {
    is_isolated(conflict, backlog, ledger.runs) or (old @conflicts.known).has(conflict)
  }

  for group in passed {
    if @failed_alone.swap_remove(group) { @conflicts.forget(group) }
  }

  var faulty = List<GroupId>()
  for group in @failed_alone {
    if @conflicts.blocks(group, backlog.combine([])) { continue }
    if not verdict.is_faulty(group, backlog, ledger) { continue }
    @conflicts.add(Conflict { group, set: [group], rivals: [] })
    faulty.push(group)
  }

  faulty
}

// Call this whenever the ledger has retired a group. A batch that has such a group goes on until it
// needs a trial with it, so what it has narrowed down isn't lost. A conflict that has one can stay,
// since no new batch could complete it.
pub fn Search.drop_stale(edit self, ledger: Ledger) {
  claim @is_current(ledger) and @conflicts == old @conflicts

  @open.retain(open => not ledger.is_stale(open.question.combination))
}

pub spec fn passes(run: Run, groups: [GroupId], backlog: Backlog) -> Bool {
  run.outcome == :passed and backlog.is_exactly(run.combination, groups)
}

pub fn Search.wind_down(edit self) { @is_winding_down = true }

pub fn Search.next_assignment(
  edit self,
  rig: Str,
  backlog: Backlog,
  ledger: Ledger,
) -> Assignment? {
  proved require @is_for(backlog) and @is_current(ledger)
  claim @is_for(backlog) and @is_current(ledger) and @conflicts == old @conflicts
  claim if result is some(assignment) {
    backlog.owns(assignment.combination) and not ledger.is_stale(assignment.combination)
  }

  claim if result is some(assignment) and assignment.purpose == :rig_check {
    assignment.combination == backlog.combine([])
  }

  claim if result is some(assignment) and assignment.purpose != :rig_check {
    not ledger.is_running(assignment.combination)
  }

  claim if result is some(assignment) and trust.is_out_of_order_spec(ledger.runs, rig) {
    assignment.purpose == :rig_check
  }

  // The work doesn't stop while any change could still be added to what's held.
  claim if result is none and ledger.is_idle() { @is_exhausted(backlog, ledger) }
  claim if result is none
      and ledger.is_idle()
      and trust.did_last_trial_pass_spec(ledger.runs, rig) {
    @has_no_retry_for(rig, backlog, ledger)
  }

  if remainder_to_try(backlog, ledger) is some(remainder) {
    if needs_check(ledger.runs, rig) { return rig_check(backlog) }
    return @open_batch(remainder, backlog, ledger)
  }

  // Near the cutoff, the surest gain is to merge what has passed, with nothing new to spoil it.
  merge = if @is_winding_down { @next_batch(backlog, ledger, takes_new: false) } else { none }
  new_batch = merge else @next_batch(backlog, ledger, takes_new: true)
  if @open.is_empty() and new_batch is none {
    swap = @doubtful_swap(backlog, ledger) else return @second_opinion(rig, backlog, ledger)
    @open.push(OpenBatch.new(swap, :batch, backlog))
  }

  if needs_check(ledger.runs, rig) { return rig_check(backlog) }

  // It would prove nothing for a rig to repeat its own setback before it has passed something. Nor
  // is a set repeated while the trouble may last, or one outage could be four rig faults. But the
  // baseline can't wait for a pass, since there may be none without it.
  setbacks = trust.setbacks_of(ledger.runs, rig)
  questions =
    @open.map(open => open.question).filter(question => not ledger.is_running(question.combination))
  baseline = backlog.combine([])
  suitable = questions.filter(question => {
    not setbacks.any(id => ledger.runs[id].combination == question.combination)
      and (question.combination == baseline
        or not trust.is_too_soon_to_repeat(ledger.runs, rig, question.combination))
  })

  // Older batches go first, until there's no time left to use what their trials would show. Even
  // then, the baseline can't wait if there's nothing else to release.
  if not @is_winding_down or new_batch is none or ledger.held is none {
    if suitable.first_where(question => question.is_urgent) is some(question) {
      return assignment_for(question, ledger)
    }
  }

  if new_batch is some(batch) { return @open_batch(batch, backlog, ledger) }

  // With nothing else to do, the rig seeks the pass that a question is waiting for. Or else it
  // repeats another rig's setback, since that rig may never come back.
  if suitable.size < questions.size { return rig_check(backlog) }
  question = suitable.first() else return @second_opinion(rig, backlog, ledger)
  assignment_for(question, ledger)
}

// A bad rig can pass its checks and fail all else. So a set that was given up on one rig, and keeps
// a group out, gets one trial on a working rig that has nothing else to do.
fn Search.second_opinion(self, rig: Str, backlog: Backlog, ledger: Ledger) -> Assignment? {
  claim if result is some(assignment) {
    assignment.purpose == :retry
      and trust.did_last_trial_pass_spec(ledger.runs, rig)
      and backlog.owns(assignment.combination)
      and not ledger.is_stale(assignment.combination)
      and not ledger.is_running(assignment.combination)
  }

  claim if result is none
      and ledger.is_idle()
      and trust.did_last_trial_pass_spec(ledger.runs, rig) {
    @has_no_retry_for(rig, backlog, ledger)
  }

  if not trust.did_last_trial_pass(ledger.runs, rig) { return none }
  held = held_combination(backlog, ledger)
  in_the_way = @conflicts.known.filter(conflict => {
    conflict.keeps_out_of(held) and not ledger.retired.has(conflict.group)
  })

  for conflict in in_the_way.sorted_by(conflict => -backlog.groups[conflict.group].priority) {
    set = backlog.combine(conflict.set)
    if is_due_on(rig, set, ledger) { return Assignment { combination: set, purpose: :retry } }

    // A group that could displace its rivals is also kept out by that swap, if it was given up.
    swapped = @conflicts.swap_in(conflict.group, held, backlog.groups) else continue
    if is_due_on(rig, swapped, ledger) and Standing.of(ledger.runs, swapped).is_given_up() {
      return Assignment { combination: backlog.combine(swapped.groups()), purpose: :retry }
    }
  }

  none
}

fn is_due_on(rig: Str, set: Combination, ledger: Ledger) -> Bool {
  trust.is_tried_on_one_other_rig(ledger.runs, set, rig) and not ledger.is_running(set)
}

// No conflict that keeps a group out rests on one other rig.
pub spec fn Search.has_no_retry_for(self, rig: Str, backlog: Backlog, ledger: Ledger) -> Bool {
  every conflict in @conflicts.known {
    if not ledger.holds(conflict.group)
        and not ledger.retired.has(conflict.group)
        and backlog.has_groups(conflict.set)
        and every other in conflict.set { other == conflict.group or ledger.holds(other) } {
      not trust.is_tried_on_one_other_rig_spec(ledger.runs, backlog.combine(conflict.set), rig)
    }
  }
}

fn Search.open_batch(edit self, take batch: Batch, backlog: Backlog, ledger: Ledger) -> Assignment {
  opened = OpenBatch.new(batch, :batch, backlog)
  @open.push(opened)
  assignment_for(opened.question, ledger)
}

fn needs_check(runs: [Run], rig: Str) -> Bool {
  setbacks = trust.setbacks_of(runs, rig)
  if setbacks.size >= setbacks_before_rig_check or trust.is_out_of_order(runs, rig) { return true }

  // A wreck may really be the work of the trial that came next. So a set that has had one is
  // followed by a check, which can't be the cause.
  setbacks is [id] and trust.has_had_a_wreck(runs, runs[id].combination)
}

// What's left of a stale pass is the surest way to win back a release. Only the best remainder
// counts, and only until it has been handed out.
fn remainder_to_try(backlog: Backlog, ledger: Ledger) -> Batch? {
  claim if result is some(batch) { has_none_retired(batch.groups(), ledger) }
  claim if result is some(batch) { not ledger.is_running(backlog.combine(batch.groups())) }

  var best: TrialId? = none, to_beat = ledger.held.map(id => ledger.runs[id].priority) else 0
  for id, run in ledger.runs {
    // A pass that's worth more than the release has to be stale.
    if run.outcome != :passed or run.priority <= to_beat { continue }
    var worth = run.priority
    for group in ledger.retired {
      if run.combination.has(group) { worth -= backlog.groups[group].priority }
    }

    if worth > to_beat { (best, to_beat) = (id, worth) }
  }

  groups = ledger.runs[try best].combination.groups().filter(group => not ledger.retired.has(group))
  remainder = backlog.combine(groups)
  if ledger.runs.any(run => run.combination == remainder) { return none }
  by_priority = groups.sorted_by(group => -backlog.groups[group].priority)
  opened = Batch.new(by_priority.map(group => Suspect { group, risk: queue.least_risk }), 0)
  proof same_groups_same_combination(backlog.combine(opened.groups()), remainder)
  opened
}

fn assignment_for(question: Question, ledger: Ledger) -> Assignment {
  is_repeat = ledger.runs.any(run => run.combination == question.combination)
  Assignment {
    combination: question.combination,
    purpose: if is_repeat { :retry } else { question.purpose },
  }
}

// A rig is checked on the baseline, since any other set may have passed by luck.
fn rig_check(backlog: Backlog) -> Assignment {
  Assignment { combination: backlog.combine([]), purpose: :rig_check }
}

fn held_combination(backlog: Backlog, ledger: Ledger) -> Combination {
  claim every group: GroupId { result.has(group) == ledger.holds(group) }

  ledger.held.map(id => ledger.runs[id].combination) else backlog.combine([])
}

spec fn has_none_retired(groups: [GroupId], ledger: Ledger) -> Bool {
  every group in groups { not ledger.retired.has(group) }
}

// Returns the groups that aren't held, and still could be.
fn candidates(backlog: Backlog, ledger: Ledger) -> List<GroupId> {
  backlog.group_ids().filter(group => not ledger.holds(group) and not ledger.retired.has(group))
}

// Every group that isn't held or retired would complete a conflict if it were added.
pub spec fn Search.is_exhausted(self, backlog: Backlog, ledger: Ledger) -> Bool {
  every group in 0..backlog.groups.size {
    ledger.holds(group) or ledger.retired.has(group) or any conflict in @conflicts.known {
      conflict.group == group
        and every other in conflict.set { other == group or ledger.holds(other) }
    }
  }
}

// With nothing else to do, each swap that was too risky for a batch is tried by itself.
fn Search.doubtful_swap(self, backlog: Backlog, ledger: Ledger) -> Batch? {
  claim if result is some(batch) { has_none_retired(batch.groups(), ledger) }

  held = held_combination(backlog, ledger)
  for group in candidates(backlog, ledger).sorted_by(group => -backlog.groups[group].priority) {
    if not @conflicts.blocks(group, held) { continue }
    swapped = @conflicts.swap_in(group, held, backlog.groups) else continue
    if Standing.of(ledger.runs, swapped).is_settled or ledger.is_running(swapped) { continue }
    in_order = swapped.without(group).groups() + [group]
    return Batch.new(in_order.map(member => Suspect { group: member, risk: queue.least_risk }), 0)
  }

  none
}

// A batch is what's held, then what has passed on other rigs, and then new groups from the queue.
// So passes that were made side by side are merged without a trial of their own.
fn Search.next_batch(self, backlog: Backlog, ledger: Ledger, takes_new: Bool) -> Batch? {
  spec is_last_resort = takes_new and @open.is_empty() and ledger.is_idle()

  claim if result is none and is_last_resort { @is_exhausted(backlog, ledger) }
  claim if result is some(batch) { has_none_retired(batch.groups(), ledger) }
  claim if result is some(batch) { not ledger.is_running(backlog.combine(batch.groups())) }

  held = held_combination(backlog, ledger)
  reserved = Set.of(@open.flat_map(open => open.batch.reserved(@cleared)))
  free = candidates(backlog, ledger).filter(group => not reserved.has(group))

  var base = copy held
  cleared = free.filter(group => @cleared.has(group))
  by_priority = cleared.sorted_by(group => -backlog.groups[group].priority)
  for at, group in by_priority {
    invariant (any added in by_priority[..at] { base.has(added) })
      or base == held and every done in by_priority[..at] { @conflicts.blocks(done, held) }

    invariant not ledger.is_stale(base)

    @conflicts.admit(group, edit base, backlog.groups)
  }

  waiting = free.filter(group => not @cleared.has(group) and not @conflicts.blocks(group, base))
  picked: List<GroupId> = if takes_new {
    take_from_queue(waiting, base, backlog, ledger)
  } else {
    []
  }

  combination = backlog.combine(base.groups() + picked)
  is_open = @open.any(open => {
    open.proposed == combination or backlog.combine(open.batch.groups()) == combination
  })

  // If the batch adds nothing, no cleared group was admitted and none was waiting, so all are
  // blocked.
  prove if combination == held and is_last_resort { @is_exhausted(backlog, ledger) } by {
    prove every group in 0..backlog.groups.size {
      held.has(group) or ledger.retired.has(group) or free.has(group)
    }

    prove every group in picked { combination.has(group) and not held.has(group) }
    prove picked.is_empty()
    prove every group in free { @conflicts.blocks(group, held) }
  }

  if combination == held or is_open { return none }

  // They're split in the order that they were admitted, so a culprit is blocked the next time.
  trusted = (held.groups() + by_priority).filter(group => base.has(group))
  suspects = trusted.map(group => Suspect { group, risk: queue.least_risk })
    + picked.map(group => Suspect { group, risk: queue.risk_of(backlog.groups[group]) })

  prove has_none_retired(trusted, ledger) and has_none_retired(picked, ledger)
  prove every suspect in suspects { not ledger.retired.has(suspect.group) }

  // If a held group was displaced, what's left of the held set has never passed.
  opened =
    Batch.new(suspects, passing: if base.has_all(held.groups()) { held.groups().size } else { 0 })
  if ledger.is_running(backlog.combine(opened.groups())) { none } else { opened }
}

// Returns the groups to add to the base. Those that are already running on top of it are passed
// over, so that a slow trial doesn't hold up the rest of the queue.
fn take_from_queue(
  waiting: [GroupId],
  base: Combination,
  backlog: Backlog,
  ledger: Ledger,
) -> List<GroupId> {
  claim if ledger.is_idle() { result.is_empty() == waiting.is_empty() }
  claim every group in result { waiting.has(group) }

  var rest = copy waiting
  loop {
    picked = queue.pick(rest, backlog.groups)
    if picked.is_empty() or not ledger.is_running(backlog.combine(base.groups() + picked)) {
      return picked
    }

    rest.retain(group => not picked.has(group))
  }
}

// The order of work: which of the trials that could be run goes to a free rig.

part of search

// A working rig often fails two or three trials in a row while a batch is being split.
const setbacks_before_rig_check = 4

// The trial that a free rig is to run.
pub data Assignment { combination: Combination, purpose: Purpose }

// A free rig gets the first of the seven kinds of work below that there is for it.
pub fn Search.next_assignment(
  edit self,
  rig: Str,
  backlog: Backlog,
  ledger: Ledger,
) -> Assignment? {
  proved require @is_for(backlog) and @is_current(ledger)
  claim @is_for(backlog) and @is_current(ledger) and @conflicts == old @conflicts
  claim if result is some(assignment) {
    backlog.owns(assignment.combination) and not ledger.is_stale(assignment.combination)
  }

  claim if result is some(assignment) and assignment.purpose == :rig_check {
    assignment.combination == backlog.combine([])
  }

  claim if result is some(assignment) and assignment.purpose != :rig_check {
    not ledger.is_running(assignment.combination)
  }

  claim if result is some(assignment) and trust.is_out_of_order_spec(ledger.runs, rig) {
    assignment.purpose == :rig_check
  }

  // The work doesn't stop while any change could still be added to what's held.
  claim if result is none and ledger.is_idle() { @is_exhausted(backlog, ledger) }
  claim if result is none
      and ledger.is_idle()
      and trust.did_last_trial_pass_spec(ledger.runs, rig) {
    @has_no_retry_for(rig, backlog, ledger)
  }

  new_work = @new_work(backlog, ledger)
  if new_work is none and @open.is_empty() { @open_doubtful_swap(backlog, ledger) }
  has_work = new_work is not none or not @open.is_empty()

  // 1. A check that the rig is due.
  if has_work and needs_check(ledger.runs, rig) { return rig_check(backlog) }

  // 2. The remainder of a stale pass.
  if new_work is :remainder(batch) { return assignment_for(@open_batch(batch, backlog), ledger) }

  // 3. The oldest follow-up that's urgent, unless there's no time left to use its answer.
  follow_ups = @follow_ups_for(rig, backlog, ledger)
  is_too_late = new_work is not none and @puts_new_batches_first(ledger)
  if follow_ups.urgent is some(next) and not is_too_late { return assignment_for(next, ledger) }

  // 4. A new batch.
  if new_work is :batch(batch) { return assignment_for(@open_batch(batch, backlog), ledger) }

  // 5. A check, which may be the pass that a repeat is waiting for.
  if follow_ups.is_any_waiting { return rig_check(backlog) }

  // 6. Any other follow-up. It repeats another rig's setback, since that rig may never come back.
  if follow_ups.oldest is some(next) { return assignment_for(next, ledger) }

  // 7. A set that just one other rig has given up.
  @second_opinion(rig, backlog, ledger)
}

// A batch that could be opened now. It's forgotten unless the rig takes it.
type NewWork = remainder(Batch) | batch(Batch)

fn Search.new_work(self, backlog: Backlog, ledger: Ledger) -> NewWork? {
  if remainder_to_try(backlog, ledger) is some(remainder) { return :remainder(remainder) }

  // Near the cutoff, the surest gain is to merge what has passed, with nothing new to spoil it.
  merge = if @is_winding_down { @next_batch(backlog, ledger, takes_new: false) } else { none }
  :batch(try (merge else @next_batch(backlog, ledger, takes_new: true)))
}

// The swap stays open whatever this rig gets. It may have failed before, so it's handed out as a
// follow-up, which waits for trouble to pass.
fn Search.open_doubtful_swap(edit self, backlog: Backlog, ledger: Ledger) {
  if @doubtful_swap(backlog, ledger) is some(swap) { _ = @open_batch(swap, backlog) }
}

// Even near the cutoff, the baseline can't wait if there's nothing else to release.
fn Search.puts_new_batches_first(self, ledger: Ledger) -> Bool {
  @is_winding_down and ledger.held is not none
}

// What the open batches ask for, apart from what's running.
data FollowUps {
  // The oldest question that the rig can take now, and the oldest such that's urgent.
  oldest: Question?,
  urgent: Question?,
  // True if the rig can't take one of them until something has passed.
  is_any_waiting: Bool,
}

fn Search.follow_ups_for(self, rig: Str, backlog: Backlog, ledger: Ledger) -> FollowUps {
  questions =
    @open.map(open => open.question).filter(question => not ledger.is_running(question.combination))
  if questions.is_empty() {
    return FollowUps { oldest: none, urgent: none, is_any_waiting: false }
  }

  // It would prove nothing for a rig to repeat its own setback before it has passed something. Nor
  // is a set repeated while the trouble may last, or one outage could be four rig faults. But the
  // baseline can't wait for a pass, since there may be none without it.
  setbacks = trust.setbacks_of(ledger.runs, rig)
  baseline = backlog.combine([])
  ready = questions.filter(question => {
    not setbacks.any(id => ledger.runs[id].combination == question.combination)
      and (question.combination == baseline
        or not trust.is_too_soon_to_repeat(ledger.runs, rig, question.combination))
  })

  FollowUps {
    oldest: ready.first(),
    urgent: ready.first_where(question => question.is_urgent),
    is_any_waiting: ready.size < questions.size,
  }
}

// Starts to follow a batch, and returns its first question.
fn Search.open_batch(edit self, take batch: Batch, backlog: Backlog) -> Question {
  opened = OpenBatch.new(batch, :batch, backlog)
  question = copy opened.question
  @open.push(opened)
  question
}

fn assignment_for(question: Question, ledger: Ledger) -> Assignment {
  is_repeat = ledger.runs.any(run => run.combination == question.combination)
  Assignment {
    combination: question.combination,
    purpose: if is_repeat { :retry } else { question.purpose },
  }
}

fn needs_check(runs: [Run], rig: Str) -> Bool {
  setbacks = trust.setbacks_of(runs, rig)
  if setbacks.size >= setbacks_before_rig_check or trust.is_out_of_order(runs, rig) { return true }

  // A wreck may really be the work of the trial that came next. So a set that has had one is
  // followed by a check, which can't be the cause.
  setbacks is [id] and trust.has_had_a_wreck(runs, runs[id].combination)
}

// A rig is checked on the baseline, since any other set may have passed by luck.
fn rig_check(backlog: Backlog) -> Assignment {
  Assignment { combination: backlog.combine([]), purpose: :rig_check }
}

// A bad rig can pass its checks and fail all else. So a set that was given up on one rig, and keeps
// a group out, gets one trial on a working rig that has nothing else to do.
fn Search.second_opinion(self, rig: Str, backlog: Backlog, ledger: Ledger) -> Assignment? {
  claim if result is some(assignment) {
    assignment.purpose == :retry
      and trust.did_last_trial_pass_spec(ledger.runs, rig)
      and backlog.owns(assignment.combination)
      and not ledger.is_stale(assignment.combination)
      and not ledger.is_running(assignment.combination)
  }

  claim if result is none
      and ledger.is_idle()
      and trust.did_last_trial_pass_spec(ledger.runs, rig) {
    @has_no_retry_for(rig, backlog, ledger)
  }

  if not trust.did_last_trial_pass(ledger.runs, rig) { return none }
  held = held_combination(backlog, ledger)
  in_the_way = @conflicts.known.filter(conflict => {
    conflict.keeps_out_of(held) and not ledger.retired.has(conflict.group)
  })

  for conflict in in_the_way.sorted_by(conflict => -backlog.groups[conflict.group].priority) {
    set = backlog.combine(conflict.set)
    if is_due_on(rig, set, ledger) { return Assignment { combination: set, purpose: :retry } }

    // A group that could displace its rivals is also kept out by that swap, if it was given up.
    swapped = @conflicts.swap_in(conflict.group, held, backlog.groups) else continue
    if is_due_on(rig, swapped, ledger) and Standing.of(ledger.runs, swapped).is_given_up() {
      return Assignment { combination: backlog.combine(swapped.groups()), purpose: :retry }
    }
  }

  none
}

fn is_due_on(rig: Str, set: Combination, ledger: Ledger) -> Bool {
  trust.is_tried_on_one_other_rig(ledger.runs, set, rig) and not ledger.is_running(set)
}

// No conflict that keeps a group out rests on one other rig.
pub spec fn Search.has_no_retry_for(self, rig: Str, backlog: Backlog, ledger: Ledger) -> Bool {
  every conflict in @conflicts.known {
    if not ledger.holds(conflict.group)
        and not ledger.retired.has(conflict.group)
        and backlog.has_groups(conflict.set)
        and conflict.are_others_held(ledger) {
      not trust.is_tried_on_one_other_rig_spec(ledger.runs, backlog.combine(conflict.set), rig)
    }
  }
}

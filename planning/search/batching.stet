// Forms new batches, from the queue, from a stale pass or from a swap.

part of search

// A batch is what's held, then what has passed on other rigs, and then new groups from the queue.
// So passes that were made side by side are merged without a trial of their own.
fn Search.next_batch(self, backlog: Backlog, ledger: Ledger, takes_new: Bool) -> Batch? {
  spec is_last_resort = takes_new and @open.is_empty() and ledger.is_idle()

  claim if result is none and is_last_resort { @is_exhausted(backlog, ledger) }
  claim if result is some(batch) { has_none_retired(batch.groups(), ledger) }
  claim if result is some(batch) { not ledger.is_running(backlog.combine(batch.groups())) }

  held = held_combination(backlog, ledger)
  reserved = Set.of(@open.flat_map(open => open.batch.reserved(@cleared)))
  free = candidates(backlog, ledger).filter(group => not reserved.has(group))

  var base = copy held
  cleared = free.filter(group => @cleared.has(group))
  by_priority = cleared.sorted_by(group => -backlog.groups[group].priority)
  for at, group in by_priority {
    invariant (any added in by_priority[..at] { base.has(added) })
      or base == held and every done in by_priority[..at] { @conflicts.blocks(done, held) }

    invariant not ledger.is_stale(base)
    invariant every other: GroupId {
      if base.has(other) { held.has(other) or by_priority.has(other) }
    }

    @conflicts.admit(group, edit base, backlog.groups)
  }

  waiting = free.filter(group => {
    takes_new and not @cleared.has(group) and not @conflicts.blocks(group, base)
  })

  (picked, combination) = try fill_from_queue(base, waiting, backlog, ledger)

  // If the batch adds nothing, no cleared group was admitted and none was waiting, so all are
  // blocked.
  prove if combination == held and is_last_resort { @is_exhausted(backlog, ledger) } by {
    prove every group in 0..backlog.groups.size {
      held.has(group) or ledger.retired.has(group) or free.has(group)
    }

    prove every group in picked { combination.has(group) and not held.has(group) }
    prove picked.is_empty()
    prove every group in free { @conflicts.blocks(group, held) }
  }

  if combination == held or @is_open(combination, backlog) { return none }

  // They're split in the order that they were admitted, so a culprit is blocked the next time.
  trusted = (held.groups() + by_priority).filter(group => base.has(group))
  suspects = trusted.map(group => Suspect { group, risk: queue.least_risk })
    + picked.map(group => Suspect { group, risk: queue.risk_of(backlog.groups[group]) })

  prove has_none_retired(trusted, ledger) and has_none_retired(picked, ledger)
  prove every suspect in suspects { not ledger.retired.has(suspect.group) }

  // If a held group was displaced, what's left of the held set has never passed.
  opened =
    Batch.new(suspects, passing: if base.has_all(held.groups()) { held.groups().size } else { 0 })
  prove every group: GroupId { trusted.has(group) == base.has(group) }
  prove every group: GroupId { opened.groups().has(group) == combination.has(group) }
  proof same_groups_same_combination(backlog.combine(opened.groups()), combination)
  opened
}

// Returns the groups to add to the base, and the set that they make with it. Those that are already
// running on top of it are passed over, so that a slow trial doesn't hold up the rest of the queue.
// It's none if that leaves just the base, and the base is running too.
fn fill_from_queue(
  base: Combination,
  waiting: [GroupId],
  backlog: Backlog,
  ledger: Ledger,
) -> (List<GroupId>, Combination)? {
  claim if ledger.is_idle() {
    result is some((picked, _)) and picked.is_empty() == waiting.is_empty()
  }

  claim if result is some((picked, combination)) {
    backlog.owns(combination)
      and not ledger.is_running(combination)
      and (every group in picked { waiting.has(group) })
      and every group: GroupId {
        combination.has(group) == (base.has(group) or picked.has(group))
      }
  }

  var rest = copy waiting
  loop {
    picked = queue.pick(rest, backlog.groups)
    combination = backlog.combine(base.groups() + picked)
    if not ledger.is_running(combination) { return (picked, combination) }
    if picked.is_empty() { return none }
    rest.retain(group => not picked.has(group))
  }
}

// Returns true if an open batch began with this set, or has been narrowed down to it.
fn Search.is_open(self, combination: Combination, backlog: Backlog) -> Bool {
  @open.any(open => {
    open.proposed == combination or backlog.combine(open.batch.groups()) == combination
  })
}

// What's left of a stale pass is the surest way to win back a release. Only the best remainder
// counts, and only until it has been handed out.
fn remainder_to_try(backlog: Backlog, ledger: Ledger) -> Batch? {
  claim if result is some(batch) { has_none_retired(batch.groups(), ledger) }
  claim if result is some(batch) { not ledger.is_running(backlog.combine(batch.groups())) }

  var best: TrialId? = none, to_beat = ledger.held.map(id => ledger.runs[id].priority) else 0
  for id, run in ledger.runs {
    // A pass that's worth more than the release has to be stale.
    if run.outcome != :passed or run.priority <= to_beat { continue }
    var worth = run.priority
    for group in ledger.retired {
      if run.combination.has(group) { worth -= backlog.groups[group].priority }
    }

    if worth > to_beat { (best, to_beat) = (id, worth) }
  }

  groups = ledger.runs[try best].combination.groups().filter(group => not ledger.retired.has(group))
  remainder = backlog.combine(groups)
  if ledger.runs.any(run => run.combination == remainder) { return none }
  by_priority = groups.sorted_by(group => -backlog.groups[group].priority)
  opened = Batch.new(by_priority.map(group => Suspect { group, risk: queue.least_risk }), 0)
  proof same_groups_same_combination(backlog.combine(opened.groups()), remainder)
  opened
}

// With nothing else to do, each swap that was too risky for a batch is tried by itself.
fn Search.doubtful_swap(self, backlog: Backlog, ledger: Ledger) -> Batch? {
  claim if result is some(batch) { has_none_retired(batch.groups(), ledger) }

  held = held_combination(backlog, ledger)
  for group in candidates(backlog, ledger).sorted_by(group => -backlog.groups[group].priority) {
    if not @conflicts.blocks(group, held) { continue }
    swapped = @conflicts.swap_in(group, held, backlog.groups) else continue
    if Standing.of(ledger.runs, swapped).is_settled or ledger.is_running(swapped) { continue }
    in_order = swapped.without(group).groups() + [group]
    return Batch.new(in_order.map(member => Suspect { group: member, risk: queue.least_risk }), 0)
  }

  none
}

// Returns the groups that aren't held, and still could be.
fn candidates(backlog: Backlog, ledger: Ledger) -> List<GroupId> {
  backlog.group_ids().filter(group => not ledger.holds(group) and not ledger.retired.has(group))
}

spec fn has_none_retired(groups: [GroupId], ledger: Ledger) -> Bool {
  every group in groups { not ledger.retired.has(group) }
}

// Every group that isn't held or retired would complete a conflict if it were added.
pub spec fn Search.is_exhausted(self, backlog: Backlog, ledger: Ledger) -> Bool {
  every group in 0..backlog.groups.size {
    ledger.holds(group) or ledger.retired.has(group) or any conflict in @conflicts.known {
      conflict.group == group and conflict.are_others_held(ledger)
    }
  }
}

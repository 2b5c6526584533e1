// Takes in each outcome: which groups it clears or keeps out, and where it leads the open batches.

part of search

// Call this whenever the ledger has recorded an outcome, with that trial.
pub fn Search.learn(edit self, run: Run, backlog: Backlog, ledger: Ledger) {
  proved require ledger.runs.has(run)
  claim @is_for(backlog) and @is_current(ledger)

  // A conflict is either newly isolated, or an old one that this trial hasn't just passed.
  claim every conflict in @conflicts.known {
    is_isolated(conflict, backlog, ledger.runs)
      or (old @conflicts.known).has(conflict) and not passes(run, conflict.set, backlog)
  }

  groups = run.combination.groups()
  if run.outcome == :failed and groups is [group] and not @cleared.has(group) {
    @failed_alone.add(group)
  }

  var explained = List<List<GroupId>>()
  if run.outcome == :passed {
    @cleared.extend(groups)
    @conflicts.reconsider(run.combination, backlog, ledger.runs)
    explained = @track_faults(groups, backlog, ledger).map(group => List.filled(1, group))
  }

  for open in replace(edit @open, []) {
    var batch = open.batch
    match batch.advance(backlog, ledger.runs) {
      :asks(question) => @open.push(OpenBatch { proposed: open.proposed, batch, question })
      :passed => {}
      :isolated(found) => for conflict in found {
        // Other batches that have this set fail for the same reason, unless the set is held.
        held = held_combination(backlog, ledger)
        if not held.has_all(conflict.set) { explained.push(conflict.set) }
        @conflicts.add(conflict)
      }
    }
  }

  @open.retain(open => {
    not explained.any(set => backlog.combine(open.batch.groups()).has_all(set))
  })

  @drop_stale(ledger)
}

// Keeps out each group that a pass has just shown to be faulty, whichever trials it failed, and
// returns those. A group that's in the pass returns to the queue, however often it has failed.
fn Search.track_faults(
  edit self,
  passed: [GroupId],
  backlog: Backlog,
  ledger: Ledger,
) -> List<GroupId> {
  claim every conflict in @conflicts.known {
    is_isolated(conflict, backlog, ledger.runs) or (old @conflicts.known).has(conflict)
  }

  for group in passed {
    if @failed_alone.swap_remove(group) { @conflicts.forget(group) }
  }

  var faulty = List<GroupId>()
  for group in @failed_alone {
    if @conflicts.blocks(group, backlog.combine([])) { continue }
    if not verdict.is_faulty(group, backlog, ledger) { continue }
    @conflicts.add(Conflict { group, set: [group], rivals: [] })
    faulty.push(group)
  }

  faulty
}

// Call this whenever the ledger has retired a group. A batch that has such a group goes on until it
// needs a trial with it, so what it has narrowed down isn't lost. A conflict that has one can stay,
// since no new batch could complete it.
pub fn Search.drop_stale(edit self, ledger: Ledger) {
  claim @is_current(ledger) and @conflicts == old @conflicts

  @open.retain(open => not ledger.is_stale(open.question.combination))
}

pub spec fn passes(run: Run, groups: [GroupId], backlog: Backlog) -> Bool {
  run.outcome == :passed and backlog.is_exactly(run.combination, groups)
}

// Takes in each outcome: which groups it clears or keeps out, and where it leads the open batches.

part of search

// Call this whenever the ledger has recorded an outcome, with that trial.
pub fn Search.learn(edit self, run: Run, backlog: Backlog, ledger: Ledger) {
  proved require ledger.runs.has(run)
  claim @is_for(backlog) and @is_current(ledger)

  // A conflict is either newly isolated, or an old one that this trial hasn't just passed.
  claim every conflict in @conflicts.known {
    is_isolated(conflict, backlog, ledger.runs)
      or (old @conflicts.known).has(conflict) and not passes(run, conflict.set, backlog)
  }

  // The sets that are now known to fail.
  var explained = List<List<GroupId>>()
  if run.outcome == :failed { @note_failure(run.combination) }
  if run.outcome == :passed {
    @clear(run.combination, backlog, ledger)
    explained = @keep_out_faulty_groups(backlog, ledger)
  }

  explained += @advance_batches(backlog, ledger)
  @drop_explained(explained, backlog)
  @drop_stale(ledger)
}

fn Search.note_failure(edit self, failed: Combination) {
  if failed.groups() is [group] and not @cleared.has(group) { @failed_alone.add(group) }
}

// Clears the groups of a pass, and lifts the conflicts that it overturns.
fn Search.clear(edit self, passed: Combination, backlog: Backlog, ledger: Ledger) {
  proved require standing.ever_passed(ledger.runs, passed)
  claim every conflict in @conflicts.known {
    (old @conflicts.known).has(conflict) and not backlog.is_exactly(passed, conflict.set)
  }

  groups = passed.groups()
  @cleared.extend(groups)

  // Any conflict goes if its set is no longer given up. But a set that has failed often enough
  // stays given up, despite a pass within a larger one.
  @conflicts.reconsider(passed, backlog, ledger.runs)

  // That isn't enough for a faulty group. The report stops blaming it with its first pass in any
  // set, however often it has failed, so it has to return to the queue then too.
  for group in groups {
    if @failed_alone.swap_remove(group) { @conflicts.drop_all_against(group) }
  }
}

// Adds a conflict for each group that the report now calls faulty, and returns their sets. It takes
// a pass to confirm a failure, so no other outcome can show one.
//
// The batches find most faults too, but neither route can stand in for the other. No batch follows
// up a chosen trial, so some faults are found only here. And only a batch gives up a group that
// isn't called faulty, such as one that keeps causing rig faults.
fn Search.keep_out_faulty_groups(
  edit self,
  backlog: Backlog,
  ledger: Ledger,
) -> List<List<GroupId>> {
  claim every conflict in @conflicts.known {
    is_isolated(conflict, backlog, ledger.runs) or (old @conflicts.known).has(conflict)
  }

  var explained = List<List<GroupId>>()
  for group in @failed_alone {
    if @conflicts.is_given_up_alone(group) { continue }
    if not verdict.is_faulty(group, backlog, ledger) { continue }
    @conflicts.add(Conflict { group, set: [group], rivals: [] })
    explained.push([group])
  }

  explained
}

// Takes each batch as far as the trials allow, and closes those that are done. Adds the conflicts
// that they have isolated, and returns those sets that would explain another batch's failure.
fn Search.advance_batches(edit self, backlog: Backlog, ledger: Ledger) -> List<List<GroupId>> {
  claim @is_for(backlog)
  claim every conflict in @conflicts.known {
    is_isolated(conflict, backlog, ledger.runs) or (old @conflicts.known).has(conflict)
  }

  var explained = List<List<GroupId>>()
  for open in replace(edit @open, []) {
    var batch = open.batch
    match batch.advance(backlog, ledger.runs) {
      :asks(question) => @open.push(OpenBatch { proposed: open.proposed, batch, question })
      :passed => {}
      :isolated(found) => for conflict in found {
        // Other batches that have this set fail for the same reason, unless the set is held.
        held = held_combination(backlog, ledger)
        if not held.has_all(conflict.set) { explained.push(conflict.set) }
        @conflicts.add(conflict)
      }
    }
  }

  explained
}

// A batch that has a set which is known to fail needs no more trials. Its other groups go back to
// the queue.
fn Search.drop_explained(edit self, explained: [List<GroupId>], backlog: Backlog) {
  @open.retain(open => {
    not explained.any(set => backlog.combine(open.batch.groups()).has_all(set))
  })
}

// Call this whenever the ledger has retired a group. A batch that has such a group goes on until it
// needs a trial with it, so what it has narrowed down isn't lost. A conflict that has one can stay,
// since no new batch could complete it.
pub fn Search.drop_stale(edit self, ledger: Ledger) {
  claim @is_current(ledger) and @conflicts == old @conflicts

  @open.retain(open => not ledger.is_stale(open.question.combination))
}

pub spec fn passes(run: Run, groups: [GroupId], backlog: Backlog) -> Bool {
  run.outcome == :passed and backlog.is_exactly(run.combination, groups)
}

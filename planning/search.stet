// Decides what a free rig should test. A mistake here can waste rig time, but it can't release or
// blame anything, since only the ledger does that.

import ./backlog { Backlog }
import ./batch { Batch }
import ./combination { Combination, GroupId }
import ./ledger { Ledger, Purpose, Run }
import ./queue

pub data Request { combination: Combination, purpose: Purpose }

pub type Search {
  // The batches that haven't passed, oldest first.
  batches: List<Batch> = [],
  // The groups that have been in a combination that passed.
  cleared: Set<GroupId> = Set(),
}

pub fn Search.new() -> Search { Search {} }

pub fn Search.next_request(edit self, backlog: Backlog, ledger: Ledger) -> Request? {
  if ledger.runs.is_empty() {
    return Request { combination: backlog.combine([]), purpose: :baseline }
  }

  batch = try @next_batch(backlog, ledger)
  @batches.push(batch)
  Request { combination: backlog.combine(batch.groups), purpose: :batch }
}

// Call this when the ledger has recorded a trial's outcome.
pub fn Search.learn(edit self, run: Run, backlog: Backlog) {
  if run.outcome != :passed { return }
  @cleared.extend(run.combination.groups())
  @batches.retain(batch => backlog.combine(batch.groups) != run.combination)
}

// A batch is what's held, then what has passed on other rigs, and then new groups from the queue.
// So passes that were made side by side are merged without a trial of their own.
fn Search.next_batch(self, backlog: Backlog, ledger: Ledger) -> Batch? {
  held = ledger.held.map(id => ledger.runs[id].combination) else backlog.combine([])
  var reserved = Set<GroupId>()
  for batch in @batches {
    reserved.extend(batch.groups.filter(group => not @cleared.has(group)))
  }

  free = backlog.group_ids().filter(group => not held.has(group) and not reserved.has(group))
  added = free.filter(group => @cleared.has(group))
    + queue.choose(free.filter(group => not @cleared.has(group)), backlog.groups)

  groups = held.groups() + added
  combination = backlog.combine(groups)
  is_open = @batches.any(batch => backlog.combine(batch.groups) == combination)
  if added.is_empty() or is_open { none } else { Batch.new(groups) }
}

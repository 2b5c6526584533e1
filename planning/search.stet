// Decides what a free rig should test. A mistake here can waste rig time, but it can't release or
// blame anything, since only the ledger does that.
//
// This file has the search's state. Its three jobs are in search/.

part search/batching, search/learning, search/ordering

import ./backlog { Backlog }
import ./batch { Batch, Question, Suspect, is_isolated }
import ./combination { Combination, GroupId, same_groups_same_combination }
import ./conflicts { Conflict, Conflicts }
import ./ledger { Ledger, Purpose, Run, TrialId }
import ./queue
import ./standing { Standing }
import ./trust
import ./verdict

// `proposed` is what the batch had before any splitting.
data OpenBatch { proposed: Combination, batch: Batch, question: Question }

pub type Search {
  // The batches that need more trials, oldest first.
  open: List<OpenBatch>,
  // The groups that have been in a combination that passed.
  cleared: Set<GroupId> = Set(),
  // The groups that have failed by themselves, and aren't cleared. Only these can be faulty.
  failed_alone: Set<GroupId> = Set(),
  pub readonly conflicts: Conflicts = Conflicts.new(),
  is_winding_down: Bool = false,
}

pub spec fn Search.is_for(self, backlog: Backlog) -> Bool {
  every open in @open { open.question.is_for(backlog) }
}

// No batch is waiting for a trial that would be stale.
pub spec fn Search.is_current(self, ledger: Ledger) -> Bool {
  every open in @open { not ledger.is_stale(open.question.combination) }
}

// The baseline is followed like any batch, so it's retried like one.
pub fn Search.new(backlog: Backlog) -> Search {
  claim result.is_for(backlog) and result.conflicts.known.is_empty()

  Search { open: [OpenBatch.new(Batch.new([], 0), :baseline, backlog)] }
}

fn OpenBatch.new(take batch: Batch, purpose: Purpose, backlog: Backlog) -> OpenBatch {
  proposed = backlog.combine(batch.groups())
  OpenBatch { proposed, batch, question: Question { combination: proposed, purpose } }
}

pub fn Search.wind_down(edit self) { @is_winding_down = true }

fn held_combination(backlog: Backlog, ledger: Ledger) -> Combination {
  claim every group: GroupId { result.has(group) == ledger.holds(group) }

  ledger.held.map(id => ledger.runs[id].combination) else backlog.combine([])
}

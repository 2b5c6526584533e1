// Follows one batch until it has passed, or its failure is certain.

import ./backlog { Backlog }
import ./combination { Combination, GroupId }
import ./ledger { Purpose, Run }
import ./standing { Standing, strikes_to_settle }

// The trial that a batch needs next. One that isn't urgent has failed often enough already, and
// only waits for its rigs to show that they work.
pub data Question { combination: Combination, purpose: Purpose, is_urgent: Bool = true }

pub type Progress = asks(Question) | passed | failed

pub type Batch { pub readonly groups: List<GroupId> }

pub fn Batch.new(take groups: List<GroupId>) -> Batch { Batch { groups } }

pub fn Batch.advance(self, backlog: Backlog, runs: [Run]) -> Progress {
  combination = backlog.combine(@groups)
  standing = Standing.of(runs, combination)
  if standing.has_passed { return :passed }
  if standing.is_settled { return :failed }

  :asks(Question { combination, purpose: :batch, is_urgent: standing.strikes < strikes_to_settle })
}

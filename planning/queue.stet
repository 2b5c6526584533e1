// Picks the changes to try next, from those that are waiting.

import ./backlog { Group }
import ./combination { GroupId }

// A trial tells the most when it's as likely to pass as to fail.
const least_chance_to_pass = 0.5

// No change is certain to work, whatever its estimate says.
pub const least_risk = 0.001

// Returns the groups that bring the most priority for their risk, best first. It's always at least
// one, if any are waiting.
pub fn pick(waiting: [GroupId], groups: [Group]) -> List<GroupId> {
  claim result.is_empty() == waiting.is_empty()
  claim every group in result { waiting.has(group) }

  var picked = List<GroupId>(), chance_to_pass = 1.0
  for group in waiting.sorted_by(group => -promise(groups[group])) {
    chance_with_it = chance_to_pass * (1.0 - risk_of(groups[group]))
    if picked.is_empty() or chance_with_it >= least_chance_to_pass {
      picked.push(group)
      chance_to_pass = chance_with_it
    }
  }

  picked
}

pub fn risk_of(group: Group) -> F64 { max(group.risk, least_risk) }

// The priority that a group is expected to deliver, for each failure that it's expected to cause.
fn promise(group: Group) -> F64 {
  F64(group.priority) * (1.0 - risk_of(group)) / risk_of(group)
}

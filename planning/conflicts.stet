// The sets of groups that are known to fail, which new batches steer around.

import ./backlog { Backlog, Group }
import ./combination { Combination, GroupId }
import ./ledger { Run }
import ./standing { Standing }

// A set of one is a group that fails by itself.
pub type Conflicts { pub readonly sets: List<List<GroupId>> }

pub fn Conflicts.new() -> Conflicts { Conflicts { sets: [] } }

pub fn Conflicts.add(edit self, take set: List<GroupId>) { @sets.push_unique(set) }

// Drops the sets that a pass overturns. A slow rig can pass what other rigs have failed meanwhile.
pub fn Conflicts.reconsider(edit self, passed: Combination, backlog: Backlog, runs: [Run]) {
  proved require standing.ever_passed(runs, passed)
  claim every set in @sets { (old @sets).has(set) and not backlog.is_exactly(passed, set) }

  for set in replace(edit @sets, []) {
    if not passed.has_all(set) or Standing.of(runs, backlog.combine(set)).is_given_up() {
      @sets.push(set)
    }
  }
}

// Returns true if adding the group would complete a set that fails.
pub fn Conflicts.blocks(self, group: GroupId, combination: Combination) -> Bool {
  claim result == any set in @sets {
    set.has(group) and every other in set { other == group or combination.has(other) }
  }

  @sets.any(set => completes(group, set, combination))
}

fn completes(group: GroupId, set: [GroupId], combination: Combination) -> Bool {
  set.has(group) and set.all(other => other == group or combination.has(other))
}

// Adds a group if nothing blocks it, or if it's worth more than the rivals that it would displace.
pub fn Conflicts.admit(self, group: GroupId, edit combination: Combination, groups: [Group]) {
  claim combination.has(group) or combination == old combination and @blocks(group, combination)

  if not @blocks(group, combination) {
    combination.add(group)
    return
  }

  var swapped = combination, lost = 0
  for set in @sets {
    if not completes(group, set, swapped) { continue }
    rivals = set.filter(other => other != group)
    rival = rivals.min_by(other => groups[other].priority) else return
    swapped = swapped.without(rival)
    lost += groups[rival].priority
  }

  // A held group can fail alone and yet pass with a rival that it needs. Once that's known, the
  // swap would fail the same way each time.
  swapped.add(group)
  is_doomed = @sets.any(set => swapped.has_all(set))
  if lost < groups[group].priority and not is_doomed { combination = swapped }
}

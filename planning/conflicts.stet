// The sets of groups that are known to fail, which new batches steer around.

import ./backlog { Backlog, Group }
import ./combination { Combination, GroupId }
import ./ledger { Ledger, Run }
import ./standing { Standing }

// A reason to keep one group out: the set fails, and passes without it, or is just that group.
pub data Conflict {
  group: GroupId,
  set: List<GroupId>,
  // The others in the set that are worth dropping to make room for the group.
  rivals: List<GroupId>,
}

fn Conflict.blocks(self, group: GroupId, combination: Combination) -> Bool {
  @group == group and @set.all(other => other == group or combination.has(other))
}

pub fn Conflict.keeps_out_of(self, combination: Combination) -> Bool {
  not combination.has(@group) and @blocks(@group, combination)
}

// The rest of the set is in the release, so adding the group would complete it.
pub spec fn Conflict.are_others_held(self, ledger: Ledger) -> Bool {
  every other in @set { other == @group or ledger.holds(other) }
}

pub type Conflicts { pub readonly known: List<Conflict> }

pub fn Conflicts.new() -> Conflicts { Conflicts { known: [] } }

pub fn Conflicts.add(edit self, take conflict: Conflict) { @known.push_unique(conflict) }

pub fn Conflicts.drop_all_against(edit self, group: GroupId) {
  @known.retain(conflict => conflict.group != group)
}

// Drops those that a pass overturns. A slow rig can pass what other rigs have failed meanwhile.
pub fn Conflicts.reconsider(edit self, passed: Combination, backlog: Backlog, runs: [Run]) {
  proved require standing.ever_passed(runs, passed)
  claim every conflict in @known {
    (old @known).has(conflict) and not backlog.is_exactly(passed, conflict.set)
  }

  for conflict in replace(edit @known, []) {
    if not passed.has_all(conflict.set)
        or Standing.of(runs, backlog.combine(conflict.set)).is_given_up() {
      @known.push(conflict)
    }
  }
}

// Returns true if the group by itself is the set of a conflict, so that it's blocked everywhere.
pub fn Conflicts.is_given_up_alone(self, group: GroupId) -> Bool {
  @known.any(conflict => conflict.group == group and conflict.set == [group])
}

// Returns true if adding the group would complete a conflict that's against it.
pub fn Conflicts.blocks(self, group: GroupId, combination: Combination) -> Bool {
  claim result == any conflict in @known {
    conflict.group == group
      and every other in conflict.set { other == group or combination.has(other) }
  }

  @known.any(conflict => conflict.blocks(group, combination))
}

// Adds a group if nothing blocks it, or if it's worth more than the rivals that it would displace.
pub fn Conflicts.admit(self, group: GroupId, edit combination: Combination, groups: [Group]) {
  claim combination.has(group) or combination == old combination and @blocks(group, combination)
  claim every other: GroupId {
    if combination.has(other) { other == group or (old combination).has(other) }
  }

  if not @blocks(group, combination) {
    combination.add(group)
    return
  }

  // A held group can fail alone and yet pass with one that it needs. That may be a rival, so such a
  // swap would put the rest of the batch at risk.
  swapped = @swap_in(group, combination, groups) else return
  if not @known.any(conflict => swapped.has_all(conflict.set)) { combination = swapped }
}

// Returns the combination with the group in place of its rivals, if it's worth more than they are.
pub fn Conflicts.swap_in(
  self,
  group: GroupId,
  combination: Combination,
  groups: [Group],
) -> Combination? {
  claim if result is some(swapped) { swapped.has(group) }
  claim if result is some(swapped) {
    every other: GroupId {
      if swapped.has(other) { other == group or combination.has(other) }
    }
  }

  // The smallest sets go first, since a rival that's dropped for one may settle a larger one too.
  var swapped = combination, lost = 0
  own = @known.filter(conflict => conflict.group == group)
  for conflict in own.sorted_by(conflict => conflict.set.size) {
    if not conflict.blocks(group, swapped) { continue }
    rival = try conflict.rivals.min_by(other => groups[other].priority)
    swapped = swapped.without(rival)
    lost += groups[rival].priority
  }

  swapped.add(group)
  if lost < groups[group].priority { swapped } else { none }
}

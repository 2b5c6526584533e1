// A set of groups, which is what a rig tests. Since it can't name a single change, nothing that's
// built from it can part changes that are inseparable.

// The position of a group of inseparable changes in the backlog. Most groups have just one change.
pub type GroupId = Size

// The flags stop at the last group that's included. So `==` compares two combinations, however many
// groups the backlog had when each was made.
pub type Combination { includes: List<Bool> }
  where includes.is_empty() or includes[includes.size - 1]

pub fn Combination.of(groups: [GroupId]) -> Combination {
  proved require every group in groups { group < 1 << 48 }
  claim never panics
  claim terminates
  claim every group: GroupId { result.has(group) == groups.has(group) }

  last = groups.max() else return Combination { includes: [] }
  var includes = List.filled(last + 1, false)
  for group in groups { includes[group] = true }
  Combination { includes }
}

pub fn Combination.has(self, group: GroupId) -> Bool { group < @includes.size and @includes[group] }

pub proof fn same_groups_same_combination(a: Combination, b: Combination) {
  claim if every group: GroupId { a.has(group) == b.has(group) } { a == b }
}

pub fn Combination.groups(self) -> List<GroupId> {
  claim every group: GroupId { result.has(group) == @has(group) }

  var groups = List<GroupId>()
  for group, is_included in @includes {
    if is_included { groups.push(group) }
  }

  groups
}

pub fn Combination.has_all(self, groups: [GroupId]) -> Bool { groups.all(group => @has(group)) }

pub fn Combination.add(edit self, group: GroupId) {
  @includes.grow_to(group + 1, false)
  @includes[group] = true
}

pub fn Combination.without(self, group: GroupId) -> Combination {
  claim every other: GroupId { result.has(other) == (@has(other) and other != group) }

  var includes = copy @includes
  if @has(group) { includes[group] = false }
  includes.truncate(includes.find_last_where(flag => flag).map(last => last + 1) else 0)
  Combination { includes }
}

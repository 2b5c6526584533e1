// A set of groups, which is what a rig tests. Since it can't name a single change, nothing that's
// built from it can part changes that are inseparable.

// The position of a group of inseparable changes in the backlog. Most groups have just one change.
pub type GroupId = Size

// The combinations of one backlog all have a flag for each of its groups, so `==` compares them.
pub type Combination { includes: List<Bool> }

pub fn Combination.of(groups: [GroupId], group_count: Size) -> Combination {
  claim every group: GroupId { result.has(group) == groups.has(group) }
  claim result.group_count() == group_count

  var includes = List.filled(group_count, false)
  for group in groups { includes[group] = true }
  Combination { includes }
}

pub spec fn Combination.group_count(self) -> Int { @includes.size }

pub fn Combination.has(self, group: GroupId) -> Bool { group < @includes.size and @includes[group] }

pub fn Combination.groups(self) -> List<GroupId> {
  claim every group: GroupId { result.has(group) == @has(group) }

  var groups = List<GroupId>()
  for group, is_included in @includes {
    if is_included { groups.push(group) }
  }

  groups
}

pub fn Combination.has_all(self, groups: [GroupId]) -> Bool { groups.all(group => @has(group)) }

pub fn Combination.add(edit self, group: GroupId) { @includes[group] = true }

pub fn Combination.without(self, group: GroupId) -> Combination {
  claim every other: GroupId { result.has(other) == (@has(other) and other != group) }
  claim result.group_count() == @group_count()

  var includes = copy @includes
  if @has(group) { includes[group] = false }
  Combination { includes }
}

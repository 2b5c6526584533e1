// The proposed changes, gathered into the groups that have to travel together.

import ./combination { Combination, GroupId }

// What it's worth to release a change. Priorities add up, so two of 3 outweigh one of 5.
pub type Priority = u32 where it >= 1

// The estimated chance that a change is faulty.
pub type Risk = F64 where 0.0 <= it <= 1.0

pub data Change { id: Text, priority: Priority, risk: Risk }

pub type BacklogError =
  // The id is given twice, or has been used before.
  | duplicate_change(Text)
  // A declaration names a change that was never proposed.
  | unknown_change(Text)
  // A declaration names a change from an earlier request.
  | earlier_change(Text)
  // The change to withdraw or replace was never proposed.
  | never_proposed(Text)
  // The change to withdraw or replace has been replaced.
  | already_replaced(Text)
  // The change to replace is in the release, so it has to be withdrawn first.
  | in_release(Text)

BacklogError is Shown {
  fn text(self) -> Text {
    match self {
      :duplicate_change(id) => "two changes have the id {id}"
      :unknown_change(id) => "{id} is declared inseparable, but isn't among the changes"
      :earlier_change(id) => "{id} is declared inseparable, but was proposed earlier"
      :never_proposed(id) => "{id} was never proposed"
      :already_replaced(id) => "{id} has already been replaced"
      :in_release(id) => "{id} is in the release, so it has to be withdrawn before it's replaced"
    }
  }
}

// A group's priority is the total of its changes', and its risk is the chance that any is faulty.
// Both are of the changes that it was formed with.
pub data Group { priority: Int = 0, risk: F64 = 0.0 }

// A replaced change names its revision.
pub type Status = active | withdrawn | replaced(Text)

// When a change is replaced, it stays in its group by itself, and the others move to a new group
// with the revision. So no earlier trial counts for or against them.
pub data Entry {
  id: Text,
  priority: Priority,
  risk: Risk,
  group: GroupId,
  // The groups that it has moved from, by which earlier trials have it.
  former_groups: List<GroupId> = [],
  status: Status = :active,
}

fn Entry.new(change: Change, group: GroupId) -> Entry {
  Entry { id: change.id, priority: change.priority, risk: change.risk, group }
}

pub fn Entry.is_in(self, combination: Combination) -> Bool {
  combination.has(@group) or @former_groups.any(group => combination.has(group))
}

pub type Backlog {
  pub readonly entries: List<Entry>,
  pub readonly groups: List<Group>,
  pub readonly inseparable: List<List<Text>>,
}
  claim every ids in @inseparable { share_a_group(ids, @entries) }
  claim every ids in @inseparable {
    every id in ids { is_listed(id, @entries) }
  }
  claim every i in 0..@entries.size {
    every j in 0..i { @entries[i].id != @entries[j].id }
  }
  claim every entry in @entries { entry.group < @groups.size }
  claim every group in 0..@groups.size {
    any entry in @entries { entry.group == group }
  }

  claim every entry in @entries {
    every former in entry.former_groups { was_replaced(former, @entries) }
  }

  // A replaced change is by itself. Any other group has a change that has been in no other.
  claim every a in @entries {
    every b in @entries {
      if a.group == b.group and a.status is :replaced(_) { a.id == b.id }
    }
  }
  claim every entry in @entries {
    entry.status is :replaced(_) or any newest in @entries {
      newest.group == entry.group and newest.former_groups.is_empty()
    }
  }

  claim every entry in @entries {
    if entry.status is :replaced(_) {
      every ids in @inseparable { not ids.has(entry.id) }
    }
  }

  // Only the declarations join changes: a list that parts no declaration parts no group either.
  claim every side: List<Text> {
    if keeps_together(side, @inseparable) { has_whole_groups(side, @entries) }
  }

// Each list in `inseparable` names changes that travel together. Lists that share a change join up.
pub fn Backlog.new(changes: [Change], inseparable: [List<Text>]) -> Backlog {
  claim if succeeds { result.lists(changes) and result.inseparable == inseparable }
  claim if succeeds {
    every entry in result.entries { entry.status == :active and entry.former_groups.is_empty() }
  }

  claim succeeds == is_valid(changes, inseparable)

  positions = positions_by_id(changes)
  var labels = List.filled_by(changes.size, at => at)
  for done, ids in inseparable {
    invariant labels.size == changes.size
    invariant every earlier in inseparable[..done] { share_a_label(earlier, changes, labels) }
    invariant every earlier in inseparable[..done] {
      every id in earlier { positions.has(id) }
    }

    invariant every side: List<Text> {
      if keeps_together(side, inseparable) { has_whole_labels(side, changes, labels) }
    }

    if ids.first_where(id => not positions.has(id)) is some(unknown) {
      fail BacklogError.unknown_change(unknown)
    }

    labels = joined(labels, ids.map(id => labels[positions[id]]))
  }

  var entries = List<Entry>(), groups = List<Group>(), group_by_label = Map<Int, GroupId>()
  for at, change in changes {
    invariant entries.size == at
    invariant every i in 0..at {
      entries[i].id == changes[i].id
        and entries[i].priority == changes[i].priority
        and group_by_label.get(labels[i]) == entries[i].group
    }

    invariant every a, first in group_by_label {
      first < groups.size and every b, second in group_by_label { a == b or first != second }
    }

    if not group_by_label.has(labels[at]) {
      group_by_label[labels[at]] = groups.size
      groups.push(Group {})
    }

    group = group_by_label[labels[at]]
    entry = Entry.new(change, group)
    groups[group].add(entry)
    entries.push(entry)
  }

  prove every id, _ in positions { is_listed(id, entries) }
  Backlog { entries, groups, inseparable }
}

// Adds changes after the earlier ones, in groups of their own.
pub fn Backlog.propose(edit self, changes: [Change], inseparable: [List<Text>]) {
  spec before = old @entries

  claim succeeds
    == (is_valid(changes, inseparable)
      and every change in changes { not is_listed(change.id, before) })
  claim if fails { identical(self, old self) }
  claim if succeeds {
    @has_added(changes, old self) and @inseparable == old @inseparable + inseparable
  }

  claim @extends(old self)
  claim every group: GroupId { @is_retired(group) == (old self).is_retired(group) }

  ids = Set.of(changes.map(change => change.id))
  if @entries.first_where(entry => ids.has(entry.id)) is some(used) {
    fail BacklogError.duplicate_change(used.id)
  }

  added = Backlog.new(changes, inseparable) catch e {
    if e is :unknown_change(id) and @find(id) is not none { fail BacklogError.earlier_change(id) }
    fail e
  }

  offset = @groups.size
  @entries += added.entries.map(entry => Entry { ..entry, group: offset + entry.group })
  @groups += added.groups
  @inseparable += added.inseparable

  prove every i, entry in added.entries {
    identical(@entries[before.size + i], Entry { ..entry, group: offset + entry.group })
  }

  prove every entry in added.entries { not is_listed(entry.id, before) }
  prove every i in 0..@entries.size {
    every j in 0..i { @entries[i].id != @entries[j].id }
  }

  prove every group in 0..@groups.size {
    any entry in @entries { entry.group == group }
  }

  prove every declared in @inseparable { share_a_group(declared, @entries) }

  prove every side: List<Text> {
    if keeps_together(side, @inseparable) { has_whole_groups(side, @entries) }
  }
}

// Returns the change's group, which must never be tested or released again.
pub fn Backlog.withdraw(edit self, id: Str) -> GroupId {
  claim succeeds == (old self).has_unreplaced(id)
  claim if fails { identical(self, old self) }
  claim if succeeds {
    @has_marked(id, :withdrawn, old self) and @entries.size == old @entries.size
  }

  claim @extends(old self) and @inseparable == old @inseparable
  claim if succeeds {
    every group: GroupId {
      @is_retired(group) == (group == result or (old self).is_retired(group))
    }
  }

  at = @find_unreplaced(id)
  @entries[at].status = :withdrawn
  @entries[at].group
}

// Returns the revision's group.
pub fn Backlog.replace(edit self, id: Str, revision: Change) -> GroupId {
  claim succeeds == ((old self).has_unreplaced(id) and not is_listed(revision.id, old @entries))
  claim if fails { identical(self, old self) }
  claim if succeeds {
    @has_revised(id, revision, old self) and result == old @groups.size
  }

  claim @extends(old self)
  claim if succeeds {
    every entry in old @entries {
      if entry.id == id {
        every group: GroupId {
          group == result
            or @is_retired(group) == (group == entry.group or (old self).is_retired(group))
        }
      }
    }
  }

  at = @find_unreplaced(id)
  if @find(revision.id) is not none { fail BacklogError.duplicate_change(revision.id) }

  (former, fresh) = (@entries[at].group, @groups.size)
  var entries = @entries.map(entry => {
    if entry.id == id {
      Entry { ..entry, status: :replaced(revision.id) }
    } else if entry.group == former {
      Entry { ..entry, group: fresh, former_groups: entry.former_groups + [former] }
    } else {
      entry
    }
  })

  entries.push(Entry.new(revision, fresh))
  var group = Group {}
  for entry in entries {
    if entry.group == fresh { group.add(entry) }
  }

  @entries = entries
  @groups.push(group)
  @inseparable =
    @inseparable.map(ids => ids.map(other => if other == id { revision.id } else { other }))

  // A list parts the new declarations or groups just when it would have parted the old ones, with
  // the change in its revision's place.
  prove @has_revised(id, revision, old self)
  prove every side: List<Text> {
    if keeps_together(side, @inseparable) { has_whole_groups(side, @entries) }
  } by {
    groups_follow_the_revision(old self, id, revision.id, @inseparable, side)
  }

  fresh
}

// Returns true if the group has a withdrawn or replaced change.
pub fn Backlog.is_retired(self, group: GroupId) -> Bool {
  @entries.any(entry => entry.group == group and entry.status != :active)
}

pub fn Backlog.find_unreplaced(self, id: Str) -> Size {
  at = @find(id) else fail BacklogError.never_proposed(id)
  if @entries[at].status is :replaced(_) { fail BacklogError.already_replaced(id) }
  at
}

// Returns a group's changes, in the order that they were proposed.
pub fn Backlog.members(self, group: GroupId) -> List<Entry> {
  claim every entry in result { entry.status is not :replaced(_) or result.size == 1 }
  claim identical(result, @entries.filter(entry => entry.group == group))

  @entries.filter(entry => entry.group == group)
}

fn Backlog.find(self, id: Str) -> Size? { @entries.find_where(entry => entry.id == id) }

pub spec fn Backlog.has_unreplaced(self, id: Str) -> Bool {
  any entry in @entries { entry.id == id and entry.status is not :replaced(_) }
}

spec fn was_replaced(group: GroupId, entries: [Entry]) -> Bool {
  any entry in entries { entry.group == group and entry.status is :replaced(_) }
}

// The earlier changes keep their places, and are in just the combinations that they were in.
pub spec fn Backlog.extends(self, before: Backlog) -> Bool {
  before.groups.size <= @groups.size
    and before.entries.size <= @entries.size
    and every i in 0..@entries.size {
      if i < before.entries.size {
        @entries[i].id == before.entries[i].id
          and @entries[i].priority == before.entries[i].priority
          and every group in 0..before.groups.size {
            @entries[i].was_in(group) == before.entries[i].was_in(group)
          }
      } else {
        every group in 0..before.groups.size { not @entries[i].was_in(group) }
      }
    }
}

spec fn Entry.was_in(self, group: GroupId) -> Bool { @group == group or @former_groups.has(group) }

// The changes come after the earlier ones, which are as they were.
pub spec fn Backlog.has_added(self, changes: [Change], before: Backlog) -> Bool {
  @entries.size == before.entries.size + changes.size
    and identical(@entries[..before.entries.size], before.entries[..])
    and every i in 0..changes.size { @entries[before.entries.size + i].is_new(changes[i]) }
}

spec fn Entry.is_new(self, change: Change) -> Bool {
  @id == change.id and @priority == change.priority and @status == :active
}

// Of the earlier changes, just this one has a new status.
pub spec fn Backlog.has_marked(self, id: Str, status: Status, before: Backlog) -> Bool {
  before.entries.size <= @entries.size and every i, entry in before.entries {
    @entries[i].id == entry.id
      and @entries[i].status == if entry.id == id { status } else { entry.status }
  }
}

// The revision is listed last, and takes the change's place in the declarations.
pub spec fn Backlog.has_revised(self, id: Str, revision: Change, before: Backlog) -> Bool {
  @has_marked(id, :replaced(revision.id), before)
    and @entries.size == before.entries.size + 1
    and @entries[before.entries.size].is_new(revision)
    and renames(@inseparable, before.inseparable, id, revision.id)
}

spec fn renames(after: [List<Text>], before: [List<Text>], id: Str, revision: Str) -> Bool {
  after.size == before.size and every i in 0..before.size {
    after[i].size == before[i].size
      and every j in 0..before[i].size { after[i][j] == renamed(before[i][j], id, revision) }
  }
}

spec fn renamed(other: Str, id: Str, revision: Str) -> Str {
  if other == id { revision } else { other }
}

proof fn groups_follow_the_revision(
  before: Backlog,
  id: Str,
  revision: Str,
  inseparable: [List<Text>],
  side: [Text],
) {
  require renames(inseparable, before.inseparable, id, revision)
  require keeps_together(side, inseparable)
  claim every a in before.entries {
    every b in before.entries {
      if a.group == b.group {
        side.has(renamed(a.id, id, revision)) == side.has(renamed(b.id, id, revision))
      }
    }
  }

  earlier =
    before.entries.filter(entry => side.has(renamed(entry.id, id, revision))).map(entry => entry.id)
  prove every entry in before.entries {
    earlier.has(entry.id) == side.has(renamed(entry.id, id, revision))
  }

  prove keeps_together(earlier, before.inseparable)
}

// The combination has no withdrawn or replaced change.
pub spec fn Backlog.is_current(self, combination: Combination) -> Bool {
  every entry in @entries {
    if combination.has(entry.group) { entry.status == :active }
  }
}

// One of these changes has been withdrawn or replaced.
pub spec fn Backlog.is_stale(self, ids: [Text]) -> Bool {
  any entry in @entries { ids.has(entry.id) and entry.status != :active }
}

pub spec fn Backlog.includes(self, combination: Combination, ids: [Text]) -> Bool {
  every id in ids { @has_change(combination, id) }
}

pub spec fn Backlog.is_just(self, combination: Combination, ids: [Text]) -> Bool {
  every id: Text { ids.has(id) == @has_change(combination, id) }
}

spec fn Backlog.has_change(self, combination: Combination, id: Str) -> Bool {
  any entry in @entries { entry.id == id and entry.is_in(combination) }
}

// So no request changes what a trial had, or what it was worth.
pub proof fn combinations_last(before: Backlog, after: Backlog, combination: Combination) {
  require after.extends(before) and before.owns(combination)
  claim after.ids_in(combination) == before.ids_in(combination)
  claim after.priority_of_spec(combination) == before.priority_of_spec(combination)

  prove every i in 0..after.entries.size {
    after.entries[i].is_in(combination)
      == (i < before.entries.size and before.entries[i].is_in(combination))
  } by {
    prove after.entries[i].is_in(combination) == any group in 0..before.groups.size {
      combination.has(group) and after.entries[i].was_in(group)
    }
  }

  selections_last(before.entries, after.entries, combination)
}

proof fn selections_last(before: [Entry], after: [Entry], combination: Combination) {
  require before.size <= after.size
  require every i in 0..before.size {
    after[i].id == before[i].id and after[i].priority == before[i].priority
  }

  require every i in 0..after.size {
    after[i].is_in(combination) == (i < before.size and before[i].is_in(combination))
  }

  claim selected(after, combination) == selected(before, combination)
  claim total(after, combination) == total(before, combination)

  if after.size > 0 {
    selections_last(
      before[..min(before.size, after.size - 1)],
      after[..after.size - 1],
      combination,
    )
  }
}

spec fn selected(entries: [Entry], combination: Combination) -> [Text] {
  entries.filter(entry => entry.is_in(combination)).map(entry => entry.id)
}

spec fn total(entries: [Entry], combination: Combination) -> Int {
  entries.sum(entry => if entry.is_in(combination) { Int(entry.priority) } else { 0 })
}

pub spec fn Backlog.lists(self, changes: [Change]) -> Bool {
  @entries.size == changes.size and every i in 0..changes.size {
    @entries[i].id == changes[i].id and @entries[i].priority == changes[i].priority
  }
}

pub spec fn has_all_or_none(changes: [Text], ids: [Text]) -> Bool {
  every a in ids {
    every b in ids { changes.has(a) == changes.has(b) }
  }
}

// No id is used twice, and the declarations name only proposed changes.
pub spec fn is_valid(changes: [Change], inseparable: [List<Text>]) -> Bool {
  has_unique_ids(changes) and every ids in inseparable {
    every id in ids {
      any change in changes { change.id == id }
    }
  }
}

spec fn has_unique_ids(changes: [Change]) -> Bool {
  every i in 0..changes.size {
    every j in 0..i { changes[i].id != changes[j].id }
  }
}

pub spec fn keeps_together(side: [Text], inseparable: [List<Text>]) -> Bool {
  every ids in inseparable { has_all_or_none(side, ids) }
}

spec fn has_whole_groups(side: [Text], entries: [Entry]) -> Bool {
  every a in entries {
    every b in entries {
      if a.group == b.group { side.has(a.id) == side.has(b.id) }
    }
  }
}

spec fn has_whole_labels(side: [Text], changes: [Change], labels: [Int]) -> Bool {
  labels.size == changes.size and every i in 0..changes.size {
    every j in 0..changes.size {
      if labels[i] == labels[j] { side.has(changes[i].id) == side.has(changes[j].id) }
    }
  }
}

// Each id is a proposed change's, and none is repeated.
pub spec fn Backlog.is_selection(self, ids: [Text]) -> Bool {
  every i in 0..ids.size {
    is_listed(ids[i], @entries) and every j in 0..i { ids[i] != ids[j] }
  }
}

pub spec fn is_listed(id: Str, entries: [Entry]) -> Bool {
  any entry in entries { entry.id == id }
}

spec fn share_a_group(ids: [Text], entries: [Entry]) -> Bool {
  every a in entries {
    every b in entries {
      if ids.has(a.id) and ids.has(b.id) { a.group == b.group }
    }
  }
}

spec fn share_a_label(ids: [Text], changes: [Change], labels: [Int]) -> Bool {
  labels.size == changes.size and every i in 0..changes.size {
    every j in 0..changes.size {
      if ids.has(changes[i].id) and ids.has(changes[j].id) { labels[i] == labels[j] }
    }
  }
}

fn positions_by_id(changes: [Change]) -> Map<Text, Size> {
  claim succeeds == has_unique_ids(changes)
  claim if succeeds {
    every i in 0..changes.size { result.get(changes[i].id) == i }
      and every id, i in result { i < changes.size and changes[i].id == id }
  }

  var positions = Map<Text, Size>()
  for at, change in changes {
    invariant every id, i in positions { i < at and changes[i].id == id }

    if positions.has(change.id) { fail BacklogError.duplicate_change(change.id) }
    positions[change.id] = at
  }

  positions
}

// Replaces each label that's in `merging` with the first of them.
fn joined(labels: [Int], merging: [Int]) -> List<Int> {
  labels.map(label => if merging.has(label) { merging[0] } else { label })
}

fn Group.add(edit self, entry: Entry) {
  @priority += entry.priority
  @risk += (1.0 - @risk) * entry.risk
}

pub fn Backlog.combine(self, groups: [GroupId]) -> Combination {
  require every group in groups { group < @groups.size }
  claim never panics
  claim every group: GroupId { result.has(group) == groups.has(group) }
  claim @has_groups(groups) and @owns(result)

  Combination.of(groups)
}

pub spec fn Backlog.has_groups(self, groups: [GroupId]) -> Bool {
  every group in groups { group < @groups.size }
}

pub spec fn Backlog.is_exactly(self, combination: Combination, groups: [GroupId]) -> Bool {
  @has_groups(groups) and combination == @combine(groups)
}

pub spec fn Backlog.owns(self, combination: Combination) -> Bool {
  every group: GroupId {
    if combination.has(group) { group < @groups.size }
  }
}

// So what's proved of a combination's trials is true of all the trials that list its changes.
pub proof fn same_changes_same_combination(backlog: Backlog, a: Combination, b: Combination) {
  require backlog.owns(a) and backlog.owns(b) and backlog.is_current(a)
  require backlog.ids_in(a) == backlog.ids_in(b)
  claim a == b

  combination.same_groups_same_combination(a, b)
}

// Returns the ids of a combination's changes, in the order that they were proposed.
pub fn Backlog.ids_in(self, combination: Combination) -> List<Text> {
  claim every entry in @entries { result.has(entry.id) == entry.is_in(combination) }
  claim if @is_current(combination) {
    every entry in @entries { result.has(entry.id) == combination.has(entry.group) }
      and every ids in @inseparable { has_all_or_none(result, ids) }
  }

  claim @is_stale(result) == not @is_current(combination)
  claim @is_selection(result) and @is_just(combination, result)
  claim @worth(result) == @priority_of_spec(combination)

  @entries.filter(entry => entry.is_in(combination)).map(entry => entry.id)
}

pub fn Backlog.group_ids(self) -> List<GroupId> {
  claim every group in 0..@groups.size { result.has(group) }

  List<GroupId>.filled_by(@groups.size, at => at)
}

// Lists each group where its first change was proposed.
pub fn Backlog.groups_in_order(self) -> List<GroupId> {
  claim every group: GroupId {
    result.count_of(group) == if group < @groups.size { 1 } else { 0 }
  }

  Set.of(@entries.map(entry => entry.group)).keys()
}

pub fn Backlog.priority_of(self, combination: Combination) -> Int {
  claim result == @priority_of_spec(combination)

  @entries.sum(entry => if entry.is_in(combination) { Int(entry.priority) } else { 0 })
}

pub spec fn Backlog.priority_of_spec(self, combination: Combination) -> Int {
  total(@entries, combination)
}

// The total of the priorities that the caller gave these changes.
pub spec fn Backlog.worth(self, ids: [Text]) -> Int {
  @entries.sum(entry => if ids.has(entry.id) { Int(entry.priority) } else { 0 })
}

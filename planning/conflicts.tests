import ./history { set_of }

// Offers group 0, of the given priority, to groups 1 to 3, whose priorities are 1 to 3.
fn after_offering(priority: Int, sets: [List<GroupId>]) -> List<GroupId> {
  groups = [priority, 1, 2, 3].map(each_one => Group { priority: each_one })
  var combination = set_of([1, 2, 3])
  known = sets.flat_map(set => set.map(group => {
    Conflict { group, set, rivals: set.filter(other => other != group) }
  }))

  Conflicts { known }.admit(0, edit combination, groups)
  combination.groups()
}

expect after_offering(1, [[0, 4]]) == [0, 1, 2, 3]
expect after_offering(9, [[0]]) == [1, 2, 3]

test "a group displaces only rivals that are worth less than it in total" {
  expect after_offering(2, [[0, 2]]) == [1, 2, 3]
  expect after_offering(3, [[0, 2]]) == [0, 1, 3]
  expect after_offering(5, [[0, 2], [3, 0]]) == [1, 2, 3]
  expect after_offering(6, [[0, 2], [3, 0]]) == [0, 1]
  expect after_offering(3, [[0, 3, 2]]) == [0, 1, 3]
}

test "a rival isn't dropped for a large set that a smaller one explains" {
  expect after_offering(4, [[0, 1, 3], [0, 3]]) == [0, 1, 2]
}

test "a swap that keeps a set that has failed isn't made in a batch" {
  expect after_offering(9, [[0, 2], [1]]) == [1, 2, 3]
}

type SmallId = Size where it < 6

test "combinations are equal exactly when they have the same groups" (
  first: List<SmallId>,
  added: SmallId,
  dropped: SmallId,
  second: List<SmallId>,
) {
  groups = first.map(group => GroupId(group))
  var edited = Combination.of(groups)
  edited.add(added)
  edited = edited.without(dropped)

  kept = (groups + [added]).filter(group => group != dropped)
  others = second.map(group => GroupId(group))
  expect edited == Combination.of(kept)
  expect (edited == Combination.of(others)) == (Set.of(kept) == Set.of(others))
}

fn picked(estimates: [(Int, F64)]) -> List<GroupId> {
  groups = estimates.map(((priority, risk)) => Group { priority, risk })
  pick(List<GroupId>.filled_by(groups.size, at => at), groups)
}

test "at equal risk, higher priority goes first" {
  expect picked([(1, 0.25), (9, 0.25), (5, 0.25)]) == [1, 2]
}

test "at equal priority, lower risk goes first" {
  expect picked([(1, 0.4), (1, 0.1), (1, 0.2)]) == [1, 2]
}

test "ties keep the order that they were proposed in" {
  expect picked([(1, 0.0), (1, 0.0), (1, 0.0)]) == [0, 1, 2]
}

test "a safe change fills the room that a risky one can't use" {
  expect picked([(100, 0.4), (90, 0.4), (1, 0.1)]) == [0, 2]
}

test "a change that will probably fail is tried by itself" {
  expect picked([(100, 0.9), (1, 0.2)]) == [0]
  expect picked([(1, 1.0), (1, 1.0)]) == [0]
  expect picked([]) == []
}

test "a batch whose chance is exactly a half is allowed" {
  expect picked([(1, 0.2), (1, 0.375)]) == [0, 1]
  expect picked([(1, 0.2), (1, 0.376)]) == [0]
}

test "a risk of 0 counts as 0.1%, so even a batch of those has a limit" {
  expect picked(List.filled(1000, (1, 0.0))).size == 692
}

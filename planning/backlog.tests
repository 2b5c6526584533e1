fn changes(ids: Str) -> List<Change> {
  ids.words().map(id => Change { id, priority: 2, risk: 0.5 })
}

fn Backlog.grouped_ids(self) -> List<Text> {
  List.filled_by(@groups.size, group => @ids_in(@combine([group])).join(" "))
}

test "a change with no ties is a group of its own" {
  expect Backlog.new(changes("a b"), []).grouped_ids() == ["a", "b"]
  expect Backlog.new(changes("a b"), [[], ["a"], ["b", "b"]]).grouped_ids() == ["a", "b"]
}

test "declarations that share a change join up" {
  backlog = Backlog.new(changes("a b c d e"), [["e", "a"], ["b", "d"], ["d", "e"]])
  expect backlog.grouped_ids() == ["a b d e", "c"]
}

test "a group has the total priority of its changes, and the chance that any is faulty" {
  expect Backlog.new(changes("a b"), [["a", "b"]]).groups == [Group { priority: 4, risk: 0.75 }]
}

test "an id that's repeated or unknown is refused" {
  expect Backlog.new(changes("a b a"), []) fails :duplicate_change("a")
  expect Backlog.new(changes("a b"), [["a", "x"]]) fails :unknown_change("x")
  expect Backlog.new(changes("a b"), [["x"]]) fails :unknown_change("x")
}

test "a revision's group has its priority and risk, and an old combination keeps its changes" {
  var backlog = Backlog.new(changes("a b c"), [["a", "b"]])
  tested = backlog.combine([0, 1])
  _ = backlog.replace("a", Change { id: "a2", priority: 7, risk: 0.0 })
  expect backlog.groups[2] == Group { priority: 9, risk: 0.5 }
  expect backlog.ids_in(backlog.combine([1, 2])) == ["b", "c", "a2"]
  expect backlog.ids_in(tested) == ["a", "b", "c"] and backlog.priority_of(tested) == 6
}

import ./backlog { Change }
import ./history { checked, ledger_of, ran }

// Judges the change a, of the changes a to h.
fn verdict_after(runs: [Run]) -> Verdict { explanation_after(runs).verdict }

fn explanation_after(runs: [Run]) -> LeftOut {
  changes = "a b c d e f g h".words().map(id => Change { id, priority: 1, risk: 0.1 })
  explain(0, Backlog.new(changes, []), ledger_of(runs))
}

// A rig fails the groups twice, and passes `control` after each.
fn fail_twice(groups: [GroupId], control: [GroupId] = []) -> List<Run> {
  [
    ran("r1", groups, :failed),
    ran("r1", control, :passed),
    ran("r1", groups, :failed),
    ran("r1", control, :passed),
  ]
}

test "a trial that's running or had a rig fault tests nothing" {
  expect verdict_after([]) == :untested
  expect verdict_after([ran("r1", [0], :rig_fault), ran("r2", [0], none)]) == :untested
}

test "a change that fails twice by itself is faulty" {
  failures = Confirmation { first: 0, second: 2 }
  expect verdict_after(fail_twice([0])) == :faulty(Fault { failures, baseline: 1 })
}

test "weaker evidence blames nobody" {
  expect verdict_after([ran("r1", [0], :failed), checked("r1", :passed)]) == :unresolved
  expect verdict_after(fail_twice([0, 1])) == :unresolved
  expect verdict_after(fail_twice([0], control: [1])) == :unresolved  // The baseline may be broken.
  expect verdict_after(fail_twice([0]) + [ran("r1", [0, 1], :passed)]) == :passed_elsewhere
}

test "a clash names the fewest partners that the trials show" {
  wide = fail_twice([0, 1, 2], control: [1, 2]) + [ran("r1", [0], :passed)]
  expect verdict_after(wide) is :clash(clash) and clash.partners == ["b", "c"]

  failures = Confirmation { first: 5, second: 7 }
  expect verdict_after(wide + fail_twice([0, 2], control: [2]))
    == :clash(Clash { partners: ["c"], failures, alone: 4, partners_alone: 6 })
}

test "a clash that a larger pass disputes gives way to one that's undisputed" {
  disputed =
    fail_twice([0, 1], control: [1]) + [ran("r1", [0], :passed), ran("r1", [0, 1, 2], :passed)]
  undisputed = fail_twice([0, 3, 4], control: [3, 4])
  expect verdict_after(disputed) is :clash(only) and only.partners == ["b"]

  both = if each(true, false) { disputed + undisputed } else { undisputed + disputed }
  expect verdict_after(both) is :clash(clash) and clash.partners == ["d", "e"]
}

test "a clash whose partners are all released goes before a smaller one" {
  passes: List<Run> = [ran("r1", [0], :passed), ran("r1", [2, 3, 4, 5], :passed)]
  unreleased = fail_twice([0, 1], control: [1]) + fail_twice([0, 1, 2], control: [1, 2])
  released = fail_twice([0, 3, 4, 5], control: [3, 4, 5])
  expect verdict_after(passes + unreleased) is :clash(smallest) and smallest.partners == ["b"]

  both = if each(true, false) { released + unreleased } else { unreleased + released }
  expect verdict_after(passes + both) is :clash(clash) and clash.partners == ["d", "e", "f"]
}

test "it's no clash if the partner hasn't passed, or the set has" {
  alone = ran("r1", [0], :passed)
  expect verdict_after(fail_twice([0, 1]) + [alone]) == :passed_elsewhere
  expect verdict_after(fail_twice([0]) + [alone]) == :passed_elsewhere
  expect verdict_after(fail_twice([0, 1], control: [1]) + [alone, ran("r1", [0, 1], :passed)])
    == :passed_elsewhere
}

test "the evidence lists each finished trial that had the change" {
  left_out = explanation_after([
    ran("r1", [0, 1], :rig_fault),
    ran("r2", [0, 1], :failed),
    ran("r2", [1], :failed),
    ran("r1", [0], :passed),
    ran("r1", [0, 2], none),
  ])

  expect left_out.changes == ["a"]
  expect (left_out.rig_faults_in, left_out.failed_in, left_out.passed_in) == ([0], [1], [3])
}

test "partners are counted by their changes, and not by their groups" {
  changes = "a b c d e f g h i j".words().map(id => Change { id, priority: 1, risk: 0.1 })
  runs = fail_twice([0, 1], control: [1])
    + fail_twice([0, 2, 3], control: [2, 3])
    + [ran("r1", [0, 2], :passed), ran("r1", [0, 3], :passed)]
    + [ran("r1", [0], :passed), ran("r1", [1, 2, 3], :passed)]
  verdict = explain(0, Backlog.new(changes, [["b", "c", "d"]]), ledger_of(runs)).verdict
  expect verdict is :clash(clash) and clash.partners == ["e", "f"]
}

// Says which of the groups 1 to 4 are with group 0. One that's narrowed has also passed without
// each of them, with the `extra` groups added.
data DrawnClash { partners: [Bool; 4], is_narrowed: Bool, extra: [Bool; 2] }

fn groups_of(flags: [Bool], first: GroupId) -> List<GroupId> {
  List<GroupId>.filled_by(flags.size, at => first + at).filter(group => flags[group - first])
}

fn is_within(set: [GroupId], larger: [GroupId]) -> Bool { set.all(group => larger.has(group)) }

test "of several clashes, the report prefers undisputed, then released, exact and small ones" (
  drawn: [DrawnClash; 3],
  released: [Bool; 4],
) {
  var runs = List<Run>(), passes: List<List<GroupId>> = [[0], groups_of(released, 1) + [5, 6, 7]]
  clashes = drawn.map(clash => groups_of(clash.partners, 1))
  for at, partners in clashes {
    runs += fail_twice([0] + partners, control: partners)
    if not drawn[at].is_narrowed { continue }
    for partner in partners {
      passes.push([0] + partners.filter(other => other != partner) + groups_of(drawn[at].extra, 5))
    }
  }

  runs += passes.map(groups => ran("r1", groups, :passed))
  release = runs[ledger_of(runs).held else panic("something has passed")].combination.groups()

  // The lowest rank is the best.
  var ranks = Map<List<Text>, (Bool, Bool, Bool, Int)>()
  for partners in clashes {
    set = [0] + partners
    if passes.has(set) { continue }
    is_disputed = passes.any(pass => is_within(set, pass))
    is_exact = partners.all(partner => {
      passes.any(pass => set.all(group => group == partner or pass.has(group)))
    })

    ids = partners.map(group => "{Char(u8('a' + group))}")
    ranks[ids] = (is_disputed, not is_within(partners, release), not is_exact, partners.size)
  }

  named = if verdict_after(runs) is :clash(clash) { ranks.get(clash.partners) } else { none }
  expect named == ranks.values().min()
}

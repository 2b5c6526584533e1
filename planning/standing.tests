import ./history { checked, ran, set_of }
import ./ledger { Outcome }

// Group 0 has this outcome so many times, on a rig that's checked after each.
fn repeated(outcome: Outcome, times: Size, check: Outcome = :passed) -> List<Run> {
  var runs = List<Run>()
  for _ in 0..times { runs += [ran("r1", [0], outcome), checked("r1", check)] }
  runs
}

fn standing_after(runs: [Run]) -> Standing { Standing.of(runs, set_of([0])) }

test "a set is given up after two failures or four rig faults" {
  (outcome, limit) = each((Outcome.failed, 2), (Outcome.rig_fault, 4))
  times = each(0..6)
  standing = standing_after(repeated(outcome, times))
  expect standing.is_given_up() == (times >= limit)
  expect standing.has_enough_strikes == (times >= limit)
}

test "it takes twice as many if the set has passed within a larger one" {
  (outcome, limit) = each((Outcome.failed, 4), (Outcome.rig_fault, 8))
  times = each(0..10)
  standing = standing_after(repeated(outcome, times) + [ran("r2", [0, 1], :passed)])
  expect standing.is_given_up() == (times >= limit)
  expect standing.has_enough_strikes == (times >= limit)
}

test "a pass of the set itself outweighs any number of them" {
  standing = standing_after(repeated(each(:failed, :rig_fault), 9) + [ran("r2", [0], :passed)])
  expect standing.has_passed and not standing.is_given_up()
}

test "what a broken rig reports doesn't count" {
  expect standing_after(repeated(each(:failed, :rig_fault), 9, check: :failed)).is_unknown()
}

test "a set isn't given up until its rig has shown that it works" {
  outcome = each(Outcome.failed, Outcome.rig_fault)
  rigs = if outcome == :failed { each(1, 9) } else { 9 }
  standing = standing_after(List.filled_by(9, at => ran("r{at % rigs}", [0], outcome)))
  expect standing.has_enough_strikes and not standing.is_given_up()
}

test "a rig's trouble counts against the set that began it, and not those that followed" {
  (outcome, times) = (each(Outcome.failed, Outcome.rig_fault), each(0..6))
  var runs: List<Run> = [ran("r1", [2], :passed)]
  for _ in 0..times {
    runs += [ran("r1", [0], outcome), ran("r1", [1], :rig_fault)]
    runs += [checked("r1", :rig_fault), ran("r1", [2], :passed)]
  }

  expect standing_after(runs).strikes == times / 2
  expect standing_after(runs).is_given_up() == (times >= 4)
  expect Standing.of(runs, set_of([1])).is_unknown()
}

test "wrecks and recorded rig faults add up to the same limits, and confirm nothing" {
  (is_disputed, wrecks, rig_faults) = (each(false, true), each(0..9), each(0..9))
  var runs: List<Run> = [ran("r1", if is_disputed { [0, 1] } else { [1] }, :passed)]
  for _ in 0..wrecks {
    runs += [ran("r1", [0], :failed), checked("r1", :failed), checked("r1", :passed)]
  }

  runs += repeated(:rig_fault, rig_faults)
  expect standing_after(runs).is_given_up()
    == (wrecks + rig_faults >= if is_disputed { 8 } else { 4 })
  expect trust.confirmation(runs, set_of([0])) is none
}

test "rig faults that follow another set's don't count, even if the rig then passes its check" {
  spell = [
    ran("r1", [1], each(:failed, :rig_fault)),
    ran("r1", [0], :rig_fault),
    checked("r1", :passed),
  ]
  expect standing_after(List.filled(9, spell).flat_map(runs => copy runs[..])).is_unknown()
}

// What a rig does next: a trial of group 0, a check, or a trial of another group.
type Event = fails_it | rig_fault_on_it | check(Outcome) | other(Outcome)

test "a set that's given up stays so until it passes, alone or within a larger one" (
  events: List<(Bool, Event)>,
  is_disputed: Bool,
) {
  var runs: List<Run> = [ran("r1", if is_disputed { [0, 1] } else { [1] }, :passed)]
  for (is_first_rig, event) in events {
    was_given_up = standing_after(runs).is_given_up()
    rig = if is_first_rig { "r1" } else { "r2" }
    runs.push(match event {
      :fails_it => ran(rig, [0], :failed)
      :rig_fault_on_it => ran(rig, [0], :rig_fault)
      :check(outcome) => checked(rig, outcome)
      :other(outcome) => ran(rig, [1], outcome)
    })

    if was_given_up { expect standing_after(runs).is_given_up() }
  }
}

// Runs releases in which changes are proposed, withdrawn and replaced at drawn moments.

import random { Rng }
import release_planner { Change }
import ./draws { Flakiness, draw_need, draw_rigs, draw_trouble, steady, world_of_up_to }
import ./lab { Lab, World }

const most_changes = 40

fn draw_change(edit rng: Rng, number: Size) -> Change {
  Change { id: "c{number}", priority: u32(rng.between(1, 9)), risk: rng.float().powi(3) }
}

// Makes one request, which may be one that's refused. A new change may be faulty, or clash.
pub fn make_request(edit lab: Lab, edit rng: Rng) {
  count = lab.world.changes.size
  room = most_changes - count

  // A fix is likelier for a change that's left out.
  ids = lab.world.changes.map(change => change.id)
  left_out = lab.planner.report().left_out.flat_map(item => copy item.changes[..])
  id = rng.choice(if rng.chance(0.5) and not left_out.is_empty() { left_out } else { ids })
    else panic("there's always a change")

  kind = if room == 0 { 0 } else { rng.below(4) }
  if kind <= 1 { lab.withdraw(id) }
  if kind is 1 | 2 { _ = lab.replace(id, draw_change(edit rng, count)) }
  if kind == 3 {
    var changes = List<Change>()
    for at in 0..rng.between(1, min(4, room)) { changes.push(draw_change(edit rng, count + at)) }
    tie = changes.first_items(rng.below(4)).map(change => change.id)
    lab.propose(changes, [tie])
  }

  for change in copy lab.world.changes[count..] {
    if rng.chance(0.2) { lab.add_defect([change.id]) }
    if rng.chance(0.2) { lab.add_defect([change.id, ids[rng.below(count)]]) }
  }
}

fn run_lab(edit rng: Rng, take world: World, flakiness: Flakiness, rounds: Size = 200) -> Lab {
  var lab = Lab.new(world)
  rigs = draw_rigs(edit rng, 1, 6)
  speeds = rigs.map(_ => [1.0, 0.5, 0.1][rng.below(3)])

  // The gaps run from none to so long that the work has ended.
  for _ in 0..rng.between(1, 15) {
    for _ in 0..rng.below([1, 10, 100][rng.below(3)]) {
      at = rng.below(rigs.size)
      if rng.chance(0.5) {
        lab.start(rigs[at])
      } else if rng.chance(speeds[at]) {
        lab.finish(rigs[at], flakiness.mishap(edit rng))
      }
    }

    if rng.chance(0.1) { lab.drain(rigs, rounds) }
    if rng.chance(0.05) { lab.planner.wind_down() }
    make_request(edit lab, edit rng)
  }

  lab.drain(rigs, rounds)
  lab
}

test "on steady rigs, the work ends with the truth, whatever is requested and when" (seed: u64) {
  set_time_limit(120s)
  var rng = random.new(seed)
  world = world_of_up_to(edit rng, 25)
  lab = run_lab(edit rng, world, steady)
  expect not lab.has_blamed_falsely
  lab.expect_the_truth()
}

test "on flaky rigs, requests hide nothing that a framed set doesn't" (seed: u64) {
  set_time_limit(120s)
  var rng = random.new(seed)
  flakiness = Flakiness { faults: rng.float() * 0.4, failures: rng.float() * 0.5 }
  world = world_of_up_to(edit rng, 25)
  run_lab(edit rng, world, flakiness).expect_the_truth_unless_framed()
}

test "the work ends after the last request, though changes need others or wreck rigs" (seed: u64) {
  set_time_limit(120s)
  var rng = random.new(seed)
  var world = world_of_up_to(edit rng, 8)
  for _ in 0..3 { world.needs.push(draw_need(edit rng, world)) }

  world.wrecks = world.defects.first_items(rng.below(2))
  world.downtime = rng.below(4)
  world.trouble = draw_trouble(edit rng)
  lab = run_lab(edit rng, world, steady, rounds: 1000)
  expect not lab.has_blamed_falsely
}

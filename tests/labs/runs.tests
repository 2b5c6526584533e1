// Runs a lab to its end, on up to six rigs that finish at very different speeds.

import random { Rng }
import release_planner { Change }
import ./draws { Flakiness, draw_rigs, draw_world, steady }
import ./lab { Lab, World }

// A speed is the chance that the rig's trial has ended when its turn comes.
data Rigs { names: List<Str>, speeds: List<F64> }

fn Rigs.draw(edit rng: Rng) -> Rigs {
  names = draw_rigs(edit rng, 1, 6)
  Rigs { speeds: names.map(_ => [1.0, 0.5, 0.1][rng.below(3)]), names }
}

// One rig asks for a trial, or may end the one that it has. Unless `may_frame`, each set is spared
// the one false outcome that would get it given up.
fn Rigs.take_turn(self, edit lab: Lab, edit rng: Rng, flakiness: Flakiness, may_frame: Bool) {
  at = rng.below(@names.size)
  if rng.chance(0.5) {
    lab.start(@names[at])
  } else if rng.chance(@speeds[at]) {
    mishap = flakiness.mishap(edit rng)
    is_spared = not may_frame and lab.would_frame(@names[at], mishap)
    lab.finish(@names[at], if is_spared { none } else { mishap })
  }
}

// The rigs are flaky for 60 turns a change, and nothing is requested.
pub fn run_flaky_lab(edit rng: Rng, size: Size, may_frame: Bool) -> Lab {
  var lab = Lab.new(draw_world(edit rng, size))
  rigs = Rigs.draw(edit rng)
  flakiness = Flakiness { rig_faults: [0.0, 0.1, 0.4][rng.below(3)], failures: rng.float() * 0.6 }

  turns = 60 * size
  wind_down_at = rng.below(2 * turns)
  for turn in 0..turns {
    if turn == wind_down_at { lab.planner.wind_down() }
    rigs.take_turn(edit lab, edit rng, flakiness, may_frame)
  }

  lab.drain(rigs.names)
  lab
}

// What the coordinator asks for while a lab runs, at most how often, and after at most how many
// turns. Each time, there's a chance that the work has ended first, and one that it winds down.
pub table Requests | most: Int | longest_gap: Int | ended: F64 | winds_down: F64 {
  changes          | 15        | 100              | 0.1        | 0.05
  choices          | 30        | 60               | 0.05       | 0.02
  both             | 30        | 60               | 0.05       | 0.02
}

pub fn run_lab(
  edit rng: Rng,
  take world: World,
  requests: Requests,
  flakiness: Flakiness = steady,
  rounds: Size = 200,
) -> Lab {
  var lab = Lab.new(world)
  rigs = Rigs.draw(edit rng)
  for _ in 0..rng.between(1, requests.most) {
    for _ in 0..rng.below([1, 10, requests.longest_gap][rng.below(3)]) {
      rigs.take_turn(edit lab, edit rng, flakiness, may_frame: true)
    }

    if rng.chance(requests.ended) { lab.drain(rigs.names, rounds) }
    if rng.chance(requests.winds_down) { lab.planner.wind_down() }
    if requests == :changes or requests == :both and rng.chance(0.3) {
      alter_changes(edit lab, edit rng)
    }

    if requests != :changes { choose_trial(edit lab, edit rng, rigs.names, flakiness) }
  }

  lab.drain(rigs.names, rounds)
  lab
}

const most_changes = 40

fn draw_change(edit rng: Rng, number: Size) -> Change {
  Change { id: "c{number}", priority: u32(rng.between(1, 9)), risk: rng.float().powi(3) }
}

// Proposes, withdraws or replaces, which may be refused. A new change may be faulty, or clash.
fn alter_changes(edit lab: Lab, edit rng: Rng) {
  count = lab.world.changes.size
  room = most_changes - count

  // A fix is likelier for a change that's left out.
  ids = lab.world.changes.map(change => change.id)
  left_out = lab.planner.report().left_out.flat_map(item => copy item.changes[..])
  id = rng.choice(if rng.chance(0.5) and not left_out.is_empty() { left_out } else { ids })
    else panic("there's always a change")

  kind = if room == 0 { 0 } else { rng.below(4) }
  if kind <= 1 { lab.withdraw(id) }
  if kind is 1 | 2 { _ = lab.replace(id, draw_change(edit rng, count)) }
  if kind == 3 {
    var changes = List<Change>()
    for at in 0..rng.between(1, min(4, room)) { changes.push(draw_change(edit rng, count + at)) }
    tie = changes.first_items(rng.below(4)).map(change => change.id)
    lab.propose(changes, [tie])
  }

  for change in copy lab.world.changes[count..] {
    if rng.chance(0.2) { lab.add_defect([change.id]) }
    if rng.chance(0.2) { lab.add_defect([change.id, ids[rng.below(count)]]) }
  }
}

// The rig is usually freed first.
fn choose_trial(edit lab: Lab, edit rng: Rng, rigs: [Str], flakiness: Flakiness) {
  rig = rigs[rng.below(rigs.size)]
  if rng.chance(0.9) { lab.finish(rig, flakiness.mishap(edit rng)) }
  ids = draw_choice(edit rng, lab)
  lab.choose(rig, ids)
}

// Most sets are near one that matters, since a large one that's drawn afresh would seldom pass. A
// few are spoiled, and have to be refused.
fn draw_choice(edit rng: Rng, lab: Lab) -> List<Text> {
  world = lab.world
  all_ids = world.changes.map(change => change.id)
  near: List<Text> = match rng.below(5) {
    0 => []
    1 => lab.planner.release()?.changes else []
    2 => rng.choice(lab.trials)?.changes else []
    3 => rng.choice(world.defects + world.wrecks) else []
    else => all_ids
  }

  (dropping, adding) = ([0.0, 0.1, 0.6][rng.below(3)], [0, 0, 1, 3][rng.below(4)])
  var named = Set<Text>()
  for id in near + rng.sample(all_ids, min(adding, all_ids.size)) {
    group = world.group_of(id)
    if not rng.chance(dropping) and not world.is_stale(group) { named.extend(group) }
  }

  var ids = named.keys()
  if rng.chance(0.1) { ids.push(rng.choice(all_ids) else "unknown") }
  if rng.chance(0.02) { ids.push("unknown") }
  rng.shuffle(edit ids)
  ids
}

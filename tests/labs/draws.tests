// Draws the changes, the rigs and the troubles of a lab. Two tests keep a seed, so a change to
// what's drawn here, or to its order, would give them other labs.

import random { Rng }
import release_planner { Change, Outcome }
import ./lab { World }

pub fn draw_world(edit rng: Rng, size: Size) -> World {
  ids = List.filled_by(size, at => "c{at}")
  var world = World { changes: [] }
  riskiest = [0.05, 0.3, 1.0][rng.below(3)]
  for id in ids {
    world.changes.push(Change {
      id,
      priority: u32(rng.between(1, 9)),
      risk: rng.float() * riskiest,
    })
  }

  for _ in 0..rng.below(size / 5 + 1) { world.ties.push(rng.sample(ids, rng.between(2, 3))) }
  for _ in 0..rng.below(size / 4 + 3) {
    world.defects.push(rng.sample(ids, rng.between(1, min(4, size))))
  }

  world
}

pub fn world_of_up_to(edit rng: Rng, most: Size) -> World {
  size = rng.between(3, most)
  draw_world(edit rng, size)
}

// Returns two changes, of which the first only works with the second.
pub fn draw_need(edit rng: Rng, world: World) -> (Text, Text) {
  changes = world.changes
  (changes[rng.below(changes.size)].id, changes[rng.below(changes.size)].id)
}

pub fn draw_trouble(edit rng: Rng) -> Outcome {
  if rng.chance(0.5) { :failed } else { :rig_fault }
}

// Returns failures, rig faults or a mix of the two.
pub fn draw_outage_outcomes(edit rng: Rng) -> List<Outcome> {
  share_of_rig_faults = [0.0, 0.5, 1.0][rng.below(3)]
  var outcomes = List<Outcome>()
  for _ in 0..20 {
    outcomes.push(if rng.chance(share_of_rig_faults) { :rig_fault } else { :failed })
  }

  outcomes
}

pub fn rigs_of(count: Size) -> List<Str> {
  "r1 r2 r3 r4 r5 r6 r7 r8 r9 r10 r11 r12 r13 r14 r15 r16".words().list().first_items(count)
}

pub fn draw_rigs(edit rng: Rng, fewest: Size, most: Size) -> List<Str> {
  rigs_of(rng.between(fewest, most))
}

// The chances that a trial ends in a rig fault, and that one fails whatever it has.
pub data Flakiness { rig_faults: F64, failures: F64 }

pub const steady = Flakiness { rig_faults: 0.0, failures: 0.0 }

pub fn Flakiness.mishap(self, edit rng: Rng) -> Outcome? {
  if rng.chance(@rig_faults) { :rig_fault } else if rng.chance(@failures) { :failed } else { none }
}

// Runs releases in labs where one rig passes the baseline, and nothing that has a change.

import random { Rng }
import release_planner { Change }
import ./draws { draw_rigs, draw_trouble, draw_world }
import ./lab { Lab, World }

fn lab_with_a_bad_rig(edit rng: Rng, take world: World, rigs: [Str]) -> Lab {
  world.bad_rig = rigs[rng.below(rigs.size)]
  world.trouble = draw_trouble(edit rng)
  Lab.new(world)
}

test "good changes are all released, wherever the bad rig comes in the order" (seed: u64) {
  set_time_limit(120s)
  var rng = random.new(seed)
  var changes = List<Change>()
  for at in 0..[20, 20, 200][rng.below(3)] {
    (priority, risk) = (u32(rng.between(1, 9)), 0.01 + 0.05 * rng.float())
    changes.push(Change { id: "c{at}", priority, risk })
  }

  rigs = draw_rigs(edit rng, 2, 4)
  var lab = lab_with_a_bad_rig(edit rng, World { changes }, rigs)
  lab.drain(rigs, rounds: 1000)
  expect lab.planner.report().left_out.is_empty()
}

test "among real faults and clashes, the bad rig costs nothing while a good rig keeps passing" (
  seed: u64,
) {
  set_time_limit(120s)
  var rng = random.new(seed)
  size = rng.between(2, 8)
  (world, rigs) = (draw_world(edit rng, size), draw_rigs(edit rng, 2, 4))
  var lab = lab_with_a_bad_rig(edit rng, world, rigs)
  good_rig = rigs.first_where(rig => lab.world.bad_rig != rig) else panic("only one is bad")
  lab.shuffle(edit rng, rigs)
  if rng.chance(0.5) {
    lab.drain(rigs.filter(rig => lab.world.bad_rig == rig), rounds: 1000)
  }

  lab.drain(rigs, rounds: 1000)

  // The work can end on a real failure of each good rig, so one of them is given a pass.
  loop {
    lab.choose(good_rig, [])
    lab.finish(good_rig)
    count = lab.trials.size
    lab.drain(rigs, rounds: 1000)
    if lab.trials.size == count { break }
    expect count < 3000
  }

  lab.expect_nothing_to_add()
  lab.expect_the_better_side_of_each_pair()
}

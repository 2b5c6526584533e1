// Runs releases that a drawn list of steps is too short for, so these labs are made from a seed. In
// most, the rigs are flaky from start to finish, and finish at very different speeds.

import random
import ./draws { draw_need, draw_rigs, draw_world }
import ./lab { Lab }
import ./runs { run_flaky_lab }

test "every fault and clash among dozens of changes is found on flaky rigs" (seed: u64) {
  set_time_limit(120s)
  var rng = random.new(seed)
  size = rng.between(7, 40)
  run_flaky_lab(edit rng, size, may_frame: false).expect_the_truth()
}

test "among a few changes, only a framed set hides the truth, however flaky the rigs" (seed: u64) {
  set_time_limit(120s)
  var rng = random.new(seed)
  for size in 2..=8 {
    run_flaky_lab(edit rng, size, may_frame: true).expect_the_truth_unless_framed()
  }
}

test "two false failures of a small set don't hide a real clash of four" {
  var rng = random.new(6059862062735791114)
  size = rng.between(7, 40)
  run_flaky_lab(edit rng, size, may_frame: false).expect_the_truth()
}

test "the better side of a clash is released, whatever other changes need" (seed: u64) {
  set_time_limit(120s)
  var rng = random.new(seed)
  size = rng.between(6, 12)
  var world = draw_world(edit rng, size)
  ids = world.changes.map(change => change.id)
  for _ in 0..3 {
    world.defects.push(rng.sample(ids, 2))
    world.needs.push(draw_need(edit rng, world))
  }

  var lab = Lab.new(world)
  lab.drain(draw_rigs(edit rng, 1, 3), rounds: 1000)
  lab.expect_the_truth_of_what_works_alone()
  lab.expect_the_better_side_of_each_pair()
}

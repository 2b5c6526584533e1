// Runs releases in which changes are proposed, withdrawn and replaced at drawn moments.

import random
import ./draws { Flakiness, draw_need, draw_trouble, world_of_up_to }
import ./runs { run_lab }

test "on steady rigs, the work ends with the truth, whatever is requested and when" (seed: u64) {
  set_time_limit(120s)
  var rng = random.new(seed)
  world = world_of_up_to(edit rng, 25)
  lab = run_lab(edit rng, world, :changes)
  expect not lab.has_blamed_falsely
  lab.expect_the_truth()
}

test "on flaky rigs, requests hide nothing that a framed set doesn't" (seed: u64) {
  set_time_limit(120s)
  var rng = random.new(seed)
  flakiness = Flakiness { rig_faults: rng.float() * 0.4, failures: rng.float() * 0.5 }
  world = world_of_up_to(edit rng, 25)
  run_lab(edit rng, world, :changes, flakiness).expect_the_truth_unless_framed()
}

test "the work ends after the last request, though changes need others or wreck rigs" (seed: u64) {
  set_time_limit(120s)
  var rng = random.new(seed)
  var world = world_of_up_to(edit rng, 8)
  for _ in 0..3 { world.needs.push(draw_need(edit rng, world)) }

  world.wrecks = world.defects.first_items(rng.below(2))
  world.downtime = rng.below(4)
  world.trouble = draw_trouble(edit rng)
  lab = run_lab(edit rng, world, :changes, rounds: 1000)
  expect not lab.has_blamed_falsely
}

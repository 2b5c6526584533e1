// Runs releases in which drawn sets are chosen for the rigs at drawn moments.

import random
import release_planner { Change }
import ./draws {
  Flakiness, draw_need, draw_outage_outcomes, draw_rigs, draw_trouble, rigs_of, world_of_up_to,
}
import ./lab { Lab, World }
import ./runs { run_lab }

test "on steady rigs, the work ends with the truth, whatever is chosen and when" (seed: u64) {
  set_time_limit(120s)
  var rng = random.new(seed)
  world = world_of_up_to(edit rng, 40)
  lab = run_lab(edit rng, world, :choices, rounds: 1000)
  expect not lab.has_blamed_falsely
  lab.expect_the_truth()
}

test "one rig sorts out ten faults and clashes among 38 changes" {
  var rng = random.new(13051235316811832737)
  world = world_of_up_to(edit rng, 40)
  run_lab(edit rng, world, :choices, rounds: 250).expect_the_truth()
}

test "on flaky rigs, choices and other requests hide nothing that a framed set doesn't" (
  seed: u64,
) {
  set_time_limit(120s)
  var rng = random.new(seed)
  flakiness = Flakiness { rig_faults: rng.float() * 0.4, failures: rng.float() * 0.5 }
  world = world_of_up_to(edit rng, 12)
  run_lab(edit rng, world, :both, flakiness).expect_the_truth_unless_framed()
}

test "one outage gets no change blamed, whatever is chosen during it" (seed: u64) {
  set_time_limit(120s)
  var rng = random.new(seed)
  start = rng.below(20)
  var world = World { ..world_of_up_to(edit rng, 8), outage: (start, start + rng.below(40)) }
  world.outage_outcomes = draw_outage_outcomes(edit rng)
  lab = run_lab(edit rng, world, :choices)
  expect not lab.has_blamed_falsely
  lab.expect_the_truth_unless_framed()
}

test "no change loses its place for following a wreck, whatever is chosen" (seed: u64) {
  set_time_limit(120s)
  var rng = random.new(seed)
  var world = world_of_up_to(edit rng, 8)
  world.wrecks = world.defects.first_items(rng.between(1, 3))
  world.downtime = rng.below(8)
  world.trouble = draw_trouble(edit rng)
  lab = run_lab(edit rng, world, :choices, rounds: 1000)
  expect not lab.has_blamed_falsely
  lab.expect_the_truth_of_what_wrecks_nothing()
}

test "the truth is found of changes that work alone, though chosen ones need others" (seed: u64) {
  set_time_limit(120s)
  var rng = random.new(seed)
  var world = world_of_up_to(edit rng, 8)
  for _ in 0..3 { world.needs.push(draw_need(edit rng, world)) }

  run_lab(edit rng, world, :choices, rounds: 1000).expect_the_truth_of_what_works_alone()
}

test "no batch has a faulty change, whichever mix of chosen and planned trials showed it" (
  seed: u64,
) {
  set_time_limit(120s)
  var rng = random.new(seed)
  var lab = Lab.new(world_of_up_to(edit rng, 12))
  rigs = draw_rigs(edit rng, 1, 3)

  // A fault is shown by trials of a group by itself, and of the baseline.
  suspects = lab.world.defects.map(defect => lab.world.group_of(defect[0]))
  share_chosen = rng.float()
  for _ in 0..40 {
    rig = rigs[rng.below(rigs.size)]
    lab.finish(rig)
    if rng.chance(0.02) { lab.planner.wind_down() }
    if not rng.chance(share_chosen) {
      lab.start(rig)
    } else {
      lab.choose(rig, if rng.chance(0.5) { [] } else { rng.choice(suspects) else [] })
    }
  }

  lab.drain(rigs)
  lab.expect_the_truth()
}

test "a set that's chosen for four rigs in one outage is given up unblamed, until it passes" {
  changes = [Change { id: "a", priority: 1, risk: 0.1 }, Change { id: "b", priority: 1, risk: 0.1 }]
  var lab = Lab.new(World { changes, defects: [["b"]], outage: (4, 40) })
  rigs = rigs_of(4)
  for rig in rigs {
    lab.choose(rig, [])
    lab.finish(rig)
  }

  for rig in rigs { lab.choose(rig, ["a"]) }
  lab.drain(rigs)
  expect not lab.has_blamed_falsely and lab.planner.report().left_out[0].verdict == :unresolved

  lab.choose("r1", ["a"])
  lab.drain(rigs)
  lab.expect_the_truth()
}

// Runs releases in which drawn sets are chosen for the rigs at drawn moments.

import random { Rng }
import release_planner { Change }
import ./draws {
  Flakiness, draw_need, draw_outage_outcomes, draw_rigs, draw_trouble, rigs_of, steady,
  world_of_up_to,
}
import ./lab { Lab, World }
import ./requests { make_request }

// Most sets are near one that matters, since a large one that's drawn afresh would seldom pass. A
// few are spoiled, and have to be refused.
fn draw_choice(edit rng: Rng, lab: Lab) -> List<Text> {
  world = lab.world
  all_ids = world.changes.map(change => change.id)
  near: List<Text> = match rng.below(5) {
    0 => []
    1 => lab.planner.release()?.changes else []
    2 => rng.choice(lab.trials)?.changes else []
    3 => rng.choice(world.defects + world.wrecks) else []
    else => all_ids
  }

  (dropping, adding) = ([0.0, 0.1, 0.6][rng.below(3)], [0, 0, 1, 3][rng.below(4)])
  var named = Set<Text>()
  for id in near + rng.sample(all_ids, min(adding, all_ids.size)) {
    group = world.group_of(id)
    if not rng.chance(dropping) and not world.is_stale(group) { named.extend(group) }
  }

  var ids = named.keys()
  if rng.chance(0.1) { ids.push(rng.choice(all_ids) else "unknown") }
  if rng.chance(0.02) { ids.push("unknown") }
  rng.shuffle(edit ids)
  ids
}

fn run_lab(
  edit rng: Rng,
  take world: World,
  flakiness: Flakiness = steady,
  makes_other_requests: Bool = false,
  rounds: Size = 200,
) -> Lab {
  var lab = Lab.new(world)
  rigs = draw_rigs(edit rng, 1, 6)
  speeds = rigs.map(_ => [1.0, 0.5, 0.1][rng.below(3)])

  // The gaps run from none to so long that the work has ended.
  for _ in 0..rng.between(1, 30) {
    for _ in 0..rng.below([1, 10, 60][rng.below(3)]) {
      at = rng.below(rigs.size)
      if rng.chance(0.5) {
        lab.start(rigs[at])
      } else if rng.chance(speeds[at]) {
        lab.finish(rigs[at], flakiness.mishap(edit rng))
      }
    }

    if rng.chance(0.05) { lab.drain(rigs, rounds) }
    if rng.chance(0.02) { lab.planner.wind_down() }
    if makes_other_requests and rng.chance(0.3) { make_request(edit lab, edit rng) }

    rig = rigs[rng.below(rigs.size)]
    if rng.chance(0.9) { lab.finish(rig, flakiness.mishap(edit rng)) }
    ids = draw_choice(edit rng, lab)
    lab.choose(rig, ids)
  }

  lab.drain(rigs, rounds)
  lab
}

test "on steady rigs, the work ends with the truth, whatever is chosen and when" (seed: u64) {
  set_time_limit(120s)
  var rng = random.new(seed)
  world = world_of_up_to(edit rng, 40)
  lab = run_lab(edit rng, world, rounds: 1000)
  expect not lab.has_blamed_falsely
  lab.expect_the_truth()
}

test "one rig sorts out ten faults and clashes among 38 changes" {
  var rng = random.new(13051235316811832737)
  world = world_of_up_to(edit rng, 40)
  run_lab(edit rng, world, rounds: 250).expect_the_truth()
}

test "on flaky rigs, choices and other requests hide nothing that a framed set doesn't" (
  seed: u64,
) {
  set_time_limit(120s)
  var rng = random.new(seed)
  flakiness = Flakiness { faults: rng.float() * 0.4, failures: rng.float() * 0.5 }
  world = world_of_up_to(edit rng, 12)
  run_lab(edit rng, world, flakiness, makes_other_requests: true).expect_the_truth_unless_framed()
}

test "one outage gets no change blamed, whatever is chosen during it" (seed: u64) {
  set_time_limit(120s)
  var rng = random.new(seed)
  start = rng.below(20)
  var world = World { ..world_of_up_to(edit rng, 8), outage: (start, start + rng.below(40)) }
  world.outage_outcomes = draw_outage_outcomes(edit rng)
  lab = run_lab(edit rng, world)
  expect not lab.has_blamed_falsely
  lab.expect_the_truth_unless_framed()
}

test "no change loses its place for following a wreck, whatever is chosen" (seed: u64) {
  set_time_limit(120s)
  var rng = random.new(seed)
  var world = world_of_up_to(edit rng, 8)
  world.wrecks = world.defects.first_items(rng.between(1, 3))
  world.downtime = rng.below(8)
  world.trouble = draw_trouble(edit rng)
  lab = run_lab(edit rng, world, rounds: 1000)
  expect not lab.has_blamed_falsely
  lab.expect_the_truth_of_what_wrecks_nothing()
}

test "the truth is found of changes that work alone, though chosen ones need others" (seed: u64) {
  set_time_limit(120s)
  var rng = random.new(seed)
  var world = world_of_up_to(edit rng, 8)
  for _ in 0..3 { world.needs.push(draw_need(edit rng, world)) }

  run_lab(edit rng, world, rounds: 1000).expect_the_truth_of_what_works_alone()
}

test "no batch has a faulty change, whichever mix of chosen and planned trials showed it" (
  seed: u64,
) {
  set_time_limit(120s)
  var rng = random.new(seed)
  var lab = Lab.new(world_of_up_to(edit rng, 12))
  rigs = draw_rigs(edit rng, 1, 3)

  // A fault is shown by trials of a group by itself, and of the baseline.
  suspects = lab.world.defects.map(defect => lab.world.group_of(defect[0]))
  share_chosen = rng.float()
  for _ in 0..40 {
    rig = rigs[rng.below(rigs.size)]
    lab.finish(rig)
    if rng.chance(0.02) { lab.planner.wind_down() }
    if not rng.chance(share_chosen) {
      lab.start(rig)
    } else {
      lab.choose(rig, if rng.chance(0.5) { [] } else { rng.choice(suspects) else [] })
    }
  }

  lab.drain(rigs)
  lab.expect_the_truth()
}

test "a set that's chosen for four rigs in one outage is given up unblamed, until it passes" {
  changes = [Change { id: "a", priority: 1, risk: 0.1 }, Change { id: "b", priority: 1, risk: 0.1 }]
  var lab = Lab.new(World { changes, defects: [["b"]], outage: (4, 40) })
  rigs = rigs_of(4)
  for rig in rigs {
    lab.choose(rig, [])
    lab.finish(rig)
  }

  for rig in rigs { lab.choose(rig, ["a"]) }
  lab.drain(rigs)
  expect not lab.has_blamed_falsely and lab.planner.report().left_out[0].verdict == :unresolved

  lab.choose("r1", ["a"])
  lab.drain(rigs)
  lab.expect_the_truth()
}

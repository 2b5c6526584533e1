// Runs releases in labs whose rigs have spells of trouble.

import random
import release_planner { Change }
import ../rules/helpers { changes_of }
import ./draws { draw_outage_outcomes, draw_rigs, draw_world, rigs_of }
import ./lab { Lab, World }

test "a change isn't blamed for following one whose failure upsets the rig" {
  var lab = Lab.new(World {
    changes: changes_of("a b", 0.4),
    wrecks: [["a"]],
    downtime: 1,
    trouble: :failed,
  })

  lab.drain(["r1"])
  expect not lab.has_blamed_falsely and lab.planner.release()?.changes == ["b"]
}

test "a change isn't blamed for a short outage of two rigs" {
  var lab = Lab.new(World { changes: changes_of("a", 0.1), outage: (1, 3) })
  lab.drain(["x", "y"])
  expect not lab.has_blamed_falsely and lab.planner.release()?.changes == ["a"]
}

test "twenty good changes are all released, wherever an outage falls" {
  set_time_limit(120s)
  changes = List.filled_by(20, at => {
    Change { id: "c{at}", priority: 1, risk: 0.02 + 0.48 * F64(at) / 19.0 }
  })

  start = each(0..13)
  var lab = Lab.new(World { changes, outage: (start, start + each(1..13)) })
  lab.drain(rigs_of(each(2, 3)))
  expect not lab.has_blamed_falsely and lab.planner.release()?.priority == 20
}

test "one outage doesn't get a change given up, however many rigs it takes down" {
  (bad, start) = (each("a", "b", "c", "d", "e"), each(0..16))
  changes = changes_of("a b c d e", 0.4)
  var lab = Lab.new(World { changes, defects: [[bad]], outage: (start, start + 30) })
  lab.drain(rigs_of(each(4, 5, 6)))
  lab.expect_the_truth()
}

test "a change that wrecks its rig is given up, though its trials are recorded as failures" {
  var lab = Lab.new(World {
    changes: changes_of("a b c d", 0.1),
    wrecks: [["b"]],
    downtime: 5,
    trouble: :failed,
  })

  lab.drain(["r1"], rounds: 200)
  report = lab.planner.report()
  expect report.release?.changes == ["a", "c", "d"]
  b = report.left_out[0]
  expect b.verdict == :unresolved and not b.failed_in.is_empty() and b.rig_faults_in.is_empty()
}

test "a faulty change is named, though the change that comes after it wrecks the rig" {
  var lab = Lab.new(World {
    changes: changes_of("a b c", each(0.0, 0.1, 0.4)),
    defects: [["a"]],
    wrecks: [[each("b", "c")]],
    downtime: each(1..7),
    trouble: each(:failed, :rig_fault),
  })

  lab.drain(["r1"])
  lab.expect_the_truth_of_what_wrecks_nothing()
}

test "a real fault and a real clash are still named" {
  changes = [Change { id: "a", priority: 2, risk: 0.1 }] + changes_of("b c d", 0.1)
  var lab = Lab.new(World { changes, defects: [["b"], ["a", "c"]] })
  lab.drain(rigs_of(each(1, 2, 3)))

  // The lab has checked the two failures that each verdict names.
  report = lab.planner.report()
  expect report.release?.changes == ["a", "d"]
  expect report.left_out[0].changes == ["b"] and report.left_out[0].verdict is :faulty(_)
  expect report.left_out[1].verdict is :clash(clash) and clash.partners == ["a"]
}

test "one outage of any length, on any number of rigs, hides nothing of the truth" (seed: u64) {
  set_time_limit(120s)
  var rng = random.new(seed)
  for size in 2..=8 {
    start = rng.below(20)
    var lab =
      Lab.new(World { ..draw_world(edit rng, size), outage: (start, start + rng.below(40)) })
    rigs = draw_rigs(edit rng, 1, 6)
    lab.shuffle(edit rng, rigs)
    lab.drain(rigs)
    expect not lab.has_blamed_falsely
    lab.expect_the_truth()
  }
}

test "one outage gets no change left out, however many rigs it hits and however it's recorded" (
  seed: u64,
) {
  set_time_limit(120s)
  var rng = random.new(seed)
  for size in 2..=6 {
    rigs = draw_rigs(edit rng, 1, 16)
    start = rigs.size + rng.below(20)
    var world = draw_world(edit rng, size)
    world.outage = (start, start + rng.below(60))
    world.outage_outcomes = draw_outage_outcomes(edit rng)

    // Trouble counts the most against a set when its rig has just passed.
    var lab = Lab.new(world)
    for rig in rigs {
      lab.choose(rig, [])
      lab.finish(rig)
    }

    lab.shuffle(edit rng, rigs)
    lab.drain(rigs)
    expect not lab.has_blamed_falsely
    lab.expect_the_truth()
  }
}

test "the work ends, and the spells that changes set off cost no other its name or its place" (
  seed: u64,
) {
  set_time_limit(120s)
  var rng = random.new(seed)
  size = rng.between(2, 8)
  world = draw_world(edit rng, size)
  var lab = Lab.new(World {
    ..world,
    wrecks: world.defects.first_items(rng.between(1, 3)),
    downtime: rng.between(1, 8),
    trouble: :failed,
  })

  rigs = draw_rigs(edit rng, 1, 3)
  lab.shuffle(edit rng, rigs)
  lab.drain(rigs, rounds: 1000)
  expect not lab.has_blamed_falsely
  lab.expect_the_truth_of_what_wrecks_nothing()
}

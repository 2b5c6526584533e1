// Runs whole releases in made-up labs, through the public calls alone. Rigs start and finish in any
// order, and the planner's answers are compared with what the lab knows and has seen.

import release_planner { Change, Outcome }
import ./lab { Lab, World }

table Part {
  brakes
  doors
  lights
  radio
  seats
  wipers
}

table Rig {
  north
  south
  west
}

fn all_rigs() -> List<Str> { Rig.all.map(rig => rig.name) }

type Estimate = Int where 0 <= it <= 10
type Weight = Int where 1 <= it <= 5

// A trial fails if it has all the parts of a defect.
type Defect = alone(Part) | pair(Part, Part) | triple(Part, Part, Part)

fn Defect.ids(self) -> List<Text> {
  match self {
    :alone(a) => [a.name]
    :pair(a, b) => [a.name, b.name]
    :triple(a, b, c) => [a.name, b.name, c.name]
  }
}

data SmallWorld {
  priorities: [Weight; 6],
  risks: [Estimate; 6],
  ties: List<(Part, Part)>,
  defects: List<Defect>,
}

// Only the first few ties and defects are used, or there would seldom be anything to release.
fn SmallWorld.world(self) -> World {
  World {
    changes: Part.all.map(part => Change {
      id: part.name,
      priority: u32(@priorities[Int(part)]),
      risk: (F64(@risks[Int(part)]) / 10.0).powi(2),
    }),
    ties: @ties.first_items(2).map(((a, b)) => List<Text>.filled(1, a.name) + [b.name]),
    defects: @defects.first_items(4).map(defect => defect.ids()),
  }
}

// A turn ends a rig's trial, if it has one, and asks for its next.
type Step = turn(Rig) | false_failure(Rig) | rig_fault(Rig) | breakdown | wind_down

test "the truth is found, despite a false failure, a few rig faults and a broken rig" (
  drawn: SmallWorld,
  steps: List<Step>,
  do_others_leave: Bool,
) {
  var lab = Lab.new(drawn.world()), false_failures = 0, rig_faults = 0
  for step in steps {
    match step {
      :turn(rig) => lab.finish(rig.name)
      :false_failure(rig) => {
        false_failures += 1
        lab.finish(rig.name, if false_failures == 1 { :failed } else { none })
      }
      :rig_fault(rig) => {
        rig_faults += 1
        lab.finish(rig.name, if rig_faults <= 3 { :rig_fault } else { none })
      }
      :breakdown => _ = lab.broken.add("north")
      :wind_down => lab.planner.wind_down()
    }

    if step is :turn(rig) | :false_failure(rig) | :rig_fault(rig) { lab.start(rig.name) }
  }

  if do_others_leave { lab.drain(["west"]) } else { lab.drain(all_rigs()) }
  lab.expect_the_truth()
}

test "only a set that the rigs keep letting down can hide the truth" (
  drawn: SmallWorld,
  steps: List<Step>,
) {
  var lab = Lab.new(drawn.world())
  for step in steps {
    match step {
      :turn(rig) => lab.finish(rig.name)
      :false_failure(rig) => lab.finish(rig.name, :failed)
      :rig_fault(rig) => lab.finish(rig.name, :rig_fault)
      :breakdown => _ = lab.broken.add("north")
      :wind_down => lab.planner.wind_down()
    }

    if step is :turn(rig) | :false_failure(rig) | :rig_fault(rig) { lab.start(rig.name) }
  }

  lab.drain(all_rigs())
  lab.expect_the_truth_unless_framed()
}

test "the rules hold and the work ends, whatever the rigs have reported" (
  drawn: SmallWorld,
  steps: List<(Rig, Outcome)>,
) {
  var lab = Lab.new(drawn.world())
  for (rig, outcome) in steps {
    lab.finish(rig.name, outcome)
    lab.start(rig.name)
  }

  lab.drain(all_rigs())
}

test "the truth is found of changes that work alone, though others need each other" (
  drawn: SmallWorld,
  needs: [(Part, Part); 3],
  rigs: List<Rig>,
) {
  var lab =
    Lab.new(World { ..drawn.world(), needs: needs.map(((a, b)) => ("{a.name}", "{b.name}")) })
  for rig in rigs {
    lab.finish(rig.name)
    lab.start(rig.name)
  }

  lab.drain(all_rigs())
  lab.expect_the_truth_of_what_works_alone()
}

type Downtime = Int where 0 <= it <= 6
type Trouble = Outcome where it != :passed

test "the work ends with every innocent change released, though some changes wreck their rigs" (
  drawn: SmallWorld,
  wrecks: [Defect; 2],
  downtime: Downtime,
  trouble: Trouble,
  rigs: List<Rig>,
  do_others_leave: Bool,
) {
  set_time_limit(120s)
  var lab =
    Lab.new(World { ..drawn.world(), wrecks: wrecks.map(wreck => wreck.ids()), downtime, trouble })
  for rig in rigs {
    lab.finish(rig.name)
    lab.start(rig.name)
  }

  lab.drain(if do_others_leave { ["west"] } else { all_rigs() }, rounds: 1000)
  lab.expect_the_truth_of_what_wrecks_nothing()
}

test "the work ends when changes both need each other and wreck their rig" (
  drawn: SmallWorld,
  needs: [(Part, Part); 3],
  wrecks: [Defect; 2],
  downtime: Downtime,
  trouble: Trouble,
) {
  set_time_limit(120s)
  var lab = Lab.new(World {
    ..drawn.world(),
    needs: needs.map(((a, b)) => ("{a.name}", "{b.name}")),
    wrecks: wrecks.map(wreck => wreck.ids()),
    downtime,
    trouble,
  })

  lab.drain(["north"], rounds: 1000)
}

test "the work ends when a wreck follows the last failure that a set needed" {
  changes = [
    Change { id: "a", priority: 7, risk: 0.001 },
    Change { id: "b", priority: 9, risk: 0.343 },
    Change { id: "c", priority: 3, risk: 0.027 },
  ]
  wrecks: List<List<Text>> = [["a", "b"], ["b", "c"]]
  var lab = Lab.new(World { changes, needs: [("c", "a")], wrecks, downtime: 1 })
  lab.drain(["north"])
  lab.expect_nothing_to_add()
}

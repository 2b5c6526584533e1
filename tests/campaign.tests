// Runs whole releases in made-up labs, through the public calls alone. Rigs start and finish in any
// order, and the planner's answers are compared with what the lab knows and has seen.

import release_planner { Change, Outcome, Planner, Report, Trial }

table Part {
  brakes
  doors
  lights
  radio
  seats
  wipers
}

table Rig {
  north
  south
  west
}

type Estimate = Int where 0 <= it <= 10
type Weight = Int where 1 <= it <= 5

// A trial fails if it has all the parts of a defect.
type Defect = alone(Part) | pair(Part, Part) | triple(Part, Part, Part)

data World {
  priorities: [Weight; 6],
  risks: [Estimate; 6],
  ties: List<(Part, Part)>,
  defects: List<Defect>,
}

fn World.is_good(self, changes: [Text]) -> Bool {
  not @defects.any(defect => match defect {
    :alone(a) => changes.has(a.name)
    :pair(a, b) => changes.has(a.name) and changes.has(b.name)
    :triple(a, b, c) => changes.has(a.name) and changes.has(b.name) and changes.has(c.name)
  })
}

fn World.worth(self, changes: [Text]) -> Int {
  Part.all.filter(part => changes.has(part.name)).sum(part => @priorities[Int(part)])
}

fn World.expect_ties_kept(self, changes: [Text]) {
  for (a, b) in @ties { expect changes.has(a.name) == changes.has(b.name) }
}

type Lab {
  world: World,
  planner: Planner,
  running: Map<Rig, Trial> = Map(),
  finished: List<(List<Text>, Outcome)> = [],
  broken: Set<Rig> = Set(),
  // The first part of each pair only works with the second, and nobody has declared that.
  needs: List<(Part, Part)> = [],
}

// Only the first few ties and defects are used, or there would seldom be anything to release.
fn Lab.new(drawn: World) -> Lab {
  world = World { ..drawn, ties: drawn.ties.first_items(2), defects: drawn.defects.first_items(4) }
  changes = Part.all.map(part => Change {
    id: part.name,
    priority: u32(world.priorities[Int(part)]),
    risk: (F64(world.risks[Int(part)]) / 10.0).powi(2),
  })

  inseparable = world.ties.map(((a, b)) => List<Text>.filled(1, a.name) + [b.name])
  Lab { world, planner: Planner.new(changes, inseparable) }
}

fn Lab.start(edit self, rig: Rig) {
  if @running.has(rig) { return }
  trial = @planner.next_trial(rig.name) else return
  @world.expect_ties_kept(trial.changes)
  @running[rig] = trial
}

// Ends a rig's trial, with the true outcome unless another is forced on it.
fn Lab.finish(edit self, rig: Rig, forced: Outcome? = none) {
  trial = @running.swap_remove(rig) else return
  is_good = @world.is_good(trial.changes)
    and not @broken.has(rig)
    and @needs.all(((a, b)) => not trial.changes.has(a.name) or trial.changes.has(b.name))

  outcome = forced else if is_good { Outcome.passed } else { Outcome.failed }
  @planner.record(trial.id, outcome)
  @finished.push((trial.changes, outcome))
  @expect_rules_kept(@planner.report())
}

// Runs rounds on these rigs until there's no work left.
fn Lab.drain(edit self, rigs: [Rig]) {
  for rig in Rig.all { @finish(rig) }
  for _ in 0..200 {
    for rig in rigs { @start(rig) }
    if @running.is_empty() { return }
    for rig in rigs { @finish(rig) }
  }

  panic("the work never ended")
}

fn Lab.has_seen(self, changes: [Text], outcome: Outcome) -> Bool {
  @finished.any(((tested, ending)) => ending == outcome and tested.sorted() == changes.sorted())
}

// These rules hold whatever the rigs report.
fn Lab.expect_rules_kept(self, report: Report) {
  passes = @finished.filter(((_, outcome)) => outcome == :passed).map(((changes, _)) => changes)
  expect report.release?.priority == passes.map(changes => @world.worth(changes)).max()

  var accounted = List<Text>()
  if report.release is some(release) {
    expect passes.has(release.changes) and release.priority == @world.worth(release.changes)
    accounted += release.changes
  }

  for item in report.left_out {
    @world.expect_ties_kept(item.changes)
    accounted += item.changes
    outcomes = @finished.filter(((tested, _)) => tested.has(item.changes[0])).map(((_, end)) => end)
    expect item.passed_in.size + item.failed_in.size + item.rig_faults_in.size == outcomes.size
    expect (item.verdict == :untested) == outcomes.all(outcome => outcome == :rig_fault)

    if item.verdict is :faulty(_) {
      expect @has_seen(item.changes, :failed) and not outcomes.has(:passed)
    }

    if item.verdict is :clash(clash) {
      expect @has_seen(item.changes, :passed) and @has_seen(clash.partners, :passed)
      expect @has_seen(item.changes + clash.partners, :failed)
    }
  }

  expect accounted.sorted() == Part.all.map(part => "{part.name}")
}

// With time to finish, everything that's left out has to be, and for the reason that's given.
fn Lab.expect_the_truth(self) {
  report = @planner.report()
  release = report.release else panic("the baseline is good")
  for item in report.left_out {
    expect not @world.is_good(release.changes + item.changes)
    if @world.is_good(item.changes) {
      expect item.verdict is :clash(clash) and not @world.is_good(item.changes + clash.partners)
    } else {
      expect item.verdict is :faulty(_)
    }
  }
}

// A turn ends a rig's trial, if it has one, and asks for its next.
type Step = turn(Rig) | false_failure(Rig) | rig_fault(Rig) | breakdown | wind_down

test "the truth is found, despite a false failure, a few faults and a broken rig" (
  world: World,
  steps: List<Step>,
  do_others_leave: Bool,
) {
  var lab = Lab.new(world), false_failures = 0, faults = 0
  for step in steps {
    match step {
      :turn(rig) => lab.finish(rig)
      :false_failure(rig) => {
        false_failures += 1
        lab.finish(rig, if false_failures == 1 { :failed } else { none })
      }
      :rig_fault(rig) => {
        faults += 1
        lab.finish(rig, if faults <= 3 { :rig_fault } else { none })
      }
      :breakdown => _ = lab.broken.add(:north)
      :wind_down => lab.planner.wind_down()
    }

    if step is :turn(rig) | :false_failure(rig) | :rig_fault(rig) { lab.start(rig) }
  }

  if do_others_leave { lab.drain([:west]) } else { lab.drain(Rig.all) }
  lab.expect_the_truth()
}

test "the rules hold and the work ends, whatever the rigs have reported" (
  world: World,
  steps: List<(Rig, Outcome)>,
) {
  var lab = Lab.new(world)
  for (rig, outcome) in steps {
    lab.finish(rig, outcome)
    lab.start(rig)
  }

  lab.drain(Rig.all)
}

test "the rules hold and the work ends when changes need each other" (
  world: World,
  needs: [(Part, Part); 3],
  rigs: List<Rig>,
) {
  var lab = Lab { ..Lab.new(world), needs: copy needs[..] }
  for rig in rigs {
    lab.finish(rig)
    lab.start(rig)
  }

  lab.drain(Rig.all)
}

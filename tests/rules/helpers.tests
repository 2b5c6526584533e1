// Lets a test play the coordinator, one trial at a time. Changes and rigs are written as words, so
// "a b" is the changes a and b, and "" is the baseline.

import release_planner { Change, Outcome, Planner, Priority, Purpose, Risk, Trial, TrialId }

pub fn changes_of(ids: Str, risk: Risk = 0.1) -> List<Change> {
  ids.words().map(id => Change { id, priority: 1, risk })
}

pub fn ids_of(changes: Str) -> List<Text> { changes.words().map(id => "{id}") }

pub fn revision(id: Str) -> Change { Change { id, priority: 1, risk: 0.1 } }

pub fn planner_for(ids: Str, risk: Risk, inseparable: [List<Text>] = []) -> Planner {
  Planner.new(changes_of(ids, risk), inseparable)
}

// Each change is given as its id, its priority and its risk.
pub fn planner_with(estimates: [(Str, Priority, Risk)]) -> Planner {
  Planner.new(estimates.map(((id, priority, risk)) => Change { id, priority, risk }), [])
}

// Starts a trial, and checks which changes it has.
pub fn start(edit planner: Planner, rig: Str, changes: Str) -> TrialId {
  trial = planner.next_trial(rig) else panic("{rig} should have been given {changes}")
  expect trial.changes.join(" ") == changes
  trial.id
}

// Starts a trial, checks which changes it has, and records its outcome at once.
pub fn run(edit planner: Planner, rig: Str, changes: Str, outcome: Outcome) {
  id = start(edit planner, rig, changes)
  planner.record(id, outcome)
}

// Chooses a trial, and records its outcome at once.
pub fn run_chosen(edit planner: Planner, rig: Str, changes: Str, outcome: Outcome) {
  trial = planner.choose(rig, ids_of(changes))
  planner.record(trial.id, outcome)
}

// These two failures are confirmed once r1 and r2 have each passed something.
pub fn fail_twice(edit planner: Planner, changes: Str) {
  run(edit planner, "r1", changes, :failed)
  run(edit planner, "r2", "", :passed)
  run(edit planner, "r2", changes, :failed)
}

// Runs trials in rounds until there are none left. A trial passes, unless it ends in `trouble` for
// one of these reasons:
// - It has all the changes of an entry in `bad`.
// - It has the first change of `need` without the second.
// - It has any change, and runs on `bad_rig`.
// - It's the first here to have exactly the changes of `fails_once`.
pub fn finish(
  edit planner: Planner,
  rigs: Str,
  bad: [Str],
  trouble: Outcome = :failed,
  need: (Str, Str)? = none,
  bad_rig: Str? = none,
  fails_once: Str? = none,
) {
  var has_failed_once = false
  loop {
    var trials = List<Trial>()
    for rig in rigs.words() {
      if planner.next_trial(rig) is some(trial) { trials.push(trial) }
    }

    if trials.is_empty() { return }
    for trial in trials {
      expect trial.id < 200  // The work has to end.
      changes = trial.changes
      is_unlucky = not has_failed_once and fails_once == changes.join(" ")
      if is_unlucky { has_failed_once = true }
      is_bad = bad.any(ids => ids.words().all(id => changes.has(id)))
        or need is some((id, needed)) and changes.has(id) and not changes.has(needed)
        or bad_rig == trial.rig and not changes.is_empty()

      planner.record(trial.id, if is_bad or is_unlucky { trouble } else { :passed })
    }
  }
}

// Returns the purpose of the latest trial that was handed out.
pub fn last_purpose(planner: Planner) -> Purpose? {
  var id = 0
  while planner.trial(id + 1) is not none { id += 1 }
  planner.trial(id)?.purpose
}

pub fn released(planner: Planner) -> Text? {
  planner.release().map(release => release.changes.join(" "))
}

// Sums up what's left out, as in "a b: faulty, c: clash with d".
pub fn verdicts(planner: Planner) -> Text {
  lines = planner.report().left_out.map(item => {
    words = match item.verdict {
      :untested => "untested"
      :unresolved => "unresolved"
      :passed_elsewhere => "passed elsewhere"
      :faulty(_) => "faulty"
      :clash(clash) => "clash with {clash.partners.join(" ")}"
      :withdrawn(ids) => "withdrawn {ids.join(" ")}"
      :replaced(revision) => "replaced by {revision}"
    }

    "{item.changes.join(" ")}: {words}"
  })

  lines.join(", ")
}

// Chooses b and then the baseline, so many times over. Each trial of b fails.
pub fn planner_with_chosen_fault(times: Size) -> Planner {
  var planner = planner_for("a b c", 0.1)
  run(edit planner, "r1", "", :passed)
  for _ in 0..times {
    run_chosen(edit planner, "r1", "b", :failed)
    run_chosen(edit planner, "r1", "", :passed)
  }

  expect verdicts(planner) == "a: untested, b: faulty, c: untested"
  planner
}

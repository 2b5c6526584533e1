// A made-up lab, which drives a planner through its public calls alone. It keeps its own log of the
// trials, and compares every answer with that log.

import random { Rng }
import release_planner {
  Change, ChoiceError, Confirmation, LeftOut, Outcome, Planner, Report, Trial, TrialId,
}

// What's proposed, and what's really wrong with it.
pub data World {
  changes: List<Change>,
  ties: List<List<Text>> = [],
  // A trial fails if it has all the changes of a defect.
  defects: List<List<Text>> = [],
  // The first change of each pair only works with the second, and nobody has declared that.
  needs: List<(Text, Text)> = [],
  // A trial that has all the changes of a wreck ends in `trouble`, and so do the rig's next
  // `downtime` trials.
  wrecks: List<List<Text>> = [],
  downtime: Size = 0,
  trouble: Outcome = :rig_fault,
  // From the first of these ids up to the second, no trial passes, on any rig. They're recorded
  // with these outcomes in turn.
  outage: (TrialId, TrialId) = (0, 0),
  outage_outcomes: List<Outcome> = [:failed],
  // This rig passes the baseline, but ends every trial that has a change in `trouble`.
  bad_rig: Text? = none,
  withdrawn: Set<Text> = Set(),
  // The revision of each change that was replaced.
  revisions: Map<Text, Text> = Map(),
}

fn World.is_gone(self, id: Str) -> Bool { @withdrawn.has(id) or @revisions.has(id) }

pub fn World.is_stale(self, ids: [Text]) -> Bool { ids.any(id => @is_gone(id)) }

// Returns the change's latest revision, or the change itself if it has none.
fn World.latest(self, id: Str) -> Text {
  if @revisions.get(id) is some(revision) { @latest(revision) } else { id }
}

// Returns the set without its withdrawn and replaced changes, and without their groups.
fn World.remainder(self, ids: [Text]) -> List<Text> {
  lost = ids.filter(id => @is_gone(id)).flat_map(id => @group_of(@latest(id)))
  ids.filter(id => not lost.has(@latest(id)))
}

fn is_within(some_ids: [Text], ids: [Text]) -> Bool { some_ids.all(id => ids.has(id)) }

fn World.is_good(self, ids: [Text]) -> Bool {
  not @defects.any(defect => is_within(defect, ids))
    and not @is_wreck(ids)
    and @needs.all(((a, b)) => not ids.has(a) or ids.has(b))
}

fn World.is_wreck(self, ids: [Text]) -> Bool { @wrecks.any(wreck => is_within(wreck, ids)) }

fn World.is_false_blame(self, item: LeftOut) -> Bool {
  item.verdict is :faulty(_) and @is_good(item.changes)
    or item.verdict is :clash(clash) and @is_good(item.changes + clash.partners)
}

fn World.worth(self, ids: [Text]) -> Int {
  @changes.sum(change => if ids.has(change.id) { Int(change.priority) } else { 0 })
}

// Returns those of the ids that were proposed, each once, in the order that they were proposed.
fn World.in_order(self, ids: [Text]) -> List<Text> {
  @changes.filter(change => ids.has(change.id)).map(change => change.id)
}

// Returns a change and all that the ties join it to.
pub fn World.group_of(self, id: Str) -> List<Text> {
  var group: List<Text> = [id]
  for _ in @ties {
    for tie in @ties {
      if tie.any(other => group.has(other)) { group += tie }
    }
  }

  @in_order(group)
}

pub type Lab {
  pub readonly world: World,
  pub planner: Planner,
  pub readonly trials: List<Trial> = [],
  running: Map<Text, TrialId> = Map(),
  // The trials that passed, in the order that they were recorded.
  passes: List<TrialId> = [],
  // These rigs fail every trial.
  pub broken: Set<Text> = Set(),
  // For each rig, the trials that it has yet to lose to a wreck.
  down_for: Map<Text, Int> = Map(),
  // True once any report has named a fault or a clash that isn't real.
  pub readonly has_blamed_falsely: Bool = false,
}

pub fn Lab.new(take world: World) -> Lab {
  Lab { planner: Planner.new(world.changes, world.ties), world }
}

pub fn Lab.add_defect(edit self, take defect: List<Text>) { @world.defects.push(defect) }

pub fn Lab.propose(edit self, changes: [Change], ties: [List<Text>]) {
  release = @planner.release()
  @planner.propose(changes, ties)
  @world.changes.extend(changes)
  @world.ties.extend(ties)
  expect @planner.release() == release
  @expect_request_taken()
}

pub fn Lab.withdraw(edit self, id: Str) {
  if @world.revisions.has(id) {
    expect @planner.withdraw(id) fails :already_replaced(_)
  } else {
    @planner.withdraw(id)
    @world.withdrawn.add(id)
  }

  @expect_request_taken()
}

// Returns false if it's rightly refused.
pub fn Lab.replace(edit self, id: Str, revision: Change) -> Bool {
  release = @planner.release()
  if @world.revisions.has(id) {
    expect @planner.replace(id, revision) fails :already_replaced(_)
  } else if release is some(held) and held.changes.has(id) {
    expect @planner.replace(id, revision) fails :in_release(_)
  } else {
    @planner.replace(id, revision)
    @world.changes.push(revision)
    @world.revisions[id] = revision.id
    @world.ties = @world.ties.map(tie => tie.map(other => @world.latest(other)))
  }

  expect @planner.release() == release
  @expect_request_taken()
  @world.revisions.get(id) == revision.id
}

pub fn Lab.choose(edit self, rig: Str, ids: [Text]) {
  before = copy @planner
  objections = @objections_to(rig, ids)
  trial = @planner.choose(rig, ids) catch e {
    expect objections.has(e) and @planner == before
    return
  }

  expect objections.is_empty()
  changes = @world.in_order(ids)
  expect trial == Trial { id: @trials.size, rig, purpose: :chosen, changes, outcome: none }
  @running[rig] = trial.id
  @trials.push(trial)
  @expect_request_taken()
}

// Returns every reason that there is to refuse a choice.
fn Lab.objections_to(self, rig: Str, ids: [Text]) -> List<ChoiceError> {
  var objections = List<ChoiceError>()
  if @running.get(rig) is some(id) { objections.push(:rig_busy(id)) }
  if @is_out_of_order(rig) { objections.push(:rig_out_of_order(rig)) }
  for id in ids {
    if not @world.changes.any(change => change.id == id) { objections.push(:never_proposed(id)) }
    if ids.count(other => other == id) > 1 { objections.push(:given_twice(id)) }
    if @world.withdrawn.has(id) and not @world.revisions.has(id) { objections.push(:withdrawn(id)) }
    if @world.revisions.has(id) { objections.push(:replaced(id)) }
    for other in @world.group_of(id) {
      if not ids.has(other) { objections.push(:inseparable(id, other)) }
    }
  }

  objections
}

fn Lab.expect_request_taken(self) {
  for trial in @trials { expect @planner.trial(trial.id) == trial }
  @expect_rules_kept(@planner.report())
}

// Returns the remainder that has to be tried next, if there is one.
fn Lab.due_remainder(self) -> List<Text>? {
  stale = @trials.filter(trial => trial.outcome == :passed and @world.is_stale(trial.changes))
  best = try stale.map(pass => @world.remainder(pass.changes)).max_by(ids => @world.worth(ids))
  is_better = @world.worth(best) > (@planner.release()?.priority else 0)
  if is_better and not @trials.any(trial => trial.changes == best) { best } else { none }
}

fn Lab.is_running(self, ids: [Text]) -> Bool {
  @trials.any(
    trial => trial.outcome is none and trial.purpose != :rig_check and trial.changes == ids
  )
}

// Asks for a free rig's next trial, and holds the answer to each rule of handing out work.
pub fn Lab.start(edit self, rig: Str) {
  if @running.has(rig) { return }
  remainder = @due_remainder()
  trial = @planner.next_trial(rig) else {
    expect remainder is none
    @expect_no_second_opinion_due(rig)
    return
  }

  if remainder is some(changes) { @expect_remainder_first(trial, rig, changes) }
  @expect_well_formed(trial)
  @expect_no_withdrawn_or_replaced_change(trial)
  @expect_inseparable_changes_together(trial)
  @expect_check_when_due(trial, rig)
  @expect_no_set_running_twice(trial)
  @expect_no_faulty_change_in_batch(trial)

  @running[rig] = trial.id
  @trials.push(trial)
}

// A rig whose last trial passed isn't idle while a fault rests on one other rig alone.
fn Lab.expect_no_second_opinion_due(self, rig: Str) {
  if @trials.last_where(trial => trial.rig == rig)?.outcome != :passed { return }
  for item in @planner.report().left_out {
    if item.verdict is not :faulty(_) or @is_running(item.changes) { continue }
    rigs = Set.of(@trials.filter(trial => trial.changes == item.changes).map(trial => trial.rig))
    expect rigs.size > 1 or rigs.has(rig)
  }
}

// Only a check of a rig that's in trouble goes before a remainder.
fn Lab.expect_remainder_first(self, trial: Trial, rig: Str, remainder: [Text]) {
  previous = @trials.last_where(earlier => earlier.rig == rig)
  is_in_trouble = previous is some(last) and last.outcome != :passed
  expect trial.changes == remainder or trial.purpose == :rig_check and is_in_trouble
}

fn Lab.expect_well_formed(self, trial: Trial) {
  expect trial.id == @trials.size and trial.changes == @world.in_order(trial.changes)
  expect trial.purpose != :chosen
  expect trial.purpose != :rig_check or trial.changes.is_empty()
}

fn Lab.expect_no_withdrawn_or_replaced_change(self, trial: Trial) {
  expect not @world.is_stale(trial.changes)
}

fn Lab.expect_inseparable_changes_together(self, trial: Trial) {
  for tie in @world.ties {
    expect is_within(tie, trial.changes) or not tie.any(id => trial.changes.has(id))
  }
}

// A check is due after four trials in a row without a pass, and while the rig is out of order.
fn Lab.expect_check_when_due(self, trial: Trial, rig: Str) {
  recent = @trials.filter(earlier => earlier.rig == rig).last_items(4)
  if recent.count(earlier => earlier.outcome != :passed) == 4 or @is_out_of_order(rig) {
    expect trial.purpose == :rig_check
  }
}

fn Lab.expect_no_set_running_twice(self, trial: Trial) {
  expect trial.purpose == :rig_check or not @is_running(trial.changes)
}

fn Lab.expect_no_faulty_change_in_batch(self, trial: Trial) {
  if trial.purpose != :batch { return }
  faulty = @planner.report().left_out.filter(item => item.verdict is :faulty(_))
  expect not faulty.any(item => is_within(item.changes, trial.changes))
}

// Ends a rig's trial, with the true outcome unless another is forced on it.
pub fn Lab.finish(edit self, rig: Str, forced: Outcome? = none) {
  id = @running.swap_remove(rig) else return
  outcome = forced else @run(id)
  @planner.record(id, outcome)
  @trials[id].outcome = outcome
  if outcome == :passed { @passes.push(id) }
  report = @planner.report()
  @expect_rules_kept(report)
  if report.left_out.any(item => @world.is_false_blame(item)) { @has_blamed_falsely = true }
}

fn Lab.run(edit self, id: TrialId) -> Outcome {
  trial = @trials[id]
  edit down_for = @down_for.get_or_insert(trial.rig, 0)
  if down_for == 0 and @world.is_wreck(trial.changes) { down_for = 1 + @world.downtime }
  if down_for > 0 {
    down_for -= 1
    return @world.trouble
  }

  if @world.outage.0 <= id < @world.outage.1 {
    return @world.outage_outcomes[id % @world.outage_outcomes.size]
  }

  if @world.bad_rig == trial.rig and not trial.changes.is_empty() { return @world.trouble }
  if @world.is_good(trial.changes) and not @broken.has(trial.rig) { :passed } else { :failed }
}

// Has the rigs take some turns in no order, as if their speeds varied.
pub fn Lab.shuffle(edit self, edit rng: Rng, rigs: [Str]) {
  for _ in 0..rng.below(60) {
    rig = rigs[rng.below(rigs.size)]
    @finish(rig)
    @start(rig)
  }
}

// Ends the trials that are running, and then runs rounds on these rigs until there's no work left.
pub fn Lab.drain(edit self, rigs: [Str], rounds: Size = 200) {
  for rig in @running.keys() { @finish(rig) }
  for _ in 0..rounds {
    for rig in rigs { @start(rig) }
    if @running.is_empty() { return }
    for rig in rigs { @finish(rig) }
  }

  panic("the work never ended")
}

// These rules hold whatever the rigs report.
fn Lab.expect_rules_kept(self, report: Report) {
  passes = @passes.filter(id => not @world.is_stale(@trials[id].changes))
  expect report.release?.trial == passes.max_by(id => @world.worth(@trials[id].changes))

  var accounted = List<Text>()
  if report.release is some(release) {
    @expect_trial(release.trial, release.changes, :passed)
    expect release.priority == @world.worth(release.changes)
    accounted += release.changes
  }

  for item in report.left_out {
    @expect_evidence(item)
    accounted += item.changes
  }

  expect accounted.sorted() == @world.changes.map(change => change.id).sorted()
  firsts = report.left_out.map(item => item.changes[0])
  expect firsts == @world.in_order(firsts)

  rigs = Set.of(@trials.map(trial => trial.rig)).keys()
  expect report.rigs_out_of_order.sorted() == rigs.filter(rig => @is_out_of_order(rig)).sorted()
}

fn Lab.is_out_of_order(self, rig: Str) -> Bool {
  @trials.last_where(trial => {
    trial.rig == rig and trial.purpose == :rig_check and trial.outcome is not none
  }) is some(check) and check.outcome != :passed
}

fn Lab.expect_evidence(self, item: LeftOut) {
  expect item.changes == @world.group_of(item.changes[0])
  expect item.passed_in == @trials_with(item.changes, :passed)
  expect item.failed_in == @trials_with(item.changes, :failed)
  expect item.rig_faults_in == @trials_with(item.changes, :rig_fault)

  if @world.revisions.get(item.changes[0]) is some(revision) {
    expect item.verdict == :replaced(revision)
    return
  }

  withdrawn = item.changes.filter(id => @world.withdrawn.has(id))
  if not withdrawn.is_empty() {
    expect item.verdict == :withdrawn(withdrawn)
    return
  }

  match item.verdict {
    :untested => expect item.passed_in.is_empty() and item.failed_in.is_empty()
    :unresolved => expect item.passed_in.is_empty() and not item.failed_in.is_empty()
    :passed_elsewhere => expect not item.passed_in.is_empty()
    :withdrawn(_) | :replaced(_) => panic("no request took it out")
    :faulty(fault) => {
      expect item.passed_in.is_empty()
      @expect_trial(fault.baseline, [], :passed)
      @expect_confirmed(fault.failures, item.changes)
    }
    :clash(clash) => {
      expect not @world.is_stale(clash.partners)
      @expect_trial(clash.alone, item.changes, :passed)
      @expect_trial(clash.partners_alone, clash.partners, :passed)
      @expect_confirmed(clash.failures, @world.in_order(item.changes + clash.partners))
    }
  }
}

fn Lab.trials_with(self, ids: [Text], outcome: Outcome) -> List<TrialId> {
  @trials.filter_map(trial => {
    if trial.outcome == outcome and is_within(ids, trial.changes) { trial.id } else { none }
  })
}

fn Lab.expect_trial(self, id: TrialId, changes: [Text], outcome: Outcome) {
  expect @trials[id].changes == changes and @trials[id].outcome == outcome
}

fn Lab.expect_confirmed(self, failures: Confirmation, changes: [Text]) {
  expect failures.first < failures.second
  for id in [failures.first, failures.second] {
    @expect_trial(id, changes, :failed)
    next_test = next_test_of_rig(@trials, id) else panic("the rig never showed that it works")
    expect next_test.outcome == :passed

    // One spell of trouble can't account for both.
    if id == failures.first and @trials[failures.second].rig == next_test.rig {
      expect next_test.id < failures.second
    }
  }

  expect follows_a_pass(@trials, failures.first) or follows_a_pass(@trials, failures.second)
  expect @trials[failures.first..failures.second].any(trial => trial.outcome == :passed)
}

fn follows_a_pass(trials: [Trial], id: TrialId) -> Bool {
  trials[..id].last_where(trial => trial.rig == trials[id].rig)?.outcome == :passed
}

// Returns the same rig's next pass, or its next finished check if that comes first.
fn next_test_of_rig(trials: [Trial], id: TrialId) -> read Trial? {
  trials[id + 1..].first_where(trial => {
    trial.rig == trials[id].rig
      and (trial.outcome == :passed or trial.purpose == :rig_check and trial.outcome is not none)
  })
}

fn counts_as_rig_fault(trials: [Trial], id: TrialId) -> Bool {
  trials[id].outcome == :rig_fault
    or trials[id].outcome == :failed
      and follows_a_pass(trials, id)
      and next_test_of_rig(trials, id) is some(check)
      and check.outcome != :passed
}

// Returns what's left out, apart from what the requests took out.
fn Lab.kept_out(self, report: Report) -> List<LeftOut> {
  report.left_out.filter(item => not @world.is_stale(item.changes))
}

// With time to finish, everything that's left out has to be, and for the reason that's given.
pub fn Lab.expect_the_truth(self) {
  @expect_nothing_to_add()
  report = @planner.report()
  release = report.release else panic("the baseline is good")
  for item in @kept_out(report) {
    @expect_true_verdict(item)
    if item.verdict is :clash(clash) { expect is_within(clash.partners, release.changes) }
  }
}

pub fn Lab.expect_nothing_to_add(self) {
  report = @planner.report()
  release = report.release else panic("the baseline is good")
  for item in @kept_out(report) { expect not @world.is_good(release.changes + item.changes) }
}

// A change that needs another may be misjudged, but that mustn't spread to those that work alone.
pub fn Lab.expect_the_truth_of_what_works_alone(self) {
  report = @planner.report()
  release = report.release else panic("the baseline is good")
  for item in report.left_out.filter(item => @world.is_good(item.changes)) {
    expect not @world.is_good(release.changes + item.changes)
    @expect_true_verdict(item)
  }
}

// A change that wrecks its rig may get no verdict, but that mustn't spread to those that just fail.
pub fn Lab.expect_the_truth_of_what_wrecks_nothing(self) {
  @expect_nothing_to_add()
  report = @planner.report()
  release = report.release else panic("the baseline is good")
  for item in report.left_out {
    if not @world.is_wreck(release.changes + item.changes) { @expect_true_verdict(item) }
  }
}

// No change is left out for the sake of a lesser one that it could simply replace.
pub fn Lab.expect_the_better_side_of_each_pair(self) {
  report = @planner.report()
  release = report.release else panic("the baseline is good")
  for item in report.left_out {
    :clash(clash) = item.verdict else continue
    if clash.partners != @world.group_of(clash.partners[0]) { continue }
    swapped = release.changes.filter(id => not clash.partners.has(id)) + item.changes
    expect @world.worth(swapped) <= release.priority or not @world.is_good(swapped)
  }
}

// Rigs that keep letting one set down can't be told from bad software. That excuses only the
// answers that rest on that set, and only while it has never passed.
pub fn Lab.expect_the_truth_unless_framed(self) {
  report = @planner.report()
  release = report.release else panic("the baseline is good")
  framed = @trials.map(trial => trial.changes).filter(set => @world.is_framed(set, @trials))
  for item in @kept_out(report) {
    with_it = release.changes + item.changes
    if @world.is_good(with_it) {
      expect framed.any(set => is_within(item.changes, set) and is_within(set, with_it))
    }

    // A fault also rests on the baseline's pass.
    if not framed.any(set => is_within(item.changes, set) or set.is_empty()) {
      @expect_true_verdict(item)
    }
  }
}

fn Lab.expect_true_verdict(self, item: LeftOut) {
  if @world.is_good(item.changes) {
    expect item.verdict is :clash(clash) and not @world.is_good(item.changes + clash.partners)
  } else {
    expect item.verdict is :faulty(_)
  }
}

// Returns true if a set has had enough false outcomes to be given up, by the counts in README.md.
fn World.is_framed(self, set: [Text], trials: [Trial]) -> Bool {
  own = trials.filter(trial => trial.changes == set)
  if own.any(trial => trial.outcome == :passed) { return false }

  is_disputed = trials.any(trial => trial.outcome == :passed and is_within(set, trial.changes))
  (failures, rig_faults) = if is_disputed { (4, 8) } else { (2, 4) }
  @is_good(set) and own.count(trial => trial.outcome == :failed) >= failures
    or own.count(trial => counts_as_rig_fault(trials, trial.id)) >= rig_faults
}

// Returns true if this outcome of a rig's trial would frame its set, or by making a wreck of an
// earlier failure, that one's.
pub fn Lab.would_frame(self, rig: Str, outcome: Outcome?) -> Bool {
  id = @running.get(rig) else return false
  var trials = copy @trials
  trials[id].outcome = outcome
  wreck = trials.last_where(trial => trial.rig == rig and follows_a_pass(trials, trial.id))
  @world.is_framed(trials[id].changes, trials)
    or wreck is some(earlier) and @world.is_framed(earlier.changes, trials)
}

// Follows one batch until it passes, or the groups that make it fail have been isolated.
//
// A batch that fails is split, to find its shortest prefix that fails. The last group of that
// prefix is a culprit, and what came after it goes back to the queue. If the culprit passes by
// itself, the rest of the prefix is split the same way to find what it clashes with.

import ./backlog { Backlog }
import ./combination { Combination, GroupId }
import ./conflicts { Conflict }
import ./ledger { Purpose, Run }
import ./standing { Standing, ever_passed, evidence_lasts, is_decided }

// The trial that a batch needs next. One that isn't urgent has failed often enough already, and
// only waits for its rigs to show that they work.
pub data Question { combination: Combination, purpose: Purpose, is_urgent: Bool = true }

// A batch asks only about its backlog's changes, and leaves rig checks to the search.
pub spec fn Question.is_for(self, backlog: Backlog) -> Bool {
  backlog.owns(@combination) and @purpose != :rig_check
}

pub type Progress =
  | asks(Question)
  // It passed, or the failure that was being followed turned out to be a rig's.
  | passed
  // These explain its failure. There are none if it's the baseline.
  | isolated(List<Conflict>)

pub data Suspect { group: GroupId, risk: F64 }

type Stage = untried | splitting | trying_culprits

// Once the batch has been tried, the culprits and the suspects together are a set that has failed.
pub type Batch {
  stage: Stage = :untried,
  culprits: List<GroupId> = [],
  suspects: List<Suspect>,
  // This many of the first suspects have passed along with the culprits.
  passing: Size,
  // The first culprit, and the suspects that passed without it.
  failing_prefix: List<GroupId> = [],
}

// The first `passing` suspects have already passed as a set.
pub fn Batch.new(take suspects: List<Suspect>, passing: Size) -> Batch {
  claim every group: GroupId {
    result.groups().has(group) == any suspect in suspects { suspect.group == group }
  }

  Batch { suspects, passing }
}

pub fn Batch.groups(self) -> List<GroupId> { @with_suspects(@suspects.size) }

fn Batch.with_suspects(self, count: Size) -> List<GroupId> {
  @culprits + @suspects[..count].map(suspect => suspect.group)
}

// Returns the groups to keep out of new batches for now. A group that's `cleared` is seldom the
// cause of a failure, so it's only kept out when nothing else could be.
pub fn Batch.reserved(self, cleared: Set<GroupId>) -> List<GroupId> {
  in_doubt = @suspects[@passing..].map(suspect => suspect.group)
  likeliest = @culprits + in_doubt.filter(group => not cleared.has(group))
  if likeliest.is_empty() and @stage != :untried { in_doubt } else { likeliest }
}

// Goes as far as the trials so far allow. Each step looks its set up among all the trials, so no
// set is run twice for two batches, and a failure that's later discounted is run again.
pub fn Batch.advance(edit self, backlog: Backlog, runs: [Run]) -> Progress {
  claim if result is :isolated(found) {
    every conflict in found { is_isolated(conflict, backlog, runs) }
  }

  claim if result is :asks(question) { question.is_for(backlog) }

  loop {
    whole = backlog.combine(@groups())
    standing = Standing.of(runs, whole)
    if standing.has_passed { return :passed }
    if standing.is_unknown() {
      return :asks(Question { combination: whole, purpose: :batch })
    }

    if @suspects.is_empty() {
      if @open_point(backlog, runs) is some(question) { return :asks(question) }
      return @conclude(backlog, runs)
    }

    needed = match @stage {
      :untried | :splitting => @split(backlog, runs)
      :trying_culprits => @try_culprits(standing, backlog, runs)
    }

    if needed is some(question) { return :asks(question) }
  }
}

// The set has struck out and never passed. Unless it's just the group, it has passed without it.
pub spec fn is_isolated(conflict: Conflict, backlog: Backlog, runs: [Run]) -> Bool {
  backlog.has_groups(conflict.set)
    and conflict.set.has(conflict.group)
    and is_decided(runs, backlog.combine(conflict.set))
    and not ever_passed(runs, backlog.combine(conflict.set))
    and (conflict.set == [conflict.group]
      or ever_passed(runs, backlog.combine(conflict.set).without(conflict.group)))
}

// Only a pass of that very set undoes that.
pub proof fn stays_isolated(conflict: Conflict, backlog: Backlog, before: [Run], after: [Run]) {
  require ledger.runs_one_at_a_time(before) and ledger.continues(after, before)
  require is_isolated(conflict, backlog, before)
  claim is_isolated(conflict, backlog, after) or ever_passed(after, backlog.combine(conflict.set))

  together = backlog.combine(conflict.set)
  evidence_lasts(before, after, together)
}

// Takes one step toward the next culprit, or returns the trial that the step needs.
fn Batch.split(edit self, backlog: Backlog, runs: [Run]) -> Question? {
  @stage = :splitting
  if @suspects.size - @passing == 1 {
    @culprits.push(@suspects.remove(@passing).group)
    if @culprits.size == 1 { @failing_prefix = @groups() }
    (@passing, @stage) = (0, :trying_culprits)
    return none
  }

  count = @passing + half_the_risk(@suspects[@passing..])
  combination = backlog.combine(@with_suspects(count))
  standing = Standing.of(runs, combination)
  if standing.is_unknown() { return Question { combination, purpose: :split } }

  if standing.has_passed { @passing = count } else { @suspects.truncate(count) }
  none
}

// Returns how many of the first suspects hold about half of the risk. It's never none or all.
fn half_the_risk(suspects: [Suspect]) -> Size {
  require suspects.size >= 2
  claim 0 < result < suspects.size

  half = suspects.sum(suspect => suspect.risk) / 2.0
  var count = 1, risk = suspects[0].risk
  while count < suspects.size - 1 and risk + suspects[count].risk / 2.0 < half {
    risk += suspects[count].risk
    count += 1
  }

  count
}

// Finds out whether the culprits fail by themselves, or returns the trial that this needs.
fn Batch.try_culprits(edit self, whole: Standing, backlog: Backlog, runs: [Run]) -> Question? {
  combination = backlog.combine(@culprits)
  standing = Standing.of(runs, combination)
  if standing.is_unknown() { return Question { combination, purpose: :isolate } }

  if not standing.has_passed {
    @suspects.clear()
    return none
  }

  // A search for a partner is long, and after a false failure it would never find one. So the
  // failure has to be repeated once more for each culprit.
  if whole.strikes <= @culprits.size {
    return Question { combination: backlog.combine(@groups()), purpose: :retry }
  }

  // The estimates are of faults, and say nothing of who clashes with whom.
  for edit suspect in @suspects { suspect.risk = 1.0 }
  @stage = :splitting
  none
}

// Returns a trial that the evidence against the culprits still lacks. They have to fail together,
// and each of several has to be tried alone, and the others without it.
fn Batch.open_point(self, backlog: Backlog, runs: [Run]) -> Question? {
  claim if result is none { is_decided(runs, backlog.combine(@culprits)) }
  claim if result is some(question) { question.is_for(backlog) }

  together = backlog.combine(@culprits)
  var sets: List<Combination> = [together]
  if @culprits.size > 1 {
    for culprit in @culprits {
      invariant sets.has(together) and every set in sets { backlog.owns(set) }

      sets.push(backlog.combine([culprit]))
      sets.push(together.without(culprit))
    }
  }

  var waiting: Question? = none
  for at, combination in sets {
    invariant if waiting is some(question) {
      question.is_for(backlog)
    } else {
      every done in sets[..at] { is_decided(runs, done) }
    }

    question = question_to_settle(combination, runs) else continue
    if question.is_urgent { return question }
    waiting = waiting else question
  }

  waiting
}

fn question_to_settle(combination: Combination, runs: [Run]) -> Question? {
  standing = Standing.of(runs, combination)
  if standing.is_settled { return none }
  Question { combination, purpose: :isolate, is_urgent: not standing.has_enough_strikes }
}

// Says which of the culprits their failure counts against.
fn Batch.conclude(self, backlog: Backlog, runs: [Run]) -> Progress {
  proved require backlog.has_groups(@culprits)
  proved require is_decided(runs, backlog.combine(@culprits))
  proved require not ever_passed(runs, backlog.combine(@culprits))
  claim if result is :isolated(found) {
    every conflict in found { is_isolated(conflict, backlog, runs) }
  }

  claim if result is :asks(question) { question.is_for(backlog) }

  first = @culprits.first() else return :isolated([])
  if is_cause(first, @culprits, backlog, runs) {
    causes = @culprits.filter(group => is_cause(group, @culprits, backlog, runs))
    return :isolated(causes.map(group => @conflict(group, @culprits)))
  }

  // The other culprits fail by themselves, perhaps for want of a change that they need. So only the
  // wider failure that they were taken from says anything against the first.
  wider = backlog.combine(@failing_prefix)
  if question_to_settle(wider, runs) is some(question) { return :asks(question) }
  if Standing.of(runs, wider).has_passed { return :passed }
  if not is_cause(first, @failing_prefix, backlog, runs) {
    panic("the prefix has passed without it")
  }

  :isolated([@conflict(first, @failing_prefix)])
}

// Returns true if nothing else in a set that fails could be the cause without this group.
fn is_cause(group: GroupId, set: [GroupId], backlog: Backlog, runs: [Run]) -> Bool {
  set.has(group)
    and (set == [group] or Standing.of(runs, backlog.combine(set).without(group)).has_passed)
}

fn Batch.conflict(self, group: GroupId, set: [GroupId]) -> Conflict {
  Conflict { group, set, rivals: @culprits.filter(other => other != group) }
}

// Says why a group was left out, from the record of trials alone.

import ./backlog { Backlog, Entry, has_all_or_none, keeps_together }
import ./combination { Combination, GroupId }
import ./ledger { Ledger, Outcome, Run, TrialId }
import ./trust { Confirmation }

pub type Verdict =
  // No trial that had it passed or failed.
  | untested
  // It has only been in trials that failed, but they don't show that it's the cause.
  | unresolved
  // It has passed, but not in the set that's released, and no clash was shown.
  | passed_elsewhere
  // It fails by itself.
  | faulty(Fault)
  // It passes by itself, and fails with changes that pass without it.
  | clash(Clash)
  // These of its changes were withdrawn.
  | withdrawn(List<Text>)
  // This revision took its place.
  | replaced(Text)

pub data Fault {
  // Two trials in which it failed by itself.
  failures: Confirmation,
  // A trial in which the software passed with no changes.
  baseline: TrialId,
}

pub data Clash {
  // Changes that it was shown to fail with. Of several clashes, one whose set has never passed
  // within a larger set is preferred, then one whose partners are all released, then one
  // whose set has passed without each partner, then the smallest, and then the first to fail.
  partners: List<Text>,
  // Two trials in which it failed with just the partners.
  failures: Confirmation,
  // A trial in which it passed by itself.
  alone: TrialId,
  // A trial in which the partners passed by themselves.
  partners_alone: TrialId,
}

// A change that isn't released, or several that are inseparable and so are judged as one.
pub data LeftOut {
  changes: List<Text>,
  verdict: Verdict,
  // Every finished trial that had all these changes, by its outcome.
  passed_in: List<TrialId>,
  failed_in: List<TrialId>,
  rig_faults_in: List<TrialId>,
}

pub fn explain(group: GroupId, backlog: Backlog, ledger: Ledger) -> LeftOut {
  require group < backlog.groups.size
  claim never panics
  claim every entry in backlog.entries { result.changes.has(entry.id) == (entry.group == group) }
  claim backlog.is_selection(result.changes)
  claim every side: List<Text> {
    if keeps_together(side, backlog.inseparable) { has_all_or_none(side, result.changes) }
  }

  claim fits_the_requests(result, backlog)
  claim (result.verdict is :withdrawn(_) | :replaced(_)) == backlog.is_retired(group)
  claim backlog.is_retired(group) or result.verdict == judge(group, backlog, ledger)
  claim not result.changes.is_empty()
  claim lists_trials(result.passed_in, result.changes, :passed, backlog, ledger.runs)
  claim lists_trials(result.failed_in, result.changes, :failed, backlog, ledger.runs)
  claim lists_trials(result.rig_faults_in, result.changes, :rig_fault, backlog, ledger.runs)
  claim rests_on_its_trials(result, backlog, ledger.runs)
  claim if not backlog.is_retired(group) {
    result.passed_in.is_empty() == not ever(group, :passed, ledger.runs)
      and result.failed_in.is_empty() == not ever(group, :failed, ledger.runs)
  }

  members = backlog.members(group)
  prove if not backlog.is_retired(group) {
    every run in ledger.runs {
      run.combination.has(group) == every entry in members { entry.is_in(run.combination) }
    }
  }

  item = LeftOut {
    changes: members.map(entry => entry.id),
    verdict: requested(members) else judge(group, backlog, ledger),
    passed_in: trials_with(members, :passed, ledger.runs),
    failed_in: trials_with(members, :failed, ledger.runs),
    rig_faults_in: trials_with(members, :rig_fault, ledger.runs),
  }

  // Without this step, the proof that the verdict fits the requests takes a long search.
  prove if item.verdict is :withdrawn(ids) {
    every id in ids { item.changes.has(id) }
  }

  prove if not backlog.is_retired(group) { rests_on_its_trials(item, backlog, ledger.runs) } by {
    a_judgment_rests_on_its_trials(item, group, backlog, ledger)
  }

  item
}

proof fn a_judgment_rests_on_its_trials(
  item: LeftOut,
  group: GroupId,
  backlog: Backlog,
  ledger: Ledger,
) {
  require group < backlog.groups.size and not backlog.is_retired(group)
  require backlog.is_just(backlog.combine([group]), item.changes)
  require item.verdict == judge(group, backlog, ledger)
  claim rests_on_its_trials(item, backlog, ledger.runs)

  alone = backlog.combine([group])
  if item.verdict is :clash(clash) {
    together = ledger.runs[clash.failures.first].combination
    others = together.without(group)
    prove every entry in backlog.entries {
      entry.is_in(together) == (entry.is_in(alone) or entry.is_in(others))
    }

    prove backlog.is_just(others, clash.partners)
  }
}

// The ids are those of the trials that had all the changes, and this outcome.
pub spec fn lists_trials(
  ids: [TrialId],
  changes: [Text],
  outcome: Outcome,
  backlog: Backlog,
  runs: [Run],
) -> Bool {
  every id: TrialId {
    ids.has(id)
      == (id < runs.size
        and runs[id].outcome == outcome
        and backlog.includes(runs[id].combination, changes))
  }
}

// The trials that a verdict names had just the changes that it says, and its failures are
// confirmed.
pub spec fn rests_on_its_trials(item: LeftOut, backlog: Backlog, runs: [Run]) -> Bool {
  match item.verdict {
    :faulty(fault) => failed_twice(fault.failures, item.changes, backlog, runs)
      and passed(fault.baseline, [], backlog, runs)
    :clash(clash) => failed_twice(clash.failures, item.changes + clash.partners, backlog, runs)
      and passed(clash.alone, item.changes, backlog, runs)
      and passed(clash.partners_alone, clash.partners, backlog, runs)
    :untested | :unresolved | :passed_elsewhere | :withdrawn(_) | :replaced(_) => true
  }
}

spec fn failed_twice(
  failures: Confirmation,
  changes: [Text],
  backlog: Backlog,
  runs: [Run],
) -> Bool {
  failures.first < runs.size
    and trust.confirms(runs, failures, runs[failures.first].combination)
    and backlog.is_just(runs[failures.first].combination, changes)
}

spec fn passed(id: TrialId, changes: [Text], backlog: Backlog, runs: [Run]) -> Bool {
  id < runs.size and runs[id].outcome == :passed and backlog.is_just(runs[id].combination, changes)
}

pub spec fn fits_the_requests(item: LeftOut, backlog: Backlog) -> Bool {
  every entry in backlog.entries {
    if item.changes.has(entry.id) {
      match item.verdict {
        :replaced(revision) => entry.status == :replaced(revision) and item.changes == [entry.id]
        :withdrawn(ids) => not ids.is_empty()
          and entry.status is not :replaced(_)
          and ids.has(entry.id) == (entry.status == :withdrawn)
          and every id in ids { item.changes.has(id) }
        :untested | :unresolved | :passed_elsewhere | :faulty(_) | :clash(_) =>
          entry.status == :active
      }
    }
  }
}

// Returns the verdict of a group that the coordinator took out, whatever its trials show.
fn requested(members: [Entry]) -> Verdict? {
  claim match result {
    none => every entry in members { entry.status != :withdrawn }
      and not (members.size == 1 and members[0].status is :replaced(_))
    some(:replaced(revision)) => members.size == 1 and members[0].status == :replaced(revision)
    some(:withdrawn(ids)) => not ids.is_empty() and every id: Text {
      ids.has(id) == any entry in members { entry.id == id and entry.status == :withdrawn }
    }
    else => false
  }

  if members is [entry] and entry.status is :replaced(revision) { return :replaced(revision) }
  withdrawn = members.filter(entry => entry.status == :withdrawn).map(entry => entry.id)
  if withdrawn.is_empty() { none } else { :withdrawn(withdrawn) }
}

fn trials_with(members: [Entry], outcome: Outcome, runs: [Run]) -> List<TrialId> {
  claim every id: TrialId {
    result.has(id)
      == (id < runs.size
        and runs[id].outcome == outcome
        and every entry in members { entry.is_in(runs[id].combination) })
  }

  claim result.is_empty() == not any run in runs {
    run.outcome == outcome and every entry in members { entry.is_in(run.combination) }
  }

  var ids = List<TrialId>()
  for id, run in runs {
    if run.outcome == outcome and members.all(entry => entry.is_in(run.combination)) {
      ids.push(id)
    }
  }

  ids
}

pub fn is_faulty(group: GroupId, backlog: Backlog, ledger: Ledger) -> Bool {
  require group < backlog.groups.size
  claim if result {
    not ever(group, :passed, ledger.runs) and any failures: Confirmation {
      trust.confirms(ledger.runs, failures, backlog.combine([group]))
    }
  }

  judge(group, backlog, ledger) is :faulty(_)
}

fn judge(group: GroupId, backlog: Backlog, ledger: Ledger) -> Verdict {
  require group < backlog.groups.size
  claim never panics
  spec runs = ledger.runs
  spec just_it = backlog.combine([group])

  claim result is not :withdrawn(_) | :replaced(_)

  // **No false blame.**
  claim (result is :untested) == not (ever(group, :passed, runs) or ever(group, :failed, runs))
  claim if result is :faulty(fault) {
    trust.confirms(runs, fault.failures, just_it)
      and not ever(group, :passed, runs)
      and is_pass(runs, fault.baseline, backlog.combine([]))
  }

  // **Faults are named** whenever the trials show one.
  claim if result is :unresolved and any id: TrialId { is_pass(runs, id, backlog.combine([])) } {
    every failures: Confirmation { not trust.confirms(runs, failures, just_it) }
  }

  claim if result is :unresolved { not ever(group, :passed, runs) }
  claim if result is :passed_elsewhere { ever(group, :passed, runs) }

  // **Clashes.** One that's reported is real, and one that the trials show is reported.
  claim if result is :clash(clash) {
    is_pass(runs, clash.alone, just_it)
      and is_clash(group, clash.failures, clash.partners_alone, ledger)
      and clash.partners == backlog.ids_in(runs[clash.partners_alone].combination)
  }

  claim if result is :clash(clash) { not ledger.is_stale(runs[clash.partners_alone].combination) }

  claim if runs.any(run => run.outcome == :passed and run.combination == just_it) {
    result is :clash(_) or has_no_clash(group, ledger)
  }

  // It's one that keeps the group out of this release, if the trials show any that's undisputed.
  claim if result is :clash(clash) {
    every failures: Confirmation {
      every pass: TrialId {
        if is_clash(group, failures, pass, ledger) and keeps_out(failures.first, pass, ledger) {
          keeps_out(clash.failures.first, clash.partners_alone, ledger)
        }
      }
    }
  }

  alone = backlog.combine([group])
  if has_outcome(group, :passed, ledger.runs) {
    clash = best_clash(find_clashes(group, backlog, ledger), ledger) else return :passed_elsewhere
    return :clash(clash)
  }

  if not has_outcome(group, :failed, ledger.runs) { return :untested }
  baseline = trust.first_pass(ledger.runs, backlog.combine([])) else return :unresolved
  failures = trust.confirmation(ledger.runs, alone) else return :unresolved
  :faulty(Fault { failures, baseline })
}

fn has_outcome(group: GroupId, outcome: Outcome, runs: [Run]) -> Bool {
  runs.any(run => run.outcome == outcome and run.combination.has(group))
}

// Returns the clashes that the trials show, once for each failure of their sets, in that order.
fn find_clashes(group: GroupId, backlog: Backlog, ledger: Ledger) -> List<Clash> {
  runs = ledger.runs
  var clashes = List<Clash>()
  alone = trust.first_pass(runs, backlog.combine([group])) else return clashes
  for id, run in runs {
    invariant every clash in clashes {
      clash.alone == alone
        and is_clash(group, clash.failures, clash.partners_alone, ledger)
        and clash.partners == backlog.ids_in(runs[clash.partners_alone].combination)
    }

    invariant every failures: Confirmation {
      every pass: TrialId {
        if failures.first < id and is_clash(group, failures, pass, ledger) {
          any clash in clashes {
            runs[clash.failures.first].combination == runs[failures.first].combination
          }
        }
      }
    }

    if run.outcome != :failed or not run.combination.has(group) { continue }
    if ledger.is_stale(run.combination) { continue }
    if trust.first_pass(runs, run.combination) is not none { continue }
    others = run.combination.without(group)
    partners_alone = trust.first_pass(runs, others) else continue
    failures = trust.confirmation(runs, run.combination) else continue
    clashes.push(Clash { partners: backlog.ids_in(others), failures, alone, partners_alone })
  }

  clashes
}

// Returns the clash that the report names, which is the first of those that no other beats.
fn best_clash(clashes: [Clash], ledger: Ledger) -> Clash? {
  proved require every clash in clashes {
    clash.failures.first < ledger.runs.size and clash.partners_alone < ledger.runs.size
  }

  claim if result is some(best) { clashes.has(best) } else { clashes.is_empty() }
  claim every clash in clashes {
    if keeps_out(clash.failures.first, clash.partners_alone, ledger) {
      result is some(best) and keeps_out(best.failures.first, best.partners_alone, ledger)
    }
  }

  if clashes.is_empty() { return none }
  merits = clashes.map(clash => Merits.of(clash, ledger))
  var best = 0
  for at in 1..clashes.size {
    if merits[at].beats(merits[best]) { best = at }
  }

  clashes[best]
}

data Merits {
  // The set has never passed within a larger one. If it has, its failures were probably false.
  is_undisputed: Bool,
  // Only then would mending the clash get the group in.
  are_partners_released: Bool,
  // The set has passed without each partner, so none of them is innocent.
  is_exact: Bool,
  partner_count: Size,
}

// The first merit in which two clashes differ decides between them.
fn Merits.beats(self, other: Merits) -> Bool {
  if @is_undisputed != other.is_undisputed { return @is_undisputed }
  if @are_partners_released != other.are_partners_released { return @are_partners_released }
  if @is_exact != other.is_exact { return @is_exact }
  @partner_count < other.partner_count
}

fn Merits.of(clash: Clash, ledger: Ledger) -> Merits {
  proved require clash.failures.first < ledger.runs.size
  proved require clash.partners_alone < ledger.runs.size
  claim keeps_out(clash.failures.first, clash.partners_alone, ledger)
    == (result.is_undisputed and result.are_partners_released)

  runs = ledger.runs
  set = runs[clash.failures.first].combination
  partners = runs[clash.partners_alone].combination.groups()
  is_disputed = trust.is_within_a_pass(runs, set)
  Merits {
    is_undisputed: not is_disputed,
    are_partners_released: partners.all(partner => ledger.holds(partner)),
    // The pass that disputes a set has all of its parts too.
    is_exact: is_disputed
      or partners.all(partner => trust.is_within_a_pass(runs, set.without(partner))),
    partner_count: clash.partners.size,
  }
}

spec fn ever(group: GroupId, outcome: Outcome, runs: [Run]) -> Bool {
  any run in runs { run.outcome == outcome and run.combination.has(group) }
}

spec fn is_pass(runs: [Run], id: TrialId, combination: Combination) -> Bool {
  id < runs.size and runs[id].outcome == :passed and runs[id].combination == combination
}

// A set that has the group failed twice and never passed, and it passed without the group. It isn't
// stale.
spec fn is_clash(group: GroupId, failures: Confirmation, pass: TrialId, ledger: Ledger) -> Bool {
  runs = ledger.runs
  if failures.first >= runs.size { return false }
  together = runs[failures.first].combination
  together.has(group)
    and not ledger.is_stale(together)
    and trust.confirms(runs, failures, together)
    and is_pass(runs, pass, together.without(group))
    and every id in 0..runs.size { not is_pass(runs, id, together) }
}

// The set that failed has never passed within a larger one, and the partners are all released.
spec fn keeps_out(failure: TrialId, partners_alone: TrialId, ledger: Ledger) -> Bool {
  failure < ledger.runs.size
    and partners_alone < ledger.runs.size
    and not trust.is_within_a_pass(ledger.runs, ledger.runs[failure].combination)
    and every group: GroupId {
      if ledger.runs[partners_alone].combination.has(group) { ledger.holds(group) }
    }
}

spec fn has_no_clash(group: GroupId, ledger: Ledger) -> Bool {
  every failures: Confirmation {
    every pass: TrialId { not is_clash(group, failures, pass, ledger) }
  }
}

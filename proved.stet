// What a report's evidence means, in terms of the public calls alone. These laws name none of the
// planner's helpers, so a slip in one of those can't hide by being in the claim too.

import ./release_planner { Confirmation, Outcome, Planner, TrialId, Verdict }

// The trial had exactly these changes, and this outcome.
spec fn shows(planner: Planner, id: TrialId, changes: [Text], outcome: Outcome) -> Bool {
  planner.trial(id) is some(trial)
    and trial.outcome == outcome
    and every change: Text { trial.changes.has(change) == changes.has(change) }
}

// The trial had all these changes among others, and this outcome.
spec fn includes(planner: Planner, id: TrialId, changes: [Text], outcome: Outcome) -> Bool {
  planner.trial(id) is some(trial)
    and trial.outcome == outcome
    and every change in changes { trial.changes.has(change) }
}

pub proof fn the_evidence_is_complete(planner: Planner, id: TrialId) {
  claim every item in planner.report().left_out {
    not item.changes.is_empty()
      and item.passed_in.has(id) == includes(planner, id, item.changes, :passed)
      and item.failed_in.has(id) == includes(planner, id, item.changes, :failed)
      and item.rig_faults_in.has(id) == includes(planner, id, item.changes, :rig_fault)
  }
}

pub proof fn a_verdict_fits_its_evidence(planner: Planner) {
  claim every item in planner.report().left_out {
    match item.verdict {
      :untested => item.passed_in.is_empty() and item.failed_in.is_empty()
      :unresolved | :faulty(_) => item.passed_in.is_empty() and not item.failed_in.is_empty()
      :passed_elsewhere | :clash(_) => not item.passed_in.is_empty()
      :withdrawn(_) | :replaced(_) => true
    }
  }
}

pub proof fn a_faulty_change_failed_twice_by_itself(planner: Planner) {
  claim every item in planner.report().left_out {
    if item.verdict is :faulty(fault) {
      fault.failures.first != fault.failures.second
        and shows(planner, fault.failures.first, item.changes, :failed)
        and shows(planner, fault.failures.second, item.changes, :failed)
        and shows(planner, fault.baseline, [], :passed)
    }
  }
}

pub proof fn a_clash_passed_apart_and_failed_together(planner: Planner) {
  claim every item in planner.report().left_out {
    if item.verdict is :clash(clash) {
      clash.failures.first != clash.failures.second
        and shows(planner, clash.alone, item.changes, :passed)
        and shows(planner, clash.partners_alone, clash.partners, :passed)
        and shows(planner, clash.failures.first, item.changes + clash.partners, :failed)
        and shows(planner, clash.failures.second, item.changes + clash.partners, :failed)
    }
  }
}

// The two failures that a verdict rests on, if it blames a change.
spec fn blame(verdict: Verdict) -> Confirmation? {
  match verdict {
    :faulty(fault) => fault.failures
    :clash(clash) => clash.failures
    :untested | :unresolved | :passed_elsewhere | :withdrawn(_) | :replaced(_) => none
  }
}

spec fn passed(planner: Planner, id: TrialId) -> Bool { planner.trial(id)?.outcome == :passed }

spec fn ran_on(planner: Planner, id: TrialId, rig: Text) -> Bool { planner.trial(id)?.rig == rig }

// Take any run of trials in which the whole lab passed nothing, or one rig did. No verdict rests on
// failures from that spell alone.
pub proof fn one_spell_gets_no_change_blamed(
  planner: Planner,
  start: TrialId,
  end: TrialId,
  rig: Text,
) {
  spec is_lab_down = every id in start..end { not passed(planner, id) }
  spec is_rig_down = every id in start..end {
    not (ran_on(planner, id, rig) and passed(planner, id))
  }

  claim every item in planner.report().left_out {
    if blame(item.verdict) is some(failures) and start <= failures.first and failures.second < end {
      not is_lab_down
        and not (is_rig_down
          and ran_on(planner, failures.first, rig)
          and ran_on(planner, failures.second, rig))
    }
  }
}

// The rig had just passed a trial, so no earlier failure can have left it in trouble.
spec fn had_a_working_rig(planner: Planner, id: TrialId) -> Bool {
  planner.trial(id) is some(trial) and any before in 0..id {
    ran_on(planner, before, trial.rig)
      and passed(planner, before)
      and every between in before + 1..id { not ran_on(planner, between, trial.rig) }
  }
}

pub proof fn no_change_is_blamed_for_following_failures(planner: Planner) {
  claim every item in planner.report().left_out {
    if blame(item.verdict) is some(failures) {
      had_a_working_rig(planner, failures.first) or had_a_working_rig(planner, failures.second)
    }
  }
}

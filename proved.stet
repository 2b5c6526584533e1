// What a report's evidence means, in terms of the public calls alone. These laws name none of the
// planner's helpers, so a slip in one of those can't hide by being in the claim too.

import ./release_planner { Outcome, Planner, TrialId }

// The trial had exactly these changes, and this outcome.
spec fn shows(planner: Planner, id: TrialId, changes: [Text], outcome: Outcome) -> Bool {
  planner.trial(id) is some(trial)
    and trial.outcome == outcome
    and every change: Text { trial.changes.has(change) == changes.has(change) }
}

// The trial had this change among others, and this outcome.
spec fn includes(planner: Planner, id: TrialId, change: Text, outcome: Outcome) -> Bool {
  planner.trial(id) is some(trial) and trial.outcome == outcome and trial.changes.has(change)
}

pub proof fn the_evidence_is_complete(planner: Planner, id: TrialId) {
  claim every item in planner.report().left_out {
    not item.changes.is_empty() and every change in item.changes {
      item.passed_in.has(id) == includes(planner, id, change, :passed)
        and item.failed_in.has(id) == includes(planner, id, change, :failed)
        and item.rig_faults_in.has(id) == includes(planner, id, change, :rig_fault)
    }
  }
}

pub proof fn a_verdict_fits_its_evidence(planner: Planner) {
  claim every item in planner.report().left_out {
    match item.verdict {
      :untested => item.passed_in.is_empty() and item.failed_in.is_empty()
      :unresolved | :faulty(_) => item.passed_in.is_empty() and not item.failed_in.is_empty()
      :passed_elsewhere | :clash(_) => not item.passed_in.is_empty()
    }
  }
}

pub proof fn a_faulty_change_failed_twice_by_itself(planner: Planner) {
  claim every item in planner.report().left_out {
    if item.verdict is :faulty(fault) {
      fault.failures.first != fault.failures.second
        and shows(planner, fault.failures.first, item.changes, :failed)
        and shows(planner, fault.failures.second, item.changes, :failed)
        and shows(planner, fault.baseline, [], :passed)
    }
  }
}

pub proof fn a_clash_passed_apart_and_failed_together(planner: Planner) {
  claim every item in planner.report().left_out {
    if item.verdict is :clash(clash) {
      clash.failures.first != clash.failures.second
        and shows(planner, clash.alone, item.changes, :passed)
        and shows(planner, clash.partners_alone, clash.partners, :passed)
        and shows(planner, clash.failures.first, item.changes + clash.partners, :failed)
        and shows(planner, clash.failures.second, item.changes + clash.partners, :failed)
    }
  }
}

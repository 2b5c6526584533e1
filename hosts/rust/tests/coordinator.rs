use coordinator::{run_until, Rig};
use stet_release_planner::{stet, BacklogError, Change, Outcome, Planner, TrialError};

const RIGS: [Rig; 2] = [
    Rig { name: "fast", minutes_per_trial: 40 },
    Rig { name: "slow", minutes_per_trial: 60 },
];

fn changes(count: usize, risk: f64) -> Vec<Change> {
    (0..count).map(|n| Change { id: format!("c{n}"), priority: 1, risk }).collect()
}

#[test]
fn good_changes_are_all_released() {
    let mut planner = Planner::new(&changes(40, 0.05), &[]).unwrap();
    run_until(600, &mut planner, &RIGS, |_| Outcome::Passed).unwrap();
    let release = planner.release().unwrap().unwrap();
    assert_eq!(release.changes.len(), 40);
    assert_eq!(planner.trial(release.trial).unwrap().unwrap().changes, release.changes);
}

#[test]
fn a_bad_backlog_is_refused() {
    let unknown = Planner::new(&changes(1, 0.1), &[vec!["c0".into(), "x".into()]]);
    assert!(matches!(unknown, Err(stet::Error::Failed(BacklogError::UnknownChange(id))) if id == "x"));

    for (priority, risk) in [(0, 0.1), (1, -0.1), (1, 1.1), (1, f64::NAN)] {
        let result = Planner::new(&[Change { id: "a".into(), priority, risk }], &[]);
        assert!(matches!(result, Err(stet::Error::Call(_))));
    }
}

#[test]
fn a_refused_call_leaves_the_planner_usable() {
    let mut planner = Planner::new(&changes(1, 0.1), &[]).unwrap();
    let trial = planner.next_trial("fast").unwrap().unwrap();
    let busy = planner.next_trial("fast");
    assert!(matches!(busy, Err(stet::Error::Failed(TrialError::RigBusy(0)))));
    let unknown = planner.record(7, Outcome::Passed);
    assert!(matches!(unknown, Err(stet::Error::Failed(TrialError::UnknownTrial(7)))));

    planner.record(trial.id, Outcome::Passed).unwrap();
    assert_eq!(planner.release().unwrap().unwrap().trial, trial.id);
}

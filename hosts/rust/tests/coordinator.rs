use coordinator::{lab::Lab, run_until, run_with_requests, Rig};
use std::{process::Command, sync::Mutex, thread};
use stet_release_planner::{
    stet, BacklogError, Change, Outcome, Planner, Purpose, TrialError, Verdict,
};

const RIGS: [Rig; 2] =
    [Rig { name: "fast", minutes_per_trial: 40 }, Rig { name: "slow", minutes_per_trial: 60 }];

fn changes(count: usize, risk: f64) -> Vec<Change> {
    (0..count).map(|n| Change { id: format!("c{n}"), priority: 1, risk }).collect()
}

#[test]
fn good_changes_are_all_released() {
    let mut planner = Planner::new(&changes(40, 0.05), &[]).unwrap();
    run_until(600, &mut planner, &RIGS, |_| Outcome::Passed).unwrap();
    let release = planner.release().unwrap().unwrap();
    assert_eq!(release.changes.len(), 40);
    assert_eq!(planner.trial(release.trial).unwrap().unwrap().changes, release.changes);
}

#[test]
fn a_bad_backlog_is_refused() {
    let unknown = Planner::new(&changes(1, 0.1), &[vec!["c0".into(), "x".into()]]);
    assert!(
        matches!(unknown, Err(stet::Error::Failed(BacklogError::UnknownChange(id))) if id == "x")
    );

    for (priority, risk) in [(0, 0.1), (1, -0.1), (1, 1.1), (1, f64::NAN)] {
        let result = Planner::new(&[Change { id: "a".into(), priority, risk }], &[]);
        assert!(matches!(result, Err(stet::Error::Call(_))));
    }
}

#[test]
fn a_refused_call_leaves_the_planner_usable() {
    let mut planner = Planner::new(&changes(1, 0.1), &[]).unwrap();
    let trial = planner.next_trial("fast").unwrap().unwrap();
    let busy = planner.next_trial("fast");
    assert!(matches!(busy, Err(stet::Error::Failed(TrialError::RigBusy(0)))));
    let unknown = planner.record(7, Outcome::Passed);
    assert!(matches!(unknown, Err(stet::Error::Failed(TrialError::UnknownTrial(7)))));

    planner.record(trial.id, Outcome::Passed).unwrap();
    assert_eq!(planner.release().unwrap().unwrap().trial, trial.id);
}

#[test]
fn a_refused_request_says_which_id_and_why() {
    let mut planner = Planner::new(&changes(2, 0.1), &[]).unwrap();
    run_until(600, &mut planner, &RIGS, |_| Outcome::Passed).unwrap();
    let [c0, _, c2] = changes(3, 0.1).try_into().unwrap();
    let why = |result: Result<(), stet::Error<BacklogError>>| result.unwrap_err().to_string();

    assert_eq!(why(planner.propose(&[c0], &[])), "two changes have the id c0");
    assert_eq!(
        why(planner.propose(&[], &[vec!["c1".into()]])),
        "c1 is declared inseparable, but was proposed earlier"
    );
    assert_eq!(why(planner.withdraw("z")), "z was never proposed");
    assert_eq!(
        why(planner.replace("c0", &c2)),
        "c0 is in the release, so it has to be withdrawn before it's replaced"
    );

    planner.withdraw("c0").unwrap();
    planner.replace("c0", &c2).unwrap();
    assert_eq!(why(planner.withdraw("c0")), "c0 has already been replaced");
}

#[test]
fn a_refused_choice_says_which_id_and_why() {
    let mut planner = Planner::new(&changes(4, 0.1), &[vec!["c0".into(), "c1".into()]]).unwrap();
    planner.withdraw("c2").unwrap();
    planner.replace("c3", &changes(5, 0.1)[4]).unwrap();
    for _ in 0..4 {
        let trial = planner.choose("broken", &[]).unwrap();
        planner.record(trial.id, Outcome::Failed).unwrap();
    }
    let check = planner.next_trial("broken").unwrap().unwrap();
    planner.record(check.id, Outcome::Failed).unwrap();
    assert_eq!(planner.choose("busy", &[]).unwrap().purpose, Purpose::Chosen);

    let mut why = |rig: &str, ids: &str| {
        let ids: Vec<String> = ids.split(' ').map(String::from).collect();
        planner.choose(rig, &ids).unwrap_err().to_string()
    };
    assert_eq!(why("busy", "c4"), "the rig is still running trial 5");
    assert_eq!(why("broken", "c4"), "broken is out of order");
    assert_eq!(why("free", "z"), "z was never proposed");
    assert_eq!(why("free", "c4 c4"), "c4 is given twice");
    assert_eq!(why("free", "c2"), "c2 has been withdrawn");
    assert_eq!(why("free", "c3"), "c3 has been replaced");
    assert_eq!(why("free", "c1"), "c1 is chosen without c0, which is inseparable from it");
}

#[test]
fn an_urgent_fix_ships_when_it_is_chosen_on_top_of_the_release() {
    for seed in 0..60 {
        let mut lab = Lab { seed, ..Lab::default() };
        let mut planner = Planner::new(&lab.propose(200, 0.03), &[]).unwrap();
        let rigs = ["a", "b", "c", "d"].map(|name| Rig { name, minutes_per_trial: 60 });
        let send_fix = |minute, planner: &mut Planner| {
            if minute == 5 * 60 {
                planner.propose(&[Change { id: "fix".into(), priority: 50, risk: 0.4 }], &[])?;
                let mut ids = planner.release()?.unwrap().changes;
                ids.push("fix".into());
                planner.choose("a", &ids)?;
            }
            Ok(())
        };
        run_with_requests(10 * 60, &mut planner, &rigs, |trial| lab.test(trial), send_fix).unwrap();
        assert!(planner.release().unwrap().unwrap().changes.contains(&"fix".into()), "lab {seed}");
    }
}

#[test]
fn rigs_on_their_own_threads_share_a_planner() {
    let planner = Mutex::new(Planner::new(&changes(100, 0.05), &[]).unwrap());
    let lab = Lab {
        defects: vec![vec!["c7".into()], vec!["c20".into(), "c70".into()]],
        ..Lab::default()
    };
    let work = |rig: &str| loop {
        let Some(trial) = planner.lock().unwrap().next_trial(rig).unwrap() else { break };
        thread::yield_now();
        let outcome = if lab.is_good(&trial.changes) { Outcome::Passed } else { Outcome::Failed };
        planner.lock().unwrap().record(trial.id, outcome).unwrap();
    };
    // A rig stops when there's nothing for it, so the last one to record finishes the work.
    thread::scope(|scope| {
        for rig in ["a", "b", "c", "d"] {
            scope.spawn(move || work(rig));
        }
    });

    let report = planner.lock().unwrap().report().unwrap();
    let release = report.release.unwrap();
    assert!(lab.is_good(&release.changes));
    assert_eq!(release.changes.len(), 98);
    assert!(matches!(report.left_out[0].verdict, Verdict::Faulty(_)));
    assert!(matches!(report.left_out[1].verdict, Verdict::Clash(_)));
}

#[test]
fn forty_trials_release_most_of_two_hundred_changes() {
    let (mut released, mut good) = (0, 0);
    for seed in 0..50 {
        let mut lab = Lab { seed, ..Lab::default() };
        let proposed = lab.propose(200, 0.03);
        let mut planner = Planner::new(&proposed, &[]).unwrap();
        let rigs = ["a", "b", "c", "d"].map(|name| Rig { name, minutes_per_trial: 60 });
        run_until(600, &mut planner, &rigs, |trial| lab.test(trial)).unwrap();

        released += planner.release().unwrap().unwrap().priority;
        let good_changes = proposed.iter().filter(|change| lab.is_good(&[change.id.clone()]));
        good += good_changes.map(|change| i64::from(change.priority)).sum::<i64>();
    }
    assert!(released * 100 >= good * 85, "released {released} of {good}");
}

#[test]
fn a_withdrawal_with_five_rounds_left_costs_little_of_the_release() {
    let (mut released, mut good) = (0, 0);
    for seed in 0..50 {
        let mut lab = Lab { seed, ..Lab::default() };
        let proposed = lab.propose(200, 0.03);
        let mut planner = Planner::new(&proposed, &[]).unwrap();
        let rigs = ["a", "b", "c", "d"].map(|name| Rig { name, minutes_per_trial: 60 });
        run_until(15 * 60, &mut planner, &rigs, |trial| lab.test(trial)).unwrap();
        let withdrawn = planner.release().unwrap().unwrap().changes.remove(0);
        planner.withdraw(&withdrawn).unwrap();
        run_until(5 * 60, &mut planner, &rigs, |trial| lab.test(trial)).unwrap();

        let release = planner.release().unwrap().unwrap();
        assert!(!release.changes.contains(&withdrawn));
        released += release.priority;
        let good_changes = proposed.iter().filter(|change| lab.is_good(&[change.id.clone()]));
        good += good_changes.map(|change| i64::from(change.priority)).sum::<i64>();
    }
    assert!(released * 100 >= good * 90, "released {released} of {good}");
}

#[test]
fn five_thousand_changes_are_sorted_out_on_flaky_rigs() {
    let mut lab = Lab { flakiness: 0.02, broken_rigs: vec!["h"], ..Lab::default() };
    let proposed = lab.propose(5000, 0.03);
    lab.defects.extend((0..10).map(|n| vec![format!("c{n}"), format!("c{}", 4000 + n)]));
    let mut planner = Planner::new(&proposed, &[]).unwrap();
    let rigs =
        ["a", "b", "c", "d", "e", "f", "g", "h"].map(|name| Rig { name, minutes_per_trial: 60 });
    run_until(300 * 60, &mut planner, &rigs, |trial| lab.test(trial)).unwrap();

    let report = planner.report().unwrap();
    assert!(lab.is_good(&report.release.unwrap().changes));
    assert_eq!(report.rigs_out_of_order, ["h"]);
    for item in report.left_out {
        match item.verdict {
            Verdict::Faulty(_) => assert!(!lab.is_good(&item.changes)),
            Verdict::Clash(clash) => {
                assert!(
                    lab.defects.contains(&[&item.changes[..], &clash.partners].concat())
                        || lab.defects.contains(&[clash.partners, item.changes].concat())
                )
            }
            other => panic!("{:?} is {other:?}", item.changes),
        }
    }
}

#[test]
fn the_demo_finds_what_is_wrong_with_its_lab_and_releases_the_fix() {
    let output = Command::new(env!("CARGO_BIN_EXE_coordinator")).output().unwrap();
    let text = String::from_utf8(output.stdout).unwrap();
    assert_eq!(text.matches("Left out").count(), 2);
    assert!(text.contains("Left out night-theme: clashes with camera-driver"));
    assert!(text.contains("seat-memory is called faulty"));
    assert!(text.contains("Left out seat-memory: replaced by seat-memory-2"));
    assert!(text.contains("\n  seat-memory-2\n"));
    assert!(text.contains("Out of order: old-bench"));
}

//! Plans a release in a made-up lab, and prints the report.
//! The argument is the hours until the cutoff.
use coordinator::{lab::Lab, run_with_requests, Rig};
use std::error::Error;
use stet_release_planner::{Change, Planner, Report, Verdict};

const RIGS: [Rig; 3] = [
    Rig { name: "bench", minutes_per_trial: 45 },
    Rig { name: "mule", minutes_per_trial: 60 },
    Rig { name: "old-bench", minutes_per_trial: 60 },
];

const CHANGES: [(&str, u32, f64); 12] = [
    ("brake-tuning", 9, 0.10),
    ("battery-limits", 8, 0.10),
    ("charger-protocol", 8, 0.05),
    ("lane-assist", 7, 0.20),
    ("camera-driver", 6, 0.10),
    ("map-update", 4, 0.05),
    ("wiper-timing", 3, 0.05),
    ("night-theme", 2, 0.05),
    ("seat-memory", 2, 0.10),
    ("door-chime", 1, 0.02),
    ("voice-control", 2, 0.40),
    ("trailer-mode", 1, 0.50),
];

fn main() -> Result<(), Box<dyn Error>> {
    let hours: u16 = std::env::args().nth(1).map_or(Ok(24), |text| text.parse())?;
    let changes = CHANGES.map(|(id, priority, risk)| Change { id: id.into(), priority, risk });
    let inseparable = [vec!["battery-limits".into(), "charger-protocol".into()]];
    let mut planner = Planner::new(&changes, &inseparable)?;

    let mut lab = Lab {
        defects: vec![
            vec!["seat-memory".into()],
            vec!["camera-driver".into(), "night-theme".into()],
        ],
        broken_rigs: vec!["old-bench"],
        ..Lab::default()
    };
    let cutoff = u32::from(hours) * 60;
    run_with_requests(cutoff, &mut planner, &RIGS, |trial| lab.test(trial), send_fix)?;
    print_report(&planner.report()?);
    Ok(())
}

/// The team behind seat-memory fixes it as soon as it's called faulty.
fn send_fix(minute: u32, planner: &mut Planner) -> Result<(), Box<dyn Error>> {
    let is_called_faulty =
        planner.report()?.left_out.iter().any(|item| {
            item.changes == ["seat-memory"] && matches!(item.verdict, Verdict::Faulty(_))
        });
    if is_called_faulty {
        println!("After {minute} minutes, seat-memory is called faulty, and a fix replaces it.");
        let fix = Change { id: "seat-memory-2".into(), priority: 2, risk: 0.10 };
        planner.replace("seat-memory", &fix)?;
    }
    Ok(())
}

fn print_report(report: &Report) {
    match &report.release {
        Some(release) if release.changes.is_empty() => {
            println!("Release the baseline, which passed trial {}.", release.trial)
        }
        Some(release) => {
            println!(
                "Release the build of trial {}:\n  {}",
                release.trial,
                release.changes.join("\n  ")
            )
        }
        None => println!("Nothing has passed, so there's no release."),
    }

    for item in &report.left_out {
        let reason = match &item.verdict {
            Verdict::Untested => "untested".to_string(),
            Verdict::Unresolved => format!("unresolved, in failed trials {:?}", item.failed_in),
            Verdict::PassedElsewhere => {
                format!("passed in other sets, in trials {:?}", item.passed_in)
            }
            Verdict::Faulty(fault) => format!(
                "faulty (failed alone in trials {} and {})",
                fault.failures.first, fault.failures.second
            ),
            Verdict::Clash(clash) => format!(
                "clashes with {} (passed alone in trial {}, failed together in {} and {})",
                clash.partners.join(" + "),
                clash.alone,
                clash.failures.first,
                clash.failures.second
            ),
            Verdict::Withdrawn(ids) => format!("{} withdrawn", ids.join(" + ")),
            Verdict::Replaced(revision) => format!("replaced by {revision}"),
        };
        println!("Left out {}: {reason}", item.changes.join(" + "));
    }

    for rig in &report.rigs_out_of_order {
        println!("Out of order: {rig}");
    }
}

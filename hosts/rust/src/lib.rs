//! A small coordinator. It keeps the rigs and a simulated clock, and the planner decides the rest.
pub mod lab;

use std::error::Error;
use stet_release_planner::{stet, Outcome, Planner, Trial, TrialError};

pub struct Rig {
    pub name: &'static str,
    pub minutes_per_trial: u32,
}

/// Keeps the rigs busy until the cutoff, or until there's nothing left to test.
/// `test` stands for building a trial's changes and running them on its rig.
pub fn run_until(
    cutoff_minutes: u32,
    planner: &mut Planner,
    rigs: &[Rig],
    test: impl FnMut(&Trial) -> Outcome,
) -> Result<(), Box<dyn Error>> {
    run_with_requests(cutoff_minutes, planner, rigs, test, |_, _| Ok(()))
}

/// Like `run_until`, but whenever trials have ended, `request` is given the minute and the planner,
/// so that it can propose, withdraw or replace changes, or choose a trial for a free rig.
pub fn run_with_requests(
    cutoff_minutes: u32,
    planner: &mut Planner,
    rigs: &[Rig],
    mut test: impl FnMut(&Trial) -> Outcome,
    mut request: impl FnMut(u32, &mut Planner) -> Result<(), Box<dyn Error>>,
) -> Result<(), Box<dyn Error>> {
    // For each rig, the minute at which its trial ends, and the trial.
    let mut running: Vec<Option<(u32, Trial)>> = vec![None; rigs.len()];
    let mut now = 0;
    loop {
        for (rig, slot) in rigs.iter().zip(&mut running) {
            let end = now + rig.minutes_per_trial;
            if slot.is_none() && end <= cutoff_minutes {
                if end + rig.minutes_per_trial > cutoff_minutes {
                    planner.wind_down()?;
                }
                let trial = match planner.next_trial(rig.name) {
                    // A trial has been chosen for this rig.
                    Err(stet::Error::Failed(TrialError::RigBusy(id))) => planner.trial(id)?,
                    answer => answer?,
                };
                *slot = trial.map(|trial| (end, trial));
            }
        }

        let Some(next_end) = running.iter().flatten().map(|(end, _)| *end).min() else {
            return Ok(());
        };
        now = next_end;
        for slot in &mut running {
            if let Some((_, trial)) = slot.take_if(|(end, _)| *end == now) {
                planner.record(trial.id, test(&trial))?;
            }
        }
        request(now, planner)?;
    }
}

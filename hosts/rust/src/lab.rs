//! A made-up test lab, which knows what's really wrong with the changes and the rigs.
use stet_release_planner::{Change, Outcome, Trial};

#[derive(Default)]
pub struct Lab {
    /// A trial fails if it has every change of one of these sets.
    pub defects: Vec<Vec<String>>,
    /// These rigs fail every trial.
    pub broken_rigs: Vec<&'static str>,
    /// The chance that a trial ends in a rig fault, and also that one fails for no reason.
    pub flakiness: f64,
    pub seed: u64,
}

impl Lab {
    /// Makes up changes whose risks average `mean_risk`, and makes each faulty as its risk says.
    pub fn propose(&mut self, count: usize, mean_risk: f64) -> Vec<Change> {
        let mut changes = Vec::new();
        for number in 0..count {
            let id = format!("c{number}");
            let priority = 1 + (self.random() * 10.0) as u32;
            let risk = self.random() * 2.0 * mean_risk;
            if self.random() < risk {
                self.defects.push(vec![id.clone()]);
            }
            changes.push(Change { id, priority, risk });
        }
        changes
    }

    pub fn is_good(&self, changes: &[String]) -> bool {
        !self.defects.iter().any(|defect| defect.iter().all(|id| changes.contains(id)))
    }

    pub fn test(&mut self, trial: &Trial) -> Outcome {
        if self.random() < self.flakiness {
            Outcome::RigFault
        } else if self.random() < self.flakiness
            || self.broken_rigs.contains(&trial.rig.as_str())
            || !self.is_good(&trial.changes)
        {
            Outcome::Failed
        } else {
            Outcome::Passed
        }
    }

    /// Returns a number from 0 up to 1, by SplitMix64.
    fn random(&mut self) -> f64 {
        self.seed = self.seed.wrapping_add(0x9e37_79b9_7f4a_7c15);
        let mut bits = (self.seed ^ (self.seed >> 30)).wrapping_mul(0xbf58_476d_1ce4_e5b9);
        bits = (bits ^ (bits >> 27)).wrapping_mul(0x94d0_49bb_1331_11eb);
        ((bits ^ (bits >> 31)) >> 11) as f64 / (1u64 << 53) as f64
    }
}

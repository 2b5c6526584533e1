# release_planner

Chooses which proposed changes to test together on scarce rigs, and which to release. It forms
batches by priority and risk, splits the ones that fail, retries suspected rig faults, and puts
innocent changes back in the queue. At the cutoff it returns the best set that has passed as a whole,
and the evidence for everything that's left out.

It's a Stet library for a coordinator in Rust, which keeps the builds, the rigs and the clock.

## Try it
Build the crate, and run the demo coordinator in hosts/rust. Its argument is the hours until the
cutoff, so try 3 as well.

    stet release --lib rust release_planner.stet -o dist/rust
    cargo run --quiet --manifest-path hosts/rust/Cargo.toml -- 24

The report ends:

    Left out night-theme: clashes with camera-driver (passed alone in trial 16, failed together in 29 and 31)
    Left out seat-memory: faulty (failed alone in trials 27 and 30)
    Out of order: old-bench

## Call it
Add `stet_release_planner = { path = "dist/rust" }` to your dependencies.

```rust
use stet_release_planner::{Change, Outcome, Planner};

fn main() -> Result<(), Box<dyn std::error::Error>> {
    let changes = [("brakes", 9, 0.1), ("battery", 5, 0.1), ("charger", 5, 0.1), ("radio", 1, 0.2)]
        .map(|(id, priority, risk)| Change { id: id.into(), priority, risk });
    let inseparable = [vec!["battery".into(), "charger".into()]];
    let mut planner = Planner::new(&changes, &inseparable)?;

    // There's time for 20 trials, on one rig.
    for _ in 0..20 {
        let Some(trial) = planner.next_trial("bench")? else { break };
        // Here you'd build exactly `trial.changes`, and test that build.
        let is_bad = trial.changes.iter().any(|id| id == "radio");
        planner.record(trial.id, if is_bad { Outcome::Failed } else { Outcome::Passed })?;
    }

    let report = planner.report()?;
    println!("{:?}", report.release);
    for item in report.left_out {
        println!("{:?}: {:?}", item.changes, item.verdict);
    }
    Ok(())
}
```

| Call | When |
|-|-|
| `Planner::new(changes, inseparable)` | Once. A priority is a weight of 1 or more, and a risk is the chance of a fault, from 0 to 1. |
| `next_trial(rig)` | Whenever a rig is free. If there's none, ask again after the next `record`. Rigs are just names, and can come and go. |
| `record(id, outcome)` | When a trial ends, in any order. Say `RigFault` if the rig misbehaved or the result was lost. |
| `wind_down()` | When the rigs have time for one more trial each, so that those go to the release. |
| `report()` | At the cutoff, or at any time before. `release()` returns just the release. |
| `trial(id)` | To look up a trial that the evidence names. |

hosts/rust/src/lib.rs is a short loop that does this for several rigs. Each change that's left out
has one of these verdicts, and the ids of the finished trials that it was in.

| Verdict | Meaning |
|-|-|
| `Faulty` | Its failure by itself was confirmed, it has never passed, and the baseline (no changes) has. |
| `Clash` | It passed by itself, and so did its partners, but their failure together was confirmed. |
| `PassedElsewhere` | It passed, but not in the set that's released, and no clash was shown. |
| `Unresolved` | It has failed and never passed, but wasn't shown to be the cause. |
| `Untested` | No trial that had it passed or failed. |

A failure is *confirmed* when the same set has failed twice, on two rigs or with a pass on the one
rig in between, and each rig then passed something without first failing a check on the baseline.
Two false failures of the same set can still meet that, so report `RigFault` whenever you know.

## What's proved
For any changes, and any outcomes in any order:
- The release is exactly the changes of a trial that was recorded as passed. There is one as soon as
  anything has passed, no trial that passed has a higher total priority, and it's only ever replaced
  by a better one. Adding up the priorities is only tested.
- Every trial, and so every release, has all or none of the changes that were declared inseparable.
- An outcome goes to the trial that it's for, and is never overwritten.
- Every change is either released or reported as left out, with exactly the finished trials that had
  it.
- A change is called faulty only as the table says, and `Untested` exactly when it says. So a change
  that wasn't tested is never called faulty.
- A clash that's reported is backed by the trials that it names. A left-out change that passed alone
  is reported as a clash whenever the trials show one: a set with it never passed, that failure was
  confirmed, and the same set without it passed.

## What's only tested
The whole search is only tested: which batches are formed, that splitting reaches the faulty changes
and the clashes, that a clash names the fewest partners shown, that broken rigs are found, and that
the work ends. So are the refusal of bad ids, the absence of panics, and the Rust coordinator. The
ranges of priorities and risks are checked on every call.

tests/campaign.tests runs generated labs with faulty changes, clashes, flaky rigs and broken ones. In
the Rust tests, 40 trials on four rigs release at least 85% of the good priority among 200 changes
whose risks average 3%, and planning for 5,000 changes takes a few seconds in all.

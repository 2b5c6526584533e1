# release_planner

You have more software changes waiting than your test rigs can try one at a time before a release.
This library decides which changes to test together, and finds those that are faulty or that clash
with each other. At the cutoff it gives you the best set that has passed as a whole, and the
evidence for everything that's left out.

It's written in Stet, for a Rust program to call. That program, the *coordinator*, keeps the builds,
the rigs and the clock.

## How it works
You give each change a *priority*, which is a weight of 1 or more, and a *risk*, which is its chance
of being faulty, from 0 to 1. Changes that you declare inseparable form a *group*, which is tested
and judged as one change.

A *trial* tests one set of changes on one rig. The first is of the *baseline*, which is the software
with no changes. Then the planner tries *batches* of the changes that offer the most priority for
their risk. The *release* is always the set with the highest total priority that has passed, and
each batch builds on it. A batch that fails is split to find the cause, and its innocent changes go
back to the queue.

Rigs go wrong too. A *rig fault* is a trial that gave no answer, because the rig misbehaved or was
left unusable, or the result was lost. The planner retries those, and repeats a failure before it
blames a change. When it doubts a rig, it gives it a *check*, which is a trial of the baseline. A
rig that doesn't pass a check is *out of order*, and gets only checks until it passes one.

## Run a release
Build the crate, and make a program that uses it:

    stet release --lib rust release_planner.stet -o dist/rust
    cargo new tmp/example
    cargo add --manifest-path tmp/example/Cargo.toml --path dist/rust

Put this in tmp/example/src/main.rs. It has one rig, and time for ten trials.

```rust
use stet_release_planner::{Change, Outcome, Planner};

fn main() -> Result<(), Box<dyn std::error::Error>> {
    let changes = [("brakes", 9, 0.1), ("battery", 5, 0.1), ("charger", 5, 0.1), ("radio", 1, 0.2)]
        .map(|(id, priority, risk)| Change { id: id.into(), priority, risk });
    let inseparable = [vec!["battery".into(), "charger".into()]];
    let mut planner = Planner::new(&changes, &inseparable)?;

    for trials_left in (1..=10).rev() {
        if trials_left == 1 {
            planner.wind_down()?;
        }
        let Some(trial) = planner.next_trial("bench")? else { break };

        // Here you'd build exactly `trial.changes`, and test that build.
        let is_bad = trial.changes.iter().any(|id| id == "radio");
        let outcome = if is_bad { Outcome::Failed } else { Outcome::Passed };
        println!("Trial {}, {:?} of {:?}: {outcome:?}", trial.id, trial.purpose, trial.changes);
        planner.record(trial.id, outcome)?;
    }

    let report = planner.report()?;
    let release = report.release.ok_or("nothing has passed")?;
    println!("Ship the build of trial {}: {:?}", release.trial, release.changes);
    for item in report.left_out {
        println!("Left out {:?}: {:?}", item.changes, item.verdict);
    }
    Ok(())
}
```

Then `cargo run --quiet --manifest-path tmp/example/Cargo.toml` prints:

```text
Trial 0, Baseline of []: Passed
Trial 1, Batch of ["brakes", "battery", "charger", "radio"]: Failed
Trial 2, Split of ["brakes", "battery", "charger"]: Passed
Trial 3, Isolate of ["radio"]: Failed
Trial 4, RigCheck of []: Passed
Trial 5, Retry of ["radio"]: Failed
Trial 6, RigCheck of []: Passed
Ship the build of trial 2: ["brakes", "battery", "charger"]
Left out ["radio"]: Faulty(Fault { failures: Confirmation { first: 3, second: 5 }, baseline: 0 })
```

The batch failed, so it was split, and the radio was tried by itself. It was called faulty only
after it had failed twice, on a rig that passed a check each time.

With several rigs, the steps are the same:
1. Call `next_trial(rig)` whenever a rig is free. Rigs can come and go, but each has to keep its
   name, since its later passes vouch for its failures.
2. Call `record(id, outcome)` as trials end, in any order. Then ask again for each idle rig. The
   work is over when no trial is running and no rig gets one.
3. Call `wind_down()` when the rigs have time for one more trial each, so that those go to the
   release.
4. Call `report()` at the cutoff, or at any time before. `release()` returns just the release, and
   `trial(id)` looks up a trial that the evidence names.

The planner saves nothing, but the same calls in the same order give the same answers. So a
coordinator that restarts can replay its log.

hosts/rust/src/lib.rs is such a loop. Its demo has a faulty change, a clash and a broken rig, and
takes the hours until the cutoff:

    cargo run --quiet --manifest-path hosts/rust/Cargo.toml -- 24

## Change the plan
You can make these *requests* at any time. After one, ask again for each idle rig, even if the work
had ended. A request that's refused changes nothing, and its error gives the reason and any id at
fault.

| Request | What it does |
|-|-|
| `propose(changes, inseparable)` | It adds changes. Their ids have to be new, and the declarations can name only them. |
| `withdraw(id)` | It takes a change out, with the rest of its group. |
| `replace(id, revision)` | It puts a fix with a new id in a change's place, and the group starts afresh. A change in the release has to be withdrawn first. |
| `choose(rig, changes)` | It starts a trial of exactly these changes, in whole groups, on a free rig that isn't out of order. You record it as usual and it counts like any other, but a failure isn't followed up. |

A trial is *stale* if it has a withdrawn or replaced change. It stays in the evidence, but is never
released. What's left of a stale pass without those changes and their groups is its *remainder*. The
best remainder is tried next, if it would be a better release and has never been handed out.

## Read the report
Each group that's left out has the finished trials that had all of it, and one verdict. The first
two verdicts go before the others.

| Verdict | Meaning |
|-|-|
| `Replaced` | The revision that's named took this change's place. The change is reported by itself. |
| `Withdrawn` | The changes that are named were withdrawn. The group returns once those are all replaced. |
| `Faulty` | Its failure by itself was confirmed, it has never passed, and the baseline has. |
| `Clash` | It passed by itself, and so did its partners, but their failure together was confirmed. |
| `PassedElsewhere` | It passed, but not in the set that's released, and no clash was shown. |
| `Unresolved` | It has failed and never passed, but wasn't shown to be the cause. |
| `Untested` | No trial that had it passed or failed. |

A failure is *confirmed* when the same set has failed twice, and all of these hold:
- A trial that was handed out between the two has passed, on their own rig if they shared one.
- At least one of the two came straight after a pass on its own rig.
- Each rig then passed something before it was found to be out of order.

A failure is a *wreck* if it came straight after a pass on its rig, and the rig is found to be out
of order before it passes again. The evidence lists it as a failure, but it counts as a rig fault
and confirms nothing.

A set that has never passed is *given up* once its failure is confirmed, or it has caused four rig
faults. If it has passed within a larger set, that takes four failures or eight rig faults. If a set
that's given up keeps a change out, and only one rig has tried it, it's due a *second opinion*.
That's one `Retry` on another rig whose last trial passed, and that would otherwise be idle.

Of several clashes, the report prefers, in this order:
1. one whose set has never passed within a larger set,
2. one whose partners are all released,
3. one that's *exact*, since its set has passed without each partner, alone or within a larger set,
4. the one with the fewest partners, and then the one that failed first.

## Limits
The likeliest come first.

**In any lab**
- The release may not be the best that could have passed, since changes are weighed one at a time.
  One change can keep out any number that clash with it, if none is worth more by itself. It does so
  even if another released change would mend the clash.
- Priorities add up, so no change is sure to outrank several lesser ones together.
- A pass is final, so retries can release a change that fails now and then, or even most of the
  time. The report shows no failures of what's released, whether they came before its pass or after.
- A change that only works with another may be called faulty, unless the two are declared
  inseparable. A late change can't be declared so with an earlier one. Propose it once that's
  released, or choose the two together.
- The planner doesn't know the rigs' speeds. A slow rig can hold the best batch until the cutoff,
  and leave only the baseline to release. The demo winds down when any rig starts its last trial.
- The baseline has to pass. If it doesn't, no change is called faulty, rigs are listed as out of
  order, and there may be no release. Build the change that mends it into the baseline, and start a
  new planner.
- Withdrawing a released change can leave just the baseline, or no release, until the remainder has
  passed. Leave time for one more trial, or first choose the release without that change. If that
  result is lost, choose it again, since the remainder then counts as handed out.

**With unreliable rigs**
- Two unrelated false failures can blame a good set, so record `RigFault` whenever you know. A
  change that keeps taking down rigs other than its own can cause such failures.
- A set that's given up for rig faults is neither faulty nor a clash. So an innocent change may be
  left out, or a real clash go unreported. A real failure counts as a wreck if its rig happens to
  fail the next check, so very flaky rigs can leave a faulty change unnamed too.
- A rig that's out of order when the work ends gets no check until the work resumes, so you can't
  choose a trial for it meanwhile.
- A bad rig that passes only the baseline can blame a good change, until another rig passes the set.
  A rig whose last trial didn't pass gets no check just because a second opinion is due, so the work
  can end without one. Choose the baseline for such a rig, and ask again.
- Any trial on a second rig uses up the second opinion, even if that rig was bad too, or the result
  was lost.
- A bad rig that asks first can keep taking the repeats of its own failures and rig faults. That has
  cost over 150 rounds of trials among 20 changes, so stop using a rig that you know is bad.
- An *outage* is a run of trials in which no rig passes, and it goes by the order in which trials
  were handed out. If it catches a slow trial after a later and faster one has passed, it counts as
  two, and can blame a good change.

**With chosen trials**
- If the first trial is chosen, the baseline's purpose may be `Batch`, and not `Baseline`.
- A chosen trial doesn't wait for trouble to pass. A good set that you choose for four rigs in one
  outage can be given up, though not blamed. Choose it again afterward.

## What's proved
These hold for any changes, requests and outcomes, in any order. They're about calls that return,
and of the public calls only `report` is proved never to panic.

**The release**
- It's exactly the changes of a trial that passed and isn't stale, whenever there's such a trial.
  Its priority is the total of its changes', and no such trial has more.
- It only gives way to a better one, unless one of its own changes is withdrawn.

**Trials and requests**
- A trial lists only proposed changes, each once. Until it's stale, it has all or none of those that
  were declared inseparable. No new trial has a withdrawn or replaced change.
- Checks aside, `next_trial` never hands out a set while a trial of that set is running.
- A chosen trial has exactly the changes and the rig that you named, and the purpose `Chosen`.
- An outcome goes to its own trial, and is never overwritten. No request alters an earlier trial.
- New changes and revisions are listed last, and a revision takes its predecessor's place in the
  declarations.

**Refusals**
- A request that's refused changes nothing.
- `new` and `propose` are refused exactly when a change's id isn't new, or a declaration names
  anything but that call's changes.
- `withdraw` is refused exactly when the change is unknown or already replaced. `replace` is refused
  then too, and otherwise only when the change is in the release or the revision's id isn't new.
- `choose` is refused exactly when the rig is busy or out of order, it names only part of a group,
  or an id is unknown, given twice, withdrawn or replaced.
- `next_trial` is refused exactly when the rig is busy, and `record` when the trial isn't running.

**The report**
- Every change is either released or reported once, with exactly the finished trials that had its
  whole group. Changes share a verdict only if the declarations join them.
- A group is called `Replaced`, `Withdrawn`, `Faulty` or `Untested` exactly when the table says. So
  one that wasn't tested, or that ever passed, is never called faulty.
- The trials that a verdict names had just the changes and outcomes that it says, and its failures
  are confirmed. So no change is blamed for one outage, for one run of trouble on one rig, or only
  for failures that followed other trouble on their rigs.
- A left-out change that passed alone is reported as a clash whenever the trials show one, in a set
  that isn't stale and has never passed. No clash names a stale trial. If any clash meets both of
  the first two preferences, so does the one that's named.
- A rig is listed as out of order exactly when it is, and `next_trial` gives it no change to test.

**When `next_trial` returns none with no trial running**
- Each change that's left out is `Withdrawn` or `Replaced`, or is in a set that was given up. That
  set is the change by itself, or with released changes that passed without it. The proof counts a
  set as given up after a confirmed failure or any four rig faults.
- If such a set keeps out a change that passed alone, that's reported as a clash, unless the set had
  four rig faults.
- If the rig that asked passed its last trial, no change is kept out only by sets that were each
  tried on just one other rig.

Two things are checked on every call instead. A priority and a risk have to be in range. And when a
clash can't be narrowed down, the planner names wider partners and checks that they have passed,
which the proofs about the end of the work rely on.

## What's only tested
- The work ends, and the other calls don't panic.
- Batches are formed and split as described, and later ones build on a chosen pass. No new batch has
  a faulty change, which returns if it passes. The better side of a clash is released.
- Checks, retries, remainders and second opinions are handed out when they're due, and `wind_down`
  changes that order. A chosen trial isn't followed up, and leaves the queue as it was.
- Rig faults and wrecks count only against the set that caused them, and a pass within a larger set
  doubles what it takes to give up. No change is left out for following another's wreck, or for one
  outage, unless it's chosen during it.
- The rest of the preferences among clashes, the choice between equal passes, the order of the lists
  and each refusal's error are right. Proposing before the first trial is the same as giving the
  changes at the start.
- The Rust coordinator works, and the example above prints what's shown.

tests/rules/ has written-out cases for each rule. tests/labs/ runs drawn labs of up to 200 changes
or 16 rigs, with flaky and bad rigs, outages, wrecks and requests. It compares each answer with its
own log, and the last report with what's really wrong.

In the Rust tests, 40 trials on four rigs release at least 85% of the good priority among 200
changes whose risks average 3%. Planning for 5,000 changes takes a few seconds in all.

`stet prove --thorough` checks the proofs, and `stet test --thorough --scripts` runs the tests. The
calls and their claims are in release_planner.stet, and NOTES.md has the finer rules.

# release_planner

Chooses which proposed changes to test together on scarce rigs, and which to release. It forms
batches by priority and risk, splits the ones that fail, retries suspected rig faults, and puts
innocent changes back in the queue. At the cutoff it returns the best set that has passed as a whole,
and the evidence for everything that's left out. Changes can be added, withdrawn or fixed while
testing goes on, and the coordinator can choose a trial of its own.

It's a Stet library for a coordinator in Rust, which keeps the builds, the rigs and the clock.

## Try it
Build the crate, and run the demo coordinator in hosts/rust. Its argument is the hours until the
cutoff, so try 3 as well.

    stet release --lib rust release_planner.stet -o dist/rust
    cargo run --quiet --manifest-path hosts/rust/Cargo.toml -- 24

Partway through, seat-memory is called faulty, and a fix replaces it. The report ends:

    Left out night-theme: clashes with camera-driver (passed alone in trial 16, failed together in 29 and 33)
    Left out seat-memory: replaced by seat-memory-2
    Out of order: old-bench

## Call it
Add `stet_release_planner = { path = "dist/rust" }` to your dependencies.

```rust
use stet_release_planner::{Change, Outcome, Planner};

fn main() -> Result<(), Box<dyn std::error::Error>> {
    let changes = [("brakes", 9, 0.1), ("battery", 5, 0.1), ("charger", 5, 0.1), ("radio", 1, 0.2)]
        .map(|(id, priority, risk)| Change { id: id.into(), priority, risk });
    let inseparable = [vec!["battery".into(), "charger".into()]];
    let mut planner = Planner::new(&changes, &inseparable)?;

    // There's time for 20 trials, on one rig.
    for _ in 0..20 {
        let Some(trial) = planner.next_trial("bench")? else { break };
        // Here you'd build exactly `trial.changes`, and test that build.
        let is_bad = trial.changes.iter().any(|id| id == "radio");
        planner.record(trial.id, if is_bad { Outcome::Failed } else { Outcome::Passed })?;
    }

    let report = planner.report()?;
    println!("{:?}", report.release);
    for item in report.left_out {
        println!("{:?}: {:?}", item.changes, item.verdict);
    }
    Ok(())
}
```

| Call | When |
|-|-|
| `Planner::new(changes, inseparable)` | Once. A priority is a weight of 1 or more, and a risk is the chance of a fault, from 0 to 1. |
| `next_trial(rig)` | Whenever a rig is free. If there's none, ask again after the next `record`. Rigs can come and go, but each has to keep its name, since its later trials vouch for its failures. |
| `record(id, outcome)` | When a trial ends, in any order. Say `RigFault` if the rig misbehaved or was left unusable, or the result was lost. |
| `propose(changes, inseparable)` | At any time, to add changes. Their ids have to be new, and the declarations can name only them. |
| `withdraw(id)` | At any time, to take a change out, with those that are inseparable from it. This alone can make the release worse. |
| `replace(id, revision)` | At any time, to put a fix with a new id in a change's place. A change that's in the release has to be withdrawn first. |
| `choose(rig, changes)` | At any time, to start a trial of exactly these changes on a free rig that isn't out of order. Name all or none of those that are inseparable. Its purpose is `Chosen`, and you `record` it as usual. |
| `wind_down()` | When the rigs have time for one more trial each, so that those go to the release. |
| `report()` | At the cutoff, or at any time before. `release()` returns just the release. |
| `trial(id)` | To look up a trial that the evidence names. |

After a request, ask `next_trial` again for each idle rig, even if the work had ended. A request
that's refused returns a `BacklogError`, or from `choose` a `ChoiceError`, with the reason and any id
at fault, and changes nothing.

A chosen trial goes ahead of whatever its rig would have been given, and counts like any other. If
it passes and is the best, it's the release, and later batches build on it. If it fails, it isn't
followed up, and its changes keep their places in the queue. But a change that's `Faulty` is in no
new batch until it has passed, whichever trials showed it.

hosts/rust/src/lib.rs is a short loop that does this for several rigs. Each change that's left out
has one of these verdicts, and the ids of the finished trials that it was in. Inseparable changes are
a *group*, and are judged as one, by the trials that had them all. So a group starts afresh when one
of its changes is replaced. The first two verdicts go before the others.

| Verdict | Meaning |
|-|-|
| `Replaced` | The revision that's named took its place. It's reported by itself, with its own trials. |
| `Withdrawn` | The members that are named were withdrawn. The group returns once those are all replaced. |
| `Faulty` | Its failure by itself was confirmed, it has never passed, and the baseline (no changes) has. |
| `Clash` | It passed by itself, and so did its partners, but their failure together was confirmed. |
| `PassedElsewhere` | It passed, but not in the set that's released, and no clash was shown. |
| `Unresolved` | It has failed and never passed, but wasn't shown to be the cause. |
| `Untested` | No trial that had it passed or failed. |

A clash is *exact* if, for each partner, the failing set without that partner has passed, by itself
or within a larger set. Of several clashes, the report prefers one whose set has never passed within
a larger one, then one whose partners are all released, then an exact one, and then the smallest.

A trial is *stale* if it has a withdrawn or replaced change. It's still recorded, and stays in the
evidence, but it's never released or named in a clash. If the best *remainder* of a stale pass, which
is its set without those changes and their groups, would be a better release and has never been
handed out, it's tried next.

A failure is *confirmed* when the same set has failed twice, and all of these hold:
- A trial that was handed out between the two has passed, on their own rig if they shared one.
- At least one of the two came straight after a pass on its own rig. A rig's first trial doesn't.
- Each rig then passed something without first failing a check on the baseline.

A failure is a *wreck* when it came straight after a pass on its rig, and that rig then failed a
check, or had a fault in one, before it passed anything. A wreck counts as a rig fault that its set
caused. It confirms nothing, and the evidence still lists it as a failure.

A bad rig may pass the baseline and fail everything else. So if a set that's given up, for failures
or for rig faults, keeps a change out and has been tried on only one rig, it's due one trial on
another. That goes, as a `Retry`, to a rig whose last trial passed and that would otherwise get no
trial. It counts like any other, so a pass brings the change back.

## Limits
- One bad rig can still blame a good change. The verdict stands until another rig has passed the
  set, and the work can end if no idle rig whose last trial passed asks. A rig that has just failed
  a really bad set isn't such a rig, until you choose the baseline for it. And a set gets no more
  once any second rig has tried it, even if that one was bad too, or the result was lost.
- A bad rig that asks before the others can also keep taking the repeats of its own failures and rig
  faults. Sorting that out has taken over 150 rounds among 20 changes, so retire a rig that you know
  is bad.
- Two unrelated false failures can still blame a good set, so report `RigFault` whenever you know.
- So can a change that keeps taking down rigs other than its own. So can one outage, if a slow trial
  was already running when it began, and a faster one that was handed out later had passed.
- A set that the rigs keep letting down is given up after four rig faults, or eight if it has passed
  within a larger set. That's neither a fault nor a clash, so an innocent change may be left out, or
  a real clash go unreported. Its trials are in the evidence. A real failure counts as a wreck if
  its rig happens to fail the next check, so very flaky rigs can leave a fault unnamed too.
- Priority is a weight, so no change is sure to outrank several lesser ones together.
- A pass is final, so a change that fails only now and then can be released, and retries give even
  one that fails most of its trials a fair chance. The report has no evidence for what's released,
  so it doesn't show those failures, or any later ones of the release itself.
- A change that only works with another may be called faulty, unless the two are declared
  inseparable. A late change can't be declared inseparable from an earlier one, so propose it once
  that's released, or choose the two together.
- The baseline has to pass. If it doesn't, no change is called faulty, rigs are listed as out of
  order, and testing can stop with no release. If a change mends it, build that into the baseline
  and start again with a new planner.
- The planner doesn't know the rigs' speeds, so a slow rig can hold the best batch until the cutoff.
  Adding such a rig can leave only the baseline to release. The Rust coordinator winds down when any
  rig starts its last trial.
- Changes are weighed one at a time, so the release may not be the best that could have passed. One
  change can keep out any number that clash with it, if none of them is worth more by itself. And a
  change stays out for a clash even if another released change would mend it.
- Withdrawing a released change can leave just the baseline, or no release, until the remainder has
  passed. So leave time for one more trial, or choose the release without that change first. If that
  chosen trial's result is lost, choose it again, since the remainder then counts as handed out.
- If the first trial is chosen, the baseline may be handed out as a `Batch`, and not as a
  `Baseline`.
- A chosen trial doesn't wait for trouble to pass. A good set that's chosen for several rigs during
  one outage can have four rig faults and be given up, though not blamed. Choose it again afterward.
- A rig that's out of order when the work ends gets no check until the work resumes, so no trial can
  be chosen for it meanwhile.

## What's proved
These hold for any changes, and for any requests, chosen trials and outcomes, in any order. They're
about calls that return: of the public calls, only `report` is proved never to panic. The claims are
in release_planner.stet, proved.stet and planning/.

**The release**
- It's exactly the changes of a trial that was recorded as passed, and isn't stale. There is one
  whenever there's such a trial. It only ever gives way to a better one, unless one of its own
  changes is withdrawn.
- Its priority is the total of those that you gave its changes, and no such trial has more.

**Proposing, withdrawing and replacing**
- `propose` is refused exactly when an id isn't new, or a declaration names anything but that
  request's changes.
- `withdraw` is refused exactly when the change is unknown or already replaced. `replace` is refused
  then too, and otherwise only when the change is in the release or the revision's id isn't new.
- A refusal changes nothing.
- New changes and revisions are listed last, and a revision takes its predecessor's place in the
  declarations. Every trial keeps its number, rig, changes and outcome.
- Once a change is withdrawn or replaced, no new trial and no release has it.

**Choosing a trial**
- The trial has exactly the changes that were named, the rig that was given, the next number and the
  purpose `Chosen`. Starting it leaves the earlier trials and the release as they were.
- A choice is refused exactly when the rig is busy or out of order, an id is unknown, given twice,
  withdrawn or replaced, or it names only some of the changes that were declared inseparable. A
  refusal changes nothing.

**Changes and trials**
- `new` returns a `BacklogError` exactly when two changes have one id, or a declaration names an
  unknown one.
- Every trial, and so every release, lists only proposed changes, each once. When it's handed out,
  and until it's stale, it has all or none of the changes that were declared inseparable.
- Checks aside, `next_trial` never hands out a set while a trial of that set is running, even a
  chosen one.
- Changes share a verdict only if the declarations join them.
- An outcome goes to the trial that it's for, and is never overwritten. `record` is refused exactly
  when the trial isn't running, and `next_trial` exactly when the rig is busy.

**The report**
- Every change that was ever proposed is either released or reported once as left out, with exactly
  the finished trials that had its whole group. So a revision's evidence is only trials that had it.
- A left-out group is called `Replaced`, `Withdrawn`, `Faulty` or `Untested` exactly when the table
  says. So one that wasn't tested, or that ever passed, is never called faulty.
- The trials that a verdict names had just the changes and the outcome that it says: the change by
  itself, its partners by themselves, both together, or no changes. The failures are confirmed,
  and no clash names a stale trial.
- So one spell of trouble gets no change blamed. A spell is a run of trials with no pass, on one rig
  or across the lab. It goes by the order in which trials were handed out, so an outage that catches
  a slow trial may count as two.
- Nor is a change blamed only for failures that followed other trouble on their rigs.
- A left-out change that passed alone is reported as a clash whenever the trials show one: a set with
  it isn't stale and never passed, that failure was confirmed, and the same set without it passed.
- Of several clashes, it names one whose partners are all released and whose set has never passed
  within a larger one, if there's such a clash.
- A rig is listed as out of order exactly when it has failed a check, or had a fault in one, and has
  passed nothing since. A check has no changes, and such a rig is given nothing else.

**When the work is over,** which is when `next_trial` returns none with no trial running. Say that a
set is *given up* if it never passed, and either its failure was confirmed or it had four rig faults,
counting wrecks.
- Each change that's left out is `Withdrawn` or `Replaced`, or is in a set that was given up. That set
  is the change by itself, or with released changes that passed without it. So no change is forgotten,
  kept out by one that has gone, or dropped just for having been in a failed batch.
- If the rig that asked passed its last trial, no change is kept out only by sets that were each
  tried on just one other rig.
- If a change is kept out by such a set but passed alone, it's reported as a clash, unless the set had
  four rig faults. Then it may be `PassedElsewhere`.

A set that's given up may still be good, as the limits say.

## What's checked on every call
- A priority is 1 or more, and a risk is from 0 to 1.
- When a clash can't be narrowed down, the search falls back on wider partners, and checks that they
  have passed. The rules for when the work is over rest on that check.

## What's only tested
- That the work ends, and that the other calls don't panic.
- Which batches are formed, how they're split, which side of a clash is released, and `wind_down`.
- Which remainder is tried and when, which of two equal passes is released, and that proposing before
  the first trial is the same as giving the changes at the start.
- That a chosen trial's changes keep their places in the queue, that a chosen failure isn't followed
  up, and that later batches build on a chosen pass.
- That a set which one rig gave up goes to another while trials are still running, that it goes just
  once, and that a pass there brings the change back.
- That no new batch has a change that's `Faulty`, and that it returns if it passes.
- That a set which has passed within a larger one takes twice the evidence to give up, and that rig
  faults count only against the set that caused them.
- That four wrecks get a set given up, and that no change is left out for following another's wreck,
  or, unless it's chosen during it, for one outage, however that's recorded.
- That a rig which keeps failing gets checked, and when a failure or a rig fault is repeated.
- The rest of how a clash is chosen from several, such as that an exact one is preferred, the order
  of the lists, and which error a refusal has.
- The Rust coordinator.

tests/labs/lab.tests compares each answer with its own log, and the last report with what's really wrong.
tests/labs/campaign.tests runs it on six changes with generated steps and a broken rig, and
tests/labs/flaky_rigs.tests on up to 40 changes and six rigs, with clashes of up to four and with false
failures and rig faults throughout. Every verdict has to be true, unless false outcomes were enough
to get the baseline given up, or a set that has that change. In other labs, changes put their rigs
out of order, or need others without saying so. The work has to end there too, with no change left
out that works both alone and with the release. tests/labs/spells.tests has outages of up to 16 rigs,
recorded as failures, rig faults or both, and changes that set off spells of failures on their own
rig. No report along the way may blame a good change. tests/labs/requests.tests proposes, withdraws and
replaces up to 40 changes at drawn moments, on up to six rigs, steady or flaky. tests/labs/choices.tests
chooses drawn sets at drawn moments, among up to 40 changes on steady rigs, and in smaller labs with
each of those troubles. tests/labs/bad_rig.tests has two to four rigs, of which one passes only the
baseline. All of 20 or 200 good changes have to be released there.

In the Rust tests, 40 trials on four rigs release at least 85% of the good priority among 200 changes
whose risks average 3%. 80 trials release at least 90%, though a released change is withdrawn with 20
of them left. A good but risky fix that's chosen on top of the release, halfway through 40 trials,
ships in all of 60 labs. Planning for 5,000 changes takes a few seconds in all.

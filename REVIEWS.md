# Reviews

## 2027-01-08, at a858ea5
One small bug, a wrong purpose on a trial. I found no wrong release, no false verdict beyond the
limits that README.md gives, no panic and no work that didn't end.

### What I tried
All of it went through the Rust crate, from a caller that isn't committed.
- 270,000 drawn labs of up to 20 changes and five rigs of mixed speeds, with proposals, withdrawals,
  replacements and winding down. Two thirds also had chosen trials. They had steady rigs, flaky ones,
  changes that wreck rigs, and outcomes that follow no rule. The work always ended. With plain faults
  and clashes and no flakiness, every verdict was true, and nothing more could have been released.
- No changes at all, empty and odd ids and rig names, risks of 0 and 1, the largest priority, tied
  priorities, a trial id of -1, and the demo at 0, 3 and 24 hours.
- Up to 20,000 changes, up to 64 rigs, 5,000 chosen trials, and a dead rig that's checked 30,000
  times. The slowest was 2,000 changes with 200 clashes on 64 rigs: 155 s over 10,544 trials, at most
  0.13 s a call, and 11 s for the report. On eight rigs it takes 3 s and 3,712 trials.

Below, changes have priority 1 and risk 0.1 unless it's given.

### Bug: after a chosen first trial, the baseline is handed out as a `Batch`
- **Input:** the ticket's case 1. With a, b and c, `choose("r", ["c", "a"])`, record trial 0 as
  `Passed` or `Failed`, and call `next_trial("r")`.
- **Right answer:** trial 1 has no changes and the purpose `Baseline`. NOTES.md says that the baseline
  is still tried after a chosen first trial. `Purpose` defines `Baseline` as "to see that the software
  passes with no changes", and `Batch` as "to add changes to the release".
- **What it did:** trial 1 has no changes and the purpose `Batch`, and no later trial is a `Baseline`.
  If another rig asks before trial 0 is recorded, the same trial is a `Baseline`.
- **Harm:** small. The release is right, but a coordinator that watches its `Baseline` trial, to learn
  that the baseline is broken, never gets one.

### For the owner to decide
README.md or NOTES.md allows each of these, so none counts as a bug. I saw each one, worst first.
1. **One outage drops a good change for good, if it's honestly recorded as `RigFault`.** Six rigs have
   each just passed a trial, and the work has ended. Propose f, of priority 50. Each rig in turn gets
   one trial, which ends in `RigFault`, and from then on all would pass. No rig gets another trial, and
   f is left out as `Untested`. Record the same outage as `Failed`, and f ships. README.md tells the
   coordinator to report `RigFault` whenever it knows. Choosing a good set for four rigs in one outage
   loses it in the same way.
2. **A chosen trial whose result is lost can cost the whole release.** a, b and c are released. Choose
   a and c, as README.md advises before a withdrawal, and record `RigFault`. Propose a bad x, and
   withdraw b. The remainder counts as handed out, so the next trial is a, c and x, which fails. If
   that's the last one, only the baseline ships. With no choice, that trial is a and c, and they ship.
3. **A change that's already called `Faulty` still goes into the next batch.** With a, b and c, let
   the baseline pass. Twice, choose b, which fails, and then the baseline, which passes. Now b is
   `Faulty`. Wind down, and the last trial is a, b and c, so only the baseline ships. The ticket does
   say that a chosen failure's changes keep their places.
4. **The report says nothing when the release itself keeps failing.** a and b are released. Choose
   them five times, and let each trial fail, with passes of a alone and b alone in between. The report
   is as it was, with no trace of those failures. A pass is final, but `choose` now lets a release
   manager test the release again.
5. **A rig can be stuck out of order, and refuse every choice.** There's one rig, and a and b. A trial
   with b fails, and so does the rig's next. The work ends on a failed check. The rig has recovered,
   but `next_trial` gives it no check, and `choose` refuses it even the baseline.
6. **A change stays out for a clash that a released change mends.** a and b fail together unless c,
   of risk 0.5, is there. The release is a and c, b clashes with a, and all three are never tried.

The owner has already accepted these, and they still happen: two unrelated false failures blame a
good change, two changes that need each other and aren't declared are both called faulty, one of
priority 9 keeps out two of 5, and a broken baseline puts its rig out of order. One outage also blames
a good change if a slow trial was running when it began, as README.md says.

# Reviews

## 2027-01-08, at a858ea5
One small bug, a wrong purpose on a trial. I found no wrong release, no false verdict beyond the
limits that README.md gives, no panic and no work that didn't end.

### What I tried
All of it went through the Rust crate, from a caller that isn't committed.
- 270,000 drawn labs of up to 20 changes and five rigs of mixed speeds, with proposals, withdrawals,
  replacements and winding down. Two thirds also had chosen trials. They had steady rigs, flaky ones,
  changes that wreck rigs, and outcomes that follow no rule. The work always ended. With plain faults
  and clashes and no flakiness, every verdict was true, and nothing more could have been released.
- No changes at all, empty and odd ids and rig names, risks of 0 and 1, the largest priority, tied
  priorities, a trial id of -1, and the demo at 0, 3 and 24 hours.
- Up to 20,000 changes, up to 64 rigs, 5,000 chosen trials, and a dead rig that's checked 30,000
  times. The slowest was 2,000 changes with 200 clashes on 64 rigs: 155 s over 10,544 trials, at most
  0.13 s a call, and 11 s for the report. On eight rigs it takes 3 s and 3,712 trials.

Below, changes have priority 1 and risk 0.1 unless it's given.

### Bug: after a chosen first trial, the baseline is handed out as a `Batch`
- **Input:** the ticket's case 1. With a, b and c, `choose("r", ["c", "a"])`, record trial 0 as
  `Passed` or `Failed`, and call `next_trial("r")`.
- **Right answer:** trial 1 has no changes and the purpose `Baseline`. NOTES.md says that the baseline
  is still tried after a chosen first trial. `Purpose` defines `Baseline` as "to see that the software
  passes with no changes", and `Batch` as "to add changes to the release".
- **What it did:** trial 1 has no changes and the purpose `Batch`, and no later trial is a `Baseline`.
  If another rig asks before trial 0 is recorded, the same trial is a `Baseline`.
- **Harm:** small. The release is right, but a coordinator that watches its `Baseline` trial, to learn
  that the baseline is broken, never gets one.

### For the owner to decide
README.md or NOTES.md allows each of these, so none counts as a bug. I saw each one, worst first.
1. **One outage drops a good change for good, if it's honestly recorded as `RigFault`.** Six rigs have
   each just passed a trial, and the work has ended. Propose f, of priority 50. Each rig in turn gets
   one trial, which ends in `RigFault`, and from then on all would pass. No rig gets another trial, and
   f is left out as `Untested`. Record the same outage as `Failed`, and f ships. README.md tells the
   coordinator to report `RigFault` whenever it knows. Choosing a good set for four rigs in one outage
   loses it in the same way.
2. **A chosen trial whose result is lost can cost the whole release.** a, b and c are released. Choose
   a and c, as README.md advises before a withdrawal, and record `RigFault`. Propose a bad x, and
   withdraw b. The remainder counts as handed out, so the next trial is a, c and x, which fails. If
   that's the last one, only the baseline ships. With no choice, that trial is a and c, and they ship.
3. **A change that's already called `Faulty` still goes into the next batch.** With a, b and c, let
   the baseline pass. Twice, choose b, which fails, and then the baseline, which passes. Now b is
   `Faulty`. Wind down, and the last trial is a, b and c, so only the baseline ships. The ticket does
   say that a chosen failure's changes keep their places.
4. **The report says nothing when the release itself keeps failing.** a and b are released. Choose
   them five times, and let each trial fail, with passes of a alone and b alone in between. The report
   is as it was, with no trace of those failures. A pass is final, but `choose` now lets a release
   manager test the release again.
5. **A rig can be stuck out of order, and refuse every choice.** There's one rig, and a and b. A trial
   with b fails, and so does the rig's next. The work ends on a failed check. The rig has recovered,
   but `next_trial` gives it no check, and `choose` refuses it even the baseline.
6. **A change stays out for a clash that a released change mends.** a and b fail together unless c,
   of risk 0.5, is there. The release is a and c, b clashes with a, and all three are never tried.

The owner has already accepted these, and they still happen: two unrelated false failures blame a
good change, two changes that need each other and aren't declared are both called faulty, one of
priority 9 keeps out two of 5, and a broken baseline puts its rig out of order. One outage also blames
a good change if a slow trial was running when it began, as README.md says.

## 2027-01-09, at 4c5d80d
Two small bugs: an innocent partner in a clash, and one set on two rigs at once. Neither gave a wrong
release. The code is as it was at the last review, so that one's bug and gaps are still open.

### What I tried
All of it went through the release build of the Rust crate, from a caller that isn't committed. I
looked at what the last review doesn't mention: how rig time is spent, how exact a clash is, what
ships at a cutoff, and the limits that it didn't list.
- 200,000 drawn labs on steady rigs, with rigs that come and go, late proposals, withdrawals, choices
  or winding down. I looked for repeated trials, innocent partners, and a change that's kept out by
  rivals worth less than it. Both bugs came from these.
- 160,000 labs with one outage of up to 16 rigs, one false failure, or rigs that die for good. The
  work always ended, and no verdict blamed a good change. Rigs that die with `RigFault` can lose a
  good change, as in the last review's first gap, though a working rig has never tried it.
- The same 20,000 drawn runs of calls before and after `choose` was added, with no choice in them.
  The answers were the same, and the times were within about 5%.
- The same labs with a rig added that's slow or dead, and cutoffs from 2 to 24 hours.
- Changes that are all faulty, all clash, or each need the one before. 20,000 changes declared in
  pairs, in a chain and as one group. 2,000 withdrawals among 5,000 changes, which took 56 s in all.
- 9,000 planners in turn, with no growth in memory, and 16 at once on small stacks, which all agreed.

Below, changes have priority 1 and risk 0.1 unless it's given, and rigs are steady unless it's said.

### Bug: after chosen trials, the last report names an innocent partner in a clash
- **Input:** a, b, c, i and x, where b and c have priority 2, and one rig. A trial fails if it has a
  and x, or b, c and x. Choose and record these in turn: `b c`, `a i x`, `a i`, `a i x` and the empty
  list. Then call `next_trial` and `record` until the work ends, after trial 16.
- **Right answer:** x clashes with b and c, as trials 9 and 12 confirm, or else with a. NOTES.md allows
  an innocent partner only if the cutoff interrupts the search, or a partner fails by itself, and
  neither happened. With no choices, the report names b and c.
- **What it did:** x is a `Clash` with a and i, by trials 1 and 3. i has no part in any failure.
- **Harm:** small, and rare: one of 40,000 labs with choices. That set does fail, and the release is
  right, but i's team is sent to look for a clash that isn't theirs.

### Bug: a set that's still on its first trial goes to a second rig, as a `Retry`
- **Input:** a, b and c have risk 0.5, and there's d. a and d clash. Nothing is chosen. Ask for rigs
  r0, r1 and r2, and record trials 1 and 2 as `Passed`. Ask for r1 and r2. Record 0 as `Passed`, and 3
  and 4 as `Failed`. Ask for r0, which gets trial 5, a `Split` of a and d. Ask for r1.
- **Right answer:** other work, or none, and not a `Retry`. `Purpose` defines that as "to repeat a
  trial whose failure may have been the rig's", and this set has no outcome yet. README.md and
  NOTES.md allow such a double only beside a chosen trial.
- **What it did:** trial 6 is a `Retry` of a and d, while trial 5 runs. Both fail, with no pass between
  them, so the set has to be run a third time. It also happens to good sets, which then pass twice.
- **Harm:** small. A scarce rig's trial is wasted, and its purpose tells of a failure that never was.
  A set was on two rigs at once in 1% of the small labs with no requests. Among 200 changes on four
  rigs of mixed speeds, it was 2 of 35,000 trials.

### For the owner to decide
README.md or NOTES.md allows each of these, so none counts as a bug. I saw each one, worst first.
1. **Retries can ship a change that fails most of its trials, and the report doesn't say so.** There
   are 12 changes and two rigs, and one change fails 80% of the trials that have it. It shipped in 362
   of 1,000 labs, and in 225 of those the lab saw three failures or more. At 50%, it shipped in 900.
   A pass is final, and the report has no evidence for what's released.
2. **Adding a slow rig can cost the whole release.** Of a, b and c, c is faulty, and the Rust
   coordinator has 24 hours. With a bench that takes an hour, a and b ship. Add a car that takes 24
   hours, and only the baseline does: the car holds all three, and the bench idles for 23 hours. With
   50 changes whose risks average 5%, the car cuts the good priority that ships from 99% to 49%. One
   that takes just over 12 hours costs little of that, but 64 faults are named in place of 172.
3. **A late change that needs an earlier one is called `Faulty`, and can't be declared.** While a's
   trial runs on a slow rig, propose b, which needs a. Declaring them inseparable is refused, as
   `EarlierChange`. Without that, another rig fails b alone twice. a is then released, and the work
   ends with the two never tried together. NOTES.md's cure is the declaration that was refused.
4. **One bad rig can blame a good change by itself, while a good rig runs only checks.** r0 passes the
   baseline but fails every build with a change, and r1 works. Let r1 pass trial 0, and then ask for r0
   and r1 in turn. The only change, a, fails twice on r0 and is `Faulty`. r1 never tries it. With 200
   changes on four rigs, 33 of 100 labs lost a good change if the bad rig asked first, and none if it
   asked last. It was never listed as out of order at the end.
5. **One change can keep out 29 of the same priority.** The first of 30 changes, all of risk 0.02,
   clashes with each of the others. One rig takes 211 trials, and releases that one alone. Two rigs
   take 28, and release the other 29. The owner has accepted that one of 9 keeps out two of 5, but
   this loss has no bound.

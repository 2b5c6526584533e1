# Notes
README.md explains the terms.

## Rules that must always hold
1. The release is the best pass that isn't stale, so that exact set has passed a test as a whole.
   Only a withdrawal can make it worse, or leave none.
2. Changes that were declared inseparable are tested, judged, released and left out together. A
   revision takes its predecessor's place among them.
3. A change that wasn't tested is never called faulty, and nor is one that ever passed. A group is
   judged afresh whenever one of its changes is replaced, so no revision is blamed for its
   predecessor's failures.
4. A change that passes alone but fails with another is reported as a clash, unless their set is
   given up for rig faults, or is stale. No clash names a stale trial.
5. Rig trouble isn't held against a change. None is blamed for one run of trouble on one rig, for
   one outage, or for the trouble that another change sets off on its own rig, however often. On
   rigs that recover, none is left out for following another's wreck on that rig. Nor is one left
   out for one outage, however many rigs it hits and however it's recorded, unless it's chosen
   during it. Runs and outages go by the order in which trials were handed out.
6. Every change that was ever proposed is either released, or reported once with its evidence.
7. Innocent changes return to the queue. The work goes on until every change that's left out is
   withdrawn or replaced, or the trials are against it, by itself or with changes that are released.
   On rigs that recover, it ends after the last request.
8. A set that's given up on just one rig's trials doesn't keep a change out while another rig, whose
   last trial passed, stands idle.
9. No new trial and no release has a withdrawn or replaced change. No new batch has a change that's
   faulty at that moment, whichever trials showed it.
10. Checks aside, the planner never hands out a set while a trial of that set is running, even a
    chosen one. The coordinator may still choose such a set.
11. A chosen trial has exactly the changes that were named.
12. A request that's refused changes nothing. None changes an earlier trial, or a rig's record.

## Other rules
**The order of work**
- A free rig gets the first of these that there is for it: a check that it's due, a remainder, a
  follow-up of a failed batch, a new batch, a check while a repeat waits for a pass, a repeat of a
  set that only waits for other rigs to vouch for its failures, and a second opinion. The oldest
  batch is followed up first.
- After `wind_down`, once something is released, merging what has passed and then new batches go
  before follow-ups. A planner that was wound down stays so.
- Other rigs start on batches without waiting for the baseline. If the first trial is chosen, the
  baseline is still tried, as the oldest follow-up.

**Batches**
- Declarations of inseparable changes join up if they share a change.
- A batch takes changes in order of priority × (1 − risk) / risk, while its chance of passing stays
  at a half or more. A risk under 0.1% counts as 0.1%. Estimates aren't corrected by results.
- A new batch also has what has passed on other rigs beside the release. If it would be a set that's
  running, its changes are passed over for the next in the queue.
- A batch that has caused two rig faults is split like one that failed.
- A batch is no longer followed up once it has a faulty change, or needs a trial that would be
  stale. Its other changes go back to the queue. A change that has failed by itself goes back with
  its first pass, even in a larger set.
- A change displaces those that it clashes with only if it's worth more than they are together. If a
  change that would stay has failed by itself, that swap waits until there's nothing else to test.
- Of two passes with the same total priority, the one that was recorded first is the release.

**Rig trouble**
- A rig is due a check after four trials in a row without a pass. It's due one at once if the first
  trial that it doesn't pass is of a set that has had a wreck, so that a set which merely fails
  isn't charged again and again with the wrecks of those that follow it.
- A rig that's out of order gets checks for as long as there's work left, so only a cutoff stops a
  lab in which every rig is broken.
- A set that has had a failure or a rig fault is repeated only once a trial that was handed out
  since has passed, and not on a rig whose last trial didn't pass. The baseline, a new batch and a
  second opinion don't wait for that pass.
- A set caused a rig fault if the rig had passed its previous trial, however long it then stays
  down. A rig fault in a rig's first trial counts as long as a failure would, and no other counts at
  all.
- A pass of a set, alone or within a larger one, counts however late it's recorded.
- The most important change gets its second opinion first. The set is a faulty change, or one that a
  failure has been narrowed down to, with nothing else in it but released changes. It can also be a
  swap that was given up, but not a wider failure that's still being narrowed down.

**Requests**
- A chosen trial goes ahead of all that its rig would have been given, even a check. An empty one
  tries the baseline, and isn't a check.
- A chosen trial's changes keep their places in the queue, even while it runs, unless it gets one
  called faulty. If a new batch comes to the same set after it has ended, that's handed out as a
  `Retry`.
- A change can't be chosen while another in its group is withdrawn.
- A stale trial still vouches for its rig, and counts as a pass or a failure of its other changes,
  apart from a group that has started afresh. In the queue, such a group goes behind its equals.
- The best remainder has the most priority, or of equals is the earliest trial's. If it has been
  handed out, no other takes its turn. It's handed out as a batch, and followed up like one.

**The report**
- It lists a group where its first change was proposed. `Replaced` names the change's own revision,
  even if that has been replaced in turn.
- A clash's partners may include innocent changes if the cutoff interrupts the search, or if the
  search comes to a partner that fails by itself.
- Inseparable partners are taken out together to see whether a clash is exact, but are counted one
  by one for its size.

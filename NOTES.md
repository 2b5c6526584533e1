# Notes

## Rules that must always hold
1. The exact set that's released has passed a test as a whole.
2. The release is the best pass that isn't stale. Only a withdrawal can make it worse, or leave none.
3. Changes that were declared inseparable are tested, released and left out together. A revision
   takes its predecessor's place among them.
4. A change that wasn't tested is never called faulty, and nor is one that ever passed. Inseparable
   changes are judged as one, and afresh whenever one of them is replaced.
5. A change that passes alone but fails with another is reported as a clash, unless their set is
   given up for rig faults, or is stale. No clash names a stale trial.
6. One spell of trouble never gets a change blamed, whether it's a run of trials on one rig or an
   unbroken run of trials across the lab. Nor do the spells that another change sets off on its own
   rig by failing, however often it does so. A run is in the order that trials were handed out.
7. Every change that was ever proposed is either released, or reported once with its evidence.
8. Innocent changes return to the queue. The work goes on until every change that's left out is
   withdrawn or replaced, or the trials are against it, by itself or with changes that are released.
9. On rigs that recover, the work ends after the last request, and no change is left out just for
   following another's wreck on that same rig.
10. Once a change is withdrawn or replaced, no new trial and no release has it.
11. No revision is blamed for its predecessor's failures.
12. A request that's refused changes nothing. None changes an earlier trial, or a rig's record.
13. A chosen trial has exactly the changes that were named.
14. Checks aside, the planner never hands out a set while a trial of that set is running, even a
    chosen one. The coordinator may still choose such a set.
15. One outage gets no change left out, however many rigs it hits and however it's recorded, unless
    that change is chosen during it. An outage is an unbroken run of trials, as in rule 6.
16. No new batch has a change that's faulty at that moment, whichever trials showed it.
17. A set that's given up on just one rig's trials doesn't keep a change out while another rig,
    whose last trial passed, stands idle.

## Other rules
- Priority is a weight. The best release has the highest total, so two changes of priority 3
  outweigh one of priority 5.
- A pass is final. A rig may fail good software, but it's never taken to have passed bad software.
- The baseline has to pass. If it needs a change to mend it, the coordinator builds that into the
  baseline and starts again.
- Changes can be proposed, withdrawn and replaced at any time. Work that had ended then resumes, and
  a planner that was wound down stays so.
- A trial can be chosen at any time, for a free rig that isn't out of order. It goes ahead of all
  that the rig would have been given, even a check, and its outcome counts like any other. An empty
  one tries the baseline, and isn't a check.
- A choice that names only part of an inseparable group is refused, since no trial could keep both
  rule 3 and rule 13. So a change can't be chosen while another in its group is withdrawn.
- A chosen trial isn't followed up, and its changes keep their places in the queue, even while it
  runs, unless it gets one called faulty. If a new batch comes to the same set after it has ended,
  that's handed out as a `Retry`.
- Once a change is faulty, a batch that has it is no longer followed up, and its other changes go
  back to the queue. A change that has failed by itself goes back with its first pass, even in a
  larger set.
- If a new batch would be a set that's running, its changes are passed over for the next in the
  queue.
- A trial is stale if it has a withdrawn or replaced change. It still vouches for its rig, and counts
  as a pass or a failure of its other changes, apart from a group that has started afresh.
- A stale pass's remainder is its set without those changes and their groups. The one with the most
  priority, or of equals the earliest trial's, is the next trial if it's worth more than the release
  and has never been handed out, even by choice. If it has been, no lesser or later one takes its
  turn. Only a chosen trial or a rig's check goes before it. It's handed out as a batch, and followed
  up like one.
- A failed batch is followed up until it needs a trial that would be stale. Then its other changes
  go back to the queue.
- `Replaced` names the change's own revision, even if that has been replaced in turn.
- The report lists a group where its first change was proposed. In the queue, a group that starts
  afresh goes behind its equals.
- The planner doesn't know the rigs' speeds. The Rust coordinator winds down when any rig starts its
  last trial.
- A fault or a clash takes a confirmed failure, as README.md defines it. If the cutoff comes first,
  the verdict blames nothing, and the failures are listed in the evidence.
- A set that's given up for rig faults is neither a fault nor a clash. Its trials are in the
  evidence.
- Declarations of inseparable changes join up if they share a change. Such a group gets one verdict.
- The first trial is the baseline, unless it's chosen. Then the baseline is still tried, as the oldest
  follow-up. Other rigs start on batches without waiting for it.
- A batch takes changes in order of priority × (1 − risk) / risk, while its chance of passing stays
  at a half or more. A risk under 0.1% counts as 0.1%. Estimates aren't corrected by results.
- A new batch also has what's held, and what has passed on other rigs since.
- Failed batches are followed up, oldest first, before new ones are formed. After `wind_down`, once
  something is held, merging what has passed goes first, then new batches, and then follow-ups.
- A set that has had a failure or a rig fault is repeated only once a trial that was handed out
  since has passed, and not on a rig whose last trial didn't pass. Meanwhile rigs get other work, or
  else a check. The baseline doesn't wait, and nor does a chosen trial or a new batch.
- A change displaces those that it clashes with only if it's worth more than they are together.
  Changes are weighed one at a time, so the release may not be the best that could have passed. If a
  change that would stay has failed by itself, the swap waits until there's nothing else to test.
- Of two passes with the same total priority, the one that was recorded first is held.
- A clash's partners may include innocent changes if the cutoff interrupts the search, or if the
  search comes to a partner that fails by itself.
- Of several clashes, the report prefers one whose set has never passed within a larger set, then one
  whose partners are all released, then an exact one, and then the one with the fewest partners. A
  clash is exact if, for each partner, the failing set without it has passed, by itself or within a
  larger set. Inseparable partners are taken out together.
- A rig runs one trial at a time. After four trials in a row without a pass, it's checked on the
  baseline. If it doesn't pass a check, it gets only checks until it does, for as long as there's
  work left, so a coordinator needs a cutoff to stop a lab in which every rig is broken.
- Once a set has had a wreck, a rig whose first setback since a pass is that set is checked at once.
  So a set that merely fails isn't charged again and again with the wrecks of those that follow it.
- A batch that has caused two rig faults is split like one that failed. A change that keeps causing
  them by itself is left out, but isn't called faulty.
- A set caused a rig fault if the rig had passed its previous trial, however long it then stays
  down. A fault in a rig's first trial counts as long as a failure would, and no other counts at
  all. A wreck, as README.md defines it, is a rig fault that its set caused.
- The search gives up on a set once its failure is confirmed, or it has caused four rig faults. If it
  has passed within a larger set, that takes four failures or eight rig faults, and a set that has
  itself passed is never given up. Either kind of pass counts however late it's recorded.
- A set that's given up, keeps a change out and has been tried on only one rig gets its `Retry` on
  another without waiting for a pass, and the most important change goes first. Any trial on a
  second rig uses that up, even one that ends in a rig fault.
- Such a set is a faulty change, or one that the search has narrowed a failure down to, with nothing
  else in it but released changes. It's also the release with a change in place of lesser ones that
  it clashes with. A wider failure that's still being narrowed down isn't due such a trial.
- The planner saves nothing. The same calls in the same order give the same answers, so a
  coordinator that restarts can replay its log.

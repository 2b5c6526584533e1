# Notes

## Open questions
- **Can a change's failure upset rigs other than its own?** Rules 6 and 9 are kept for the spells
  that it sets off on its own rig. If it takes the whole lab down again and again, another rig's
  failures come straight after a pass, so they can be confirmed or count as wrecks, and a good change
  can be blamed or left out. To rule that out, a failure would have to be repeated only once the
  lab's latest trial had passed, which would leave the other rigs idle for each verdict.

## Rules that must always hold
1. The exact set that's released has passed a test as a whole.
2. Once something has passed there's always a release to be had, and it never gets worse.
3. Changes that were declared inseparable are tested, released and left out together.
4. A change that wasn't tested is never called faulty, and nor is one that ever passed.
5. A change that passes alone but fails with another is reported as a clash, unless their set is
   given up for rig faults.
6. One spell of trouble never gets a change blamed, whether it's a run of trials on one rig or an
   unbroken run of trials across the lab. Nor do the spells that another change sets off by failing,
   however often it does so. A run is in the order that trials were handed out.
7. Every change is either released, or left out with its evidence.
8. Innocent changes return to the queue. The work goes on until the trials are against every change
   that's left out, by itself or with changes that are released.
9. On rigs that recover, the work ends, and no change is left out just for following another's wreck.

## Other rules
- Priority is a weight. The best release has the highest total, so two changes of priority 3
  outweigh one of priority 5.
- A pass is final. A rig may fail good software, but it's never taken to have passed bad software.
- The baseline has to pass. If it needs a change to mend it, the coordinator builds that into the
  baseline and starts again.
- A planner gets all its changes at the start. None can be added or withdrawn.
- The planner doesn't know the rigs' speeds. The Rust coordinator winds down when any rig starts its
  last trial.
- A fault or a clash takes a confirmed failure, as README.md defines it. If the cutoff comes first,
  the verdict blames nothing, and the failures are listed in the evidence.
- A set that's given up for rig faults is neither a fault nor a clash. Its trials are in the
  evidence.
- Declarations of inseparable changes join up if they share a change. Such a group gets one verdict.
- The first trial is the baseline. Other rigs start on batches without waiting for it.
- A batch takes changes in order of priority × (1 − risk) / risk, while its chance of passing stays
  at a half or more. A risk under 0.1% counts as 0.1%. Estimates aren't corrected by results.
- A new batch also has what's held, and what has passed on other rigs since.
- Failed batches are followed up, oldest first, before new ones are formed. After `wind_down`, once
  something is held, merging what has passed goes first, then new batches, and then follow-ups.
- A failure is repeated only once a trial that was handed out since has passed, and not on a rig
  whose last trial didn't pass. Meanwhile rigs get other work, or else a check. The baseline doesn't
  wait, and nor does a set that has had only recorded rig faults.
- A change displaces those that it clashes with only if it's worth more than they are together.
  Changes are weighed one at a time, so the release may not be the best that could have passed. If a
  change that would stay has failed by itself, the swap waits until there's nothing else to test.
- Of two passes with the same total priority, the one that was recorded first is held.
- A clash's partners may include innocent changes if the cutoff interrupts the search, or if the
  search comes to a partner that fails by itself.
- Of several clashes, the report prefers one whose set has never passed within a larger set, then one
  whose partners are all released, and then the one with the fewest partners.
- A rig runs one trial at a time. After four trials in a row without a pass, it's checked on the
  baseline. If it doesn't pass a check, it gets only checks until it does, for as long as there's
  work left, so a coordinator needs a cutoff to stop a lab in which every rig is broken.
- Once a set has had a wreck, a rig whose first setback since a pass is that set is checked at once.
  So a set that merely fails isn't charged again and again with the wrecks of those that follow it.
- A batch that has caused two rig faults is split like one that failed. A change that keeps causing
  them by itself is left out, but isn't called faulty.
- A set caused a rig fault if the rig had passed its previous trial, however long it then stays
  down. A fault in a rig's first trial counts as long as a failure would, and no other counts at
  all. A wreck, as README.md defines it, is a rig fault that its set caused.
- The search gives up on a set once its failure is confirmed, or it has caused four rig faults. If it
  has passed within a larger set, that takes four failures or eight rig faults, and a set that has
  itself passed is never given up. Either kind of pass counts however late it's recorded.
- A change that only works with another has to be declared inseparable from it, or it may be called
  faulty.
- The planner saves nothing. The same calls in the same order give the same answers, so a
  coordinator that restarts can replay its log.

# Notes

## Open questions
SPEC.md is silent on these. Each says what the library does today.

- **Is priority a rank or a weight?** A weight. The best release has the highest total, so two
  changes of priority 3 outweigh one of priority 5.
- **Can a pass be wrong?** No. A rig may fail good software, but a pass is final. So a change that
  fails only now and then can be released.
- **What if the software fails with no changes at all?** Then no change is called faulty. If nothing
  else passes either, there's no release, not even an empty one.
- **Can changes arrive or be withdrawn once testing has begun?** No. A planner gets them all at the
  start.

## Rules that must always hold
1. The exact set that's released has passed a test as a whole.
2. Once something has passed there's always a release to be had, and it never gets worse.
3. Changes that were declared inseparable are tested, released and left out together.
4. A change that wasn't tested is never called faulty, and nor is one that ever passed.
5. A change that passes alone but fails with another is reported as a clash.
6. One bad run, or a rig that has broken down, never gets a change blamed.
7. Every change is either released, or left out with its evidence.

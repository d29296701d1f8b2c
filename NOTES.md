# Notes

## Open questions
- **Must a bolt yield in order to pass?** The spec says that the driver stops as the bolt begins to stretch, so we take it that it must. A bolt that reaches the recipe's highest torque or angle without yielding is rejected.
- **Which bolts are retried automatically?** The spec only rules out those that have yielded. Yield shows a few degrees after it starts, so any bolt that has carried a load may have yielded unseen. We retry only a thread that crossed before the bolt could have seated, and at a torque too low to stretch it.

## Rules that must always hold
1. A bolt passes only when both its torque and its angle after seating are within its recipe, counting what the spindle added while it braked.
2. A bolt that has yielded is never retried automatically.
3. A part is released only when every listed position has its own passing result.
4. The brake goes on at the first reading that's over the recipe's limits, and the spindle is never left running.
5. Every sample takes a small, fixed amount of work, however long the bolt has been turning.
6. A thread that's seen to cross or strip never passes.

# Notes
## Open questions
- **In what order did events with the same time happen?** The spec doesn't say, and a coarse clock makes ties common. They're taken to have no order, and the shopper gets the benefit of the doubt: they may satisfy consecutive steps, and a disqualifying action only counts if it's strictly between two steps.
- **Should old visits be forgotten?** The spec sets no limit on how late an event may be, so the store keeps everything, in memory, until it's closed. The service has to replay its events and joins after a restart.

## What must always hold
1. A shopper counts at most once per step, however often they try and however many sessions they have.
2. No step's count exceeds the one before it.
3. One event never satisfies two steps of an attempt, even if it's delivered twice.
4. An abandoned early attempt never hides a later one that succeeds.
5. Nobody is counted for a step that they took out of order, too late or after a disqualifying action.
6. The answers are current, and don't depend on the order in which events, joins and funnels arrived.

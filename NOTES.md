# Notes
## What must always hold
1. A shopper counts at most once per step, however often they try and however many sessions they have.
2. No step's count exceeds the one before it.
3. One event never satisfies two steps of an attempt, even if it's delivered twice.
4. An abandoned early attempt never hides a later one that succeeds.
5. Nobody is counted for a step that they took out of order, too late or after a disqualifying action. Events with the same time never get a shopper further than some order of them would.
6. The answers are current, and don't depend on the order in which events, joins and funnels arrived.
7. `Counts`, `Report` and `Attempt` agree, and each shopper at a step before the last went on, is in progress or is in exactly one exit.
8. A refused call changes nothing, and no bad argument loses the store.
9. Calls on a store take turns, and that includes `Close`. So all of a trend comes from one state of the store.
10. A period counts exactly the shoppers with a valid attempt that begins in it and includes the step. Rules 1 to 7 hold for each period, among the attempts that begin in it.
11. Each entry of a trend equals that period's own report. At each step, the whole span's count is at least any one period's, and at most their sum. A period that holds every event gives the all-time report.
12. Nobody is in progress in a complete period.
13. A trend's cost grows with the events plus the periods, and not with their product, even if the funnel's `Within` spans many periods, and however many events share a time.
14. A funnel answers as if the events with its background actions hadn't happened, so none of those is ever its exit. Other funnels still see them.
15. A funnel is refused if one of its background actions is also a step or disqualifying.
16. Recording events and reading the counts after each takes time that grows only with their number, whatever the `Within`, if they arrive in order and are neither steps nor disqualifying in any funnel. This doesn't cover a report after each event.

## Other rules
- Names and IDs are compared and sorted byte for byte. An ID is unique across all sessions.
- Times, limits and boundaries are cut to whole microseconds before they're compared, so a shorter limit than that is refused. Boundaries come back cut and in UTC.
- Go's zero time is refused as unset, and so is a time over about 18,000 years from 1970.
- A funnel needs at least one step and a positive `Within`. Its first step can have no limits of its own, and no step in its middle can be in the funnel's `Unless`.
- The order of a funnel's background actions and any repeats make no difference, and no event need have them. An empty name or bad UTF-8 among them is refused with no index. `ErrBackgroundInUse` has the index of the step that names the action, or none if the funnel's own `Unless` does.
- A read takes an empty session or funnel name as an unknown one, and so does `RemoveFunnel`.
- Joining a session to itself, or repeating a join, does nothing.
- A report's `now` only decides who's still in progress, and whether a period is complete. Events that are dated after it count too, however far ahead, since checking clocks is the service's job.
- The service has to replay its events and joins after a restart.
- Of several faults in a call about periods, bad UTF-8 or a bad time is reported first, then too few boundaries or the first that's out of order, and then an unknown funnel. Only a trend's boundary has an index.
- A shopper whose furthest attempt has ended stays in that step's exits while a new attempt is less far along.
- Of simultaneous events that could be a shopper's exit, the action that sorts first is used.
- Exits are listed by count, then by action, with timed out before disqualified.
- Of an even number of delays, the median is the lower of the middle two.

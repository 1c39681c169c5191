# Notes
## Open questions
- **In what order did events with the same time happen?** The spec doesn't say, and a coarse clock makes ties common. The shopper gets the benefit of the doubt: for each funnel, they're taken in the order that gets furthest. So a "pay" and a "cancel" in the same second count as a sale. The alternatives are the order that gets least far, or a sequence number from the service.
- **Should old visits be forgotten?** The spec sets no limit on how late an event may be, so the store keeps everything, in memory, until it's closed. The service has to replay its events and joins after a restart. With one funnel, that's about 200 to 250 bytes an event, and each further funnel adds at least 24 bytes a session. The alternative is to forget what's past a given age, and refuse later events from that time.
- **Should events from the future count?** The spec doesn't say, so they do. A view that a wrong clock dates years ahead can replace a shopper's real exit, and leave them in progress until then. The service can refuse such events, or `Report` could ignore those after `now`, though it would then disagree with `Counts`.

## What must always hold
1. A shopper counts at most once per step, however often they try and however many sessions they have.
2. No step's count exceeds the one before it.
3. One event never satisfies two steps of an attempt, even if it's delivered twice.
4. An abandoned early attempt never hides a later one that succeeds.
5. Nobody is counted for a step that they took out of order, too late or after a disqualifying action. Events with the same time never get a shopper further than some order of them would.
6. The answers are current, and don't depend on the order in which events, joins and funnels arrived.
7. `Counts`, `Report` and `Attempt` agree, and each shopper at a step before the last went on, is in progress or is in exactly one exit.
8. A refused call changes nothing, and no bad argument loses the store.
9. Calls on a store take turns, and that includes `Close`.

## Other rules
- Names and IDs are non-empty UTF-8, and are compared byte for byte. An ID is unique across all sessions.
- Times and limits are cut to whole microseconds, so a shorter limit than that is refused. Go's zero time is refused as unset, and so is a time over about 18,000 years from 1970.
- A funnel needs at least one step and a positive `Within`. Its first step can have no limits of its own, and no step in its middle can be in the funnel's `Unless`.
- A funnel's name can't be used again until it's removed.
- Joining a session to itself, or repeating a join, does nothing.
- A report's `now` only decides who's still in progress. Events that are dated after it count too.
- A shopper whose furthest attempt has ended stays in that step's exits while a new attempt is less far along.
- Of simultaneous events that could be a shopper's exit, the action that sorts first is used. If nothing came strictly after their last step, a timed-out shopper's exit is that step's action.
- Exits are listed by count, then by action, with timed out before disqualified.
- Of an even number of delays, the median is the lower of the middle two.

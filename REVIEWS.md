# Reviews
## 2027-01-08, of 98735e0
**No bug was found.**

### What was tried
All of it went through the Go package, on a release build, from a caller that isn't committed.
- About 190,000 small random histories, against a new model that tries every order of tied events. They had late events, second deliveries, refused batches, joins, replaced funnels and background actions. Every count, report, trend and attempt agreed. So did about 1,300 histories of 6,000 or 20,000 events.
- In those, times around 1970 and at both ends of the range, limits of a microsecond, and names with NULs, emoji, combining marks or a long common start. By hand, a 200 MiB name, and strings whose memory was taken away after the call.
- Half a million equal, sorted, reversed and repeating delays and times, and as many different exits or simultaneous events. No read took a second.
- 36 million events in one store, 20,000 open stores, and 5,000 goroutines reading one store. A store that ran out of memory returned `ErrClosed`, and another beside it carried on.
- Repeated reads, refusals, new funnels and new stores, which leaked nothing.

### For the owner to decide
These are gaps that README.md or NOTES.md names, and that could hurt a user.
1. **Should one busy visitor slow every read of a funnel with a long `Within`?** A tab that's left open views once and then sends a heartbeat every 5 seconds, and the service calls `Counts` after each. 80,000 heartbeats take 0.7 s with a `Within` of an hour, and 36 s with 30 days, though "heartbeat" is a background action. Twice as many take four times as long. A read still only takes about a millisecond, so this matters most in a replay.
2. **Should the order of joins decide their cost?** Joining 40,000 one-event sessions into one shopper, with `Counts` after each join, takes 0.1 s from the oldest and 25 s from the newest. With a read after each 1,000, it's 0.05 s.
3. **Should NOTES.md give a higher figure for memory?** It says about 200 to 250 bytes an event, which is enough at three events a session. With 36-character IDs and one event a session, three million events took 1.1 GiB, or about 380 bytes each. The store has no limit, so a shop with many one-page visits could outgrow a machine that was sized by the note.
4. **Should an action that ties with a shopper's last step be their exit?** View 10:00, then add and "out of stock" both at 10:01, gives the timed-out exit "add", as NOTES.md says. With a clock in whole seconds, an error that a step causes at once would seldom show in the exits.
5. **Should a funnel be refused if it also uses a background action?** This is the open question in NOTES.md. With "empty" in both pay's `Unless` and `Background`, it's refused at index 2, as described.

The owner has already settled two others, which behave as agreed. An "empty" at the same time as the add doesn't stop the payment from counting. A view that's dated decades ahead replaces a shopper's exit in `Report` with "in progress".

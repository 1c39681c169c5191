# Reviews
The owner has since settled every question in the two reviews of 2027-01-08. README.md and NOTES.md say what holds today.

## 2027-01-08, of 98735e0
**No bug was found.**

### What was tried
All of it went through the Go package, on a release build, from a caller that isn't committed.
- About 190,000 small random histories, against a new model that tries every order of tied events. They had late events, second deliveries, refused batches, joins, replaced funnels and background actions. Every count, report, trend and attempt agreed. So did about 1,300 histories of 6,000 or 20,000 events.
- In those, times around 1970 and at both ends of the range, limits of a microsecond, and names with NULs, emoji, combining marks or a long common start. By hand, a 200 MiB name, and strings whose memory was taken away after the call.
- Half a million equal, sorted, reversed and repeating delays and times, and as many different exits or simultaneous events. No read took a second.
- 36 million events in one store, 20,000 open stores, and 5,000 goroutines reading one store. A store that ran out of memory returned `ErrClosed`, and another beside it carried on.
- Repeated reads, refusals, new funnels and new stores, which leaked nothing.

### For the owner to decide
These are gaps that README.md or NOTES.md names, and that could hurt a user.
1. **Should one busy visitor slow every read of a funnel with a long `Within`?** A tab that's left open views once and then sends a heartbeat every 5 seconds, and the service calls `Counts` after each. 80,000 heartbeats take 0.7 s with a `Within` of an hour, and 36 s with 30 days, though "heartbeat" is a background action. Twice as many take four times as long. A read still only takes about a millisecond, so this matters most in a replay.
2. **Should the order of joins decide their cost?** Joining 40,000 one-event sessions into one shopper, with `Counts` after each join, takes 0.1 s from the oldest and 25 s from the newest. With a read after each 1,000, it's 0.05 s.
3. **Should NOTES.md give a higher figure for memory?** It says about 200 to 250 bytes an event, which is enough at three events a session. With 36-character IDs and one event a session, three million events took 1.1 GiB, or about 380 bytes each. The store has no limit, so a shop with many one-page visits could outgrow a machine that was sized by the note.
4. **Should an action that ties with a shopper's last step be their exit?** View 10:00, then add and "out of stock" both at 10:01, gives the timed-out exit "add", as NOTES.md says. With a clock in whole seconds, an error that a step causes at once would seldom show in the exits.
5. **Should a funnel be refused if it also uses a background action?** This is the open question in NOTES.md. With "empty" in both pay's `Unless` and `Background`, it's refused at index 2, as described.

The owner has already settled two others, which behave as agreed. An "empty" at the same time as the add doesn't stop the payment from counting. A view that's dated decades ahead replaces a shopper's exit in `Report` with "in progress".

## 2027-01-08, a second review, of 7739658
**No bug was found in the library.** README.md's example has a small fault, which is question 1 below.

### What was tried
These are things that the first review doesn't list. All went through the Go package, on a release build, from a caller that isn't committed.
- Funnels of 6 to 20 steps that repeat their actions, up to four in a store, added and removed among late events and joins. In 1,920 histories without ties, every report, trend and sampled `PeriodAttempt` agreed with a new model, including exits and percentiles.
- 32 stores being written at once, calls from threads that then exit, and 3,000 process starts in which three goroutines raced to make the first stores. Some histories also ran under AddressSanitizer, `cgocheck2`, the CPU profiler and a 128 KiB stack limit.
- A search for slow shapes, over 1,200 random funnels, each with a robot's 40,000 repeating and often tied events. The slowest `Counts` took 12 ms, and the slowest trend of 400 periods 160 ms. A period that held every event always equaled `Report`.
- Funnels of up to 100 steps, 100 funnels in a store, half a million IDs in patterns that trouble weak hashes, and batches of 1 to 500,000. No call took much over a second. A trend that grew by one period 6,000 times left the process at 17 MiB.
- README.md's example built static, as a PIE, with `-trimpath`, unoptimized and with hardening flags, and from a folder with spaces and an accent. It was also run for days when the clocks change.

### For the owner to decide
1. **Should README.md's daily trend allow for a day with no midnight?** Set the example's `now` to noon on Sunday 2027-09-05, and run it with `TZ=America/Santiago`. It should print "Saturday: 0 paid" and "Sunday: 1 paid". It prints "Friday: 0 paid" and "Saturday: 1 paid", and its periods run from 23:00 to 23:00. Havana (2027-03-14) and the Azores (2027-03-28) do the same, and Beirut's periods run from 01:00 (2027-03-28). New York and London are right. The library answers rightly for the boundaries that it's given, but a service that copies the example would mislabel its chart on that day.

The rest are gaps that README.md or NOTES.md names, and that could hurt a user.

2. **Should drawing a chart hold up collection?** Calls take turns. With a million shoppers and three million events, a trend of 365 periods took 0.65 s. While one goroutine asked for it over and over, another got just 15 `Record` calls through in about 8 s, against a million when alone. With four asking, a `Record` waited 3.2 s. The instructions don't tell a service to batch its events or to cache its charts.
3. **Should a mistaken join be for good?** 1,000 sessions count 1000, 100, 100. After each is joined to a placeholder such as "undefined", they count 1, 1, 1, with no warning. The only way back is a new store and a full replay.
4. **Should one changed event refuse its whole batch?** An event at 10:00:00.0000006 is delivered again as 10:00:00.000001, as a database that rounds to microseconds would replay it. That's `ErrIDReused`, and a good new event beside it isn't recorded. A service that just retries the batch would never get past it.
5. **Should a delay run from the last view?** A shopper views every 10 minutes from 10:00 to 10:40, adds at 10:41 and pays at 10:45. Pay's `SinceStart` is 5 minutes, as README.md says, though a chart's reader may well expect 45.

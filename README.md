# Live Conversion Funnel
A library for Go services that counts how far anonymous shoppers get through ordered steps, such as view, add to basket and pay within an hour. Give it events in any order, and tell it when two sessions turn out to be one shopper. It finds each shopper's furthest valid attempt, and returns current counts, typical delays and common exits, for all time or by period. It's written in Stet, and keeps everything in memory.

## Build it and run the demo
You need Stet, Go 1.22 or later, and a C compiler.
```sh
stet release funnel.stet --lib c -o hosts/go/lib
cd hosts/go
go run ./cmd/demo
go test ./...
```

## Use it
In your service's module, run this with the path of your copy of hosts/go:
```sh
go mod edit -require funnel@v0.0.0 -replace funnel=../live-conversion-funnel/hosts/go
```
```go
package main

import (
	"fmt"
	"log"
	"time"

	"funnel"
)

func check(err error) {
	if err != nil {
		log.Fatal(err)
	}
}

// startOfDay returns the first instant of the local date that's some days after t's. The clocks may
// skip or repeat midnight, and then time.Date and AddDate can be an hour out.
func startOfDay(t time.Time, days int) time.Time {
	date := time.Date(t.Year(), t.Month(), t.Day()+days, 0, 0, 0, 0, time.UTC)

	// Begin before that date has in any zone, and go on until the local clock reaches it.
	for start := date.Add(-24 * time.Hour).In(t.Location()); ; start = start.Add(time.Minute) {
		if _, offset := start.Zone(); start.Unix()+int64(offset) >= date.Unix() {
			return start
		}
	}
}

func main() {
	store, err := funnel.New()
	check(err)
	defer store.Close()

	check(store.AddFunnel("checkout", funnel.Funnel{
		Steps: []funnel.Step{
			{Action: "view"},
			{Action: "add"},
			{Action: "pay", Within: 30 * time.Minute, Unless: []string{"empty basket"}},
		},
		Within:     time.Hour,
		Background: []string{"page leave", "heartbeat"}, // Optional. These are never exits.
	}))

	now := time.Date(2027, 1, 7, 12, 0, 0, 0, time.Local) // A service would use time.Now().
	_, err = store.Record(
		funnel.Event{ID: "e3", Session: "laptop", Action: "pay", At: now},
		funnel.Event{ID: "e1", Session: "phone", Action: "view", At: now.Add(-9 * time.Minute)},
		funnel.Event{ID: "e2", Session: "phone", Action: "add", At: now.Add(-5 * time.Minute)},
		funnel.Event{ID: "e4", Session: "tablet", Action: "view", At: now.Add(-90 * time.Minute)},
		funnel.Event{ID: "e5", Session: "tablet", Action: "size guide", At: now.Add(-88 * time.Minute)},
		funnel.Event{ID: "e6", Session: "tablet", Action: "page leave", At: now.Add(-87 * time.Minute)},
	)
	check(err)
	check(store.Join("phone", "laptop"))

	steps, err := store.Report("checkout", now)
	check(err)
	fmt.Println(steps[2].Shoppers, "paid, typically after", steps[2].SinceStart.Median) // 1 paid, typically after 9m0s
	for _, exit := range steps[0].Exits {
		fmt.Println(exit.Shoppers, "gave up after", exit.Action) // 1 gave up after size guide
	}

	// A daily trend of yesterday and today, by local dates.
	today, tomorrow := startOfDay(now, 0), startOfDay(now, 1)
	yesterday := startOfDay(today.Add(-time.Second), 0)
	trend, err := store.Trend("checkout", []time.Time{yesterday, today, tomorrow}, now)
	check(err)
	for _, day := range trend.Periods {
		fmt.Printf("%v: %d paid, complete: %v\n", day.Start.Local().Weekday(), day.Steps[2].Shoppers, day.Complete)
	}
	// Wednesday: 0 paid, complete: true
	// Thursday: 1 paid, complete: false
}
```

| Call | What it does |
|-|-|
| `AddFunnel`, `RemoveFunnel` | Define funnels by name. A new one also covers earlier events. |
| `Record` | Takes a batch of events, or refuses all of it and says which is bad. It ignores an event that it already has, and refuses a different one with the same ID. |
| `Join` | Makes two sessions one shopper, for good. It may come before their events. |
| `Counts` | How many shoppers reached each step. It only does work for shoppers who changed since the last read. |
| `Report` | Each step's count, median and 90th-percentile delays, shoppers in progress and exits. It visits every shopper. |
| `Attempt` | When one session's shopper took each step. |
| `PeriodReport` | What `Report` gives, from only the attempts that began in a period, and whether the period is complete. |
| `Trend` | A period's report for each boundary and the next, including empty ones, and one for the whole span. All come from one state of the store. Boundaries needn't be evenly spaced. |
| `PeriodAttempt` | The attempt that a period's report uses for one session's shopper. |

`go doc -all` in hosts/go has the details and the errors.

## Charts hold up collection
Goroutines may share a store, and their calls take turns. So `Record` waits for the call that's under way and those ahead of it, with no time limit. Allow one trend's time for each goroutine that's asking for them, and one or two more.

With a million shoppers and three million events, a year's daily trend took 0.6 to 1.4 s. While one goroutine asked for it over and over, a `Record` waited up to 3 s, and as few as 9 single events were recorded in 10 s. With four asking, it waited up to 7 s.
- **Record in batches.** A batch waits just once, however many events it has. Queue events as they come, and have one goroutine pass all that are waiting to `Record`, so that no shopper's request waits for the store.
- **Keep a chart's answer, and reuse it.** Refresh it from one goroutine, say once a minute, and not for each viewer. A report or a trend is a copy, which later calls don't change.

## How shoppers are counted
- **An attempt** takes the steps in order, each with an event of its own. Other actions may come between them.
- **Limits.** A funnel's `Within` and `Unless` apply from its first step, and a step's from the step before. A step exactly at its time limit counts. An action in `Unless` ends the attempt, which keeps the steps that it had, and the shopper may try again.
- **Events with the same time** are taken in whichever order gets the shopper furthest. So a disqualifying action at the same time as a step only counts if it would both before and after that step.
- **Delays and exits come from one attempt for each shopper:** their first finish, or else the latest of their furthest attempts. If they repeated an earlier step, its latest valid time is used.
- **An exit** is the action that disqualified a shopper, or else the last thing that they did before their time ran out. Until then, they're in progress.
- **An action at the same time as the last step** can be the exit, such as an "out of stock" in the same second as the add. This only applies to a timed-out shopper who did nothing, apart from background actions, strictly after their last step and within their time. Their exit is an action with exactly that step's time that the funnel names nowhere: not as a step, a disqualifying action or a background action. Of several, it's the one that sorts first, and with none it's the step's own. The times can't settle which came first, so the action may really have come just before the step.
- **Background actions,** such as "heartbeat", say nothing about why a shopper gave up. List them in a funnel's `Background`, and it passes over their events as if they hadn't happened, for all time and in periods. The events are still recorded, and other funnels see them. To change the list, remove the funnel and add it again. A funnel is refused with `ErrBackgroundInUse` if a background action is also one of its steps, or in one of its `Unless` lists.
- **Counts can fall,** since a late event may disqualify an attempt, and a join makes two shoppers one.

## How periods are counted
- **A period** runs from its start up to, but not including, its end. An attempt belongs to the period that holds its first step. Its later steps, disqualifying actions and exit count even if they come after the end.
- **Each shopper's attempt** is chosen by the rules above, from those that belong to the period. What they achieved in other periods makes no difference.
- **Periods needn't add up to the whole span.** A shopper may count in several. So may one payment: a shopper who views at 23:50 and 00:05, and then adds and pays by 00:20, has paid on both days. For a total, use the trend's `Whole`, and not a sum.
- **A period is complete** once `now` is at or after its end plus the funnel's `Within`. Until then its figures may still be rising. Late events and joins still revise a complete period.

## What's proved, and what's tested
**These are proved** for any sequence of calls, in terms of the events, joins and funnels that the store was given. src/rules.stet and src/history.stet have the exact definitions.

Counts and attempts:
- At each step, `Counts` gives exactly the number of shoppers with a valid attempt that includes it. A valid attempt is in order, keeps to every time limit and crosses no disqualifying action. So an abandoned attempt never hides a later one.
- Sessions are one shopper exactly when they were joined, directly or through others. A shopper counts at most once per step, however many sessions they have.
- No step's count exceeds the one before it.
- One event never satisfies two steps of an attempt, however often it was delivered.
- The counts don't depend on the order in which events, joins and funnels arrived, for all time or in a period.
- `Attempt` gives the times of a valid attempt by the session's shopper, with exactly the steps that they're counted for. It's their first finish, or else the latest of their furthest attempts. `PeriodAttempt` does the same among the attempts that begin in the period.
- A shopper has the same valid attempts as if their background events hadn't happened.

Every report, whether it's for all time, for a period or in a trend:
- It has the funnel's steps, and no step's count exceeds the one before it. `Report` has the same counts as `Counts`.
- At each step before the last, the shoppers who went on, are in progress and are in each exit add up to the step's count. The last step has nobody in progress and no exits.
- No exit is a background action, has no shoppers or is listed twice. The commonest comes first.
- Each step after the first has delays exactly when somebody reached it. None is negative or over the funnel's `Within`.

Periods and trends:
- A period's report counts, at each step, exactly the shoppers with a valid attempt that begins in the period and includes the step. A period that holds every event has the same counts as `Counts`.
- A trend has the periods that were asked for, and each has the same counts as its own report. So does the whole span, whose count at each step is at least any one period's, and at most their sum.
- A period is called complete exactly when `now` is at or after its end plus the funnel's `Within`, and then nobody is in progress in it.

Calls:
- Once a call has passed the Go package's checks, which are described below, it's refused exactly when it has one of these:
  - An empty name or ID. But `Attempt` and `PeriodAttempt` take an empty session as an unknown one.
  - An event whose ID belongs to a different event.
  - A new funnel whose name is taken, or that breaks a rule for funnels in NOTES.md.
  - An unknown funnel.
  - Fewer than two boundaries, or a boundary or an end that isn't after the one before it.
- A refused call changes no event, join or funnel, and `Record` returns how many events were new.
- No index in the library's own Stet code is out of range.

**The proofs stop** at the exports of funnel.stet, so they leave out the Go package. That package cuts times and limits to microseconds, and makes calls take turns. It also refuses bad UTF-8, a time that's unset or out of range, and any call on a closed store. The proofs don't show that a call always returns. They take the claims of Stet's own libraries as given, including some that those libraries assume without proof.

**These are only tested:**
- **Which exits a report lists, how many shoppers are in each, and how many are in progress.** Their total is proved, and so is the rule for how one attempt ends, including when an action at the same time replaces the last step. Adding each shopper to the right figure isn't, and nor is telling that rule which actions the funnel names, or giving it all of their events in a period.
- **The values of the median and the 90th percentile,** which of several simultaneous actions an exit names, and the order of exits that tie. For these and the figures above, 1,000 random histories are compared with a model that lists every attempt. The percentiles are also tried on longer lists.
- **That two reports agree on more than their counts:**
  - when the same events and joins arrived in another order
  - for a trend's entry and that period's own report
  - for `Report` and a period that holds every event
  - with a funnel's background events, and had they never been recorded
- That one funnel's background actions can still be another's exits.
- That the rule for events with the same time gives just what their best order would, and that a shopper is in progress exactly if their next step would count.
- That a shopper's long past doesn't slow a read of all time, except in the cases under Speed, that an open tab doesn't slow `Counts`, and that a trend takes only a few times as long as one `PeriodReport` of its span.
- That the allowances under Memory cover what a store of thousands of sessions reserves. Larger ones were measured by hand.
- Which reason and index a refusal gives.
- The Go package. Its tests cover times and limits to the microsecond, bad UTF-8 in each argument, and goroutines that share a store or close it during other calls or record during a trend, under the race detector. The example above is run in a service that vendors the package, and in every zone around each change of its clocks in four different years. That `Close` frees the memory was only measured by hand, and the process may keep much of it for reuse.

**These are checked at run time:** that a counter doesn't overflow, that the store has fewer than about four billion events, sessions or actions, and that there's memory for it. If such a check fails, the store is lost, and that call and later ones return `ErrClosed`. The store has no memory limit of its own, so the system may kill the whole process first.

## Speed
On one core, with a million shoppers, three million shuffled events and one funnel, the store took 200,000 to 300,000 events a second while being counted after each 1,000. A report took 0.1 to 0.3 s, and the store held about 700 MiB. To repeat that, run `go test -v -run Large . -size 1000000` in hosts/go.

A read brings every funnel up to date, by searching each changed shopper's events from one `Within` before their earliest change. So a long past takes no time, but a robot with many events inside that time slows each read after it acts, by about 30 ns an event for each funnel. A read searches a shopper's whole past if a change took steps away from them, or joined them to a shopper with fewer events whom the store met first.

An event that's neither a step nor disqualifying in any funnel causes no search, so long as it's no earlier than the shopper's others. So an open tab's 40,000 heartbeats, with `Counts` after each, took about 0.05 s whatever the `Within`, and 80,000 took twice that. `Report` still goes over the events within an unfinished attempt's time, at 1 to 2 ns each. With a report after each, those 40,000 took about 1 s under a limit of 30 days, and 80,000 took 5 s. If nothing came after a timed-out shopper's last step, it also goes over the events with that step's time, at about 15 ns each.

A period's report visits every shopper, and sorts their events from its start to one `Within` after its end. A trend does that twice, once for all of its periods and once for the whole span, so its cost grows with the events plus the periods. That holds even if `Within` spans many periods. With 200,000 shoppers and 1.5 million events over a year, the year's report took about 60 ms, and a trend of 365 days 140 ms. A trend of three steps needs about 500 bytes a period while it runs, which the store then keeps for reuse.

A few background actions add no time that could be measured, but the list is searched from its start. With a million shoppers, a report took 50 ms with none or two, 70 ms with 100 and 250 ms with 1,000.

## Memory
The store forgets no visit until it's closed, and has no limit of its own. To size a machine, add these up, and leave room for the service itself:

| For each | Allow, in bytes |
|-|-:|
| Store | 200,000 |
| Event, including a background one | 230 |
| Session, even once it's joined | 260 |
| Session, again for each funnel of up to three steps | 120 |
| Session, again for each step after a funnel's third | 150 |
| Byte past the 36th, in an event's ID or a session's name | 2 |

So three million one-page visits and one funnel of three steps need about 3,000,000 × (230 + 260 + 120) bytes, or 1,750 MiB. The figures suppose batches of about 1,000 events, and few different actions. They cover the worst cases that were measured, when the store's tables have just doubled and every session takes every step, so a store usually uses less.

These are a process's measured peaks on Linux, with three million events, 36-character IDs and session names, and funnels of three steps. It read the counts after each 1,000 events, and then asked for a report and a year's trend.

| Sessions | Funnels | Peak, in MiB | Bytes an event | Allowed above, in MiB |
|-:|-:|-:|-:|-:|
| 3,000,000 | 1 | 1,100 | 385 | 1,750 |
| 1,000,000 | 1 | 640 | 220 | 1,020 |
| 300,000 | 1 | 510 | 175 | 770 |
| 1,000,000 | 10 | 1,400 | 490 | 2,050 |

## Where things are
| Path | What it has |
|-|-|
| funnel.stet | The store, and what Go can call |
| src/ | The search for attempts, the running counts, exits, reports and trends, and the terms that the claims use |
| src/proofs/ | The longer proofs |
| tests/ | The model, the random histories and the laws |
| hosts/go/ | The Go package, its tests and the demo |
| NOTES.md | Open questions, the rules that must hold, and smaller rules |

# Live Conversion Funnel
This is a library for Go services. It counts how far anonymous shoppers get through ordered steps, such as view, add to basket and pay within an hour. Give it events in any order, and tell it when two sessions turn out to be one shopper. It finds each shopper's furthest valid attempt, and returns current counts, typical delays and common exits, for all time or by period. It's written in Stet, and keeps everything in memory.

## Build it and run the demo
You need Stet, Go 1.22 or later, and a C compiler. These commands build the library, run a demo and run the Go tests.
```sh
stet release funnel.stet --lib c -o hosts/go/lib
cd hosts/go
go run ./cmd/demo
go test ./...
```

## Your first report
In your service's module, run this with the path of your copy of hosts/go:
```sh
go mod edit -require funnel@v0.0.0 -replace funnel=../live-conversion-funnel/hosts/go
```
Then this program adds a funnel, records the events of two shoppers and prints a report.
```go
package main

import (
	"fmt"
	"log"
	"time"

	"funnel"
)

func main() {
	store, err := funnel.New()
	check(err)
	defer store.Close()

	check(store.AddFunnel("checkout", funnel.Funnel{
		Steps:  []funnel.Step{{Action: "view"}, {Action: "add"}, {Action: "pay"}},
		Within: time.Hour,
	}))

	start := time.Now().Add(-2 * time.Hour)
	_, err = store.Record(
		funnel.Event{ID: "e1", Session: "red", Action: "view", At: start},
		funnel.Event{ID: "e2", Session: "red", Action: "add", At: start.Add(4 * time.Minute)},
		funnel.Event{ID: "e3", Session: "red", Action: "pay", At: start.Add(9 * time.Minute)},
		funnel.Event{ID: "e4", Session: "blue", Action: "view", At: start},
		funnel.Event{ID: "e5", Session: "blue", Action: "size guide", At: start.Add(2 * time.Minute)},
	)
	check(err)

	steps, err := store.Report("checkout", time.Now())
	check(err)
	for _, step := range steps {
		fmt.Println(step.Shoppers, "reached", step.Action)
		if step.SinceStart != nil {
			fmt.Println("  typically after", step.SinceStart.Median)
		}
		for _, exit := range step.Exits {
			fmt.Println(" ", exit.Shoppers, "gave up after", exit.Action)
		}
	}
}

func check(err error) {
	if err != nil {
		log.Fatal(err)
	}
}
```
It prints:
```text
2 reached view
  1 gave up after size guide
1 reached add
  typically after 4m0s
1 reached pay
  typically after 9m0s
```

## What you can call
| Call | What it does |
|-|-|
| `AddFunnel`, `RemoveFunnel` | Define funnels by name. A new one also covers earlier events. |
| `Record` | Takes a batch of events, or refuses all of it and says which is bad. It ignores an event that it already has, and refuses a different one with the same ID. |
| `Join` | Makes two sessions one shopper, for good. It may come before their events. |
| `Counts` | How many shoppers reached each step. It only does work for shoppers who changed since the last read. |
| `Report` | Each step's count, median and 90th-percentile delays, shoppers in progress and exits. It visits every shopper. |
| `Attempt` | When one session's shopper took each step. |
| `PeriodReport` | What `Report` gives, from only the attempts that began in a period, and whether the period is complete. |
| `Trend` | A period's report for each boundary and the next, including empty ones, and one for the whole span. All come from one state of the store. Boundaries needn't be evenly spaced. |
| `PeriodAttempt` | The attempt that a period's report uses for one session's shopper. |

`go doc -all` in hosts/go has the details and the errors.

## How shoppers are counted
- **An attempt** takes the steps in order, each with an event of its own. Other actions may come between them.
- **Limits.** A funnel's `Within` and `Unless` apply from its first step, and a step's from the step before. A step exactly at its time limit counts. An action in `Unless` ends the attempt, which keeps the steps that it had, and the shopper may try again.
- **Events with the same time** are taken in whichever order gets the shopper furthest. So a disqualifying action at the same time as a step only counts if it would both before and after that step.
- **Delays and exits come from one attempt for each shopper:** their first finish, or else the latest of their furthest attempts. If they repeated an earlier step, its latest valid time is used.
- **An exit** is the action that disqualified a shopper, or else the last thing that they did before their time ran out. Until then, they're in progress.
- **An action at the same time as the last step** can be the exit, such as an "out of stock" in the same second as the add. This only applies to a timed-out shopper who did nothing, apart from background actions, strictly after their last step and within their time. Their exit is an action with exactly that step's time that the funnel names nowhere: not as a step, a disqualifying action or a background action. Of several, it's the one that sorts first, and with none it's the step's own. The times can't settle which came first, so the action may really have come just before the step.
- **Background actions,** such as "heartbeat", say nothing about why a shopper gave up. List them in a funnel's `Background`, and it passes over their events as if they hadn't happened, for all time and in periods. The events are still recorded, and other funnels see them. To change the list, remove the funnel and add it again. A funnel is refused with `ErrBackgroundInUse` if a background action is also one of its steps, or in one of its `Unless` lists.
- **Counts can fall,** since a late event may disqualify an attempt, and a join makes two shoppers one.

## How periods are counted
- **A period** runs from its start up to, but not including, its end. An attempt belongs to the period that holds its first step. Its later steps, disqualifying actions and exit count even if they come after the end.
- **Each shopper's attempt** is chosen by the rules above, from those that belong to the period. What they achieved in other periods makes no difference.
- **Periods needn't add up to the whole span.** A shopper may count in several. So may one payment: a shopper who views at 23:50 and 00:05, and then adds and pays by 00:20, has paid on both days. For a total, use the trend's `Whole`, and not a sum.
- **A period is complete** once `now` is at or after its end plus the funnel's `Within`. Until then its figures may still be rising. Late events and joins still revise a complete period.

## A daily trend
This program reports on yesterday and today, by local dates. It also shows a funnel's optional fields, and a shopper who pays on a second device.
```go
package main

import (
	"fmt"
	"log"
	"time"

	"funnel"
)

func main() {
	store, err := funnel.New()
	check(err)
	defer store.Close()

	check(store.AddFunnel("checkout", funnel.Funnel{
		Steps: []funnel.Step{
			{Action: "view"},
			{Action: "add"},
			{Action: "pay", Within: 30 * time.Minute, Unless: []string{"empty basket"}},
		},
		Within:     time.Hour,
		Background: []string{"page leave", "heartbeat"},
	}))

	now := time.Date(2027, 1, 7, 12, 0, 0, 0, time.Local) // A service would use time.Now().
	_, err = store.Record(
		funnel.Event{ID: "e3", Session: "laptop", Action: "pay", At: now},
		funnel.Event{ID: "e1", Session: "phone", Action: "view", At: now.Add(-9 * time.Minute)},
		funnel.Event{ID: "e2", Session: "phone", Action: "add", At: now.Add(-5 * time.Minute)},
	)
	check(err)
	check(store.Join("phone", "laptop"))

	today, tomorrow := startOfDay(now, 0), startOfDay(now, 1)
	yesterday := startOfDay(today.Add(-time.Second), 0)
	trend, err := store.Trend("checkout", []time.Time{yesterday, today, tomorrow}, now)
	check(err)
	for _, day := range trend.Periods {
		fmt.Printf("%v: %d paid, complete: %v\n", day.Start.Local().Weekday(), day.Steps[2].Shoppers, day.Complete)
	}
}

// startOfDay returns the first instant of the local date that's some days after t's. The clocks may
// skip or repeat midnight, and then time.Date and AddDate can be an hour out.
func startOfDay(t time.Time, days int) time.Time {
	date := time.Date(t.Year(), t.Month(), t.Day()+days, 0, 0, 0, 0, time.UTC)

	// Begin before that date has in any zone, and go on until the local clock reaches it.
	for start := date.Add(-24 * time.Hour).In(t.Location()); ; start = start.Add(time.Minute) {
		if _, offset := start.Zone(); start.Unix()+int64(offset) >= date.Unix() {
			return start
		}
	}
}

func check(err error) {
	if err != nil {
		log.Fatal(err)
	}
}
```
It prints:
```text
Wednesday: 0 paid, complete: true
Thursday: 1 paid, complete: false
```

## Running a busy service
### Charts hold up collection
Goroutines may share a store, and their calls take turns. So `Record` waits for the call that's under way and those ahead of it, with no time limit. Allow one trend's time for each goroutine that's asking for them, and one or two more.

With a million shoppers and three million events, a year's daily trend took 0.6 to 1.4 s. While one goroutine asked for it over and over, a `Record` waited up to 3 s, and as few as 9 single events were recorded in 10 s. With four asking, it waited up to 7 s.
- **Record in batches.** A batch waits just once, however many events it has. Queue events as they come, and have one goroutine pass all that are waiting to `Record`, so that no shopper's request waits for the store.
- **Keep a chart's answer, and reuse it.** Refresh it from one goroutine, say once a minute, and not for each viewer. A report or a trend is a copy, which later calls don't change.

### Speed
These times were measured on one core, with one funnel. To measure your own machine, run `go test -v -run Large . -size 1000000` in hosts/go.
- **Recording** took 200,000 to 300,000 events a second, with a million shoppers, three million shuffled events and `Counts` after each 1,000.
- **A report** on those shoppers took about 0.1 s. Any read first brings every funnel up to date, for the shoppers who changed.
- **A trend** of 365 days took 140 ms, with 200,000 shoppers and 1.5 million events. The year's own report took 60 ms. Both visit every shopper, however short the span. A trend's cost grows with the events plus the periods, even if `Within` spans many periods.
- **An open tab's** 40,000 heartbeats, with `Counts` after each, took about 0.05 s whatever the `Within`. That goes for any events that arrive in order, and are neither steps nor disqualifying in any funnel.

A shopper's long past usually costs nothing, but these cases are known to be slower:
- **A robot has many events inside one `Within`.** Each read after it acts takes about 30 ns for each of those events, in each funnel.
- **A shopper's whole past is searched again.** That happens if a change takes steps away from them, or joins them to a shopper with fewer events whom the store met first. So don't read after each of many joins.
- **You ask for a report after each event.** `Report` goes over the events within each unfinished attempt's time. Under a limit of 30 days, 40,000 heartbeats with a report after each took about 1 s, and 80,000 took 5 s.
- **Many events share the time of a timed-out shopper's last step.** If nothing came later, `Report` takes about 15 ns for each.
- **A funnel has hundreds of background actions.** With a million shoppers, a report took 50 ms with none or two, 70 ms with 100 and 250 ms with 1,000.

### Memory
The store forgets no visit until it's closed, and has no limit of its own. To size a machine, add these up, and leave room for the service itself:

| For each | Allow, in bytes |
|-|-:|
| Store | 200,000 |
| Event, including a background one | 230 |
| Session, even once it's joined | 260 |
| Session, again for each funnel of up to three steps | 120 |
| Session, again for each step after a funnel's third | 150 |
| Byte past the 36th, in an event's ID or a session's name | 2 |

So three million one-page visits and one funnel of three steps need about 3,000,000 × (230 + 260 + 120) bytes, or 1,750 MiB. The figures suppose batches of about 1,000 events, and few different actions. They cover the worst cases that were measured, when the store's tables have just doubled and every session takes every step, so a store usually uses less. A trend of three steps also needs about 500 bytes a period while it runs, which the store then keeps for reuse.

These are a process's measured peaks on Linux, with three million events, 36-character IDs and session names, and funnels of three steps. It read the counts after each 1,000 events, and then asked for a report and a year's trend.

| Sessions | Funnels | Peak, in MiB | Bytes an event | Allowed above, in MiB |
|-:|-:|-:|-:|-:|
| 3,000,000 | 1 | 1,100 | 385 | 1,750 |
| 1,000,000 | 1 | 640 | 220 | 1,020 |
| 300,000 | 1 | 510 | 175 | 770 |
| 1,000,000 | 10 | 1,400 | 490 | 2,050 |

## What's proved, and what's tested
Stet's compiler proves claims about the code, so that they hold for any events and any sequence of calls. A test only covers the cases that it tries.

### These are proved
- **The counts are exact.** Each step counts just the shoppers with a valid attempt that includes it, in `Counts` and in every report. A valid attempt takes the steps in order and in time, and isn't disqualified. A period counts the attempts that begin in it.
- **Nothing is counted twice.** A shopper counts at most once per step, and sessions are one shopper exactly when they were joined, directly or through others. One event never satisfies two steps of an attempt, however often it was delivered.
- **No step's count exceeds the one before it,** and an abandoned attempt never hides a later one.
- **The order of arrival changes no count,** and nor do a funnel's background events.
- **`Attempt` and `PeriodAttempt` give the right attempt.** It's the shopper's first finish, or else the latest of their furthest attempts.
- **A report accounts for everyone.** At each step before the last, those who went on, are in progress or are in an exit add up to its count. At the last step, nobody is in progress or in an exit.
- **No exit is a background action,** is empty or is listed twice. The commonest comes first.
- **Delays are between zero and the funnel's `Within`.** A step after the first has them exactly when somebody reached it.
- **A trend has the periods that you asked for.** The whole span's count is at least any one period's, and at most their sum.
- **A period is called complete exactly when its time is up,** and then nobody is in progress in it.
- **A refused call changes no event, join or funnel,** and `Record` returns how many events were new.
- **A call is refused exactly when it has one of these mistakes,** apart from the Go package's own checks, which are described below:
  - A new funnel, an event or a join has an empty name or ID.
  - An event has the ID of a different event.
  - A new funnel's name is taken, or it breaks a rule for funnels in NOTES.md.
  - The funnel is unknown.
  - A trend has fewer than two boundaries, or a period doesn't end after it starts.
- **No index is out of range** in the library's own Stet code.

The proofs don't show that a call always returns, and they trust Stet's own libraries. The claims are in funnel.stet, and src/rules.stet and src/history.stet define their main terms.

### These are only tested
Thousands of random histories are compared with a slow model that lists every attempt, and with each other. Those and other tests check these things:
- **Each shopper who didn't finish is in the right exit, or is rightly in progress.** The proof about a report only covers their total.
- **The median and the 90th percentile have the right values,** and exits with equal counts are in the right order.
- **Reports agree on their delays and exits,** and not just their counts. That goes for events that arrived in another order, a trend's entry and its period's own report, `Report` and a period that holds every event, and a funnel with and without its background events.
- **One funnel's background action can be another's exit.**
- **Events with the same time get a shopper just as far as their best order would.**
- **A refusal gives the right reason and index.**
- **The Go package does its part.** It cuts times to microseconds and makes calls take turns. It refuses bad UTF-8, a time that's unset or out of range, and any call on a closed store. Its tests run under the race detector.
- **Both examples print what's shown.** The trend is also run in every time zone, around each change of the clocks in four years.
- **A long past doesn't slow a read of all time, and an open tab doesn't slow `Counts`,** outside the slow cases above. A trend takes only a few times as long as one report of its span.
- **The allowances for memory are enough** for thousands of sessions. Larger stores and the times above were measured by hand. So was the memory that `Close` frees, much of which the process may keep for reuse.

### These are checked at run time
The library checks that no counter overflows, that the store has fewer than about four billion events, sessions or actions, and that there's memory for it. If such a check fails, the store is lost, and that call and later ones return `ErrClosed`. The store has no memory limit of its own, so the system may kill the whole process first.

## Where things are
| Path | What it has |
|-|-|
| funnel.stet | The store, and what Go can call |
| src/ | Attempts, counts, exits, reports and trends. Each file's heading says what it's for, and its own tests are in the .tests file beside it |
| src/proofs/ | The longer proofs |
| tests/ | Stet tests of the whole store: the slow model, random histories, and laws that its answers have to obey |
| test/ | The script that runs the Go tests and this page's examples, and the trend example's test of time zones |
| slow/ | The script that compares the library's speed with an earlier commit's |
| hosts/go/ | The Go package, its tests and the demo |
| NOTES.md | The rules that must always hold, and smaller rules that this page leaves out |

To check a change, run `stet prove --thorough` and then `stet test --thorough --scripts`. To see whether it made a call slower, run `sh slow/compare.sh REV`, which takes several minutes. It loads that commit's release and yours with the same events, asks them in turn, and prints the median ratio of their times.

# Live Conversion Funnel
A library for Go services that counts how far anonymous shoppers get through ordered steps, such as view, add to basket and pay within an hour. Give it events in any order, and tell it when two sessions turn out to be one shopper. It finds each shopper's furthest valid attempt, and returns current counts, typical delays and common exits. It's written in Stet, and keeps everything in memory.

## Build it and run the demo
You need Stet, Go 1.22 or later, and a C compiler.
```sh
stet release funnel.stet --lib c -o hosts/go/lib
cd hosts/go
go run ./cmd/demo
go test ./...
```

## Use it
In your service's module, run this with the path of your copy of hosts/go:
```sh
go mod edit -require funnel@v0.0.0 -replace funnel=../live-conversion-funnel/hosts/go
```
```go
package main

import (
	"fmt"
	"log"
	"time"

	"funnel"
)

func check(err error) {
	if err != nil {
		log.Fatal(err)
	}
}

func main() {
	store, err := funnel.New()
	check(err)
	defer store.Close()

	check(store.AddFunnel("checkout", funnel.Funnel{
		Steps: []funnel.Step{
			{Action: "view"},
			{Action: "add"},
			{Action: "pay", Within: 30 * time.Minute, Unless: []string{"empty basket"}},
		},
		Within: time.Hour,
	}))

	now := time.Now()
	_, err = store.Record(
		funnel.Event{ID: "e3", Session: "laptop", Action: "pay", At: now},
		funnel.Event{ID: "e1", Session: "phone", Action: "view", At: now.Add(-9 * time.Minute)},
		funnel.Event{ID: "e2", Session: "phone", Action: "add", At: now.Add(-5 * time.Minute)},
	)
	check(err)
	check(store.Join("phone", "laptop"))

	steps, err := store.Report("checkout", now)
	check(err)
	fmt.Println(steps[2].Shoppers, "paid, typically after", steps[2].SinceStart.Median) // 1 paid, typically after 9m0s
}
```

| Call | What it does |
|-|-|
| `AddFunnel`, `RemoveFunnel` | Define funnels by name. A new one also covers earlier events. |
| `Record` | Takes a batch of events, or refuses all of it and says which is bad. It ignores an event that it already has, and refuses a different one with the same ID. |
| `Join` | Makes two sessions one shopper, for good. It may come before their events. |
| `Counts` | How many shoppers reached each step. It only does work for shoppers who changed since the last read. |
| `Report` | Each step's count, median and 90th-percentile delays, shoppers in progress and exits. It visits every shopper. |
| `Attempt` | When one session's shopper took each step. |

Goroutines may share a store, and their calls take turns. `go doc -all` in hosts/go has the details and the errors.

## How shoppers are counted
- **An attempt** takes the steps in order, each with an event of its own. Other actions may come between them.
- **Limits.** A funnel's `Within` and `Unless` apply from its first step, and a step's from the step before. A step exactly at its time limit counts. An action in `Unless` ends the attempt, which keeps the steps that it had, and the shopper may try again.
- **Events with the same time** may satisfy steps in any order. A disqualifying action has to be strictly between two steps to count.
- **Delays and exits come from one attempt for each shopper:** their first finish, or else the latest of their furthest attempts. If they repeated an earlier step, its latest valid time is used.
- **An exit** is the action that disqualified a shopper, or else the last thing that they did before their time ran out. Until then, they're in progress.
- **Counts can fall,** since a late event may disqualify an attempt, and a join makes two shoppers one.

## What's proved, and what's tested
These are proved for every funnel, and for any events that the store has filed under each shopper:
- Each of `Counts` is exactly the number of shoppers who have a valid attempt that includes the step, however late their events came. So a shopper counts at most once per step, and an abandoned attempt never hides a later one.
- No step's count exceeds the one before it.
- The attempt that's kept for a shopper is made of their own events, uses none twice, is in order, keeps to every time limit and crosses no disqualifying action. No valid attempt gets further.

The rest is only tested: ignoring repeated deliveries, filing each event under the right shopper as sessions are joined, turning a funnel's names and limits into the form that the proofs cover, the choice among equally far attempts, and what `Report` and `Attempt` make of the results. For those, 1,000 random histories are compared with a model that lists every attempt. Refusals and the Go package have example tests, including goroutines that share a store.

Internal indexes are checked at run time. If such a check fails, or the library can't get memory, the store is lost, and that call and later ones return `ErrClosed`.

## Speed
On one core, with a million shoppers, three million shuffled events and one funnel, the store took 200,000 to 300,000 events a second while being counted after each 1,000. A report took 0.1 to 0.3 s, and the store held about 700 MiB. To repeat that, run `go test -v -run Large . -size 1000000` in hosts/go.

## Where things are
| Path | What it has |
|-|-|
| funnel.stet | The store, and what Go can call |
| src/ | The search for attempts and its proof, the running counts, exits and reports |
| tests/ | The model, and the random histories |
| hosts/go/ | The Go package, its tests and the demo |
| NOTES.md | Open questions, the rules that must hold, and smaller rules |

// Demo follows five shoppers, and shows a late event and a join revising their funnel.
// Then it adds their earlier visits, and shows a daily trend.
package main

import (
	"fmt"
	"io"
	"log"
	"os"
	"strings"
	"time"

	"funnel"
)

var noon = time.Date(2027, 1, 7, 12, 0, 0, 0, time.UTC)

func event(id, session, action string, minute time.Duration) funnel.Event {
	return funnel.Event{ID: id, Session: session, Action: action, At: noon.Add(minute * time.Minute)}
}

func main() {
	if err := run(os.Stdout); err != nil {
		log.Fatal(err)
	}
}

func run(out io.Writer) error {
	store, err := funnel.New()
	if err != nil {
		return err
	}
	defer store.Close()

	err = store.AddFunnel("checkout", funnel.Funnel{
		Steps: []funnel.Step{
			{Action: "view"},
			{Action: "add"},
			{Action: "pay", Unless: []string{"empty basket"}},
		},
		Within: time.Hour,
	})
	if err != nil {
		return err
	}

	_, err = store.Record(
		event("1", "red", "view", 0), event("2", "red", "add", 4), event("3", "red", "see shipping", 6),
		event("4", "blue", "view", 2), event("5", "blue", "add", 3), event("6", "blue", "empty basket", 9),
		event("7", "green", "view", 5), event("9", "green", "pay", 20),
		event("10", "phone", "view", 10), event("11", "phone", "add", 12), event("12", "laptop", "pay", 45),
		event("13", "gold", "view", 100),
	)
	if err != nil {
		return err
	}
	if err := show(out, store, "At first"); err != nil {
		return err
	}

	if _, err := store.Record(event("8", "green", "add", 11)); err != nil {
		return err
	}
	if err := store.Join("phone", "laptop"); err != nil {
		return err
	}
	if err := show(out, store, "After a late event and a join"); err != nil {
		return err
	}

	// Red paid on Monday. Blue viewed on both sides of the next midnight, and then paid.
	const day = 24 * 60
	_, err = store.Record(
		event("14", "red", "view", -3*day), event("15", "red", "add", -3*day+5), event("16", "red", "pay", -3*day+20),
		event("17", "blue", "view", -3*day+710), event("18", "blue", "view", -3*day+725),
		event("19", "blue", "add", -3*day+730), event("20", "blue", "pay", -3*day+740),
	)
	if err != nil {
		return err
	}
	return showTrend(out, store)
}

func showTrend(out io.Writer, store *funnel.Store) error {
	var midnights []time.Time
	for day := 4; day <= 8; day++ {
		midnights = append(midnights, time.Date(2027, 1, day, 0, 0, 0, 0, time.UTC))
	}
	trend, err := store.Trend("checkout", midnights, noon.Add(2*time.Hour))
	if err != nil {
		return err
	}

	row := func(label string, report funnel.PeriodReport) {
		fmt.Fprintf(out, "  %-9s", label)
		for _, step := range report.Steps {
			fmt.Fprintf(out, "  %s %d", step.Action, step.Shoppers)
		}
		if !report.Complete {
			fmt.Fprint(out, "  (not yet complete)")
		}
		fmt.Fprintln(out)
	}
	fmt.Fprintln(out, "By day, with earlier visits")
	for _, report := range trend.Periods {
		row(report.Start.Weekday().String(), report)
	}
	row("All four", trend.Whole)
	fmt.Fprintln(out, "A shopper, or even one payment, may count on several days, so they needn't add up.")
	return nil
}

func show(out io.Writer, store *funnel.Store, title string) error {
	steps, err := store.Report("checkout", noon.Add(2*time.Hour))
	if err != nil {
		return err
	}

	fmt.Fprintln(out, title)
	for _, step := range steps {
		fmt.Fprintf(out, "  %-4s %-5s %d", step.Action, strings.Repeat("#", step.Shoppers), step.Shoppers)
		if step.SincePrevious != nil {
			fmt.Fprintf(out, ", typically %v later", step.SincePrevious.Median)
		}
		fmt.Fprintln(out)
		if step.InProgress > 0 {
			fmt.Fprintf(out, "%15d in progress\n", step.InProgress)
		}
		for _, exit := range step.Exits {
			how := "ran out of time after"
			if exit.Disqualified {
				how = "disqualified by"
			}
			fmt.Fprintf(out, "%15d %s %q\n", exit.Shoppers, how, exit.Action)
		}
	}
	return nil
}

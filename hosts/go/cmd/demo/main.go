// Demo follows five shoppers, and shows a late event and a join revising their funnel.
package main

import (
	"fmt"
	"io"
	"log"
	"os"
	"strings"
	"time"

	"funnel"
)

var noon = time.Date(2027, 1, 7, 12, 0, 0, 0, time.UTC)

func event(id, session, action string, minute time.Duration) funnel.Event {
	return funnel.Event{ID: id, Session: session, Action: action, At: noon.Add(minute * time.Minute)}
}

func main() {
	if err := run(os.Stdout); err != nil {
		log.Fatal(err)
	}
}

func run(out io.Writer) error {
	store, err := funnel.New()
	if err != nil {
		return err
	}
	defer store.Close()

	err = store.AddFunnel("checkout", funnel.Funnel{
		Steps: []funnel.Step{
			{Action: "view"},
			{Action: "add"},
			{Action: "pay", Unless: []string{"empty basket"}},
		},
		Within: time.Hour,
	})
	if err != nil {
		return err
	}

	_, err = store.Record(
		event("1", "red", "view", 0), event("2", "red", "add", 4), event("3", "red", "see shipping", 6),
		event("4", "blue", "view", 2), event("5", "blue", "add", 3), event("6", "blue", "empty basket", 9),
		event("7", "green", "view", 5), event("9", "green", "pay", 20),
		event("10", "phone", "view", 10), event("11", "phone", "add", 12), event("12", "laptop", "pay", 45),
		event("13", "gold", "view", 100),
	)
	if err != nil {
		return err
	}
	if err := show(out, store, "At first"); err != nil {
		return err
	}

	if _, err := store.Record(event("8", "green", "add", 11)); err != nil {
		return err
	}
	if err := store.Join("phone", "laptop"); err != nil {
		return err
	}
	return show(out, store, "After a late event and a join")
}

func show(out io.Writer, store *funnel.Store, title string) error {
	steps, err := store.Report("checkout", noon.Add(2*time.Hour))
	if err != nil {
		return err
	}

	fmt.Fprintln(out, title)
	for _, step := range steps {
		fmt.Fprintf(out, "  %-4s %-5s %d", step.Action, strings.Repeat("#", step.Shoppers), step.Shoppers)
		if step.SincePrevious != nil {
			fmt.Fprintf(out, ", typically %v later", step.SincePrevious.Median)
		}
		fmt.Fprintln(out)
		if step.InProgress > 0 {
			fmt.Fprintf(out, "%15d in progress\n", step.InProgress)
		}
		for _, exit := range step.Exits {
			how := "ran out of time after"
			if exit.Disqualified {
				how = "disqualified by"
			}
			fmt.Fprintf(out, "%15d %s %q\n", exit.Shoppers, how, exit.Action)
		}
	}
	return nil
}

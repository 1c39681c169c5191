// hosts.sh puts this beside README.md's example, with the example's now and its call of Trend
// replaced by clock and spyOnTrend.
package main

import (
	"fmt"
	"io"
	"os"
	"slices"
	"strings"
	"testing"
	"time"

	"funnel"
)

var (
	clock    time.Time
	askedFor []time.Time
)

func spyOnTrend(store *funnel.Store, name string, boundaries []time.Time, now time.Time) (funnel.Trend, error) {
	askedFor = boundaries
	return store.Trend(name, boundaries, now)
}

func must[T any](value T, err error) T {
	if err != nil {
		panic(err)
	}
	return value
}

// runAt runs the example at a time and in its zone, and returns what it printed and its boundaries.
func runAt(now time.Time) (string, []time.Time) {
	reader, writer, err := os.Pipe()
	check(err)
	defer reader.Close()
	stdout := os.Stdout
	clock, time.Local, os.Stdout = now, now.Location(), writer
	main()
	os.Stdout = stdout
	writer.Close()
	return string(must(io.ReadAll(reader))), askedFor
}

func chart(yesterday, today time.Weekday) string {
	return fmt.Sprintf("\n%v: 0 paid, complete: true\n%v: 1 paid, complete: false\n", yesterday, today)
}

func TestDaysWhenTheClocksChange(t *testing.T) {
	for _, day := range []struct {
		zone, date       string
		yesterday, today time.Weekday
		inUTC            []string
	}{
		{"America/Santiago", "2027-09-04", time.Friday, time.Saturday, []string{"Fri 04:00", "Sat 04:00", "Sun 04:00"}},
		{"America/Santiago", "2027-09-05", time.Saturday, time.Sunday, []string{"Sat 04:00", "Sun 04:00", "Mon 03:00"}},
		{"America/Santiago", "2027-09-06", time.Sunday, time.Monday, []string{"Sun 04:00", "Mon 03:00", "Tue 03:00"}},
		{"Asia/Beirut", "2027-03-28", time.Saturday, time.Sunday, []string{"Fri 22:00", "Sat 22:00", "Sun 21:00"}},
		{"America/Havana", "2027-11-07", time.Saturday, time.Sunday, []string{"Sat 04:00", "Sun 04:00", "Mon 05:00"}},
		{"America/New_York", "2027-03-14", time.Saturday, time.Sunday, []string{"Sat 05:00", "Sun 05:00", "Mon 04:00"}},
	} {
		zone := must(time.LoadLocation(day.zone))
		printed, boundaries := runAt(must(time.ParseInLocation(time.DateTime, day.date+" 12:00:00", zone)))
		var inUTC []string
		for _, boundary := range boundaries {
			inUTC = append(inUTC, boundary.UTC().Format("Mon 15:04"))
		}
		if !strings.HasSuffix(printed, chart(day.yesterday, day.today)) || !slices.Equal(inUTC, day.inUTC) {
			t.Errorf("%s, %s: got the boundaries %v, and\n%s", day.zone, day.date, inUTC, printed)
		}
	}
}

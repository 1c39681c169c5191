// hosts.sh puts this beside README.md's daily trend, with that example's now and its call of
// Trend replaced by clock and spyOnTrend.
package main

import (
	"archive/zip"
	"fmt"
	"io"
	"os"
	"slices"
	"testing"
	"time"

	"funnel"
)

var (
	clock    time.Time
	askedFor []time.Time
)

func spyOnTrend(store *funnel.Store, name string, boundaries []time.Time, now time.Time) (funnel.Trend, error) {
	askedFor = boundaries
	return store.Trend(name, boundaries, now)
}

func must[T any](value T, err error) T {
	if err != nil {
		panic(err)
	}
	return value
}

// runAt runs the example at a time and in its zone, and returns what it printed and its boundaries.
func runAt(now time.Time) (string, []time.Time) {
	reader, writer, err := os.Pipe()
	check(err)
	defer reader.Close()
	stdout := os.Stdout
	clock, time.Local, os.Stdout = now, now.Location(), writer
	main()
	os.Stdout = stdout
	writer.Close()
	return string(must(io.ReadAll(reader))), askedFor
}

func chart(yesterday, today time.Weekday) string {
	return fmt.Sprintf("%v: 0 paid, complete: true\n%v: 1 paid, complete: false\n", yesterday, today)
}

func TestDaysWhenTheClocksChange(t *testing.T) {
	for _, day := range []struct {
		zone, date       string
		yesterday, today time.Weekday
		inUTC            []string
	}{
		{"America/Santiago", "2027-09-04", time.Friday, time.Saturday, []string{"Fri 04:00", "Sat 04:00", "Sun 04:00"}},
		{"America/Santiago", "2027-09-05", time.Saturday, time.Sunday, []string{"Sat 04:00", "Sun 04:00", "Mon 03:00"}},
		{"America/Santiago", "2027-09-06", time.Sunday, time.Monday, []string{"Sun 04:00", "Mon 03:00", "Tue 03:00"}},
		{"Asia/Beirut", "2027-03-28", time.Saturday, time.Sunday, []string{"Fri 22:00", "Sat 22:00", "Sun 21:00"}},
		{"America/Havana", "2027-11-07", time.Saturday, time.Sunday, []string{"Sat 04:00", "Sun 04:00", "Mon 05:00"}},
		{"America/New_York", "2027-03-14", time.Saturday, time.Sunday, []string{"Sat 05:00", "Sun 05:00", "Mon 04:00"}},
	} {
		zone := must(time.LoadLocation(day.zone))
		printed, boundaries := runAt(must(time.ParseInLocation(time.DateTime, day.date+" 12:00:00", zone)))
		var inUTC []string
		for _, boundary := range boundaries {
			inUTC = append(inUTC, boundary.UTC().Format("Mon 15:04"))
		}
		if printed != chart(day.yesterday, day.today) || !slices.Equal(inUTC, day.inUTC) {
			t.Errorf("%s, %s: got the boundaries %v, and\n%s", day.zone, day.date, inUTC, printed)
		}
	}
}

// dateChanges returns each time within a few days of noon that its zone reached a new date, and the
// position of noon's own. No zone has done so off the quarter hour in the years that are tested.
func dateChanges(noon time.Time) (changes []time.Time, today int) {
	start := noon.Add(-72 * time.Hour)
	reached := start.Format(time.DateOnly)
	for when := start; when.Sub(noon) < 48*time.Hour; when = when.Add(15 * time.Minute) {
		if date := when.Format(time.DateOnly); date > reached {
			if when.Before(noon) {
				today = len(changes)
			}
			changes, reached = append(changes, when), date
		}
	}
	return changes, today
}

// These years have skipped and repeated midnights on both sides of UTC, clocks that went back to
// the day before (St Johns, 2010), a skipped date (Apia, 2011) and a leap day.
func TestEachDayIsOneLocalDateInEveryZone(t *testing.T) {
	zones := must(zip.OpenReader(os.Getenv("ZONEINFO")))
	defer zones.Close()
	for _, file := range zones.File {
		zone := must(time.LoadLocation(file.Name))
		for _, year := range []int{2010, 2011, 2027, 2028} {
			for day := 1; day <= 366; day++ {
				noon := time.Date(year, 1, day, 12, 0, 0, 0, zone)
				_, before := noon.Add(-48 * time.Hour).Zone()
				_, after := noon.Add(24 * time.Hour).Zone()
				if before == after && day < 366 {
					continue
				}

				changes, today := dateChanges(noon)
				want := changes[today-1 : today+2]
				printed, got := runAt(noon)
				if !slices.EqualFunc(got, want, time.Time.Equal) || printed != chart(want[0].Weekday(), noon.Weekday()) {
					t.Errorf("%v, %v: got %v, want %v, and it printed\n%s", zone, noon, got, want, printed)
				}
			}
		}
	}
}

// Duereport is a small caller. It gives the library today's date and two branches' calendars and
// records, and prints the plan.
//
//	duereport 2027-01-08
package main

import (
	"errors"
	"fmt"
	"io"
	"os"
	"time"

	"duelist"
)

const (
	hour       = duelist.Hour
	recentDays = 30
)

func main() {
	if len(os.Args) != 2 {
		fmt.Fprintln(os.Stderr, "usage: duereport YYYY-MM-DD")
		os.Exit(2)
	}
	if err := report(os.Stdout, os.Args[1]); err != nil {
		fmt.Fprintln(os.Stderr, "duereport:", err)
		os.Exit(1)
	}
}

func report(out io.Writer, date string) error {
	today, err := time.Parse(time.DateOnly, date)
	if err != nil {
		return err
	}
	register, err := duelist.New()
	if err != nil {
		return err
	}
	defer register.Close()

	if err := register.SetToday(duelist.DayOf(today)); err != nil {
		return err
	}
	for _, err := range load(register) {
		if errors.Is(err, duelist.ErrFutureRecord) {
			fmt.Fprintln(out, "Refused:", err) // Today's plan doesn't depend on it.
		} else if err != nil {
			return err
		}
	}
	plan, err := register.Plan(duelist.DayOf(today), recentDays)
	if err != nil {
		return err
	}
	show(out, plan)
	return nil
}

// load stands in for reading the team's own database. It returns each call's error, or nil.
func load(r *duelist.Register) []error {
	type service = duelist.Service
	on := duelist.Date
	weekends := duelist.Calendar{ShutWeekdays: []time.Weekday{time.Saturday, time.Sunday}}
	return []error{
		r.SetCalendar("Leeds", weekends),
		r.SetCalendar("York", weekends),

		r.AddMeteredEquipment("generator-1", "Leeds", on(2026, 2, 10), 0),
		r.AddService("generator-1", service{Name: "oil", Days: 180, Running: 250 * hour, EarlyDays: 14, GraceDays: 3}),
		r.AddService("generator-1", service{Name: "annual", Days: 365, EarlyDays: 30, Includes: []string{"oil"}}),
		r.CompleteWithReading("generator-1", "oil", on(2026, 8, 3), 210*hour),
		r.ReplaceMeter("generator-1", on(2026, 12, 1), 340*hour, 0),
		r.RecordReading("generator-1", on(2027, 1, 5), 84*hour),

		r.AddEquipment("door-1", "Leeds", on(2026, 10, 28)),
		r.AddService("door-1", service{Name: "safety check", Days: 90, EarlyDays: 10, GraceDays: 5}),
		r.AddService("door-1", service{Name: "alarm test", Days: 101, GraceDays: 1}),

		r.AddMeteredEquipment("aircon-2", "York", on(2026, 9, 1), 8000*hour),
		r.AddService("aircon-2", service{Name: "filter", Running: 500 * hour, EarlyDays: 7, GraceDays: 7}),
		r.AddService("aircon-2", service{Name: "coils", Days: 180, EarlyDays: 21}),
		r.RecordReading("aircon-2", on(2026, 11, 20), 8400*hour),
		r.RecordReading("aircon-2", on(2026, 12, 30), 8600*hour),

		r.AddMeteredEquipment("generator-2", "York", on(2027, 1, 4), 0),
		r.AddService("generator-2", service{Name: "belt", Running: 1000 * hour}),
	}
}

func show(out io.Writer, plan duelist.Plan) {
	for _, job := range plan.Overdue {
		fmt.Fprintf(out, "Overdue at %s: %s\n", job.Branch, describe(job))
	}
	for _, visit := range plan.Visits {
		if visit.CatchUp {
			fmt.Fprintf(out, "Catch-up visit to %s on %v\n", visit.Branch, visit.Day)
		} else {
			fmt.Fprintf(out, "Visit %s on %v (or an open day from %v to %v)\n",
				visit.Branch, visit.Day, visit.Earliest, visit.Latest)
		}
		for _, job := range visit.Overdue {
			fmt.Fprintf(out, "  do     %s (overdue)\n", describe(job))
		}
		for _, job := range visit.Jobs {
			fmt.Fprintf(out, "  do     %s\n", describe(job))
		}
		for _, job := range visit.Covered {
			fmt.Fprintf(out, "  covers %s\n", describe(job))
		}
	}
	for _, item := range plan.Blocked {
		fmt.Fprintf(out, "Blocked at %s: %s\n", item.Branch, describe(item.Job))
		if item.OpenBefore != nil {
			fmt.Fprintf(out, "  open before its window on %v\n", *item.OpenBefore)
		}
		fmt.Fprintf(out, "  open after its window on %v\n", item.OpenAfter)
	}
	for _, item := range plan.Undated {
		fmt.Fprintf(out, "No date yet at %s: %s %s, %s\n", item.Branch, item.Equipment, item.Service, lastRead(item.LastRead))
	}
}

func describe(job duelist.Job) string {
	text := fmt.Sprintf("%s %s, due %v by %v", job.Equipment, job.Service, job.Due, job.Cause)
	if job.HoursUnknown {
		text += ", hours unknown, " + lastRead(job.LastRead)
	}
	return text
}

func lastRead(day *duelist.Day) string {
	if day == nil {
		return "not read yet"
	}
	return "last read " + day.String()
}

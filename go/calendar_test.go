package duelist

import (
	"errors"
	"fmt"
	"reflect"
	"slices"
	"testing"
	"time"
)

// shutDays returns those of days 0 to 13 on which a branch is shut. Day 0 is a Thursday.
func shutDays(t *testing.T, r *Register, branch string) []Day {
	var shut []Day
	for day := range Day(14) {
		open, err := r.IsOpen(branch, day)
		must(t, err)
		if !open {
			shut = append(shut, day)
		}
	}
	return shut
}

func TestEveryPartOfACalendarArrives(t *testing.T) {
	r := emptyRegister(t)
	must(t,
		r.SetCalendar("Århus", Calendar{weekend, []Closure{{6, 7}, {-9, 0}}}),
		r.SetHolidays([]Closure{{12, 40}, {4, 4}}))
	if got := shutDays(t, r, "Århus"); !slices.Equal(got, []Day{0, 2, 3, 4, 6, 7, 9, 10, 12, 13}) {
		t.Errorf("got %d", got)
	}
	if got := shutDays(t, r, "York"); !slices.Equal(got, []Day{4, 12, 13}) {
		t.Errorf("got %d", got)
	}

	must(t, r.SetCalendar("Århus", Calendar{}), r.SetHolidays(nil))
	if got := shutDays(t, r, "Århus"); got != nil {
		t.Errorf("got %d", got)
	}
}

func TestWeekdaysAreThoseOfTheTimePackage(t *testing.T) {
	r := emptyRegister(t)
	for weekday := range time.Weekday(7) {
		must(t, r.SetCalendar("York", Calendar{ShutWeekdays: []time.Weekday{weekday}}))
		for _, first := range []Day{Date(0, 1, 1), -3, start, Date(9999, 12, 25)} {
			for day := first; day < first+7; day++ {
				if open, err := r.IsOpen("York", day); err != nil || open == (day.Time().Weekday() == weekday) {
					t.Errorf("shut on %v: got %v and %v for %v", weekday, open, err, day)
				}
			}
		}
	}
}

func TestARefusedCalendarHasItsErrorAndChangesNothing(t *testing.T) {
	r := emptyRegister(t)
	must(t, r.SetCalendar("York", Calendar{ShutWeekdays: weekend}))
	backwards := []Closure{{4, 5}, {12, 11}}
	_, blank := r.IsOpen("", 0)
	_, far := r.IsOpen("York", Date(10_000, 1, 1))
	_, invalid := r.IsOpen("\xff", 0)

	for i, c := range []struct{ got, want error }{
		{r.SetCalendar("", Calendar{}), ErrBlankName},
		{r.SetCalendar("York", Calendar{ShutWeekdays: []time.Weekday{7}}), ErrOutOfRange},
		{r.SetCalendar("York", Calendar{allWeek, backwards}), ErrBackwardsClosure},
		{r.SetCalendar("York", Calendar{ShutWeekdays: allWeek}), ErrAlwaysShut},
		{r.SetCalendar("\xff", Calendar{}), ErrNotUTF8},
		{r.SetHolidays(backwards), ErrBackwardsClosure},
		{blank, ErrBlankName},
		{far, ErrOutOfRange},
		{invalid, ErrNotUTF8},
	} {
		if !errors.Is(c.got, c.want) {
			t.Errorf("case %d: got %v, want %v", i, c.got, c.want)
		}
	}
	if got := shutDays(t, r, "York"); !slices.Equal(got, []Day{2, 3, 9, 10}) {
		t.Errorf("got %d", got)
	}
}

func TestEveryPartOfBlockedWorkArrives(t *testing.T) {
	r := emptyRegister(t)
	must(t,
		r.SetCalendar("York", Calendar{ShutWeekdays: weekend}),
		r.AddEquipment("door", "York", 0),
		r.AddService("door", Service{Name: "check", Days: 16, GraceDays: 1}))

	check := Job{
		Branch: "York", Equipment: "door", Service: "check", CountsFrom: 0,
		Due: 16, Cause: ByDays, Earliest: 16, Latest: 17,
	}
	friday := Day(15)
	for today, want := range map[Day]Blocked{
		1:  {Job: check, OpenBefore: &friday, OpenAfter: 18},
		16: {Job: check, OpenAfter: 18},
	} {
		if got, err := r.Plan(today, 30); err != nil || !reflect.DeepEqual(got, Plan{Blocked: []Blocked{want}}) {
			t.Errorf("got  %+v and %v\nwant %+v", got, err, want)
		}
	}
}

// However the calls interleave, a plan sees the whole of one calendar, and never parts of two.
func TestGoroutinesSetCalendarsWhileOthersPlan(t *testing.T) {
	r := emptyRegister(t)
	calendars := []Calendar{{weekend, []Closure{{14, 14}}}, {nil, []Closure{{14, 16}}}}
	must(t,
		r.SetCalendar("York", calendars[0]),
		r.AddEquipment("door", "York", 0),
		r.AddService("door", Service{Name: "check", Days: 16, EarlyDays: 6, GraceDays: 8}))

	inParallel(t, func(worker int) error {
		for range 100 {
			err := errors.Join(r.SetCalendar("York", calendars[worker%2]), r.SetHolidays([]Closure{{13, 13}}))
			open, openErr := r.IsOpen("York", 14)
			plan, planErr := r.Plan(1, 30)
			if err := errors.Join(err, openErr, planErr); err != nil || open {
				return fmt.Errorf("got %v and %v", open, err)
			}
			visit := plan.Visits[0]
			if got := [3]Day{visit.Earliest, visit.Day, visit.Latest}; got != [3]Day{11, 15, 22} && got != [3]Day{10, 12, 24} {
				return fmt.Errorf("got %d", got)
			}
		}
		return nil
	})
}

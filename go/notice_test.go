package duelist

import (
	"errors"
	"fmt"
	"testing"
)

// The branch is shut at weekends. Its door's check is due on day 16, in a window from 10 to 24.
func withDoor(t *testing.T) *Register {
	r := emptyRegister(t)
	must(t,
		r.SetCalendar("Århus", Calendar{ShutWeekdays: weekend}),
		r.AddEquipment("door", "Århus", 0),
		r.AddService("door", Service{Name: "check", Days: 16, EarlyDays: 6, GraceDays: 8}))
	return r
}

// visitDays returns the first, proposed and last days of the first visit in a plan for day 11, a Monday.
func visitDays(r *Register) ([3]Day, error) {
	plan, err := r.Plan(11, 30)
	if err != nil {
		return [3]Day{}, err
	}
	visit := plan.Visits[0]
	return [3]Day{visit.Earliest, visit.Day, visit.Latest}, nil
}

func TestNoticePutsAVisitBack(t *testing.T) {
	r := withDoor(t)
	for days, want := range map[int][3]Day{0: {11, 15, 22}, 3: {14, 15, 22}, 5: {18, 18, 22}, 365: {22, 22, 22}} {
		must(t, r.SetNotice("Århus", days))
		if got, err := visitDays(r); err != nil || got != want {
			t.Errorf("%d days: got %d and %v, want %d", days, got, err, want)
		}
	}
}

func TestARefusedNoticeHasItsErrorAndChangesNothing(t *testing.T) {
	r := withDoor(t)
	must(t, r.SetNotice("Århus", 3))
	for i, c := range []struct{ got, want error }{
		{r.SetNotice("Århus", -1), ErrOutOfRange},
		{r.SetNotice("Århus", 366), ErrOutOfRange},
		{r.SetNotice("", 366), ErrBlankName},
		{r.SetNotice("\xff", 1), ErrNotUTF8},
	} {
		if !errors.Is(c.got, c.want) {
			t.Errorf("case %d: got %v, want %v", i, c.got, c.want)
		}
	}
	if got, err := visitDays(r); err != nil || got != [3]Day{14, 15, 22} {
		t.Errorf("got %d and %v", got, err)
	}
}

func TestGoroutinesSetNoticeWhileOthersPlan(t *testing.T) {
	r := withDoor(t)
	inParallel(t, func(worker int) error {
		for range 100 {
			setErr := errors.Join(r.SetNotice("Århus", 3+2*(worker%2)), r.SetNotice("York", worker))
			got, err := visitDays(r)
			if err := errors.Join(setErr, err); err != nil || got != [3]Day{14, 15, 22} && got != [3]Day{18, 18, 22} {
				return fmt.Errorf("got %d and %v", got, err)
			}
		}
		return nil
	})
}

package duelist

import (
	"errors"
	"fmt"
	"reflect"
	"testing"
	"time"
)

// Each machine has three services and weekly readings, and is due on its own days.
func loadFleet(t *testing.T, branches, machines, weeks int) *Register {
	r := emptyRegister(t)
	began := time.Now()
	for n := range machines {
		id, since := fmt.Sprint("machine ", n), start+Day(n%7)
		must(t,
			r.AddMeteredEquipment(id, fmt.Sprint("branch ", n%branches), since, 0),
			r.AddService(id, Service{Name: "oil", Days: 180, Running: 250 * Hour, EarlyDays: 14}),
			r.AddService(id, Service{Name: "battery", Days: 30 + n%997, EarlyDays: 7, GraceDays: 7}),
			r.AddService(id, Service{Name: "annual", Days: 365, EarlyDays: 30, Includes: []string{"oil"}}))
		for week := 1; week <= weeks; week++ {
			day, shown := since+Day(7*week), Tenths(week*(n%101))
			if week%13 == 0 {
				must(t, r.CompleteWithReading(id, "annual", day, shown))
			} else {
				must(t, r.RecordReading(id, day, shown))
			}
		}
	}
	t.Logf("loaded in %v", time.Since(began))
	return r
}

func planFleet(t *testing.T, r *Register, machines int, today Day) Plan {
	began := time.Now()
	plan, err := r.Plan(today, 30)
	must(t, err)
	t.Logf("planned %d visits in %v, with %d overdue and %d blocked",
		len(plan.Visits), time.Since(began), len(plan.Overdue), len(plan.Blocked))

	listed := len(plan.Blocked)
	for _, visit := range plan.Visits {
		if open, err := r.IsOpen(visit.Branch, visit.Day); !open {
			t.Fatalf("got %v, for a visit to %s on %v", err, visit.Branch, visit.Day)
		}
		listed += len(visit.Overdue) + len(visit.Jobs) + len(visit.Covered)
		for _, job := range visit.Jobs {
			if job.Branch != visit.Branch || visit.Day < job.Earliest || visit.Day > job.Latest {
				t.Fatalf("%+v is in a visit to %s on %v", job, visit.Branch, visit.Day)
			}
		}
	}
	if listed != 3*machines {
		t.Errorf("%d services of %d are listed", listed, 3*machines)
	}
	return plan
}

func TestALargeBank(t *testing.T) { planFleet(t, loadFleet(t, 2000, 20_000, 104), 20_000, start+7*105) }

// The branches have every length of notice, from 0 to 365 days.
func TestALargeBankThatNeedsNotice(t *testing.T) {
	const branches, machines = 2000, 20_000
	r, today := loadFleet(t, branches, machines, 13), start+7*14
	notices := map[string]Day{}
	for n := range branches {
		branch := fmt.Sprint("branch ", n)
		notices[branch] = Day(n % 366)
		must(t, r.SetCalendar(branch, Calendar{ShutWeekdays: weekend}), r.SetNotice(branch, n%366))
	}

	for _, visit := range planFleet(t, r, machines, today).Visits {
		if visit.Earliest < today+notices[visit.Branch] && visit.Earliest != visit.Latest {
			t.Fatalf("got %+v", visit)
		}
	}
}

func TestOneHugeBranch(t *testing.T) {
	r := loadFleet(t, 1, 20_000, 13)
	planFleet(t, r, 20_000, start+7*14)
	if plan := planFleet(t, r, 20_000, start+2000); len(plan.Visits) != 1 {
		t.Errorf("got %d visits, with everything overdue", len(plan.Visits))
	}
}

// Each branch is shut at weekends, and for 300 years of working weeks, which are entered in three ways.
func TestALargeBankThatIsShutForCenturies(t *testing.T) {
	const branches, machines, weeks = 2000, 20_000, 300 * 52
	monday := start + 7*26 + 3
	reopens := monday + 7*weeks
	var allWeeks, mostWeeks, otherWeeks []Closure
	for n := range Day(weeks) {
		week := Closure{monday + 7*n, monday + 7*n + 4}
		allWeeks = append(allWeeks, week)
		if n%52 == 0 {
			otherWeeks = append(otherWeeks, week)
		} else {
			mostWeeks = append(mostWeeks, week)
		}
	}

	r := loadFleet(t, branches, machines, 13)
	for _, c := range []struct{ closures, holidays []Closure }{
		{[]Closure{{monday, reopens - 1}}, nil},
		{nil, allWeeks},
		{otherWeeks, mostWeeks},
	} {
		must(t, r.SetHolidays(c.holidays))
		for n := range branches {
			must(t, r.SetCalendar(fmt.Sprint("branch ", n), Calendar{weekend, c.closures}))
		}

		plan := planFleet(t, r, machines, monday)
		if len(plan.Visits) == 0 || len(plan.Blocked) == 0 {
			t.Fatalf("got %d visits, and %d blocked", len(plan.Visits), len(plan.Blocked))
		}
		for _, visit := range plan.Visits {
			if !visit.CatchUp || visit.Day != reopens {
				t.Fatalf("got %+v", visit)
			}
		}
		for _, entry := range plan.Blocked {
			if entry.OpenBefore != nil || entry.OpenAfter != reopens {
				t.Fatalf("got %+v", entry)
			}
		}
	}
}

func TestALongHistoryOfReplacementsEnteredTwice(t *testing.T) {
	const days = 100_000
	r := withGenerator(t)
	must(t, r.SetToday(start+days))
	for _, want := range []error{nil, ErrRepeatedReplacement} {
		for day := range Day(days) {
			if err := r.ReplaceMeter("gen", start+day, 101*Hour, 100*Hour); !errors.Is(err, want) {
				t.Fatalf("day %d: got %v, want %v", day, err, want)
			}
		}
		expectRunningTime(t, r, (100+days)*Hour)
	}
}

// sendTwice sends a history and then sends it again, which has to change nothing, and take no more
// memory and about the same time.
func sendTwice(t *testing.T, r *Register, today Day, running Tenths, send func()) {
	timed := func() (time.Duration, Plan, uint64) {
		began := time.Now()
		send()
		took := time.Since(began)
		expectRunningTime(t, r, running)
		plan, err := r.Plan(today, 30)
		must(t, err)
		return took, plan, uint64(r.state.heap.size)
	}

	first, want, memory := timed()
	again, got, memoryAgain := timed()
	t.Logf("loaded in %v with %d bytes, and again in %v with %d", first, memory, again, memoryAgain)
	if again > 3*first+time.Second { // The machine may be busy with other work.
		t.Errorf("it took %v at first, and %v again", first, again)
	}
	if memoryAgain > memory {
		t.Errorf("memory grew from %d bytes to %d", memory, memoryAgain)
	}
	if !reflect.DeepEqual(got, want) {
		t.Errorf("got  %+v\nwant %+v", got, want)
	}
}

func TestALongHistoryOfReadingsSentTwice(t *testing.T) {
	const days, perDay = 1825, 96
	r := emptyRegister(t)
	must(t,
		r.AddMeteredEquipment("gen", "Leeds", 0, 0),
		r.AddService("gen", Service{Name: "oil", Running: 20_000 * Hour}))
	sendTwice(t, r, days-1, 175_199, func() {
		for n := range days * perDay {
			must(t, r.RecordReading("gen", Day(n/perDay), Tenths(n)))
		}
	})
}

func TestALongHistoryOfJobsSentTwice(t *testing.T) {
	const days = 50_000
	r := withGenerator(t)
	must(t, r.AddService("gen", Service{Name: "battery", Days: 90}))
	sendTwice(t, r, start+days, (100+days-1)*Hour, func() {
		for day := range Day(days) {
			must(t,
				r.CompleteWithReading("gen", "annual", start+day, Tenths(100+day)*Hour),
				r.Complete("gen", "battery", start+day))
		}
	})
}

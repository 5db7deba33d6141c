package duelist

import (
	"errors"
	"fmt"
	"testing"
	"time"
)

// Each machine has three services and weekly readings, and is due on its own days.
func planFleet(t *testing.T, branches, machines, weeks int) {
	r := emptyRegister(t)
	began := time.Now()
	for n := range machines {
		id, since := fmt.Sprint("machine ", n), start+Day(n%7)
		must(t,
			r.AddMeteredEquipment(id, fmt.Sprint("branch ", n%branches), since, 0),
			r.AddService(id, Service{Name: "oil", Days: 180, Running: 250 * Hour, EarlyDays: 14}),
			r.AddService(id, Service{Name: "battery", Days: 30 + n%997, EarlyDays: 7, GraceDays: 7}),
			r.AddService(id, Service{Name: "annual", Days: 365, EarlyDays: 30, Includes: []string{"oil"}}))
		for week := 1; week <= weeks; week++ {
			day, shown := since+Day(7*week), Tenths(week*(n%101))
			if week%13 == 0 {
				must(t, r.CompleteWithReading(id, "annual", day, shown))
			} else {
				must(t, r.RecordReading(id, day, shown))
			}
		}
	}

	loaded := time.Now()
	plan, err := r.Plan(start+Day(7*weeks+7), 30)
	must(t, err)
	t.Logf("loaded in %v, and planned %d visits in %v", loaded.Sub(began), len(plan.Visits), time.Since(loaded))

	listed := 0
	for _, visit := range plan.Visits {
		listed += len(visit.Overdue) + len(visit.Jobs) + len(visit.Covered)
		for _, job := range visit.Jobs {
			if job.Branch != visit.Branch || visit.Day < job.Earliest || visit.Day > job.Latest {
				t.Fatalf("%+v is in a visit to %s on %v", job, visit.Branch, visit.Day)
			}
		}
	}
	if listed != 3*machines {
		t.Errorf("%d services of %d are listed", listed, 3*machines)
	}
}

func TestALargeBank(t *testing.T)    { planFleet(t, 2000, 20_000, 104) }
func TestOneHugeBranch(t *testing.T) { planFleet(t, 1, 20_000, 13) }

func TestALongHistoryOfReplacementsEnteredTwice(t *testing.T) {
	const days = 100_000
	r := withGenerator(t)
	must(t, r.SetToday(start+days))
	for _, want := range []error{nil, ErrRepeatedReplacement} {
		for day := range Day(days) {
			if err := r.ReplaceMeter("gen", start+day, 101*Hour, 100*Hour); !errors.Is(err, want) {
				t.Fatalf("day %d: got %v, want %v", day, err, want)
			}
		}
		expectRunningTime(t, r, (100+days)*Hour)
	}
}

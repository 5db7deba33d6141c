package duelist

import (
	"errors"
	"sync"
	"testing"
	"time"
)

var (
	start   = Date(2027, time.January, 1)
	weekend = []time.Weekday{time.Saturday, time.Sunday}
	allWeek = []time.Weekday{0, 1, 2, 3, 4, 5, 6}
)

func must(t *testing.T, errs ...error) {
	t.Helper()
	if err := errors.Join(errs...); err != nil {
		t.Fatal(err)
	}
}

func emptyRegister(t *testing.T) *Register {
	r, err := New()
	must(t, err)
	t.Cleanup(r.Close)
	return r
}

func withGenerator(t *testing.T) *Register {
	r := emptyRegister(t)
	must(t,
		r.AddMeteredEquipment("gen", "Leeds", start, 100*Hour),
		r.AddService("gen", Service{Name: "oil", Days: 180, Running: 250 * Hour, EarlyDays: 14, GraceDays: 3}),
		r.AddService("gen", Service{Name: "annual", Days: 365, EarlyDays: 30, Includes: []string{"oil"}}))
	return r
}

func expectRunningTime(t *testing.T, r *Register, want Tenths) {
	t.Helper()
	if got, err := r.RunningTime("gen"); got != want || err != nil {
		t.Errorf("got %v and %v, want %v", got, err, want)
	}
}

const workers = 8

// inParallel runs each worker in a goroutine of its own, waits for them all and reports their errors.
func inParallel(t *testing.T, work func(worker int) error) {
	t.Helper()
	errs := make([]error, workers)
	var group sync.WaitGroup
	for worker := range workers {
		group.Add(1)
		go func() {
			defer group.Done()
			errs[worker] = work(worker)
		}()
	}
	group.Wait()
	must(t, errs...)
}

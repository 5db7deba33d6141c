package duelist

import (
	"errors"
	"fmt"
	"reflect"
	"testing"
)

func TestEveryPartOfAPlanArrives(t *testing.T) {
	r := withGenerator(t)
	must(t,
		r.CompleteWithReading("gen", "oil", start+300, 200*Hour),
		r.RecordReading("gen", start+330, 400*Hour),
		r.AddMeteredEquipment("cooler", "Århus", start, 0),
		r.AddService("cooler", Service{Name: "filter", Running: 100 * Hour, EarlyDays: 1, GraceDays: 2}),
		r.AddService("cooler", Service{Name: "fan", Running: 900 * Hour}),
		r.RecordReading("cooler", start+20, 200*Hour),
		r.RecordReading("cooler", start+300, 200*Hour))
	got, err := r.Plan(start+330, 30)
	must(t, err)
	r.Close()

	coolerRead, genRead := start+300, start+330
	filter := Job{
		Branch: "Århus", Equipment: "cooler", Service: "filter", CountsFrom: start, LastRead: &coolerRead,
		Due: start + 10, Cause: ByHours, Earliest: start + 9, Latest: start + 12,
	}
	oil := Job{
		Branch: "Leeds", Equipment: "gen", Service: "oil", CountsFrom: start + 300, LastRead: &genRead,
		Due: start + 338, Cause: ByProjectedHours, Earliest: start + 324, Latest: start + 341,
	}
	annual := Job{
		Branch: "Leeds", Equipment: "gen", Service: "annual", Includes: []string{"oil"}, CountsFrom: start,
		Due: start + 365, Cause: ByDays, Earliest: start + 335, Latest: start + 365,
	}
	want := Plan{
		Overdue: []Job{filter},
		Visits: []Visit{
			{Branch: "Århus", Day: start + 330, Earliest: start + 330, Latest: start + 330, CatchUp: true, Overdue: []Job{filter}},
			{Branch: "Leeds", Day: start + 338, Earliest: start + 335, Latest: start + 341, Jobs: []Job{annual}, Covered: []Job{oil}},
		},
		Undated: []Undated{{Branch: "Århus", Equipment: "cooler", Service: "fan", LastRead: &coolerRead}},
	}
	if !reflect.DeepEqual(got, want) {
		t.Errorf("got  %+v\nwant %+v", got, want)
	}
}

func TestUnknownHoursArrive(t *testing.T) {
	r := withGenerator(t)
	lastRead := start + 50
	must(t, r.RecordReading("gen", start+20, 340*Hour), r.RecordReading("gen", lastRead, 340*Hour))
	for today, want := range map[Day]*Day{start - 1: nil, start + 100: &lastRead} {
		plan, err := r.Plan(today, 30)
		must(t, err)
		if oil := plan.Visits[0].Jobs[0]; !oil.HoursUnknown || !reflect.DeepEqual(oil.LastRead, want) {
			t.Errorf("on %v: got %+v", today, oil)
		}
	}
}

func TestEveryPartOfAServiceArrives(t *testing.T) {
	r := emptyRegister(t)
	must(t,
		r.AddMeteredEquipment("gen", "Leeds", start, 0),
		r.AddService("gen", Service{Name: "belt", Days: 10}),
		r.AddService("gen", Service{Name: "oil", Days: 20}),
		r.AddService("gen", Service{Name: " Ölfilter\x00", Days: 30}),
		r.AddService("gen", Service{
			Name: "annual", Days: 70_000, EarlyDays: 60, GraceDays: 400, Includes: []string{"oil", " Ölfilter\x00"},
		}),
		r.CompleteWithReading("gen", "annual", start+5, 0))
	got, err := r.Plan(start+80_000, 30)
	must(t, err)

	done := start + 5
	withNoLeeway := func(service string, countsFrom, due Day) Job {
		return Job{
			Branch: "Leeds", Equipment: "gen", Service: service, CountsFrom: countsFrom,
			Due: due, Cause: ByDays, Earliest: due, Latest: due,
		}
	}
	belt := withNoLeeway("belt", start, start+10)
	oil := withNoLeeway("oil", done, done+20)
	filter := withNoLeeway(" Ölfilter\x00", done, done+30)
	annual := Job{
		Branch: "Leeds", Equipment: "gen", Service: "annual", Includes: []string{"oil", " Ölfilter\x00"}, CountsFrom: done,
		Due: done + 70_000, Cause: ByDays, Earliest: done + 69_940, Latest: done + 70_400,
	}
	today := start + 80_000
	want := Plan{
		Overdue: []Job{belt, oil, filter, annual},
		Visits: []Visit{{
			Branch: "Leeds", Day: today, Earliest: today, Latest: today, CatchUp: true,
			Overdue: []Job{belt, annual}, Covered: []Job{oil, filter},
		}},
	}
	if !reflect.DeepEqual(got, want) {
		t.Errorf("got  %+v\nwant %+v", got, want)
	}
}

func TestTodayAndTheRecentDaysArrive(t *testing.T) {
	r := withGenerator(t)
	must(t, r.RecordReading("gen", start+10, 100*Hour), r.RecordReading("gen", start+20, 150*Hour))
	for _, c := range []struct {
		today      Day
		recentDays int
		want       Day
	}{
		{start + 20, 10, start + 60},
		{start + 20, 11, start + 64},
		{start + 19, 10, start + 180},
	} {
		plan, err := r.Plan(c.today, c.recentDays)
		must(t, err)
		if got := plan.Visits[0].Day; got != c.want {
			t.Errorf("%+v: got %v", c, got)
		}
	}
}

func TestRemovingAMachineLeavesTheOthers(t *testing.T) {
	r := withGenerator(t)
	want, err := r.Plan(start, 30)
	must(t, err,
		r.AddEquipment("door", "Leeds", start),
		r.AddService("door", Service{Name: "check", Days: 7}),
		r.RemoveEquipment("door"))
	if got, err := r.Plan(start, 30); err != nil || len(got.Visits) != 2 || !reflect.DeepEqual(got, want) {
		t.Errorf("got  %+v and %v\nwant %+v", got, err, want)
	}
}

func TestPlansDoNotPileUpInTheLibrary(t *testing.T) {
	r := withGenerator(t)
	r.state.heap.limit = r.state.heap.size + 1<<20
	for range 10_000 {
		_, err := r.Plan(start, 30)
		must(t, err)
	}
}

func TestAnEmptyPlanAndARefusedOne(t *testing.T) {
	r := emptyRegister(t)
	if _, err := r.Plan(start, 0); !errors.Is(err, ErrOutOfRange) {
		t.Errorf("got %v", err)
	}
	if plan, err := r.Plan(start, 30); err != nil || !reflect.DeepEqual(plan, Plan{}) {
		t.Errorf("got %+v and %v", plan, err)
	}
}

func TestGoroutinesShareARegister(t *testing.T) {
	const days = 50
	r := withGenerator(t)
	inParallel(t, func(worker int) error {
		id := fmt.Sprint("door ", worker)
		err := errors.Join(r.AddEquipment(id, "York", start), r.AddService(id, Service{Name: "check", Days: 7}))
		for day := range Day(days) {
			_, planErr := r.Plan(start+day, 30)
			err = errors.Join(err, planErr,
				r.Complete(id, "check", start+day+1),
				r.RecordReading("gen", start+day+1, Tenths(100+day)*Hour+Tenths(worker)))
		}
		return err
	})

	expectRunningTime(t, r, (100+days-1)*Hour+workers-1)
	plan, err := r.Plan(start+days, 30)
	must(t, err)
	if first := plan.Visits[0]; first.Day != start+days+7 || len(first.Jobs) != workers {
		t.Errorf("got %+v", first)
	}
}

package duelist

import (
	"errors"
	"math"
	"strings"
	"sync/atomic"
	"testing"
	"time"
)

func TestHoursSurviveANewMeter(t *testing.T) {
	r := withGenerator(t)
	must(t,
		r.ReplaceMeter("gen", start+10, 150*Hour, 2*Hour),
		r.RecordReading("gen", start+20, 125))
	expectRunningTime(t, r, 1605)
}

func TestARepeatedReplacementAddsNoHours(t *testing.T) {
	r := withGenerator(t)
	must(t, r.ReplaceMeter("gen", start+30, 120*Hour, 100*Hour))
	if err := r.ReplaceMeter("gen", start+30, 120*Hour, 100*Hour); !errors.Is(err, ErrRepeatedReplacement) {
		t.Errorf("got %v", err)
	}
	expectRunningTime(t, r, 120*Hour)
}

func TestJustOneOfSeveralGoroutinesRecordsAReplacement(t *testing.T) {
	r := withGenerator(t)
	var accepted atomic.Int32
	inParallel(t, func(worker int) error {
		dated := r.SetToday(start + 30 + Day(worker))
		replaced := r.ReplaceMeter("gen", start+30, 101*Hour, 100*Hour)
		if replaced == nil {
			accepted.Add(1)
		}
		return errors.Join(dated, unlessRepeated(replaced))
	})
	if accepted.Load() != 1 {
		t.Errorf("%d were accepted", accepted.Load())
	}
	expectRunningTime(t, r, 101*Hour)
}

func TestSeveralGoroutinesRetryAnImport(t *testing.T) {
	r := withGenerator(t)
	inParallel(t, func(int) error {
		return errors.Join(
			r.CompleteWithReading("gen", "oil", start+30, 120*Hour),
			unlessRepeated(r.ReplaceMeter("gen", start+30, 120*Hour, 100*Hour)),
			r.RecordReading("gen", start+30, 103*Hour))
	})
	expectRunningTime(t, r, 123*Hour)
}

func unlessRepeated(err error) error {
	if errors.Is(err, ErrRepeatedReplacement) {
		return nil
	}
	return err
}

func TestANewMeterStartsOnItsDay(t *testing.T) {
	r := withGenerator(t)
	must(t,
		r.ReplaceMeter("gen", start+10, 150*Hour, 0),
		r.RecordReading("gen", start+10, 149*Hour),
		r.RecordReading("gen", start+10, 1*Hour))
	expectRunningTime(t, r, 151*Hour)
}

func TestAFutureRecordIsRefusedUntilItsDay(t *testing.T) {
	r := withGenerator(t)
	must(t, r.SetToday(start+17), r.AddService("gen", Service{Name: "battery", Days: 90}))
	for i, err := range []error{
		r.RecordReading("gen", start+375, 110*Hour),
		r.Complete("gen", "battery", start+375),
		r.CompleteWithReading("gen", "oil", start+375, 110*Hour),
		r.ReplaceMeter("gen", start+18, 118*Hour, 0),
	} {
		if !errors.Is(err, ErrFutureRecord) {
			t.Errorf("case %d: got %v", i, err)
		}
	}
	must(t,
		r.RecordReading("gen", start+17, 117*Hour),
		r.SetToday(start+18),
		r.ReplaceMeter("gen", start+18, 118*Hour, 0))
	expectRunningTime(t, r, 118*Hour)
}

func TestEachRefusalHasItsErrorAndKeepsTheRegister(t *testing.T) {
	r := withGenerator(t)
	must(t, r.RecordReading("gen", start+10, 150*Hour), r.AddEquipment("door", "Leeds", start))
	_, noMeter := r.RunningTime("door")

	for i, c := range []struct{ got, want error }{
		{r.SetToday(math.MaxInt64), ErrOutOfRange},
		{r.RecordReading("gen", math.MaxInt64, 0), ErrOutOfRange},
		{r.AddService("gen", Service{Name: "belt", Days: -1}), ErrOutOfRange},
		{r.AddEquipment("", "", start), ErrBlankName},
		{r.AddService("gen", Service{}), ErrBlankName},
		{r.RemoveEquipment("lift"), ErrUnknownEquipment},
		{r.AddEquipment("gen", "York", start), ErrDuplicateEquipment},
		{r.AddService("gen", Service{Name: "belt", Days: 1, Includes: []string{""}}), ErrUnknownService},
		{r.AddService("gen", Service{Name: "oil", Days: 1}), ErrDuplicateService},
		{r.AddService("gen", Service{Name: "belt"}), ErrNoLimit},
		{noMeter, ErrNoMeter},
		{r.Complete("gen", "annual", start+20), ErrReadingNeeded},
		{r.CompleteWithReading("gen", "oil", start-1, 100*Hour), ErrBeforeStart},
		{r.RecordReading("gen", start+11, 149*Hour), ErrMeterWentBack},
		{r.RecordReading("gen", start+11, 1500*Hour), ErrMeterTooFast},
		{r.ReplaceMeter("gen", start+9, 150*Hour, 0), ErrLateReplacement},
		{r.AddEquipment("lift", "\xff", start), ErrNotUTF8},
		{r.Complete("gen", "\xed\xa0\x80", start), ErrNotUTF8},
		{r.AddService("gen", Service{Name: "belt", Days: 1, Includes: []string{"\xff"}}), ErrNotUTF8},
	} {
		if !errors.Is(c.got, c.want) {
			t.Errorf("case %d: got %v, want %v", i, c.got, c.want)
		}
	}
	expectRunningTime(t, r, 150*Hour)
}

// Invalid text that reached the library would cost the caller its whole register.
func TestEveryNameIsCheckedForUTF8(t *testing.T) {
	const bad = "\xff"
	r := withGenerator(t)
	_, runningTime := r.RunningTime(bad)
	for i, err := range []error{
		r.AddEquipment(bad, "York", start),
		r.AddMeteredEquipment("lift", bad, start, 0),
		r.RemoveEquipment(bad),
		r.AddService(bad, Service{Name: "belt", Days: 1}),
		r.AddService("gen", Service{Name: bad, Days: 1}),
		r.AddService("gen", Service{Name: "belt", Days: 1, Includes: []string{"oil", bad}}),
		r.RecordReading(bad, start, 0),
		r.ReplaceMeter(bad, start, 0, 0),
		r.Complete(bad, "oil", start),
		r.CompleteWithReading("gen", bad, start, 0),
		runningTime,
	} {
		if !errors.Is(err, ErrNotUTF8) {
			t.Errorf("case %d: got %v", i, err)
		}
	}
	expectRunningTime(t, r, 100*Hour)
}

func TestRunningOutOfMemoryClosesJustThatRegister(t *testing.T) {
	r, other := withGenerator(t), withGenerator(t)
	r.state.heap.limit = r.state.heap.size
	if err := r.AddEquipment(strings.Repeat("x", 1<<20), "York", start); !errors.Is(err, ErrStopped) {
		t.Errorf("got %v", err)
	}
	if _, err := r.Plan(start, 30); !errors.Is(err, ErrClosed) {
		t.Errorf("got %v", err)
	}
	expectRunningTime(t, other, 100*Hour)
}

func TestAClosedRegisterRefusesCalls(t *testing.T) {
	r := withGenerator(t)
	r.Close()
	if err := r.RemoveEquipment("gen"); !errors.Is(err, ErrClosed) {
		t.Errorf("got %v", err)
	}
}

func TestDays(t *testing.T) {
	lateEvening := time.Date(1969, time.December, 31, 23, 0, 0, 0, time.FixedZone("west", -8*3600))
	if day := DayOf(lateEvening); day != -1 || day.String() != "1969-12-31" {
		t.Errorf("got day %d, %v", day, day)
	}
}

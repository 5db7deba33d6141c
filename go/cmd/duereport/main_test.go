package main

import (
	"io"
	"strings"
	"testing"
)

func TestReport(t *testing.T) {
	const want = `Overdue at York: aircon-2 filter, due 2026-12-10 by hours
Catch-up visit to York on 2027-01-08
  do     aircon-2 filter, due 2026-12-10 by hours (overdue)
Visit Leeds on 2027-01-20 (or an open day from 2027-01-18 to 2027-01-22)
  do     generator-1 annual, due 2027-02-10 by days
  do     door-1 safety check, due 2027-01-26 by days
  covers generator-1 oil, due 2027-01-20 by projected hours
Visit York on 2027-02-26 (or an open day from 2027-02-08 to 2027-02-26)
  do     aircon-2 coils, due 2027-02-28 by days
Blocked at Leeds: door-1 alarm test, due 2027-02-06 by days
  open before its window on 2027-02-05
  open after its window on 2027-02-08
No date yet at York: generator-2 belt, last read 2027-01-04
`
	var got strings.Builder
	if err := report(&got, "2027-01-08"); err != nil || got.String() != want {
		t.Errorf("got %v and\n%s", err, got.String())
	}
}

func TestAFutureRecordIsReportedWithThePlan(t *testing.T) {
	const want = `Refused: equipment "generator-1": the record is dated after today
Overdue at York: aircon-2 filter, due 2026-12-10 by hours
Catch-up visit to York on 2027-01-04
  do     aircon-2 filter, due 2026-12-10 by hours (overdue)
Visit Leeds on 2027-01-26 (or an open day from 2027-01-18 to 2027-01-29)
  do     generator-1 annual, due 2027-02-10 by days
  do     door-1 safety check, due 2027-01-26 by days
  covers generator-1 oil, due 2027-01-30 by days
Visit York on 2027-02-26 (or an open day from 2027-02-08 to 2027-02-26)
  do     aircon-2 coils, due 2027-02-28 by days
Blocked at Leeds: door-1 alarm test, due 2027-02-06 by days
  open before its window on 2027-02-05
  open after its window on 2027-02-08
No date yet at York: generator-2 belt, last read 2027-01-04
`
	var got strings.Builder
	if err := report(&got, "2027-01-04"); err != nil || got.String() != want {
		t.Errorf("got %v and\n%s", err, got.String())
	}
}

func TestOverdueWorkWaitsForMonday(t *testing.T) {
	const want = `Overdue at York: aircon-2 filter, due 2026-12-10 by hours
Overdue at Leeds: generator-1 oil, due 2027-01-20 by projected hours
Overdue at Leeds: door-1 safety check, due 2027-01-26 by days
Catch-up visit to Leeds on 2027-02-08
  do     door-1 safety check, due 2027-01-26 by days (overdue)
  do     generator-1 annual, due 2027-02-10 by days
  covers generator-1 oil, due 2027-01-20 by projected hours
Catch-up visit to York on 2027-02-08
  do     aircon-2 filter, due 2026-12-10 by hours (overdue)
  do     aircon-2 coils, due 2027-02-28 by days
Blocked at Leeds: door-1 alarm test, due 2027-02-06 by days
  open after its window on 2027-02-08
No date yet at York: generator-2 belt, last read 2027-01-04
`
	var got strings.Builder
	if err := report(&got, "2027-02-06"); err != nil || got.String() != want {
		t.Errorf("got %v and\n%s", err, got.String())
	}
}

func TestUnknownHoursAreShown(t *testing.T) {
	for _, c := range []struct{ date, want string }{
		{"2026-03-01", "  do     generator-1 oil, due 2026-08-09 by days, hours unknown, last read 2026-02-10\n"},
		{"2026-02-09", "  do     generator-1 oil, due 2026-08-09 by days, hours unknown, not read yet\n"},
		{"2026-03-01", "No date yet at York: aircon-2 filter, not read yet\n"},
	} {
		var got strings.Builder
		if err := report(&got, c.date); err != nil || !strings.Contains(got.String(), c.want) {
			t.Errorf("%+v: got %v and\n%s", c, err, got.String())
		}
	}
}

func TestABadDateIsRefused(t *testing.T) {
	if report(io.Discard, "2027-02-30") == nil {
		t.Error("February 30 was accepted")
	}
}

package main

import (
	"io"
	"strings"
	"testing"
)

func TestReport(t *testing.T) {
	const want = `Overdue at York: aircon-2 filter, due 2026-12-10 by hours
Catch-up visit to York on 2027-01-08
  do     aircon-2 filter, due 2026-12-10 by hours (overdue)
Visit Leeds on 2027-01-20 (or 2027-01-16 to 2027-01-23)
  do     generator-1 annual, due 2027-02-10 by days
  do     door-1 safety check, due 2027-01-26 by days
  covers generator-1 oil, due 2027-01-20 by projected hours
Visit York on 2027-02-28 (or 2027-02-07 to 2027-02-28)
  do     aircon-2 coils, due 2027-02-28 by days
No date yet at York: generator-2 belt
`
	var got strings.Builder
	if err := report(&got, "2027-01-08"); err != nil || got.String() != want {
		t.Errorf("got %v and\n%s", err, got.String())
	}
}

func TestAFutureRecordIsReportedWithThePlan(t *testing.T) {
	const want = `Refused: equipment "generator-1": the record is dated after today
Overdue at York: aircon-2 filter, due 2026-12-10 by hours
Catch-up visit to York on 2027-01-04
  do     aircon-2 filter, due 2026-12-10 by hours (overdue)
Visit Leeds on 2027-01-26 (or 2027-01-16 to 2027-01-31)
  do     generator-1 annual, due 2027-02-10 by days
  do     door-1 safety check, due 2027-01-26 by days
  covers generator-1 oil, due 2027-01-30 by days
Visit York on 2027-02-28 (or 2027-02-07 to 2027-02-28)
  do     aircon-2 coils, due 2027-02-28 by days
No date yet at York: generator-2 belt
`
	var got strings.Builder
	if err := report(&got, "2027-01-04"); err != nil || got.String() != want {
		t.Errorf("got %v and\n%s", err, got.String())
	}
}

func TestABadDateIsRefused(t *testing.T) {
	if report(io.Discard, "2027-02-30") == nil {
		t.Error("February 30 was accepted")
	}
}

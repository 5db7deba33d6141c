package duelist

import (
	"fmt"
	"time"
)

// Day is a calendar day, counted from 1970-01-01. Adding n to it gives the day n days later.
type Day int64

const secondsPerDay = 24 * 60 * 60

// Date returns the day with this year, month and day of the month, read as time.Date reads them.
func Date(year int, month time.Month, day int) Day {
	return Day(time.Date(year, month, day, 0, 0, 0, 0, time.UTC).Unix() / secondsPerDay)
}

// DayOf returns the day that the calendar shows at t, in t's own time zone.
func DayOf(t time.Time) Day { return Date(t.Date()) }

// Time returns midnight UTC at the start of the day.
func (d Day) Time() time.Time { return time.Unix(int64(d)*secondsPerDay, 0).UTC() }

func (d Day) String() string { return d.Time().Format(time.DateOnly) }

// Tenths is running time in tenths of an hour, as an hour meter shows it. Write 250 * Hour.
type Tenths int64

// Hour is one running hour.
const Hour Tenths = 10

func (t Tenths) String() string { return fmt.Sprintf("%.1f h", float64(t)/float64(Hour)) }

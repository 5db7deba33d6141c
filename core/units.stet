// The numbers that the register keeps, and their ranges.

import time

// A calendar day, counted from 1970-01-01. The years run from 0 to 9999.
pub type Day = time.DayNumber

pub const first_day = -719_528
pub const last_day = 2_932_896

// From 0 for Sunday to 6 for Saturday, as in Go.
pub type Weekday = Int where 0 <= it <= 6

// Running time in tenths of an hour, which is what an hour meter shows. The top of the range is
// more than a machine could run in all the years of the calendar.
pub type Tenths = Int where 0 <= it <= 1_000_000_000

pub const tenths_per_day = 240

// The running time of a machine that never stops. Claims use this and not `tenths_per_day`, so that
// a slip in that constant can't change the code and its claims together.
pub spec fn nonstop_tenths(days: Int) -> Int { days * 24 * 10 }

// A length of time in days, up to the length of the calendar.
pub type Days = Int where 0 <= it <= 3_652_424

// A day plus an interval, which may lie beyond the calendar's last year.
pub type DueDay = Int where -719_528 <= it <= 2_932_896 + 3_652_424

// A day of a service's window, which may run on for its days of grace after that.
pub type WindowDay = Int where -719_528 <= it <= 2_932_896 + 2 * 3_652_424

// Lengths of time that can't be zero, such as a service's interval.
pub type Period = Days where it > 0
pub type RunningPeriod = Tenths where it > 0

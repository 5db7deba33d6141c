// The days on which each branch is shut, as the caller has set them.

import ./closures { Closures }
import ./problem { Problem }
import ./units { Weekday, WindowDay, first_day }

// Day 0 was a Thursday.
pub fn weekday_of(day: Int) -> Weekday {
  claim result == (day + 4).floor_mod(7)

  (day.floor_mod(7) + 4) % 7
}

// The weekdays on which a branch is always shut, which are never all seven.
pub data Week { is_shut: [Bool; 7] } where is_shut.has(false)

pub const open_all_week = Week { is_shut: [false; 7] }

pub fn Week.new(shut: [Weekday]) -> Week fails Problem {
  claim succeeds == any weekday in 0..7 { not shut.has(weekday) }
  claim if succeeds {
    every weekday in 0..7 { result.is_shut[weekday] == shut.has(weekday) }
  }

  var is_shut = [false; 7]
  for weekday in shut { is_shut[weekday] = true }
  if not is_shut.has(false) { fail :always_shut }
  Week { is_shut }
}

pub fn Week.shuts(self, day: Int) -> Bool { @is_shut[weekday_of(day)] }

// Returns the first day from `from` on whose weekday is open.
pub fn Week.first_from(self, from: WindowDay) -> Int {
  claim from <= result <= from + 6 and not @shuts(result)
  claim every day in from..result { @shuts(day) }

  for day in from..from + 6 {
    if not @shuts(day) { return day }
  }

  from + 6
}

// Returns the last day before `end` whose weekday is open.
pub fn Week.last_before(self, end: Int) -> Int {
  proved require end >= first_day

  claim end - 7 <= result < end and not @shuts(result)
  claim every day in result + 1..end { @shuts(day) }

  for day in reverse end - 6..end {
    if not @shuts(day) { return day }
  }

  end - 7
}

pub data Calendar { week: Week, closures: Closures }

// `holidays` shut every branch, even one that isn't in `branches`.
pub data Calendars { holidays: Closures, branches: Map<Text, Calendar> }

pub fn Calendars.new() -> Calendars { Calendars { holidays: Closures.new([]), branches: Map() } }

// An empty calendar clears the one before, and isn't kept.
pub fn Calendars.set(edit self, branch: Str, take calendar: Calendar) {
  if calendar.week == open_all_week and calendar.closures.list.is_empty() {
    _ = @branches.swap_remove(branch)
  } else {
    @branches[branch] = calendar
  }
}

// Whether the branch's own calendar shuts it, leaving the holidays aside.
pub fn Calendars.shuts(self, branch: Str, day: Int) -> Bool {
  @branches.get(branch) is some(own) and (own.week.shuts(day) or own.closures.has(day))
}

pub fn Calendars.is_open(self, branch: Str, day: Int) -> Bool {
  not @holidays.has(day) and not @shuts(branch, day)
}

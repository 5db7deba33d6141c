// Turns the readings of an hour meter, and of those that replace it, into accumulated hours.

import ./problem { Problem }
import ./units { Day, Tenths, nonstop_tenths, tenths_per_day }

// On `day` the meter showed `shown`, and the equipment had run for `total` on all of its meters.
// A replacement is a reading whose `shown` is where the new meter starts.
pub data Reading { day: Day, shown: Tenths, total: Tenths }

// On `day` a meter was taken out showing `last_shown`, for one that showed `first_shown`.
pub data Replacement { day: Day, last_shown: Tenths, first_shown: Tenths }

// `replacements` has them as they were entered, since in `readings` one can look like any other.
pub type Meter { pub readonly readings: List<Reading>, pub readonly replacements: Set<Replacement> }
  claim @readings.size > 0
  // Accumulated hours never go down as time passes.
  claim every i in 0..@readings.size {
    every j in i..@readings.size {
      @readings[i].day <= @readings[j].day and @readings[i].total <= @readings[j].total
    }
  }
  // No two readings are further apart in hours than their days allow.
  claim every i in 0..@readings.size {
    every j in i..@readings.size {
      @readings[j].total - @readings[i].total
        <= nonstop_tenths(@readings[j].day - @readings[i].day + 1)
    }
  }

pub fn Meter.new(day: Day, shown: Tenths) -> Meter {
  claim result.readings == [Reading { day, shown, total: shown }]

  Meter { readings: [Reading { day, shown, total: shown }], replacements: Set() }
}

pub fn Meter.latest(self) -> Reading { @readings[@readings.size - 1] }

// Adds a reading, which may be older than others, unless the meter has it already. Returns the
// accumulated hours that it stands for.
pub fn Meter.record(edit self, day: Day, shown: Tenths) -> Tenths fails Problem {
  spec latest = (old self).latest()

  claim if fails { identical(self, old self) }
  claim if succeeds { @readings.has(Reading { day, shown, total: result }) }
  claim every reading in old @readings { @readings.has(reading) }

  claim succeeds == (old self).accepts(day, shown)
  claim if succeeds {
    @is_after_recording(Reading { day, shown, total: result }, old self)
  }

  // The newest reading adds just what its own meter has counted.
  claim if day > latest.day {
    succeeds == (old self).fits((old @readings).size, day, shown)
  }

  claim if day > latest.day and succeeds {
    @latest() == Reading { day, shown, total: result }
      and result == latest.total + shown - latest.shown
  }

  var at = @readings.partition_point(reading => reading.day <= day)
  if at == 0 { fail :before_start }

  // Placing a repeat afresh could count it on a meter that has been fitted since.
  if @earliest_with(day, shown) is some(same) { return same.total }

  // A day has no clock time, so a reading may belong before others of its own day, and even before
  // a replacement. It goes in the last place where it fits.
  var is_too_fast = false
  while @problem_at(at, day, shown) is some(problem) {
    // It fits in none of the later places.
    invariant every later in at + 1..=@readings.size { not @fits(later, day, shown) }

    // Nearly any reading runs backwards in one of those places, so that's the less useful reason.
    if problem is :meter_too_fast { is_too_fast = true }
    if at == 1 or @readings[at - 1].day < day {
      fail if is_too_fast { Problem.meter_too_fast } else { problem }
    }

    at -= 1
  }

  total = total_after(@readings[at - 1], shown)
  @readings.insert(at, Reading { day, shown, total })
  total
}

// Records that the meter was taken out showing `last_shown`, for one that shows `first_shown`.
pub fn Meter.replace(edit self, day: Day, last_shown: Tenths, first_shown: Tenths) fails Problem {
  spec latest = (old self).latest()

  claim succeeds == (old self).accepts_replacement(Replacement { day, last_shown, first_shown })
  claim if fails { identical(self, old self) }
  claim if succeeds { @readings == old @readings + [@latest()] }
  claim if succeeds { @latest().day == day and @latest().shown == first_shown }
  claim if succeeds { @latest().total == latest.total + last_shown - latest.shown }

  // No hours are erased, whatever either meter shows.
  claim @latest().total >= latest.total

  if day < @readings[0].day { fail :before_start }
  replacement = Replacement { day, last_shown, first_shown }
  if @replacements.has(replacement) { fail :repeated_replacement }

  // The later readings were counted as the old meter's, and jobs may rest on their totals.
  if day < @latest().day { fail :late_replacement }
  if @problem_at(@readings.size, day, last_shown) is some(problem) { fail problem }
  total = total_after(@latest(), last_shown)
  @readings.push(Reading { day, shown: first_shown, total })
  @replacements.add(replacement)
}

pub spec fn Meter.accepts(self, day: Int, shown: Int) -> Bool {
  any at in 1..=@readings.size { @fits(at, day, shown) }
}

pub spec fn Meter.accepts_replacement(self, entered: Replacement) -> Bool {
  not @replacements.has(entered) and @fits(@readings.size, entered.day, entered.last_shown)
}

pub spec fn Meter.showed(self, day: Int, shown: Int) -> Bool {
  any reading in @readings { reading.day == day and reading.shown == shown }
}

// Whether `reading` is the meter's, and no other with its day and value came before it.
pub spec fn Meter.is_earliest(self, reading: Reading) -> Bool {
  @readings.has(reading) and every other in @readings {
    if other.day == reading.day and other.shown == reading.shown { reading.total <= other.total }
  }
}

// Whether this is `before` once `reading` has been entered. If `before` had any with that day and
// value, it's the earliest of those, and nothing has changed.
pub spec fn Meter.is_after_recording(self, reading: Reading, before: Meter) -> Bool {
  @is_earliest(reading)
    and if before.showed(reading.day, reading.shown) {
      identical(self, before)
    } else {
      @is_after_inserting(reading, before)
    }
}

// Whether this is `before` with just one more reading, in the last place where that fits.
spec fn Meter.is_after_inserting(self, reading: Reading, before: Meter) -> Bool {
  was = before.readings
  identical(@replacements, before.replacements) and any at in 1..=was.size {
    before.fits(at, reading.day, reading.shown)
      and (every later in at + 1..=was.size { not before.fits(later, reading.day, reading.shown) })
      and reading.total == was[at - 1].total + reading.shown - was[at - 1].shown
      and @readings == was[..at] + [reading] + was[at..]
  }
}

// Whether a reading could go just before position `at`, on the same meter as the one before it.
pub spec fn Meter.fits(self, at: Int, day: Int, shown: Int) -> Bool {
  if not 1 <= at <= @readings.size { return false }
  total = @readings[at - 1].total + shown - @readings[at - 1].shown
  total <= 1_000_000_000
    and (every i in 0..at {
      could_run(total - @readings[i].total, day - @readings[i].day)
    })
    and every i in at..@readings.size {
      could_run(@readings[i].total - total, @readings[i].day - day)
    }
}

spec fn could_run(tenths: Int, days_apart: Int) -> Bool {
  days_apart >= 0 and 0 <= tenths <= nonstop_tenths(days_apart + 1)
}

fn Meter.earliest_with(self, day: Day, shown: Tenths) -> Reading? {
  claim (result is not none) == @showed(day, shown)
  claim if result is some(found) {
    found.day == day and found.shown == shown and @is_earliest(found) and @accepts(day, shown)
  }

  for at in @readings.partition_point(reading => reading.day < day)..@readings.size {
    if @readings[at].day > day { break }
    if @readings[at].shown == shown { return @readings[at] }
  }

  none
}

fn total_after(earlier: Reading, shown: Tenths) -> Int { earlier.total + shown - earlier.shown }

// Says why a reading can't go just before position `at`, or returns none if it can.
fn Meter.problem_at(self, at: Size, day: Day, shown: Tenths) -> Problem? {
  require 1 <= at <= @readings.size
  require @readings[at - 1].day <= day, at == @readings.size or day <= @readings[at].day

  claim (result is none) == @fits(at, day, shown)

  total = total_after(@readings[at - 1], shown)
  if total < @readings[at - 1].total { return :meter_went_back }
  reading = Reading { day, shown, total: Tenths.of(total) else return :meter_too_fast }

  // A mistyped reading that got in would make services fall due early, and every true reading after
  // it look too low. One day's excess is allowed, for readings taken early on one day and late on
  // another. The other readings keep that rule among themselves, so each search can stop as soon as
  // there's no excess, which is usually at once.
  for i in reverse 0..at {
    tenths = excess(@readings[i], reading)
    if tenths <= 0 { break }
    if tenths > tenths_per_day { return :meter_too_fast }
  }

  if at < @readings.size and @readings[at].total < total { return :meter_went_back }
  for i in at..@readings.size {
    tenths = excess(reading, @readings[i])
    if tenths <= 0 { break }
    if tenths > tenths_per_day { return :meter_too_fast }
  }

  none
}

// How much more a machine ran between two readings than 24 hours for each day that they're apart.
fn excess(earlier: Reading, later: Reading) -> Int {
  later.total - earlier.total - (later.day - earlier.day) * tenths_per_day
}

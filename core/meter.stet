// Turns the readings of an hour meter, and of those that replace it, into accumulated hours.

import ./problem { Problem }
import ./units { Day, Days, Tenths, tenths_per_day }

// On `day` the meter showed `shown`, and the equipment had run for `total` on all of its meters.
// A replacement is a reading whose `shown` is where the new meter starts.
pub data Reading { day: Day, shown: Tenths, total: Tenths }

pub type Meter { pub readonly readings: List<Reading> }
  claim @readings.size > 0
  // Accumulated hours never go down as time passes.
  claim every i in 0..@readings.size {
    every j in i..@readings.size {
      @readings[i].day <= @readings[j].day and @readings[i].total <= @readings[j].total
    }
  }

pub fn Meter.new(day: Day, shown: Tenths) -> Meter {
  claim result.readings == [Reading { day, shown, total: shown }]

  Meter { readings: [Reading { day, shown, total: shown }] }
}

pub fn Meter.latest(self) -> Reading { @readings[@readings.size - 1] }

// Adds a reading, which may be older than others. Returns the accumulated hours that it stands for.
pub fn Meter.record(edit self, day: Day, shown: Tenths) -> Tenths fails Problem {
  spec latest = (old self).latest()

  claim if fails { identical(self, old self) }
  claim if succeeds { @readings.has(Reading { day, shown, total: result }) }
  claim every reading in old @readings { @readings.has(reading) }

  // The newest reading adds just what its own meter has counted.
  claim if day > latest.day { succeeds == is_possible(latest, day, shown) }
  claim if day > latest.day and succeeds {
    @latest() == Reading { day, shown, total: result }
      and result == latest.total + shown - latest.shown
  }

  var at = @readings.partition_point(reading => reading.day <= day)
  if at == 0 { fail :before_start }

  // A day has no clock time, so a reading may belong before others of its own day, and even before
  // a replacement. It goes in the last place where it fits.
  while at > 1 and @readings[at - 1].day == day and @problem_at(at, day, shown) is not none {
    at -= 1
  }

  if @problem_at(at, day, shown) is some(problem) { fail problem }
  total = total_after(@readings[at - 1], shown)
  @readings.insert(at, Reading { day, shown, total })
  total
}

// Records that the meter was taken out showing `last_shown`, for one that shows `first_shown`.
pub fn Meter.replace(edit self, day: Day, last_shown: Tenths, first_shown: Tenths) fails Problem {
  spec latest = (old self).latest()

  claim succeeds == (day >= latest.day and is_possible(latest, day, last_shown))
  claim if fails { identical(self, old self) }
  claim if succeeds { @readings == old @readings + [@latest()] }
  claim if succeeds { @latest().day == day and @latest().shown == first_shown }
  claim if succeeds { @latest().total == latest.total + last_shown - latest.shown }

  // No hours are erased, whatever either meter shows.
  claim @latest().total >= latest.total

  if day < @readings[0].day { fail :before_start }

  // The later readings were counted as the old meter's, and jobs may rest on their totals.
  if day < @latest().day { fail :late_replacement }
  if @problem_at(@readings.size, day, last_shown) is some(problem) { fail problem }
  total = total_after(@latest(), last_shown)
  @readings.push(Reading { day, shown: first_shown, total })
}

// Whether the same meter could show `shown` on `day`, having given the `earlier` reading.
spec fn is_possible(earlier: Reading, day: Int, shown: Int) -> Bool {
  gain = shown - earlier.shown
  0 <= gain <= (day - earlier.day + 1) * 240 and earlier.total + gain <= 1_000_000_000
}

fn total_after(earlier: Reading, shown: Tenths) -> Int { earlier.total + shown - earlier.shown }

// Says why a reading can't go just before position `at`, or returns none if it can.
fn Meter.problem_at(self, at: Size, day: Day, shown: Tenths) -> Problem? {
  require 1 <= at <= @readings.size
  require @readings[at - 1].day <= day, at == @readings.size or day <= @readings[at].day

  before = @readings[at - 1]
  total = Tenths.of(total_after(before, shown))
    else return if shown < before.shown { :meter_went_back } else { :meter_too_fast }
  if problem_with(total - before.total, day - before.day) is some(problem) { return problem }
  after = try @readings.get(at)
  problem_with(after.total - total, after.day - day)
}

// A mistyped reading that got in would make services fall due early, and every true reading after
// it look too low. The extra day is for readings taken early on one day and late on the other.
fn problem_with(gain: Int, days_apart: Days) -> Problem? {
  if gain < 0 { return :meter_went_back }
  if gain > (days_apart + 1) * tenths_per_day { :meter_too_fast } else { none }
}

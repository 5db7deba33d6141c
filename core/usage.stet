// Works out from a meter's readings when its accumulated hours reach a target.

import ./meter { Meter, Reading }
import ./units { Day, Period, nonstop_tenths, tenths_per_day }

// `is_projected` says that no reading has shown the target yet.
pub data Crossing { day: Day, is_projected: Bool }

// Returns the day on which the hours reached `target`, or will at the rate of recent use, going by
// the readings up to `today`. Returns none if that rate is unknown, or would never get there.
pub fn crossing(meter: Meter, target: Int, today: Day, recent_days: Period) -> Crossing? {
  require target <= 2_000_000_000

  claim (result is some(found) and not found.is_projected)
    == meter.readings.any(reading => reading.day <= today and reading.total >= target)

  // The day never contradicts a reading.
  claim if result is some(found) {
    every reading in meter.readings {
      if reading.day <= today {
        if reading.total >= target { found.day <= reading.day } else { reading.day <= found.day }
      }
    }
  }

  // Hours that ran out between two readings are dated as if use was steady between them.
  claim every at in 1..meter.readings.size {
    before = meter.readings[at - 1]
    after = meter.readings[at]
    if after.day <= today and before.total < target <= after.total {
      result is some(found) and is_first_day_at(target, found.day, before, after)
    }
  }

  // Those that are left are projected from recent use, at no more than 24 hours a day. The day is
  // the first that both allow, and there's none only if no day of the calendar will do.
  claim every to, last in meter.readings {
    every since, first in meter.readings {
      if is_recent_use(meter.readings, since, to, today, recent_days) and last.total < target {
        next = meter.readings[min(since + 1, to)]
        every day: Day {
          (result is some(found) and found.day <= day)
            == (first.day < last.day
              and will_reach(target, day, first, next, last, recent_days)
              and target - last.total <= nonstop_tenths(day - last.day))
        }
      }
    }
  }

  // Hours that were read within the recent days are never spread over a longer time, so an idle
  // past can't put a service off.
  claim if result is some(found) and found.is_projected {
    every to, last in meter.readings {
      every reading in meter.readings[..to] {
        if is_latest(meter.readings, to, today) and last.day - reading.day < recent_days {
          (found.day - 1 - last.day) * (last.total - reading.total)
            < (target - last.total) * recent_days
        }
      }
    }
  }

  // A projection leaves time to run the hours that any reading has left, with the same day's
  // allowance that a reading gets. So it never calls work due that can't be yet.
  claim if result is some(found) and found.is_projected {
    every reading in meter.readings {
      if reading.day <= today {
        target - reading.total <= nonstop_tenths(found.day - reading.day + 1)
      }
    }
  }

  readings = meter.readings
  known = readings.partition_point(reading => reading.day <= today)
  if known == 0 { return none }

  below = readings.partition_point(reading => reading.total < target)
  if below == 0 {
    return Crossing { day: readings[0].day, is_projected: false }
  }

  if below < known {
    day = day_at_rate(readings[below - 1], readings[below], target)
    return Crossing { day, is_projected: false }
  }

  // The recent days began after the newest reading that's `recent_days` older than the latest, or
  // at the first if none is that old.
  latest = readings[known - 1]
  old_enough = readings.partition_point(reading => reading.day <= latest.day - recent_days)
  from = max(old_enough - 1, 0)
  if readings[from].day == latest.day or readings[from].total == latest.total { return none }
  at_average = try project(target, readings[from], readings[from + 1], latest, recent_days)

  // Readings have no time of day, so their average may be more than a machine can keep up.
  without_stopping = latest.day + (target - latest.total).ceil_div(tenths_per_day)
  prove every reading in readings[..known] {
    if latest.day - reading.day < recent_days {
      (without_stopping - 1 - latest.day) * (latest.total - reading.total)
        < (target - latest.total) * recent_days
    }
  }

  Crossing { day: try Day.of(max(at_average, without_stopping)), is_projected: true }
}

// Returns the day on which the average use of the `recent_days` before `last` reaches `target`, or
// none if that's past the calendar's end. `first` and `next` are as for will_reach.
fn project(target: Int, first: Reading, next: Reading, last: Reading, recent_days: Period) -> Day? {
  require first.day <= next.day <= last.day, first.day < last.day, last.day - next.day < recent_days
  require first.total <= next.total <= last.total,
    first.total < last.total < target <= 2_000_000_000

  claim every day: Day {
    (result is some(found) and found <= day)
      == will_reach(target, day, first, next, last, recent_days)
  }

  claim if result is some(day) {
    oldest = if last.day - first.day < recent_days { first } else { next }
    (day - 1 - last.day) * (last.total - oldest.total) < (target - last.total) * recent_days
  }

  began = last.day - recent_days
  if began < first.day { return Day.of(day_at_rate(first, last, target)) }

  // The recent days get their share of the hours between `first` and `next`. Their use is
  // multiplied by `gap`, so that the share needs no rounding.
  gap = next.day - first.day
  used = (next.total - first.total) * (next.day - began) + (last.total - next.total) * gap
  needed = i128(target - last.total) * gap * recent_days
  days = (needed + used - 1) / used

  prove (days - 1) * used < needed <= days * used
  prove every day: Int {
    ((day - last.day) * used >= needed) == (day >= last.day + days)
  }

  prove (last.total - next.total) * gap <= used
  prove if began == first.day { (last.total - first.total) * gap == used }
  prove (days - 1) * (last.total - next.total) < (target - last.total) * recent_days
  Day.of(try Int.of(last.day + days))
}

spec fn is_latest(readings: [Reading], to: Int, today: Int) -> Bool {
  every at, reading in readings { (at <= to) == (reading.day <= today) }
}

// Whether `to` is the latest reading by `today`, and `since` is the newest one that's at least
// `recent_days` older, or else the first.
spec fn is_recent_use(
  readings: [Reading],
  since: Int,
  to: Int,
  today: Int,
  recent_days: Int,
) -> Bool {
  last = readings.get(to) else return false
  is_latest(readings, to, today) and every at, reading in readings {
    at == 0 or (at <= since) == (last.day - reading.day >= recent_days)
  }
}

// Whether the average use of the `recent_days` before `last` would reach `target` by `day`. Those
// days began between the readings `first` and `next`, unless the records are younger than that.
spec fn will_reach(
  target: Int,
  day: Int,
  first: Reading,
  next: Reading,
  last: Reading,
  recent_days: Int,
) -> Bool {
  began = last.day - recent_days
  if began < first.day { return has_reached(target, day, first, last) }

  // Hours are multiplied by `gap`, so that those at the beginning are a whole number.
  gap = next.day - first.day
  at_beginning = first.total * (next.day - began) + next.total * (began - first.day)
  (day - last.day) * (last.total * gap - at_beginning) >= (target - last.total) * gap * recent_days
}

// Whether steady use, at the rate between two readings, has reached `target` by `day`.
spec fn has_reached(target: Int, day: Int, from: Reading, to: Reading) -> Bool {
  (day - from.day) * (to.total - from.total) >= (target - from.total) * (to.day - from.day)
}

spec fn is_first_day_at(target: Int, day: Int, from: Reading, to: Reading) -> Bool {
  has_reached(target, day, from, to) and not has_reached(target, day - 1, from, to)
}

// Returns the first day on which steady use, at the rate between two readings, reaches `target`.
fn day_at_rate(from: Reading, to: Reading, target: Int) -> Int {
  require from.day <= to.day, from.total < to.total, from.total < target <= 2_000_000_000

  spec gain = to.total - from.total
  spec needed = (target - from.total) * (to.day - from.day)

  claim (result - 1 - from.day) * gain < needed <= (result - from.day) * gain
  claim if target <= to.total { from.day <= result <= to.day } else { result >= to.day }

  from.day + ((target - from.total) * (to.day - from.day)).ceil_div(to.total - from.total)
}

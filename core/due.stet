// Decides when a service falls due, and on which days it may be done.

import ./equipment { Equipment, Service }
import ./units { Day, DueDay, Period, WindowDay }
import ./usage

// The limit that comes first. `hours` has been seen on the meter, and `projected_hours` hasn't yet.
pub type Cause = days | hours | projected_hours

// The service falls due on `day`, and its allowed window runs from `earliest` to `latest`.
pub data Due { day: WindowDay, cause: Cause, earliest: WindowDay, latest: WindowDay }
  where earliest <= day <= latest

// Returns none for a service that has only an hours limit, while there's no use to project from.
pub fn next_due(unit: Equipment, name: Str, today: Day, recent_days: Period) -> Due? {
  require unit.services.has(name)

  spec terms = unit.services[name].terms
  spec last = unit.last_reset(unit.services[name], today)
  spec by_days = terms.days.map(days => last.day + days)
  spec by_hours = hours_crossing(unit, name, today, recent_days).map(crossing => crossing.day)

  // It's due at whichever limit comes first.
  claim (result is none) == (by_days is none and by_hours is none)
  claim if result is some(due) {
    (if due.cause is :days { due.day == by_days } else { due.day == by_hours })
      and due.day <= (by_days else due.day)
      and due.day <= (by_hours else due.day)
  }

  // The window has the due day, its days of grace, and its early days after the last reset.
  claim if result is some(due) {
    every day: Int {
      (due.earliest <= day <= due.latest)
        == (due.day - terms.early_days <= day <= due.day + terms.grace_days
          and (day > last.day or day == due.day))
    }
  }

  // The cause says whether a reading has shown the hours used up.
  claim if result is some(due) and due.cause is not :days {
    hours_crossing(unit, name, today, recent_days)?.is_projected == (due.cause is :projected_hours)
  }

  // Once a reading shows that the hours are used up, it's due no later than that reading. And the
  // hours never make it due before a reading that shows some left.
  claim if unit.meter is some(meter) and terms.tenths is some(limit) and last.total is some(total) {
    every reading in meter.readings {
      if reading.day <= today {
        if reading.total - total >= limit {
          result is some(due) and due.day <= reading.day
        } else {
          if result is some(due) { due.cause is :days or reading.day <= due.day }
        }
      }
    }
  }

  // A service is never due before the day that it counts from.
  claim if result is some(due) { due.day >= last.day }

  service = unit.services[name]
  counts_from = unit.last_reset(service, today).day
  crossing = hours_crossing(unit, name, today, recent_days)
  if service.terms.days is some(days) {
    day = counts_from + days
    if crossing is none or crossing is some(found) and day <= found.day {
      return due_on(day, :days, service, counts_from)
    }
  }

  found = try crossing
  cause: Cause = if found.is_projected { :projected_hours } else { :hours }
  due_on(found.day, cause, service, counts_from)
}

pub fn is_hours_unknown(unit: Equipment, name: Str, today: Day, recent_days: Period) -> Bool {
  require unit.services.has(name)

  unit.services[name].terms.tenths is not none
    and hours_crossing(unit, name, today, recent_days) is none
}

pub fn last_read(unit: Equipment, name: Str, today: Day) -> Day? {
  require unit.services.has(name)

  claim is_last_read(result, unit, name, today)

  if unit.services[name].terms.tenths is none { return none }
  meter = try unit.meter
  known = meter.readings.partition_point(reading => reading.day <= today)
  meter.readings[..known].last()?.day
}

// Whether the service has an hours limit, for which no day was measured or can be projected.
pub spec fn has_undated_hours(unit: Equipment, name: Str, today: Day, recent_days: Period) -> Bool {
  unit.services.get(name) is some(service)
    and service.terms.tenths is some(limit)
    and unit.meter is some(meter)
    and unit.last_reset(service, today).total is some(from)
    and usage.crossing(meter, from + limit, today, recent_days) is none
}

// Whether `day` is that of the meter's latest reading up to `today`. It's none if there's no such
// reading, or if the service has no hours limit.
pub spec fn is_last_read(day: Day?, unit: Equipment, name: Str, today: Day) -> Bool {
  service = unit.services.get(name) else return false
  if service.terms.tenths is none or today < unit.start.day { return day is none }
  unit.meter is some(meter)
    and day is some(latest)
    and latest <= today
    and (any reading in meter.readings { reading.day == latest })
    and every reading in meter.readings { reading.day <= latest or reading.day > today }
}

fn hours_crossing(unit: Equipment, name: Str, today: Day, recent_days: Period) -> usage.Crossing? {
  require unit.services.has(name)

  // next_due's claims rest on this function, so it has its own.
  claim if unit.services[name].terms.tenths is some(tenths) {
    unit.meter is some(fitted)
      and unit.last_reset(unit.services[name], today).total is some(from)
      and result == usage.crossing(fitted, from + tenths, today, recent_days)
  } else {
    result is none
  }

  service = unit.services[name]
  limit = try service.terms.tenths
  meter = unit.meter else panic("only metered equipment has an hours limit")
  total = unit.last_reset(service, today).total else panic("an hours limit is reset with a reading")
  usage.crossing(meter, total + limit, today, recent_days)
}

fn due_on(day: DueDay, cause: Cause, service: Service, counts_from: Day) -> Due {
  // Work that was just done isn't offered again that day, unless its hours ran out again.
  opens = max(day - service.terms.early_days, counts_from + 1)
  Due { day, cause, earliest: min(opens, day), latest: day + service.terms.grace_days }
}

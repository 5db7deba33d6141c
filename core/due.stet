// Decides when a service falls due, and on which days it may be done.

import ./equipment { Equipment, Reset, Service, Terms }
import ./units { Day, DueDay, Period, WindowDay }
import ./usage { Crossing }

// The limit that comes first. `hours` has been seen on the meter, and `projected_hours` hasn't yet.
pub type Cause = days | hours | projected_hours

// The service falls due on `day`, and its allowed window runs from `earliest` to `latest`.
pub data Due { day: WindowDay, cause: Cause, earliest: WindowDay, latest: WindowDay }
  where earliest <= day <= latest

// Where one service stands on a plan's day. `due` is none for a service that has only an hours
// limit, while there's no use to project from. The other fields are as in a Job.
pub data Outlook { counts_from: Day, due: Due?, is_hours_unknown: Bool, last_read: Day? }

pub fn Outlook.new(unit: Equipment, service: Service, today: Day, recent_days: Period) -> Outlook {
  proved require unit.has_service(service)

  spec terms = service.terms
  spec last = unit.last_reset(service, today)
  spec hours = hours_crossing(unit, terms, last, today, recent_days)
  spec by_days = terms.days.map(days => last.day + days)
  spec by_hours = hours.map(crossing => crossing.day)

  // It's due at whichever limit comes first.
  claim (result.due is none) == (by_days is none and by_hours is none)
  claim if result.due is some(due) {
    (if due.cause is :days { due.day == by_days } else { due.day == by_hours })
      and due.day <= (by_days else due.day)
      and due.day <= (by_hours else due.day)
  }

  // The window has the due day, its days of grace, and its early days after the last reset.
  claim if result.due is some(due) {
    every day: Int {
      (due.earliest <= day <= due.latest)
        == (due.day - terms.early_days <= day <= due.day + terms.grace_days
          and (day > last.day or day == due.day))
    }
  }

  // The cause says whether a reading has shown the hours used up.
  claim if result.due is some(due) and due.cause is not :days {
    hours?.is_projected == (due.cause is :projected_hours)
  }

  // Once a reading shows that the hours are used up, it's due no later than that reading. And the
  // hours never make it due before a reading that shows some left.
  claim if unit.meter is some(meter) and terms.tenths is some(limit) and last.total is some(total) {
    every reading in meter.readings {
      if reading.day <= today {
        if reading.total - total >= limit {
          result.due is some(due) and due.day <= reading.day
        } else {
          if result.due is some(due) { due.cause is :days or reading.day <= due.day }
        }
      }
    }
  }

  // A service is never due before the day that it counts from.
  claim result.counts_from == last.day
  claim if result.due is some(due) { due.day >= last.day }

  claim result.is_hours_unknown == hours_limit_has_no_day(unit, service, today, recent_days)
  claim is_last_read(result.last_read, unit, service, today)

  reset = unit.last_reset(service, today)
  crossing = hours_crossing(unit, service.terms, reset, today, recent_days)
  counts_hours = service.terms.tenths is not none
  Outlook {
    counts_from: reset.day,
    due: first_limit(service.terms, reset.day, crossing),
    is_hours_unknown: counts_hours and crossing is none,
    last_read: if counts_hours { last_read(unit, today) } else { none },
  }
}

fn hours_crossing(
  unit: Equipment,
  terms: Terms,
  reset: Reset,
  today: Day,
  recent_days: Period,
) -> Crossing? {
  proved require terms.tenths is none or (unit.meter is not none and reset.total is not none)

  // The claims of Outlook.new rest on this function, so it has its own.
  claim if terms.tenths is some(tenths) {
    unit.meter is some(fitted)
      and reset.total is some(from)
      and result == usage.crossing(fitted, from + tenths, today, recent_days)
  } else {
    result is none
  }

  limit = try terms.tenths
  meter = unit.meter else panic("only metered equipment has an hours limit")
  total = reset.total else panic("an hours limit is reset with a reading")
  usage.crossing(meter, total + limit, today, recent_days)
}

fn first_limit(terms: Terms, counts_from: Day, crossing: Crossing?) -> Due? {
  if terms.days is some(days) {
    day = counts_from + days
    if crossing is none or crossing is some(found) and day <= found.day {
      return due_on(day, :days, terms, counts_from)
    }
  }

  found = try crossing
  cause: Cause = if found.is_projected { :projected_hours } else { :hours }
  due_on(found.day, cause, terms, counts_from)
}

fn due_on(day: DueDay, cause: Cause, terms: Terms, counts_from: Day) -> Due {
  // Work that was just done isn't offered again that day, unless its hours ran out again.
  opens = max(day - terms.early_days, counts_from + 1)
  Due { day, cause, earliest: min(opens, day), latest: day + terms.grace_days }
}

fn last_read(unit: Equipment, today: Day) -> Day? {
  meter = try unit.meter
  known = meter.readings.partition_point(reading => reading.day <= today)
  meter.readings[..known].last()?.day
}

// Whether the service has an hours limit, for which no day was measured or can be projected.
pub spec fn hours_limit_has_no_day(
  unit: Equipment,
  service: Service,
  today: Day,
  recent_days: Period,
) -> Bool {
  service.terms.tenths is some(limit)
    and unit.meter is some(meter)
    and unit.last_reset(service, today).total is some(from)
    and usage.crossing(meter, from + limit, today, recent_days) is none
}

// Whether `day` is that of the meter's latest reading up to `today`. It's none if there's no such
// reading, or if the service has no hours limit.
pub spec fn is_last_read(day: Day?, unit: Equipment, service: Service, today: Day) -> Bool {
  if service.terms.tenths is none or today < unit.start.day { return day is none }
  unit.meter is some(meter)
    and day is some(latest)
    and latest <= today
    and (any reading in meter.readings { reading.day == latest })
    and every reading in meter.readings { reading.day <= latest or reading.day > today }
}

// A register of equipment services that fall due by date or by running hours.
//
// Days are counted from 1970-01-01, and running time is in tenths of an hour. The exports take
// plain Ints and check them here, because an argument that broke a type's range would stop the
// call, and a call that stops costs the caller its register.

must not panic

import ./core/calendar { Calendar, Calendars, Week }
import ./core/closures { Closure, Closures }
import ./core/entries { Job }
import ./core/equipment { Equipment, Service, Terms }
import ./core/meter { Reading, Replacement }
import ./core/notice { Notice, Notices }
import ./core/open_days { Openings }
import ./core/plan { Plan, make_plan }
import ./core/problem { Problem }
import ./core/units { Day, Days, Period, RunningPeriod, Tenths, Weekday }
import ./core/visits { keeps_windows }

// A service is due every `days`, or every `tenths` of running time, whichever comes first. It may
// be done up to `early_days` before that, or `grace_days` after. `includes` names the smaller
// services of the same equipment that it resets.
pub data NewService {
  name: Text,
  days: Int?,
  tenths: Int?,
  early_days: Int,
  grace_days: Int,
  includes: List<Text>,
}

// The days from `first` to `last`, including both, on which a branch is shut.
pub data NewClosure { first: Int, last: Int }

// `today` is the last date that the caller gave, if it has given one.
pub type Register {
  fleet: Map<Text, Equipment>,
  today: Day?,
  calendars: Calendars,
  notices: Notices,
}
  // These cover every call, including any that's added later. One that's refused changes nothing.
  claim every method {
    if fails { identical(self, old self) }
  }
  claim every method except [remove_equipment] {
    every id, before in old @fleet {
      @fleet.get(id) is some(unit)
        and unit.has_all_of(before)
        and unit.keeps_earliest_readings(before)
    }
  }
  claim every method except [set_today] { @today == old @today }
  claim every method except [set_calendar, set_holidays] { identical(@calendars, old @calendars) }
  claim every method except [set_notice] { identical(@notices, old @notices) }
  // While it has a date, no machine gains a reading, a replacement or a job from after it.
  claim every method {
    every id, before in old @fleet {
      if @today is some(today) and @fleet.get(id) is some(unit) {
        unit.has_nothing_new_after(today, before)
      }
    }
  }

export fn Register.new() -> Register {
  claim result.fleet.is_empty() and result.today is none
  claim result.calendars.branches.is_empty()
  claim every branch: Text { result.notices.at(branch) == 0 }
  claim every day: Int { not result.calendars.holidays.has(day) }

  Register { fleet: Map(), today: none, calendars: Calendars.new(), notices: Notices.new() }
}

// Gives the register today's date, which may be earlier or later than the one that it had. From
// then on, it refuses any reading, replacement or job that's dated after it.
export fn Register.set_today(edit self, today: Int) fails Problem {
  claim fails == (Day.of(today) is none)
  claim if succeeds { @today == today }
  claim identical(@fleet, old @fleet)

  @today = checked_day(today)
}

// Sets the weekdays on which a branch is always shut, from 0 for Sunday to 6 for Saturday, and its
// closures. They replace those that it had. The branch needn't have equipment.
export fn Register.set_calendar(edit self, branch: Str, weekdays: [Int], closures: [NewClosure])
    fails Problem {
  claim succeeds
    == (not branch.is_blank()
      and (every weekday in weekdays { 0 <= weekday <= 6 })
      and are_valid(closures)
      and any weekday in 0..7 { not weekdays.has(weekday) })

  // It shuts just the days that were entered. Day 0 was a Thursday.
  claim if succeeds {
    every day: Int {
      @calendars.shuts(branch, day)
        == (weekdays.has((day + 4).floor_mod(7)) or is_entered(closures, day))
    }
  }

  claim identical(@fleet, old @fleet) and identical(@calendars.holidays, old @calendars.holidays)
  claim every other: Text {
    other == branch
      or identical(@calendars.branches.get(other), (old @calendars).branches.get(other))
  }

  if branch.is_blank() { fail :blank_name }
  shut = weekdays.map(weekday => Weekday.of(weekday) else fail Problem.out_of_range)
  checked = checked_closures(closures)
  @calendars.set(branch, Calendar { week: Week.new(shut), closures: checked })
}

// Sets the bank's holidays, which are closures of every branch. They replace those that it had.
export fn Register.set_holidays(edit self, closures: [NewClosure]) fails Problem {
  claim succeeds == are_valid(closures)
  claim if succeeds {
    every day: Int { @calendars.holidays.has(day) == is_entered(closures, day) }
  }

  claim identical(@fleet, old @fleet) and identical(@calendars.branches, old @calendars.branches)

  @calendars.holidays = checked_closures(closures)
}

// A branch is open on a day, unless its calendar or a holiday shuts it.
export fn Register.is_open(self, branch: Str, day: Int) -> Bool fails Problem {
  claim fails == (branch.is_blank() or Day.of(day) is none)
  claim if succeeds {
    result == not (@calendars.shuts(branch, day) or @calendars.holidays.has(day))
  }

  if branch.is_blank() { fail :blank_name }
  @calendars.is_open(branch, checked_day(day))
}

// Sets the days of notice that a branch needs of a visit, from 0 to 365, in place of those that it
// had. The branch needn't have equipment.
export fn Register.set_notice(edit self, branch: Str, days: Int) fails Problem {
  claim succeeds == (not branch.is_blank() and 0 <= days <= 365)
  claim if succeeds { @notices.at(branch) == days }
  claim every other: Text {
    other == branch or @notices.at(other) == (old @notices).at(other)
  }

  claim identical(@fleet, old @fleet)

  if branch.is_blank() { fail :blank_name }
  @notices.branches[branch] = Notice.of(days) else fail :out_of_range
}

// Adds a machine whose services all count from the day `since`. `shown` is what its hour meter
// showed then, or none if it has no meter.
export fn Register.add_equipment(edit self, id: Str, branch: Str, since: Int, shown: Int?)
    fails Problem {
  claim @differs_only_in(id, old self)
  claim fails
    == (id.is_blank()
      or branch.is_blank()
      or (old @fleet).has(id)
      or Day.of(since) is none
      or Tenths.of(shown else 0) is none)

  claim if succeeds {
    @fleet.get(id) is some(unit)
      and unit.branch == branch
      and unit.start.day == since
      and unit.start.total == shown
      and unit.services.is_empty()
      and if shown is some(tenths) {
        unit.meter is some(meter)
          and meter.readings == [Reading { day: since, shown: tenths, total: tenths }]
          and meter.replacements.is_empty()
      } else {
        unit.meter is none
      }
  }

  if id.is_blank() or branch.is_blank() { fail :blank_name }
  if @fleet.has(id) { fail :duplicate_equipment }
  @fleet[id] = Equipment.new(branch, checked_day(since), checked_reading(shown))
}

// Forgets a machine, with its services and its history.
export fn Register.remove_equipment(edit self, id: Str) fails Problem {
  claim @differs_only_in(id, old self)
  claim succeeds == (old @fleet).has(id)
  claim not @fleet.has(id)

  if @fleet.swap_remove(id) is none { fail :unknown_equipment }
}

// Adds a service to a machine. Those that it includes have to be added first.
export fn Register.add_service(edit self, id: Str, service: NewService) fails Problem {
  claim @differs_only_in(id, old self)
  claim succeeds == ((old @fleet).get(id) is some(unit) and can_add(service, unit))

  // The machine gains the service as it was entered, and is otherwise as it was.
  claim if succeeds {
    (old @fleet).get(id) is some(before)
      and @fleet.get(id) is some(after)
      and after.services.get(service.name) is some(kept)
      and is_as_entered(kept, service, before)
      and after.differs_only_in(service.name, before)
  }

  edit unit = @fleet.get(id) else fail :unknown_equipment
  if service.name.is_blank() { fail :blank_name }
  unit.add_service(service.name, checked_terms(service), service.includes)
}

// Records what a machine's meter showed on a day. Readings may come in any order. One with the same
// day and value as a reading that the machine has is that reading, and changes nothing.
export fn Register.record_reading(edit self, id: Str, day: Int, shown: Int) fails Problem {
  claim @differs_only_in(id, old self)
  claim succeeds
    == ((old @fleet).get(id) is some(unit) and @has_come(day) and can_read(unit, day, shown))

  // A reading that's entered again changes nothing, whatever came between.
  claim if (old @fleet).get(id) is some(unit)
      and unit.meter is some(meter)
      and meter.showed(day, shown) {
    identical(@fleet[id], unit)
  }

  // The meter gains just this reading if it's new, and no service is reset.
  claim if succeeds { @fleet[id].differs_only_in_meter((old @fleet)[id]) }
  claim if succeeds {
    (old @fleet)[id].meter is some(before)
      and @fleet[id].meter is some(after)
      and any reading in after.readings {
        reading.day == day and reading.shown == shown and after.is_after_recording(reading, before)
      }
  }

  edit unit = @fleet.get(id) else fail :unknown_equipment
  tenths = checked_tenths(shown)
  _ = unit.record_reading(checked_record_day(day, @today), tenths)
}

// Records that a meter was taken out showing `last_shown`, for one that shows `first_shown`. From
// then on, a new reading of that day is taken as the new meter's if it could be. A replacement with
// the same day and readings as one that the machine already has is refused.
export fn Register.replace_meter(edit self, id: Str, day: Int, last_shown: Int, first_shown: Int)
    fails Problem {
  claim @differs_only_in(id, old self)
  claim succeeds
    == ((old @fleet).get(id) is some(unit)
      and unit.meter is some(meter)
      and Day.of(day) is not none
      and Tenths.of(last_shown) is not none
      and Tenths.of(first_shown) is not none
      and @has_come(day)
      and meter.accepts_replacement(Replacement { day, last_shown, first_shown }))

  // It remembers just this replacement. No later call forgets it, so it's never accepted again.
  claim if succeeds {
    (old @fleet)[id].meter is some(before)
      and @fleet[id].meter is some(after)
      and every other: Replacement {
        after.replacements.has(other)
          == (before.replacements.has(other)
            or other == Replacement { day, last_shown, first_shown })
      }
  }

  // The old meter's hours are kept, up to its last reading, and no service is reset.
  claim if succeeds { @fleet[id].differs_only_in_meter((old @fleet)[id]) }
  claim if succeeds {
    (old @fleet)[id].meter is some(before)
      and @fleet[id].meter is some(after)
      and after.readings == before.readings + [after.latest()]
      and after.latest().day == day
      and after.latest().total == before.latest().total + last_shown - before.latest().shown
      and after.latest().total >= before.latest().total
      and after.latest().shown == first_shown
  }

  edit unit = @fleet.get(id) else fail :unknown_equipment
  (last, first) = (checked_tenths(last_shown), checked_tenths(first_shown))
  unit.replace_meter(checked_record_day(day, @today), last, first)
}

// Records a finished job, which resets the service and all that it includes. `shown` is the meter's
// reading at the time, and is needed if any of those has a limit in running hours.
export fn Register.complete(edit self, id: Str, service: Str, day: Int, shown: Int?) fails Problem {
  claim @differs_only_in(id, old self)
  claim succeeds
    == ((old @fleet).get(id) is some(unit)
      and @has_come(day)
      and can_complete(unit, service, day, shown))
  claim if succeeds {
    @fleet[id].is_after_completing(service, day, shown, (old @fleet)[id])
  }

  // A job that's entered again changes nothing, whatever came between (see jobs_stay_known).
  claim if succeeds { @remembers_job(id, service, day, shown) }
  claim if (old self).remembers_job(id, service, day, shown) {
    identical(@fleet[id], (old @fleet)[id])
  }

  claim if succeeds {
    every name, each in @fleet[id].services {
      if name == service or @fleet[id].services[service].includes.has(name) {
        @fleet[id].last_reset(each, day).day == day
      } else {
        identical(each, (old @fleet)[id].services[name])
      }
    }
  }

  edit unit = @fleet.get(id) else fail :unknown_equipment
  reading = checked_reading(shown)
  unit.complete(service, checked_record_day(day, @today), reading)
}

// Returns a machine's running time over all of its meters, as of its latest reading.
export fn Register.running_time(self, id: Str) -> Int fails Problem {
  claim succeeds == (@fleet.get(id) is some(unit) and unit.meter is not none)

  // It's the most that any reading has stood for, so no hours go missing.
  claim if succeeds {
    @fleet[id].meter is some(meter)
      and (any reading in meter.readings { reading.total == result })
      and every reading in meter.readings { reading.total <= result }
  }

  unit = @fleet.get(id) else fail :unknown_equipment
  meter = unit.meter else fail :no_meter
  meter.latest().total
}

// Returns the overdue work, the proposed visits and the blocked work, going by the records up to
// `today`. Running hours are projected from the use in the `recent_days` before each meter's latest
// reading.
export fn Register.plan(self, today: Int, recent_days: Int) -> Plan fails Problem {
  claim fails == (Day.of(today) is none or Period.of(recent_days) is none)
  claim if succeeds {
    every visit in result.visits { keeps_windows(visit, today) }
  }

  // Nobody is sent to a branch that's shut.
  claim if succeeds {
    every visit in result.visits {
      @calendars.is_open(visit.branch, visit.earliest)
        and @calendars.is_open(visit.branch, visit.day)
        and @calendars.is_open(visit.branch, visit.latest)
    }
  }

  // Overdue work waits no longer than it has to.
  claim if succeeds {
    every visit in result.visits {
      if visit.overdue.size > 0 or any minor in visit.covered { minor.due.latest < today } {
        every day in today..visit.latest { not @calendars.is_open(visit.branch, day) }
      }
    }
  }

  // A branch gets its notice, unless even the visit's last day is too soon.
  claim if succeeds {
    every visit in result.visits {
      visit.earliest >= today + @notices.at(visit.branch) or visit.earliest == visit.latest
    }
  }

  // It only gets less if waiting would leave a service with no open day in its window.
  claim if succeeds {
    every visit in result.visits {
      if visit.earliest < today + @notices.at(visit.branch) {
        visit.overdue.size > 0
          or (any job in visit.jobs { @is_shut_after(visit.earliest, job) })
          or any minor in visit.covered { @is_shut_after(visit.earliest, minor) }
      }
    }
  }

  // No job is offered before the day that it counts from, or on it unless it falls due then.
  claim if succeeds {
    every visit in result.visits {
      every job in visit.jobs {
        job.counts_from < visit.earliest
          or (job.counts_from == visit.earliest and job.counts_from == job.due.day)
      }
    }
  }

  claim if succeeds {
    result == make_plan(@fleet, Openings.new(@calendars), @notices, today, recent_days)
  }

  (day, recent) = (checked_day(today), Period.of(recent_days) else fail :out_of_range)
  make_plan(@fleet, Openings.new(@calendars), @notices, day, recent)
}

export fn describe(problem: Problem) -> Str { problem.message }

// Whether every machine but `id` is just as it was, with none added or lost.
spec fn Register.differs_only_in(self, id: Str, before: Register) -> Bool {
  every other: Text {
    other == id or identical(@fleet.get(other), before.fleet.get(other))
  }
}

spec fn Register.remembers_job(self, id: Str, done: Str, day: Int, shown: Int?) -> Bool {
  @fleet.get(id) is some(unit)
    and Day.of(day) is some(checked)
    and unit.remembers_job(done, checked, shown)
}

// A register that was never given a date takes any day to have come.
spec fn Register.has_come(self, day: Int) -> Bool {
  if @today is some(today) { day <= today } else { true }
}

// Whether the job's window has no open day after `last`.
spec fn Register.is_shut_after(self, last: Int, job: Job) -> Bool {
  every day in last + 1..=job.due.latest { not @calendars.is_open(job.branch, day) }
}

spec fn are_valid(closures: [NewClosure]) -> Bool {
  every each in closures {
    Day.of(each.first) is not none and Day.of(each.last) is not none and each.first <= each.last
  }
}

spec fn is_entered(closures: [NewClosure], day: Int) -> Bool {
  any each in closures { each.first <= day <= each.last }
}

spec fn can_add(entered: NewService, unit: Equipment) -> Bool {
  not entered.name.is_blank()
    and not unit.services.has(entered.name)
    and (entered.days is not none or entered.tenths is not none)
    and (entered.tenths is none or unit.meter is not none)
    and Period.of(entered.days else 1) is not none
    and RunningPeriod.of(entered.tenths else 1) is not none
    and Days.of(entered.early_days) is not none
    and Days.of(entered.grace_days) is not none
    and every minor in entered.includes { unit.services.has(minor) }
}

// Whether `kept` has the limits and the window that were entered, and includes each of the
// machine's services that was named, all that those include, and nothing else.
spec fn is_as_entered(kept: Service, entered: NewService, unit: Equipment) -> Bool {
  kept.terms.days == entered.days
    and kept.terms.tenths == entered.tenths
    and kept.terms.early_days == entered.early_days
    and kept.terms.grace_days == entered.grace_days
    and kept.resets.is_empty()
    and every other: Text {
      kept.includes.has(other) == entered.includes.any(minor => unit.job_resets(minor, other))
    }
}

spec fn can_read(unit: Equipment, day: Int, shown: Int) -> Bool {
  Day.of(day) is not none
    and Tenths.of(shown) is not none
    and unit.meter is some(meter)
    and meter.accepts(day, shown)
}

spec fn can_complete(unit: Equipment, done: Str, day: Int, shown: Int?) -> Bool {
  if not unit.services.has(done) or Day.of(day) is none or day < unit.start.day { return false }
  if shown is some(tenths) { return can_read(unit, day, tenths) }
  every name, service in unit.services {
    if unit.job_resets(done, name) { service.terms.tenths is none }
  }
}

fn checked_day(day: Int) -> Day fails Problem { Day.of(day) else fail :out_of_range }

// Check a record's other numbers first, since any that's out of range is reported ahead of this.
fn checked_record_day(day: Int, today: Day?) -> Day fails Problem {
  checked = checked_day(day)
  if today is some(latest) and checked > latest { fail :future_record }
  checked
}

// A day that's out of range in any closure is reported ahead of a closure that runs backwards.
fn checked_closures(entered: [NewClosure]) -> Closures fails Problem {
  claim succeeds == are_valid(entered)
  claim if succeeds {
    every day: Int { result.has(day) == is_entered(entered, day) }
  }

  ends = entered.map(each => (checked_day(each.first), checked_day(each.last)))
  var closures = List<Closure>()
  for (first, last) in ends {
    if last < first { fail :backwards_closure }
    closures.push(Closure { first, last })
  }

  Closures.new(closures)
}

fn checked_tenths(tenths: Int) -> Tenths fails Problem { Tenths.of(tenths) else fail :out_of_range }

fn checked_reading(shown: Int?) -> Tenths? fails Problem { checked_tenths(try shown) }

fn checked_terms(service: NewService) -> Terms fails Problem {
  Terms {
    days: service.days.map(days => Period.of(days) else fail Problem.out_of_range),
    tenths: service.tenths.map(tenths => RunningPeriod.of(tenths) else fail Problem.out_of_range),
    early_days: Days.of(service.early_days) else fail :out_of_range,
    grace_days: Days.of(service.grace_days) else fail :out_of_range,
  }
}

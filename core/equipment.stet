// One piece of equipment, with its services and the times that each was reset.

import ./meter { Meter }
import ./problem { Problem }
import ./units { Day, Days, Period, RunningPeriod, Tenths }

// How often a service is needed, and how far from its due day it may be done.
pub data Terms { days: Period?, tenths: RunningPeriod?, early_days: Days, grace_days: Days }

// A point that a service's limits count from. `total` is the accumulated hours, if they were read.
pub data Reset { day: Day, total: Tenths? }

// `includes` has every smaller service that this one resets, at any depth. `resets` has the
// points at which completed jobs reset it, each just once, however often its job was entered.
pub data Service { terms: Terms, includes: Set<Text>, resets: Set<Reset> }

pub type Equipment {
  pub readonly branch: Text,
  pub readonly start: Reset,
  pub readonly meter: Meter?,
  pub readonly services: Map<Text, Service>,
}
  // No reading is from before the records start.
  claim if @meter is some(meter) { meter.readings[0].day == @start.day }
  // Running hours always count from a reading that the meter has.
  claim if @meter is some(meter) { @start.matches_a_reading_of(meter) }
  claim every _, service in @services {
    if service.terms.tenths is not none {
      @meter is some(meter) and every reset in service.resets { reset.matches_a_reading_of(meter) }
    }
  }
  // A service includes only other services of this machine, and with each one all that it includes.
  claim every name, service in @services {
    every minor in service.includes {
      minor != name
        and @services.get(minor) is some(smaller)
        and every least in smaller.includes { service.includes.has(least) }
    }
  }

// `shown` is what the meter shows on the day `since`, or none if there's no meter.
pub fn Equipment.new(branch: Str, since: Day, shown: Tenths?) -> Equipment {
  meter = shown.map(tenths => Meter.new(since, tenths))
  Equipment { branch, start: Reset { day: since, total: shown }, meter, services: Map() }
}

// A service can include only those that were added before it, so none can include itself.
pub fn Equipment.add_service(edit self, name: Str, terms: Terms, included: [Text]) fails Problem {
  claim if fails { identical(self, old self) }

  // It includes those that it names, all that they include, and nothing else.
  claim if succeeds {
    every other: Text {
      @services[name].includes.has(other)
        == included.any(minor => minor == other or (old @services)[minor].includes.has(other))
    }
  }

  if @services.has(name) { fail :duplicate_service }
  if terms.days is none and terms.tenths is none { fail :no_limit }
  if terms.tenths is not none and @meter is none { fail :no_meter }

  var includes = Set<Text>()
  for minor in included {
    service = @services.get(minor) else fail :unknown_service
    includes.add(minor)
    includes.add_all(service.includes)
  }

  @services[name] = Service { terms, includes, resets: Set() }
}

pub fn Equipment.record_reading(edit self, day: Day, shown: Tenths) -> Tenths fails Problem {
  claim if fails { identical(self, old self) }
  claim identical(@services, old @services)

  edit meter = @meter else fail :no_meter
  meter.record(day, shown)
}

pub fn Equipment.replace_meter(edit self, day: Day, last_shown: Tenths, first_shown: Tenths)
    fails Problem {
  claim if fails { identical(self, old self) }
  claim identical(@services, old @services)

  edit meter = @meter else fail :no_meter
  meter.replace(day, last_shown, first_shown)
}

// Records a finished job. `shown` is the meter's reading at the time.
pub fn Equipment.complete(edit self, name: Str, day: Day, shown: Tenths?) fails Problem {
  claim if fails { identical(self, old self) }
  claim if succeeds { @is_after_completing(name, day, shown, old self) }
  claim if succeeds { @remembers_job(name, day, shown) }
  claim if (old self).remembers_job(name, day, shown) { identical(self, old self) }

  // The service and all that it includes now count from this day, and no other is touched.
  claim if succeeds {
    every other, service in old @services {
      if other == name or (old @services)[name].includes.has(other) {
        @last_reset(@services[other], day).day == day
      } else {
        identical(@services[other], service)
      }
    }
  }

  // Their hours count from the job's own reading, unless a job on the same day had a higher one.
  claim if succeeds and shown is some(tenths) { @counts_hours_from(name, day, tenths) } by {
    jobs_set_the_hours(self, name, day)
  }

  var names = copy (@services.get(name) else fail :unknown_service).includes
  names.add(name)
  if day < @start.day { fail :before_start }

  // Guessing the hours from an older reading could leave the service overdue on the day it's done.
  counts_hours =
    @services.any((other, service) => names.has(other) and service.terms.tenths is not none)
  if counts_hours and shown is none { fail :reading_needed }

  total: Tenths? = if shown is some(tenths) { @record_reading(day, tenths) } else { none }
  add_reset(edit @services, names, Reset { day, total })

  // Without this step, the proof that the job is remembered takes a long search.
  prove @remembers_reset(name, Reset { day, total })
}

fn add_reset(edit services: Map<Text, Service>, names: Set<Text>, reset: Reset) {
  claim services.keys() == (old services).keys()
  claim every name, was in old services {
    services.get(name) is some(service)
      and service.terms == was.terms
      and identical(service.includes, was.includes)
      and (every other: Reset {
        service.resets.has(other) == (was.resets.has(other) or (names.has(name) and other == reset))
      })
      and if not names.has(name) or was.resets.has(reset) { identical(service, was) }
  }

  claim if every name, was in old services { not names.has(name) or was.resets.has(reset) } {
    identical(services, old services)
  }

  for name, edit service in services {
    if names.has(name) { service.resets.add(reset) }
  }
}

// Returns the point that `service` counts from. A job that's dated after `today` doesn't count yet.
pub fn Equipment.last_reset(self, service: Service, today: Day) -> Reset {
  claim result == @start or (service.resets.has(result) and result.day <= today)
  claim every reset in service.resets { reset.day > today or not is_later(reset, result) }

  // No job is passed over for an earlier one, or for one with fewer hours on the same day.
  claim every reset in service.resets {
    if result.day <= reset.day <= today {
      reset.day == result.day and (reset.total else 0) <= (result.total else 0)
    }
  }

  var last = @start
  for reset in service.resets {
    if reset.day <= today and is_later(reset, last) { last = reset }
  }

  last
}

// Two jobs on one day are told apart by their hours.
fn is_later(a: Reset, b: Reset) -> Bool { (a.day, a.total else 0) > (b.day, b.total else 0) }

// The rest of this file defines the terms that the claims use, here and in duelist.stet.

spec fn Reset.matches_a_reading_of(self, meter: Meter) -> Bool {
  any reading in meter.readings { reading.day == @day and reading.total == @total }
}

pub spec fn Equipment.has_service(self, service: Service) -> Bool {
  any _, each in @services { identical(each, service) }
}

// Whether completing the service `done` should reset the one called `name`.
pub spec fn Equipment.job_resets(self, done: Str, name: Str) -> Bool {
  name == done or (@services.get(done) is some(service) and service.includes.has(name))
}

// Whether no service, job, reading or replacement that `before` had has been lost.
pub spec fn Equipment.has_all_of(self, before: Equipment) -> Bool {
  has_jobs = every name, was in before.services {
    @services.get(name) is some(service)
      and identical(service.includes, was.includes)
      and every reset in was.resets { service.resets.has(reset) }
  }

  was = before.meter else return has_jobs
  has_jobs
    and @meter is some(meter)
    and meter.replacements.has_all(was.replacements)
    and every reading in was.readings { meter.readings.has(reading) }
}

// Whether each day and value that `before` had read still stands for the same reading.
pub spec fn Equipment.keeps_earliest_readings(self, before: Equipment) -> Bool {
  was = before.meter else return true
  @meter is some(meter) and every reading in was.readings {
    if was.is_earliest(reading) { meter.is_earliest(reading) }
  }
}

// Whether `before` already had each job, reading and replacement that's dated after `day`.
pub spec fn Equipment.has_nothing_new_after(self, day: Int, before: Equipment) -> Bool {
  had_jobs = every name, service in @services {
    every reset in service.resets {
      reset.day <= day or (before.services.get(name) is some(was) and was.resets.has(reset))
    }
  }

  meter = @meter else return had_jobs
  had_jobs and every reading in meter.readings {
    reading.day <= day or (before.meter is some(was) and was.readings.has(reading))
  }
}

// Whether everything but the service `name` is just as it was.
pub spec fn Equipment.differs_only_in(self, name: Str, before: Equipment) -> Bool {
  @branch == before.branch
    and @start == before.start
    and identical(@meter, before.meter)
    and every other: Text {
      other == name or identical(@services.get(other), before.services.get(other))
    }
}

pub spec fn Equipment.differs_only_in_meter(self, before: Equipment) -> Bool {
  @branch == before.branch and @start == before.start and identical(@services, before.services)
}

// Whether the job has been entered, and counts from the reading that its day and value stand for.
pub spec fn Equipment.remembers_job(self, done: Str, day: Day, shown: Int?) -> Bool {
  if shown is none { return @remembers_reset(done, Reset { day, total: none }) }
  @meter is some(meter) and any reading in meter.readings {
    reading.day == day
      and reading.shown == shown
      and meter.is_earliest(reading)
      and @remembers_reset(done, Reset { day, total: reading.total })
  }
}

spec fn Equipment.remembers_reset(self, done: Str, reset: Reset) -> Bool {
  @services.get(done) is some(major) and major.resets.has(reset) and every name in major.includes {
    @services.get(name) is some(minor) and minor.resets.has(reset)
  }
}

// Whether `done` and all that it includes count their hours from this reading, or a higher one.
spec fn Equipment.counts_hours_from(self, done: Str, day: Day, shown: Int) -> Bool {
  @meter is some(meter) and any reading in meter.readings {
    reading.day == day and reading.shown == shown and every name, service in @services {
      if @job_resets(done, name) { (@last_reset(service, day).total else 0) >= reading.total }
    }
  }
}

// The prover doesn't find this among all the other claims of Equipment.complete.
proof fn jobs_set_the_hours(unit: Equipment, done: Str, day: Day) {
  claim every shown: Int {
    if unit.remembers_job(done, day, shown) { unit.counts_hours_from(done, day, shown) }
  }
}

// A machine that has lost nothing still knows each job that was entered as that same job.
pub proof fn jobs_stay_known(before: Equipment, after: Equipment) {
  require after.has_all_of(before) and after.keeps_earliest_readings(before)

  claim every done: Text, day: Day, shown: Int? {
    if before.remembers_job(done, day, shown) { after.remembers_job(done, day, shown) }
  }
}

// Whether this is `before` with just this job and its reading added, if it didn't have them.
pub spec fn Equipment.is_after_completing(
  self,
  done: Str,
  day: Day,
  shown: Int?,
  before: Equipment,
) -> Bool {
  if @branch != before.branch or @start != before.start { return false }
  if shown is none {
    return identical(@meter, before.meter) and @is_after_resetting(done, day, none, before)
  }

  before.meter is some(was) and @meter is some(meter) and any reading in meter.readings {
    reading.day == day
      and reading.shown == shown
      and meter.is_after_recording(reading, was)
      and @is_after_resetting(done, day, reading.total, before)
  }
}

// Whether the services are as they were, but that each that `done` resets has this reset too.
spec fn Equipment.is_after_resetting(
  self,
  done: Str,
  day: Day,
  total: Tenths?,
  before: Equipment,
) -> Bool {
  @services.keys() == before.services.keys() and every name, was in before.services {
    @services.get(name) is some(service)
      and service.terms == was.terms
      and identical(service.includes, was.includes)
      and every reset: Reset {
        service.resets.has(reset)
          == (was.resets.has(reset)
            or (before.job_resets(done, name) and reset == Reset { day, total }))
      }
  }
}

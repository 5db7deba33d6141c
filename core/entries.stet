// Makes an entry for every service of every machine: a job if it has a due day, or else an undated
// one.

import ./due { Due, Outlook }
import ./equipment { Equipment, Service }
import ./units { Day, Period }

// The next time that a service is needed. `includes` names the smaller services that it resets.
// `counts_from` is the day of its last reset, or the start of the equipment's records.
// `is_hours_unknown` marks a service whose hours limit has no day, measured or projected. With any
// hours limit, `last_read` is the day of the meter's latest reading, up to the plan's day.
pub data Job {
  branch: Text,
  equipment: Text,
  service: Text,
  includes: List<Text>,
  counts_from: Day,
  due: Due,
  is_hours_unknown: Bool,
  last_read: Day?,
}

// A service that has only an hours limit, on a machine with no recent use to project from.
// `last_read` is the day of the meter's latest reading, up to the plan's day.
pub data Undated { branch: Text, equipment: Text, service: Text, last_read: Day? }

pub data Entries { jobs: List<Job>, undated: List<Undated> }

pub fn list_entries(fleet: Map<Text, Equipment>, today: Day, recent_days: Period) -> Entries {
  // Every service is listed just once. Each job is a real service's, so it can't cover one that it
  // wouldn't reset.
  claim every job: Job {
    result.jobs.count_of(job) == once_if(is_next_job(job, fleet, today, recent_days))
  }

  claim every item: Undated {
    result.undated.count_of(item) == once_if(has_no_date(item, fleet, today, recent_days))
  }

  var jobs = List<Job>(), undated = List<Undated>()
  for id, unit in fleet {
    invariant every job: Job {
      jobs.count_of(job)
        == once_if(not _rest.has(job.equipment) and is_next_job(job, fleet, today, recent_days))
    }

    invariant every item: Undated {
      undated.count_of(item)
        == once_if(not _rest.has(item.equipment) and has_no_date(item, fleet, today, recent_days))
    }

    spec earlier_jobs = jobs
    spec earlier_undated = undated
    for name, service in unit.services {
      invariant every job: Job {
        jobs.count_of(job)
          == earlier_jobs.count_of(job) + once_if(
            job.equipment == id
              and not _rest.has(job.service)
              and is_next_job(job, fleet, today, recent_days)
          )
      }

      invariant every item: Undated {
        undated.count_of(item)
          == earlier_undated.count_of(item) + once_if(
            item.equipment == id
              and not _rest.has(item.service)
              and has_no_date(item, fleet, today, recent_days)
          )
      }

      match take entry_for(id, unit, name, service, today, recent_days) {
        :job(job) => jobs.push(job)
        :undated(item) => undated.push(item)
      }
    }
  }

  Entries { jobs, undated }
}

type Entry = job(Job) | undated(Undated)

fn entry_for(
  id: Str,
  unit: Equipment,
  name: Str,
  service: Service,
  today: Day,
  recent_days: Period,
) -> Entry {
  proved require unit.has_service(service)

  outlook = Outlook.new(unit, service, today, recent_days)
  due = outlook.due else return :undated(Undated {
    branch: unit.branch,
    equipment: id,
    service: name,
    last_read: outlook.last_read,
  })

  :job(Job {
    branch: unit.branch,
    equipment: id,
    service: name,
    includes: service.includes.keys(),
    counts_from: outlook.counts_from,
    due,
    is_hours_unknown: outlook.is_hours_unknown,
    last_read: outlook.last_read,
  })
}

pub spec fn once_if(condition: Bool) -> Int {
  if condition { 1 } else { 0 }
}

// This fixes every field, so a service has at most one such job.
pub spec fn is_next_job(
  job: Job,
  fleet: Map<Text, Equipment>,
  today: Day,
  recent_days: Period,
) -> Bool {
  fleet.get(job.equipment) is some(unit)
    and unit.services.get(job.service) is some(service)
    and job.branch == unit.branch
    and job.includes == service.includes.keys()
    and Outlook.new(unit, service, today, recent_days) == Outlook {
      counts_from: job.counts_from,
      due: job.due,
      is_hours_unknown: job.is_hours_unknown,
      last_read: job.last_read,
    }
}

pub spec fn has_no_date(
  item: Undated,
  fleet: Map<Text, Equipment>,
  today: Day,
  recent_days: Period,
) -> Bool {
  fleet.get(item.equipment) is some(unit)
    and unit.services.get(item.service) is some(service)
    and item.branch == unit.branch
    and Outlook.new(unit, service, today, recent_days).due is none
    and item.last_read == Outlook.new(unit, service, today, recent_days).last_read
}

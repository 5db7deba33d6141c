// Sorts every service of every machine into overdue work, visits, and those with no date yet.

import ./due { next_due }
import ./equipment { Equipment }
import ./units { Day, Period }
import ./visits { Job, Visit, gather, keeps_windows, times_in }

// A service that has only an hours limit, on a machine with no recent use to project from.
pub data Undated { branch: Text, equipment: Text, service: Text }

// `overdue` has the jobs whose windows have closed, oldest first. `visits` is in order of day and
// then of branch.
pub data Plan { overdue: List<Job>, visits: List<Visit>, undated: List<Undated> }

pub fn make_plan(fleet: Map<Text, Equipment>, today: Day, recent_days: Period) -> Plan {
  spec listed = list_jobs(fleet, today, recent_days)

  claim every visit in result.visits { keeps_windows(visit, today) }
  claim every job in result.overdue { job.due.latest < today }

  // No job is lost, repeated or made up.
  claim every job: Job {
    result.overdue.count_of(job) + times_in(result.visits, job) == listed.0.count_of(job)
  }

  claim result.undated == listed.1

  // Each of the fleet's services is listed just once, and nothing else is.
  claim every job: Job {
    result.overdue.count_of(job) + times_in(result.visits, job)
      == once_if(is_next_job(job, fleet, today, recent_days))
  }

  claim every item: Undated {
    result.undated.count_of(item) == once_if(has_no_date(item, fleet, today, recent_days))
  }

  (jobs, undated) = list_jobs(fleet, today, recent_days)
  var overdue = jobs.filter(job => job.due.latest < today)
  overdue.sort_by(job => job.due.latest)
  Plan {
    overdue,
    visits: visit_branches(jobs.filter(job => job.due.latest >= today), today),
    undated,
  }
}

spec fn once_if(condition: Bool) -> Int {
  if condition { 1 } else { 0 }
}

// This fixes every field, so a service has at most one such job.
spec fn is_next_job(
  job: Job,
  fleet: Map<Text, Equipment>,
  today: Day,
  recent_days: Period,
) -> Bool {
  fleet.get(job.equipment) is some(unit)
    and unit.services.get(job.service) is some(service)
    and job.branch == unit.branch
    and job.includes == service.includes.keys()
    and job.counts_from == unit.last_reset(service, today).day
    and job.due == next_due(unit, job.service, today, recent_days)
}

spec fn has_no_date(
  item: Undated,
  fleet: Map<Text, Equipment>,
  today: Day,
  recent_days: Period,
) -> Bool {
  fleet.get(item.equipment) is some(unit)
    and unit.services.has(item.service)
    and item.branch == unit.branch
    and next_due(unit, item.service, today, recent_days) is none
}

fn visit_branches(jobs: [Job], today: Day) -> List<Visit> {
  proved require every job in jobs { job.due.latest >= today }

  claim every visit in result { keeps_windows(visit, today) }
  claim every job: Job { times_in(result, job) == jobs.count_of(job) }

  by_branch = jobs.group_by(job => job.branch)
  var proposed = List<Visit>()
  for branch, local in by_branch {
    invariant every job: Job {
      times_in(proposed, job) == if _rest.has(job.branch) { 0 } else { jobs.count_of(job) }
    }

    proposed.append(gather(branch, local, today))
  }

  proposed.sort_by(visit => (visit.day, visit.branch[..]))
  proposed
}

fn list_jobs(
  fleet: Map<Text, Equipment>,
  today: Day,
  recent_days: Period,
) -> (List<Job>, List<Undated>) {
  // Every service is listed, at its own branch and with its own window.
  claim every id, unit in fleet {
    every name, _ in unit.services {
      if next_due(unit, name, today, recent_days) is some(due) {
        any job in result.0 {
          job.branch == unit.branch
            and job.equipment == id
            and job.service == name
            and job.due == due
        }
      } else {
        result.1.has(Undated { branch: unit.branch, equipment: id, service: name })
      }
    }
  }

  // No job is repeated. Each is a real service's, so it can't cover one that it wouldn't reset.
  claim every job: Job {
    result.0.count_of(job) == once_if(is_next_job(job, fleet, today, recent_days))
  }

  claim every item: Undated {
    result.1.count_of(item) == once_if(has_no_date(item, fleet, today, recent_days))
  }

  var jobs = List<Job>(), undated = List<Undated>()
  for id, unit in fleet {
    invariant every job: Job {
      jobs.count_of(job)
        == once_if(not _rest.has(job.equipment) and is_next_job(job, fleet, today, recent_days))
    }

    invariant every item: Undated {
      undated.count_of(item)
        == once_if(not _rest.has(item.equipment) and has_no_date(item, fleet, today, recent_days))
    }

    spec earlier_jobs = jobs
    spec earlier_undated = undated
    for name, _ in unit.services {
      invariant every job: Job {
        jobs.count_of(job)
          == earlier_jobs.count_of(job) + once_if(
            job.equipment == id
              and not _rest.has(job.service)
              and is_next_job(job, fleet, today, recent_days)
          )
      }

      invariant every item: Undated {
        undated.count_of(item)
          == earlier_undated.count_of(item) + once_if(
            item.equipment == id
              and not _rest.has(item.service)
              and has_no_date(item, fleet, today, recent_days)
          )
      }

      if next_job(id, unit, name, today, recent_days) is some(job) {
        jobs.push(job)
      } else {
        undated.push(Undated { branch: unit.branch, equipment: id, service: name })
      }
    }
  }

  // This names the job that the first claim says there is.
  prove every id, unit in fleet {
    every name, _ in unit.services {
      if next_job(id, unit, name, today, recent_days) is some(job) {
        jobs.count_of(job) == 1 and jobs.has(job)
      }
    }
  }

  (jobs, undated)
}

fn next_job(id: Str, unit: Equipment, name: Str, today: Day, recent_days: Period) -> Job? {
  require unit.services.has(name)

  service = unit.services[name]
  Job {
    branch: unit.branch,
    equipment: id,
    service: name,
    includes: service.includes.keys(),
    counts_from: unit.last_reset(service, today).day,
    due: try next_due(unit, name, today, recent_days),
  }
}

// Makes the plan, in stages: it lists each service's entry, groups the jobs into visits, orders the
// overdue work, gives each branch its notice and explains the work that's blocked.

import ./blocked { Blocked, is_explained }
import ./due { hours_limit_has_no_day, is_last_read }
import ./entries { Entries, Job, Undated, has_no_date, is_next_job, list_entries, once_if }
import ./equipment { Equipment }
import ./notice { Notices, are_put_back, give_notice }
import ./open_days { Openings }
import ./overdue { follows_order, list_overdue, order_overdue }
import ./units { Day, Period }
import ./visits { Grouping, Visit, group_jobs, keeps_rules, times_in }

// `overdue` has the jobs whose windows have closed, oldest first. Each is also in a visit, whose
// own overdue work keeps that order. `visits` is in order of day and then of branch, and `blocked`
// is in the order that its windows close.
pub data Plan {
  overdue: List<Job>,
  visits: List<Visit>,
  blocked: List<Blocked>,
  undated: List<Undated>,
}

pub fn make_plan(
  fleet: Map<Text, Equipment>,
  openings: Openings,
  notices: Notices,
  today: Day,
  recent_days: Period,
) -> Plan {
  spec listed = list_entries(fleet, today, recent_days)
  spec grouped = group_jobs(listed.jobs, openings, today)
  spec before_notice = order_overdue(grouped.visits, list_overdue(listed.jobs, today))

  claim every visit in result.visits { keeps_rules(visit, openings.at(visit.branch), today) }
  claim every job in result.overdue { job.due.latest < today }
  claim every entry in result.blocked { is_explained(entry, openings.at(entry.job.branch), today) }

  // Grouping knows nothing of notice, which only puts its visits back.
  claim are_put_back(result.visits, before_notice, openings, notices, today)
  claim result.blocked.map(entry => entry.job) == grouped.blocked

  // No job is lost, repeated or made up.
  claim every job: Job { times_planned(result, job) == listed.jobs.count_of(job) }

  claim result.undated == listed.undated

  // Each of the fleet's services is listed just once, and nothing else is.
  claim every job: Job {
    times_planned(result, job) == once_if(is_next_job(job, fleet, today, recent_days))
  }

  // The overdue list has each service whose window has closed, and a visit has each of those too.
  claim every job: Job {
    result.overdue.count_of(job)
      == once_if(is_next_job(job, fleet, today, recent_days) and job.due.latest < today)
  }

  claim every job in result.overdue { times_in(result.visits, job) == 1 }
  claim every visit in result.visits { follows_order(visit.overdue, result.overdue) }

  claim every item: Undated {
    result.undated.count_of(item) == once_if(has_no_date(item, fleet, today, recent_days))
  }

  // An hours limit that has no day is never hidden. Its service is undated or marked, and no other
  // is marked. Each entry with an hours limit says when its meter was last read.
  claim every job: Job {
    if times_planned(result, job) > 0 {
      fleet.get(job.equipment) is some(unit)
        and unit.services.get(job.service) is some(service)
        and job.is_hours_unknown == hours_limit_has_no_day(unit, service, today, recent_days)
        and is_last_read(job.last_read, unit, service, today)
    }
  }

  claim every item in result.undated {
    fleet.get(item.equipment) is some(unit)
      and unit.services.get(item.service) is some(service)
      and is_last_read(item.last_read, unit, service, today)
  }

  Entries { jobs, undated } = take list_entries(fleet, today, recent_days)
  overdue = list_overdue(jobs, today)
  Grouping { visits, blocked } = take group_jobs(jobs, openings, today)

  // Overdue work is never blocked, so it has to be in a visit.
  prove every job in overdue { blocked.count_of(job) == 0 and jobs.count_of(job) == 1 }
  Plan {
    overdue,
    visits: give_notice(order_overdue(visits, overdue), openings, notices, today),
    blocked: blocked.map(job => Blocked.new(job, openings.at(job.branch), today)),
    undated,
  }
}

// Whatever the branches' notice, a plan has the same services with the same due days. A branch that
// needs none has the visits that it would if no branch needed any.
pub proof fn notice_moves_nothing_else(
  fleet: Map<Text, Equipment>,
  openings: Openings,
  notices: Notices,
  today: Day,
  recent_days: Period,
) {
  spec plan = make_plan(fleet, openings, notices, today, recent_days)
  spec without = make_plan(fleet, openings, Notices.new(), today, recent_days)

  claim every job: Job {
    times_in(plan.visits, job) == times_in(without.visits, job)
      and plan.overdue.count_of(job) == without.overdue.count_of(job)
  }

  claim plan.blocked.map(entry => entry.job) == without.blocked.map(entry => entry.job)
  claim plan.undated == without.undated
  claim every visit: Visit {
    if notices.at(visit.branch) == 0 {
      plan.visits.count_of(visit) == without.visits.count_of(visit)
    }
  }
}

spec fn times_planned(plan: Plan, job: Job) -> Int {
  times_in(plan.visits, job) + plan.blocked.map(entry => entry.job).count_of(job)
}

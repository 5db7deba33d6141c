// Sorts every service of every machine into visits, blocked work, and those with no date yet, and
// lists those that are overdue.

import ./due { hours_limit_has_no_day, is_last_read }
import ./entries { Entries, Job, Undated, has_no_date, is_next_job, list_entries, once_if }
import ./equipment { Equipment }
import ./notice { Notices, is_put_back, with_notice }
import ./open_days { OpenDays, Openings }
import ./units { Day, Period }
import ./visits { Visit, gather, is_blocked, keeps_rules, times_in }

// A job with no open day left in its window, and the nearest open day on either side of that. The
// earlier one is left out unless it's today or later, and after the day that the job counts from.
pub data Blocked { job: Job, open_before: Int?, open_after: Int }

// `overdue` has the jobs whose windows have closed, oldest first. Each is also in a visit, whose
// own overdue work keeps that order. `visits` is in order of day and then of branch, and `blocked`
// is in the order that its windows close.
pub data Plan {
  overdue: List<Job>,
  visits: List<Visit>,
  blocked: List<Blocked>,
  undated: List<Undated>,
}

pub fn make_plan(
  fleet: Map<Text, Equipment>,
  openings: Openings,
  notices: Notices,
  today: Day,
  recent_days: Period,
) -> Plan {
  spec listed = list_entries(fleet, today, recent_days)
  spec grouped = visit_branches(listed.jobs, list_overdue(listed.jobs, today), openings, today)

  claim every visit in result.visits { keeps_rules(visit, openings.at(visit.branch), today) }
  claim every job in result.overdue { job.due.latest < today }
  claim every entry in result.blocked { is_explained(entry, openings.at(entry.job.branch), today) }

  // Grouping knows nothing of notice, which only puts its visits back.
  claim is_scheduled(result.visits, grouped.0, openings, notices, today)
  claim result.blocked.map(entry => entry.job) == grouped.1

  // No job is lost, repeated or made up.
  claim every job: Job { times_planned(result, job) == listed.jobs.count_of(job) }

  claim result.undated == listed.undated

  // Each of the fleet's services is listed just once, and nothing else is.
  claim every job: Job {
    times_planned(result, job) == once_if(is_next_job(job, fleet, today, recent_days))
  }

  // The overdue list has each service whose window has closed, and a visit has each of those too.
  claim every job: Job {
    result.overdue.count_of(job)
      == once_if(is_next_job(job, fleet, today, recent_days) and job.due.latest < today)
  }

  claim every job in result.overdue { times_in(result.visits, job) == 1 }
  claim every visit in result.visits { follows_order(visit.overdue, result.overdue) }

  claim every item: Undated {
    result.undated.count_of(item) == once_if(has_no_date(item, fleet, today, recent_days))
  }

  // An hours limit that has no day is never hidden. Its service is undated or marked, and no other
  // is marked. Each entry with an hours limit says when its meter was last read.
  claim every job: Job {
    if times_planned(result, job) > 0 {
      fleet.get(job.equipment) is some(unit)
        and unit.services.get(job.service) is some(service)
        and job.is_hours_unknown == hours_limit_has_no_day(unit, service, today, recent_days)
        and is_last_read(job.last_read, unit, service, today)
    }
  }

  claim every item in result.undated {
    fleet.get(item.equipment) is some(unit)
      and unit.services.get(item.service) is some(service)
      and is_last_read(item.last_read, unit, service, today)
  }

  Entries { jobs, undated } = list_entries(fleet, today, recent_days)
  overdue = list_overdue(jobs, today)
  (visits, blocked) = visit_branches(jobs, overdue, openings, today)

  // Overdue work is never blocked, so it has to be in a visit.
  prove every job in overdue { blocked.count_of(job) == 0 and jobs.count_of(job) == 1 }
  Plan {
    overdue,
    visits: schedule(visits, openings, notices, today),
    blocked: blocked.map(job => Blocked.new(job, openings.at(job.branch), today)),
    undated,
  }
}

// Whatever the branches' notice, a plan has the same services with the same due days. A branch that
// needs none has the visits that it would if no branch needed any.
pub proof fn notice_moves_nothing_else(
  fleet: Map<Text, Equipment>,
  openings: Openings,
  notices: Notices,
  today: Day,
  recent_days: Period,
) {
  spec plan = make_plan(fleet, openings, notices, today, recent_days)
  spec without = make_plan(fleet, openings, Notices.new(), today, recent_days)

  claim every job: Job {
    times_in(plan.visits, job) == times_in(without.visits, job)
      and plan.overdue.count_of(job) == without.overdue.count_of(job)
  }

  claim plan.blocked.map(entry => entry.job) == without.blocked.map(entry => entry.job)
  claim plan.undated == without.undated
  claim every visit: Visit {
    if notices.at(visit.branch) == 0 {
      plan.visits.count_of(visit) == without.visits.count_of(visit)
    }
  }
}

spec fn times_planned(plan: Plan, job: Job) -> Int {
  times_in(plan.visits, job) + plan.blocked.map(entry => entry.job).count_of(job)
}

// Whether `list` has all of the `work`, and in the same order.
spec fn follows_order(work: [Job], list: [Job]) -> Bool {
  every later, job in work {
    list.find(job) is some(place)
      and every earlier in 0..later { list.find(work[earlier]) is some(before) and before <= place }
  }
}

// Whether the job is blocked, and the entry has the nearest open days that the team could use.
spec fn is_explained(entry: Blocked, open: OpenDays, today: Day) -> Bool {
  due = entry.job.due
  allowed = max(today, entry.job.counts_from + 1)
  due.latest >= today
    and entry.open_after > due.latest
    and open.has(entry.open_after)
    and (every day in max(today, due.earliest)..entry.open_after { not open.has(day) })
    and if entry.open_before is some(before) {
      allowed <= before < due.earliest
        and open.has(before)
        and every day in before + 1..due.earliest { not open.has(day) }
    } else {
      every day in allowed..due.earliest { not open.has(day) }
    }
}

fn Blocked.new(job: Job, open: OpenDays, today: Day) -> Blocked {
  claim result.job == job
  claim if is_blocked(job, open, today) { is_explained(result, open, today) }

  // The rest of the window is shut, so both searches can start from its end.
  before = open.last_up_to(job.due.latest)
  Blocked {
    job,
    open_before: if before >= today and before > job.counts_from { before } else { none },
    open_after: open.first_from(job.due.latest),
  }
}

fn list_overdue(jobs: [Job], today: Day) -> List<Job> {
  var overdue = jobs.filter(job => job.due.latest < today)
  overdue.sort_by(job => job.due.latest)
  overdue
}

// Returns the visits, with their overdue work in the order of `overdue`, and the jobs that are
// blocked.
fn visit_branches(
  jobs: [Job],
  overdue: [Job],
  openings: Openings,
  today: Day,
) -> (List<Visit>, List<Job>) {
  proved require has_unique_names(overdue)
  proved require every job in jobs {
    if job.due.latest < today { overdue.has(job) }
  }

  claim every visit in result.0 { follows_order(visit.overdue, overdue) }
  claim every visit in result.0 { keeps_rules(visit, openings.at(visit.branch), today) }
  claim every job in result.1 { is_blocked(job, openings.at(job.branch), today) }
  claim every job: Job {
    times_in(result.0, job) + result.1.count_of(job) == jobs.count_of(job)
  }

  by_branch = jobs.group_by(job => job.branch)
  var proposed = List<Visit>(), blocked = List<Job>()
  for branch, local in by_branch {
    invariant every job: Job {
      times_in(proposed, job) + blocked.count_of(job)
        == if _rest.has(job.branch) { 0 } else { jobs.count_of(job) }
    }

    (visits, left) = gather(branch, local, openings.at(branch), today)
    proposed.append(visits)
    blocked.append(left)
  }

  blocked.sort_by(job => job.due.latest)
  (order_overdue(proposed, overdue), blocked)
}

// Puts each visit's overdue work in the order that it has in `overdue`.
fn order_overdue(take visits: List<Visit>, overdue: [Job]) -> List<Visit> {
  proved require has_unique_names(overdue)
  proved require every visit in visits {
    every job in visit.overdue { overdue.has(job) }
  }

  claim result.size == (old visits).size
  claim every at, visit in result { is_reordered(visit, (old visits)[at]) }
  claim every visit in result { follows_order(visit.overdue, overdue) }
  claim every job: Job { times_in(result, job) == times_in(old visits, job) }

  // Names are borrowed, where whole jobs would have to be copied.
  var places = Map<(Str, Str), Int>()
  for at, job in overdue {
    invariant every seen in overdue[..at] { places.has((seen.equipment, seen.service)) }
    invariant every each in overdue {
      if places.get((each.equipment, each.service)) is some(place) { overdue.find(each) == place }
    }

    _ = places.get_or_insert((job.equipment, job.service), at)
  }

  var ordered = List<Visit>()
  for at, visit in take visits {
    invariant ordered.size == at
    invariant every each in ordered { follows_order(each.overdue, overdue) }

    var next = visit
    next.overdue.sort_by(job => places[(job.equipment, job.service)])
    ordered.push(next)
  }

  ordered
}

spec fn is_reordered(visit: Visit, was: Visit) -> Bool {
  visit == Visit { ..was, overdue: visit.overdue } and is_permutation(visit.overdue, was.overdue)
}

spec fn has_unique_names(jobs: [Job]) -> Bool {
  every a in jobs {
    every b in jobs {
      a == b or a.equipment != b.equipment or a.service != b.service
    }
  }
}

// Whether each visit is one of `grouped`, put back for its branch's notice. A branch that needs
// none has just the visits that it had.
spec fn is_scheduled(
  visits: [Visit],
  grouped: [Visit],
  openings: Openings,
  notices: Notices,
  today: Day,
) -> Bool {
  (every visit in visits {
    any was in grouped {
      is_put_back(visit, was, notices.at(visit.branch), openings.at(visit.branch), today)
    }
  })
    and every visit: Visit {
      if notices.at(visit.branch) == 0 { visits.count_of(visit) == grouped.count_of(visit) }
    }
}

// Gives each branch its notice, and then puts the visits in order.
fn schedule(
  take visits: List<Visit>,
  openings: Openings,
  notices: Notices,
  today: Day,
) -> List<Visit> {
  proved require every visit in visits { keeps_rules(visit, openings.at(visit.branch), today) }

  claim every visit in result { keeps_rules(visit, openings.at(visit.branch), today) }
  claim every job: Job { times_in(result, job) == times_in(old visits, job) }
  claim is_scheduled(result, old visits, openings, notices, today)

  var scheduled = List<Visit>()
  for at, visit in take visits {
    invariant every job: Job {
      times_in(scheduled, job) == times_in((old visits)[..at], job)
    }

    invariant is_scheduled(scheduled, (old visits)[..at], openings, notices, today)

    notice = notices.at(visit.branch)
    open = openings.at(visit.branch)
    scheduled.push(with_notice(visit, notice, open, today))
  }

  scheduled.sort_by(visit => (visit.day, visit.branch[..]))
  scheduled
}

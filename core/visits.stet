// Gathers each branch's jobs into as few visits as the open days of their windows allow.

import ./blocked { is_blocked }
import ./entries { Job }
import ./open_days { OpenDays, Openings }
import ./units { Day, WindowDay }

// A trip to a branch, proposed for `day`. Any open day from `earliest` to `latest` would also do.
// Its work is `overdue` and `jobs`. `covered` has the services that need no work of their own,
// because that work includes them. A catch-up visit has all of its branch's overdue services, in
// `overdue` or `covered`, and offers just the first open day from today on.
pub data Visit {
  branch: Text,
  day: Int,
  earliest: Int,
  latest: Int,
  is_catch_up: Bool,
  overdue: List<Job>,
  jobs: List<Job>,
  covered: List<Job>,
}

// Each job is either in one of the visits, or blocked.
pub data Grouping { visits: List<Visit>, blocked: List<Job> }

// The four rules that every visit keeps, at each stage of planning.
pub spec fn keeps_rules(visit: Visit, open: OpenDays, today: Int) -> Bool {
  keeps_windows(visit, today)
    and keeps_calendar(visit, open)
    and catches_up(visit, open, today)
    and is_last_chance(visit, open)
}

// The visit's work suits every day that it offers.
pub spec fn keeps_windows(visit: Visit, today: Int) -> Bool {
  today <= visit.earliest <= visit.day <= visit.latest
    and visit.overdue.size + visit.jobs.size > 0
    and (every late in visit.overdue { late.branch == visit.branch and late.due.latest < today })
    and (every job in visit.jobs {
      job.branch == visit.branch
        and job.due.earliest <= visit.earliest
        and visit.latest <= job.due.latest
    })
    and (every minor in visit.covered {
      minor.branch == visit.branch
        and (minor.due.latest < today or visit.latest <= minor.due.latest)
        and (is_included(minor, visit.overdue) or is_included(minor, visit.jobs))
    })
}

spec fn is_included(minor: Job, work: [Job]) -> Bool {
  any major in work {
    major.equipment == minor.equipment and major.includes.has(minor.service)
  }
}

// A visit that has an overdue service says so, and offers just the first open day from today on.
spec fn catches_up(visit: Visit, open: OpenDays, today: Int) -> Bool {
  visit.is_catch_up
      == (visit.overdue.size > 0 or any minor in visit.covered { minor.due.latest < today })
    and if visit.is_catch_up {
      every day in today..visit.latest { not open.has(day) }
    }
}

// A visit offers the open days from its first to its last, so these are all that could be shut.
pub spec fn keeps_calendar(visit: Visit, open: OpenDays) -> Bool {
  open.has(visit.earliest) and open.has(visit.day) and open.has(visit.latest)
}

// Whether the visit has a service whose window has no open day after the visit's last. That's so
// of any that's overdue.
spec fn is_last_chance(visit: Visit, open: OpenDays) -> Bool {
  visit.overdue.size > 0
    or (any job in visit.jobs { closes_by(job, visit.latest, open) })
    or any minor in visit.covered { closes_by(minor, visit.latest, open) }
}

spec fn closes_by(job: Job, last: Int, open: OpenDays) -> Bool {
  every day in last + 1..=job.due.latest { not open.has(day) }
}

pub spec fn times_in(visits: [Visit], job: Job) -> Int {
  visits.sum(
    visit => visit.overdue.count_of(job) + visit.jobs.count_of(job) + visit.covered.count_of(job)
  )
}

// The blocked jobs are in the order that their windows close.
pub fn group_jobs(jobs: [Job], openings: Openings, today: Day) -> Grouping {
  claim every visit in result.visits { keeps_rules(visit, openings.at(visit.branch), today) }
  claim every job in result.blocked { is_blocked(job, openings.at(job.branch), today) }
  claim every job: Job {
    times_in(result.visits, job) + result.blocked.count_of(job) == jobs.count_of(job)
  }

  by_branch = jobs.group_by(job => job.branch)
  var visits = List<Visit>(), blocked = List<Job>()
  for branch, local in by_branch {
    invariant every job: Job {
      times_in(visits, job) + blocked.count_of(job)
        == if _rest.has(job.branch) { 0 } else { jobs.count_of(job) }
    }

    gathered = gather(branch, local, openings.at(branch), today)
    visits.append(gathered.visits)
    blocked.append(gathered.blocked)
  }

  blocked.sort_by(job => job.due.latest)
  Grouping { visits, blocked }
}

// Groups one branch's jobs. Its visits are in order of their days.
fn gather(branch: Str, jobs: [Job], open: OpenDays, today: Day) -> Grouping {
  proved require every job in jobs { job.branch == branch }

  claim every visit in result.visits { visit.branch == branch and keeps_rules(visit, open, today) }
  claim every job in result.blocked { job.branch == branch and is_blocked(job, open, today) }
  claim every job: Job {
    times_in(result.visits, job) + result.blocked.count_of(job) == jobs.count_of(job)
  }

  var blocked = jobs.filter(job => is_blocked(job, open, today))
  var waiting = jobs.filter(job => not is_blocked(job, open, today)), visits = List<Visit>()

  // A major service includes more than any of its minor ones, so this puts it ahead of them.
  waiting.sort_by(job => -job.includes.size)
  while not waiting.is_empty() {
    invariant every job: Job {
      times_in(visits, job) + waiting.count_of(job) + blocked.count_of(job) == jobs.count_of(job)
    }

    decreases waiting.size

    var included = Included(), visit = take_visit(branch, edit waiting, edit included, open, today)
    cover_blocked(edit visit, edit blocked, included, open, today)
    visits.push(visit)
  }

  Grouping { visits, blocked }
}

// Some visit has to come by the last open day of the first window to close. Making it that late
// lets it take every job that an earlier one could, which is why no plan has fewer visits. If that
// window has closed already, this is the catch-up visit, which comes as soon as it can.
fn take_visit(
  branch: Str,
  edit waiting: List<Job>,
  edit included: Included,
  open: OpenDays,
  today: Day,
) -> Visit {
  proved require waiting.size > 0 and included.by_equipment.is_empty()
  proved require every job in waiting { job.branch == branch and not is_blocked(job, open, today) }

  claim result.branch == branch and keeps_rules(result, open, today)
  claim included.is_that_of(result.overdue, result.jobs)
  claim waiting.size < old waiting.size
  claim every job in waiting { job.branch == branch and not is_blocked(job, open, today) }
  claim every job: Job {
    result.overdue.count_of(job)
        + result.jobs.count_of(job)
        + result.covered.count_of(job)
        + waiting.count_of(job)
      == (old waiting).count_of(job)
  }

  closes = waiting.map(job => job.due.latest).min() else panic("a job is waiting")
  is_catch_up = closes < today
  latest = if is_catch_up { open.first_from(today) } else { open.last_up_to(closes) }
  var opens: WindowDay = today, first_due = closes
  var overdue = List<Job>(), jobs = List<Job>(), covered = List<Job>()
  for at, job in waiting.take() {
    invariant included.is_that_of(overdue, jobs)
    invariant today <= opens <= latest and first_due <= closes
    invariant overdue.size + jobs.size + covered.size + waiting.size == at

    // The work so far suits every day from `opens` to `latest`.
    invariant every each in overdue { each.branch == branch and closes <= each.due.latest < today }
    invariant every each in jobs {
      each.branch == branch and each.due.earliest <= opens and latest <= each.due.latest
    }

    invariant every each in covered {
      each.branch == branch
        and included.has(each)
        and (closes <= each.due.latest < today or latest <= each.due.latest)
    }

    // The service whose window closes first is in this visit.
    invariant overdue.size > 0
      or (any each in jobs { each.due.latest == closes })
      or (any each in covered { each.due.latest == closes })
      or every seen in (old waiting)[..at] { seen.due.latest != closes }

    // Each job so far is in just one of the four lists.
    invariant every each: Job {
      overdue.count_of(each) + jobs.count_of(each) + covered.count_of(each) + waiting.count_of(each)
        == (old waiting)[..at].count_of(each)
    }

    if included.has(job) {
      covered.push(job)
    } else if job.due.latest < today {
      included.add(job)
      overdue.push(job)
    } else if job.due.earliest <= latest {
      opens = max(opens, job.due.earliest)
      included.add(job)
      jobs.push(job)
    } else {
      waiting.push(job)
      continue
    }

    first_due = min(first_due, job.due.day)
  }

  // It aims for the first due day, so that grace is only used when that saves a trip.
  earliest = open.first_from(opens)
  day = max(open.last_up_to(first_due), earliest)
  Visit { branch, day, earliest, latest, is_catch_up, overdue, jobs, covered }
}

// Covers each blocked job that the visit's work includes, if the visit can come before that job's
// window closes. Its work is settled by now, so ending it sooner changes no other visit.
fn cover_blocked(
  edit visit: Visit,
  edit blocked: List<Job>,
  included: Included,
  open: OpenDays,
  today: Day,
) {
  proved require keeps_rules(visit, open, today)
  proved require included.is_that_of(visit.overdue, visit.jobs)
  proved require every job in blocked {
    job.branch == visit.branch and is_blocked(job, open, today)
  }

  claim visit.branch == (old visit).branch
  claim visit.overdue == (old visit).overdue and visit.jobs == (old visit).jobs
  claim keeps_rules(visit, open, today)
  claim every job in blocked { job.branch == visit.branch and is_blocked(job, open, today) }
  claim every job: Job {
    visit.covered.count_of(job) + blocked.count_of(job)
      == (old visit).covered.count_of(job) + (old blocked).count_of(job)
  }

  for at, job in blocked.take() {
    invariant every each: Job {
      visit.covered.count_of(each) + blocked.count_of(each)
        == (old visit).covered.count_of(each) + (old blocked)[..at].count_of(each)
    }

    if visit.earliest <= job.due.latest and included.has(job) {
      visit.latest = min(visit.latest, open.last_up_to(job.due.latest))
      visit.day = min(visit.day, visit.latest)
      visit.covered.push(job)
    } else {
      blocked.push(job)
    }
  }
}

// The services that a visit's work includes, by machine. A catch-up visit may have all of a
// branch's work, which would be slow to search for each job.
type Included { by_equipment: Map<Text, List<Text>> }

fn Included.new() -> Included { Included { by_equipment: Map() } }

spec fn Included.is_that_of(self, overdue: [Job], jobs: [Job]) -> Bool {
  every minor: Job {
    @has(minor) == (is_included(minor, overdue) or is_included(minor, jobs))
  }
}

fn Included.add(edit self, major: Job) {
  claim every minor: Job {
    @has(minor)
      == ((old self).has(minor)
        or (major.equipment == minor.equipment and major.includes.has(minor.service)))
  }

  if not major.includes.is_empty() {
    @by_equipment.get_or_insert(major.equipment, []).extend(major.includes)
  }
}

fn Included.has(self, minor: Job) -> Bool {
  @by_equipment.get(minor.equipment) is some(services) and services.has(minor.service)
}

// A slow, plain planner for plan_vs_plain_plan.tests, written from the rules in README.md and
// NOTES.md. It shares no logic with the real one: it lists the days that each service could use,
// one by one.

import ../core/entries { Job }
import ../duelist { NewClosure }

// `closures` has the bank's holidays too.
pub data Shut { weekdays: List<Int>, closures: List<NewClosure> }

pub fn Shut.is_open(self, day: Int) -> Bool {
  // Day 3 was a Sunday, and so was every seventh day before it.
  not @weekdays.has((day - 3 + 7000) % 7)
    and not @closures.any(each => each.first <= day <= each.last)
}

pub fn Shut.open_days(self, first: Int, last: Int) -> List<Int> {
  List.filled_by(max(last + 1 - first, 0), at => first + at).filter(day => @is_open(day))
}

fn Shut.next_open(self, from: Int) -> Int {
  var day = from
  while not @is_open(day) { day += 1 }
  day
}

// `work` has both the overdue work and the jobs.
pub data Trip { offered: List<Int>, is_catch_up: Bool, work: List<Job>, covered: List<Job> }

pub fn Trip.proposed(self) -> Int {
  served = @work + @covered
  @offered.last_where(day => served.all(job => day <= job.due.day)) else @offered[0]
}

// Drops the offered days that are too soon, but never the last one.
pub fn Trip.without_days_too_soon(self, notice: Int, today: Int) -> Trip {
  var offered = copy @offered
  while offered.size > 1 and offered[0] - today < notice { _ = offered.remove(0) }
  Trip { ..self, offered }
}

fn includes(work: [Job], job: Job) -> Bool {
  work.any(major => major.equipment == job.equipment and major.includes.has(job.service))
}

fn days_left(job: Job, shut: Shut, today: Int) -> List<Int> {
  shut.open_days(job.due.earliest, job.due.latest).filter(day => day >= today)
}

// Returns one branch's trips in order, and its blocked work.
pub fn plan_branch(jobs: [Job], shut: Shut, today: Int) -> (List<Trip>, List<Job>) {
  var late = jobs.filter(job => job.due.latest < today), trips = List<Trip>()
  var waiting = jobs.filter(job => not days_left(job, shut, today).is_empty())
  stuck = jobs.filter(job => not late.has(job) and not waiting.has(job))
  while not (late + waiting).is_empty() {
    is_catch_up = not late.is_empty()
    last_chances = waiting.filter_map(job => days_left(job, shut, today).last())
    day = if is_catch_up { shut.next_open(today) } else { last_chances.sorted()[0] }
    present = late + waiting.filter(job => job.due.earliest <= day <= job.due.latest)
    work = present.filter(job => not includes(present, job))
    covered = (late + waiting).filter(job => includes(work, job))
    offered: List<Int> = if is_catch_up {
      [day]
    } else {
      days_left(work[0], shut, today).filter(each => {
        work.all(job => job.due.earliest <= each)
          and (work + covered).all(job => each <= job.due.latest)
      })
    }

    trips.push(Trip { offered, is_catch_up, work, covered })
    waiting.retain(job => not (work + covered).has(job))
    late.clear()
  }

  var blocked = List<Job>()
  for job in stuck {
    if edit trips.first_where(trip => includes(trip.work, job)) is some(trip)
        and trip.offered[0] <= job.due.latest {
      trip.covered.push(job)
      trip.offered.retain(day => day <= job.due.latest)
    } else {
      blocked.push(job)
    }
  }

  (trips, blocked)
}

// The open days on either side of a blocked job's window.
pub fn nearest_days(job: Job, shut: Shut, today: Int) -> (Int?, Int) {
  before = shut.open_days(today, job.due.earliest - 1).last_where(day => day > job.counts_from)
  (before, shut.next_open(job.due.latest + 1))
}

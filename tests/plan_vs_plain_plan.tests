// Compares plans with the plain planner's, for drawn machines, calendars, holidays and notice.

import random
import ../core/entries { Job }
import ../core/plan { Plan }
import ../core/visits { Visit }
import ../duelist { NewClosure, NewService, Register }
import ./plain_plan { Shut, Trip, nearest_days, plan_branch }

// There are few days, so that windows and closures often meet. The last branch has no calendar.
const branches: List<Text> = ["York", "Leeds", "Hull"]
const names: List<Text> = ["oil", "filter", "annual", "overhaul"]

fn draw_fleet(edit rng: random.Rng) -> Register {
  var register = Register.new()
  for id in ["a", "b", "c", "d", "e"] {
    register.add_equipment(id, branches[rng.below(3)], rng.below(12) - 8, none)
    for at, name in names.first_items(1 + rng.below(4)) {
      register.add_service(id, NewService {
        name,
        days: 1 + rng.below(25),
        tenths: none,
        early_days: rng.below(1 + rng.below(12)),
        grace_days: rng.below(1 + rng.below(6)),
        includes: names[..at].filter(_ => rng.below(3) > 0),
      })
    }
  }

  register
}

fn draw_closures(edit rng: random.Rng) -> List<NewClosure> {
  List.filled_by(rng.below(4), _ => {
    first = rng.below(40) - 10
    NewClosure { first, last: first + rng.below(1 + rng.below(12)) }
  })
}

// Replaces every setting, and returns what shuts each branch.
fn draw_calendars(edit rng: random.Rng, edit register: Register) -> List<Shut> {
  holidays = draw_closures(edit rng)
  register.set_holidays(holidays)
  var shut = List.filled(3, Shut { weekdays: [], closures: holidays })
  for at in 0..2 {
    weekdays = List.filled_by(rng.below(7), _ => rng.below(7))
    closures = draw_closures(edit rng)
    register.set_calendar(branches[at], weekdays, closures)
    shut[at] = Shut { weekdays, closures: closures + holidays }
  }

  shut
}

// Replaces every branch's notice, which is often none, and returns them.
fn draw_notices(edit rng: random.Rng, edit register: Register) -> List<Int> {
  notices = branches.map(_ => rng.below(1 + rng.below(20)))
  for at, branch in branches { register.set_notice(branch, notices[at]) }
  notices
}

fn by_name(jobs: [Job]) -> List<Job> { jobs.sorted_by(job => (job.equipment[..], job.service[..])) }

fn expect_visit(visit: Visit, trip: Trip, shut: Shut, today: Int) {
  expect (visit.earliest, visit.latest) == (trip.offered[0], trip.offered[trip.offered.size - 1])
  expect shut.open_days(visit.earliest, visit.latest) == trip.offered
  expect (visit.day, visit.is_catch_up) == (trip.proposed(), trip.is_catch_up)
  expect by_name(visit.overdue) == by_name(trip.work.filter(job => job.due.latest < today))
  expect by_name(visit.jobs) == by_name(trip.work.filter(job => job.due.latest >= today))
  expect by_name(visit.covered) == by_name(trip.covered)
}

fn expect_branch(plan: Plan, branch: Str, jobs: [Job], shut: Shut, today: Int, notice: Int = 0) {
  (trips, blocked) = plan_branch(jobs.filter(job => job.branch == branch), shut, today)
  visits = plan.visits.filter(visit => visit.branch == branch)
  expect visits.size == trips.size
  for at, visit in visits {
    expect_visit(visit, trips[at].without_days_too_soon(notice, today), shut, today)
    expect visit.overdue == plan.overdue.filter(job => trips[at].work.has(job))
  }

  entries = plan.blocked.filter(entry => entry.job.branch == branch)
  expect by_name(entries.map(entry => entry.job)) == by_name(blocked)
  for entry in entries {
    expect (entry.open_before, entry.open_after) == nearest_days(entry.job, shut, today)
  }
}

fn awkward_cases(plan: Plan, branch: Str, shut: Shut, today: Int) -> Set<Text> {
  var met = Set<Text>()
  for visit in plan.visits.filter(each => each.branch == branch) {
    if visit.jobs.is_empty() and visit.day > today { met.add("late catch-up") }
    if visit.is_catch_up and visit.overdue.is_empty() { met.add("overdue, covered by a job") }
    for job in visit.covered.filter(each => each.due.latest >= today) {
      if not shut.open_days(job.due.earliest, job.due.latest).is_empty() { continue }
      if visit.jobs.is_empty() { met.add("blocked, covered by overdue work") }
      if visit.jobs.any(major => major.due.latest > job.due.latest) { met.add("cut short") }
    }
  }

  for entry in plan.blocked.filter(each => each.open_before is none) {
    if shut.is_open(today) { met.add("open only before it counts") }
  }

  met
}

// Gives the branches notice, and plans again. Returns the ways in which it met their visits.
fn compare_notice(
  edit rng: random.Rng,
  take register: Register,
  jobs: [Job],
  shut: [Shut],
  today: Int,
) -> Set<Text> {
  before = register.plan(today, 30)
  notices = draw_notices(edit rng, edit register)
  plan = register.plan(today, 30)
  expect plan.visits.map(visit => (visit.day, visit.branch)).is_sorted()
  expect Plan { ..plan, visits: before.visits } == before

  var met = Set<Text>()
  for at, branch in branches {
    expect register.is_open(branch, today) == shut[at].is_open(today)
    expect_branch(plan, branch, jobs, shut[at], today, notices[at])
    visits = plan.visits.filter(visit => visit.branch == branch)
    for number, was in before.visits.filter(visit => visit.branch == branch) {
      visit = visits[number]
      if was.earliest >= today + notices[at] {
        expect visit == was
      } else if visit.day < today + notices[at] {
        met.add(if visit.is_catch_up { "catch-up at short notice" } else { "short notice" })
      } else if visit.earliest > today + notices[at] {
        met.add("notice ends on a shut day")
      } else if visit.day > was.day {
        met.add("proposed day put back")
      }
    }
  }

  met
}

// Returns the awkward cases that came up.
fn compare_plans(seed: Int) -> Set<Text> {
  var rng = random.new(seed), met = Set<Text>()
  always_open = draw_fleet(edit rng)
  var register = copy always_open
  for _ in 0..4 {
    shut = draw_calendars(edit rng, edit register)
    today = rng.below(25) - 8
    plan = register.plan(today, 30)
    expect plan.visits.map(visit => (visit.day, visit.branch)).is_sorted()
    expect plan.blocked.map(entry => entry.job.due.latest).is_sorted()

    // The due days, the windows and the overdue list are those of a register with no calendars.
    usual = always_open.plan(today, 30)
    expect plan.overdue == usual.overdue
    jobs = usual.visits.flat_map(visit => visit.overdue + visit.jobs + visit.covered)
    for at, branch in branches {
      expect register.is_open(branch, today) == shut[at].is_open(today)
      expect_branch(plan, branch, jobs, shut[at], today)
      met.add_all(awkward_cases(plan, branch, shut[at], today))
    }

    met.add_all(compare_notice(edit rng, register, jobs, shut, today))
  }

  met
}

test "a plan around shut days agrees with the plain planner's" (seed: Int) {
  _ = compare_plans(seed)
}

test "the drawn calendars reach the awkward cases" {
  var met = Set<Text>()
  for seed in 0..100 { met.add_all(compare_plans(seed)) }
  expect met.keys().sorted() == [
    "blocked, covered by overdue work",
    "catch-up at short notice",
    "cut short",
    "late catch-up",
    "notice ends on a shut day",
    "open only before it counts",
    "overdue, covered by a job",
    "proposed day put back",
    "short notice",
  ]
}

test "a team that follows the plan finds each branch open, and leaves nothing overdue" (seed: Int) {
  var rng = random.new(seed)
  var register = draw_fleet(edit rng)
  shut = draw_calendars(edit rng, edit register)
  if each(false, true) { _ = draw_notices(edit rng, edit register) }
  for today in 0..40 {
    for visit in register.plan(today, 30).visits.filter(each => each.day == today) {
      expect is_open(shut, visit.branch, today)
      for job in visit.overdue + visit.jobs {
        register.complete(job.equipment, job.service, today, none)
      }
    }

    expect register.plan(today, 30).overdue.all(job => not is_open(shut, job.branch, today))
  }
}

fn is_open(shut: [Shut], branch: Str, day: Int) -> Bool {
  shut[branches.find(branch) else panic("a drawn branch")].is_open(day)
}

// Sets up registers and shows their plans, for the tests that go through the register's own calls.
// Day 0 is a Thursday, so days 2 and 3 are a weekend.

import ../core/due { Cause }
import ../core/entries { Job }
import ../duelist { NewClosure, NewService, Register }

pub const weekend: List<Int> = [6, 0]

pub fn closed(first: Int, last: Int) -> NewClosure { NewClosure { first, last } }

pub fn shut_at_weekends() -> Register {
  var register = Register.new()
  register.set_calendar("A", weekend, [])
  register
}

pub fn every_days(days: Int, early_days: Int = 0, grace_days: Int = 0) -> NewService {
  NewService { name: "check", days, tenths: none, early_days, grace_days, includes: [] }
}

pub fn oil() -> NewService {
  NewService { name: "oil", days: 180, tenths: 2500, early_days: 14, grace_days: 0, includes: [] }
}

// The generator is at branch A, and its meter shows 0 on day 0.
pub fn with_generator(service: NewService = oil()) -> Register {
  var register = Register.new()
  register.add_equipment("gen", "A", 0, 0)
  register.add_service("gen", service)
  register
}

// Adds a generator with no meter, whose major service includes its oil.
pub fn add_oil_and_major(edit register: Register, minor: NewService, major: NewService) {
  register.add_equipment("gen", "A", 0, none)
  register.add_service("gen", NewService { ..minor, name: "oil" })
  register.add_service("gen", NewService { ..major, name: "major", includes: ["oil"] })
}

pub fn add_door(
  edit register: Register,
  id: Str,
  check: NewService,
  branch: Str = "A",
  since: Int = 0,
) {
  register.add_equipment(id, branch, since, none)
  register.add_service(id, check)
}

pub fn name_of(job: Job) -> Text { "{job.equipment} {job.service}" }

pub fn overdue_names(register: Register, today: Int) -> List<Text> {
  register.plan(today, 30).overdue.map(name_of)
}

pub fn overdue_days(register: Register, today: Int) -> List<(Int, Cause)> {
  register.plan(today, 30).overdue.map(job => (job.due.day, job.due.cause))
}

// Shows each visit with the days that it proposes and offers, and then the blocked work.
pub fn outline(register: Register, today: Int = 1) -> List<Text> {
  plan = register.plan(today, 30)
  visits = plan.visits.map(visit => {
    work = visit.overdue.map(job => "overdue {name_of(job)}")
      + visit.jobs.map(name_of)
      + visit.covered.map(job => "({name_of(job)})")
    kind = if visit.is_catch_up { ", catch-up" } else { "" }
    "{visit.branch} {visit.day} in {visit.earliest}-{visit.latest}{kind}: {work.join(", ")}"
  })

  visits + plan.blocked.map(entry => {
    before = entry.open_before.map(day => "{day} or ") else ""
    "blocked {name_of(entry.job)}: {before}{entry.open_after}"
  })
}

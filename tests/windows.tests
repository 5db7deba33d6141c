// Checks when a service's window opens and closes, above all just after it was done.

import ../duelist { NewService, Register }
import ./helpers { add_door, every_days, oil, with_generator }

// Shows each visit as its day, and its jobs with their windows.
fn Register.job_windows(self, today: Int) -> List<Text> {
  @plan(today, 30).visits.map(visit => {
    jobs = visit.jobs.map(job => "{job.service} {job.due.earliest}-{job.due.latest}")
    "{visit.day}: {jobs.join(", ")}"
  })
}

test "a visit offers just the window that the caller gave, after the day that it counts from" {
  (early_days, opens) = each((0, 180), (1, 179), (60, 120), (179, 1), (180, 1))
  grace_days = each(0, 7, 3_652_424)
  var register = Register.new()
  register.add_equipment("gen", "A", 0, 0)
  register.add_service("gen", NewService { ..oil(), early_days, grace_days })
  offered = register.plan(0, 30).visits.map(visit => (visit.earliest, visit.latest))
  expect offered == [(opens, 180 + grace_days)]
}

test "a job that's finished today isn't offered again before tomorrow" {
  var register = with_generator(NewService { ..oil(), days: none })
  register.complete("gen", "oil", 10, 2400)
  add_door(edit register, "door", every_days(10))
  expect register.job_windows(10) == ["10: check 10-10", "21: oil 11-21"]

  register.remove_equipment("door")
  add_door(edit register, "door", every_days(11))
  expect register.job_windows(10) == ["11: oil 11-21, check 11-11"]
}

test "a service that a major job reset today isn't offered again before tomorrow" {
  var register = with_generator()
  register.add_service("gen", NewService { ..every_days(365), includes: ["oil"] })
  register.complete("gen", "check", 10, 2400)
  expect register.job_windows(10) == ["21: oil 11-21", "375: check 375-375"]
}

test "a major job that's due today still covers a minor one that was done today" {
  var register = with_generator()
  register.add_service("gen", NewService { ..every_days(10), includes: ["oil"] })
  register.complete("gen", "oil", 10, 2400)
  expect register.job_windows(10) == ["10: check 10-10"]
  expect register.plan(10, 30).visits[0].covered.map(job => job.service) == ["oil"]
}

test "a service whose hours run out on the day that it was done is offered that day" {
  var register =
    with_generator(NewService { ..oil(), days: none, tenths: 50, early_days: 3, grace_days: 2 })
  register.complete("gen", "oil", 10, 1000)
  register.record_reading("gen", 10, 1060)
  expect register.job_windows(10) == ["10: oil 10-12"]
  due = register.plan(10, 30).visits[0].jobs[0].due
  expect (due.day, due.cause) == (10, :hours)
}

test "a service that has never been done isn't offered until after its records start" {
  var register = Register.new()
  add_door(edit register, "door", every_days(30, early_days: 40), since: 100)
  expect register.job_windows(95) == ["130: check 101-130"]
  expect register.plan(95, 30).visits[0].jobs[0].due.day == 130
}

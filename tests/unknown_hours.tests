// Checks that a plan shows each hours limit that has no day, and when its meter was last read.

import ../duelist { NewClosure, NewService, Register }
import ./helpers { every_days, oil, overdue_names, with_generator }

// Shows each of a plan's entries as its due day, its mark and the day of its latest reading.
fn Register.watch_list(self, today: Int) -> List<Text> {
  plan = @plan(today, 30)
  jobs = plan.visits.flat_map(visit => visit.overdue + visit.jobs + visit.covered)
  jobs.map(job => {
    mark = if job.is_hours_unknown { ", hours unknown" } else { "" }
    "{job.service} {job.due.day} by {job.due.cause}{mark}{read_on(job.last_read)}"
  }) + plan.undated.map(item => "{item.service} undated{read_on(item.last_read)}")
}

fn read_on(day: Int?) -> Text { day.map(known => ", read on {known}") else "" }

test "a limit in days doesn't hide an hours limit that has no day" {
  var register = with_generator(NewService { ..oil(), days: 365, early_days: 0 })
  register.add_service("gen", every_days(400))
  register.record_reading("gen", 20, 2400)
  register.record_reading("gen", 50, 2400)
  marked: List<Text> = ["oil 365 by days, hours unknown, read on 50", "check 400 by days"]
  expect register.watch_list(300) == marked

  register.record_reading("gen", 290, 2450)
  expect register.watch_list(300) == ["oil 365 by days, read on 290", "check 400 by days"]
  expect register.watch_list(280) == marked
}

test "an undated service says when its meter was last read, if it has been" {
  var register = with_generator(NewService { ..oil(), days: none })
  expect register.watch_list(3000) == ["oil undated, read on 0"]
  register.replace_meter("gen", 40, 0, 0)
  expect register.watch_list(3000) == ["oil undated, read on 40"]
  register.complete("gen", "oil", 60, 0)
  expect register.watch_list(3000) == ["oil undated, read on 60"]
  expect register.watch_list(-1) == ["oil undated"]
}

test "a service is marked before its records start, and if its hours would outlast the calendar" {
  var register = with_generator(NewService { ..oil(), tenths: 1_000_000_000 })
  register.record_reading("gen", 10, 1)
  expect register.watch_list(-1) == ["oil 180 by days, hours unknown"]
  expect register.watch_list(10) == ["oil 180 by days, hours unknown, read on 10"]
}

test "a job has its mark and its day of reading when it's overdue, covered or blocked" {
  var register = with_generator(NewService { ..oil(), early_days: 0 })
  register.record_reading("gen", 5, 0)
  register.set_holidays([NewClosure { first: 180, last: 180 }])
  blocked = register.plan(170, 30).blocked[0].job
  late = register.plan(181, 30)
  register.add_service("gen", NewService { ..every_days(100), includes: ["oil"] })
  covered = register.plan(90, 30).visits[0].covered[0]
  for job in [blocked, late.overdue[0], late.visits[0].overdue[0], covered] {
    expect job.is_hours_unknown and job.last_read == 5
  }
}

test "on a machine that has stopped, only a service with hours left is marked" {
  var register = with_generator(NewService { ..oil(), days: 365, early_days: 0 })
  register.add_service("gen", NewService { ..every_days(400), name: "belt", tenths: 5000 })
  register.record_reading("gen", 20, 3000)
  register.record_reading("gen", 50, 3000)
  expect overdue_names(register, 300) == ["gen oil"]
  expect register.watch_list(300)
    == ["oil 17 by hours, read on 50", "belt 400 by days, hours unknown, read on 50"]
}

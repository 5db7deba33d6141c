// Projects due days from a machine's recent use.

import ../duelist { NewService, Register }
import ./helpers { oil }

test "an idle winter doesn't put off the service of a machine that's now in heavy use" {
  var register = Register.new()
  register.add_equipment("aircon", "York", 0, 0)
  register.add_service("aircon", NewService { ..oil(), name: "filter", days: none, tenths: 5000 })
  register.record_reading("aircon", 200, 0)
  for week in 1..=4 {
    register.record_reading("aircon", 200 + 7 * week, 1120 * week)
  }

  // It ran 448 hours in the last 30 days, and has 52 left.
  expect register.plan(228, 30).visits.map(visit => visit.day) == [232]
}

test "a busy summer doesn't make a machine overdue that has stood still since" {
  var register = Register.new()
  register.add_equipment("aircon", "York", 0, 0)
  register.add_service("aircon", NewService { ..oil(), name: "filter", days: none, tenths: 1000 })
  register.complete("aircon", "filter", 200, 40_000)
  register.record_reading("aircon", 229, 40_000)

  // Of the last 30 days, it only ran on the first, for 20 hours.
  plan = register.plan(236, 30)
  expect plan.overdue.is_empty()
  expect plan.visits.map(visit => visit.day) == [379]
}

test "work isn't overdue before a machine that never stops could have run its hours" {
  var register = Register.new()
  register.add_equipment("aircon", "York", 0, 0)
  register.add_service("aircon", NewService { ..oil(), name: "belt", days: none, tenths: 10_000 })

  // It was read at 8:00, and at 17:00 on the next day. The other 967 hours take over 40 days.
  register.record_reading("aircon", 1, 330)
  plan = register.plan(32, 30)
  expect plan.overdue.is_empty()
  expect plan.visits.map(visit => visit.day) == [42]
}

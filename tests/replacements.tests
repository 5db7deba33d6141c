// Enters a replacement out of order, in the two ways that README.md warns of.

import ../core/due { Cause }
import ../duelist { NewService, Register }
import ./helpers { oil, overdue_days, with_generator }

fn oil_every_250_hours() -> NewService { NewService { ..oil(), days: none, early_days: 0 } }

fn with_meter_at_5000_hours() -> Register {
  var register = Register.new()
  register.add_equipment("gen", "A", 0, 50_000)
  register.add_service("gen", oil_every_250_hours())
  register
}

test "a job that's entered after a used meter was fitted is taken as that meter's" {
  var register = with_meter_at_5000_hours()
  register.replace_meter("gen", 10, 51_000, 50_800)
  register.complete("gen", "oil", 10, 51_000)
  expect register.running_time("gen") == 51_200
  expect register.record_reading("gen", 11, 50_900) fails :meter_went_back
}

test "a job that's entered before a used meter is fitted adds no false hours" {
  var register = with_meter_at_5000_hours()
  register.complete("gen", "oil", 10, 51_000)
  register.replace_meter("gen", 10, 51_000, 50_800)
  expect register.running_time("gen") == 51_000
  register.record_reading("gen", 11, 50_900)
  expect register.running_time("gen") == 51_100
}

test "a late replacement leaves hours uncounted until the machine is entered again" {
  var register = with_generator(oil_every_250_hours())
  register.record_reading("gen", 30, 1000)
  register.record_reading("gen", 60, 1200)
  expect register.replace_meter("gen", 40, 1400, 0) fails :late_replacement
  expect register.running_time("gen") == 1200
  expect register.plan(60, 30).visits[0].jobs.map(job => (job.due.day, job.due.cause))
    == [(255, Cause.projected_hours)]

  register.remove_equipment("gen")
  register.add_equipment("gen", "A", 0, 0)
  register.add_service("gen", oil_every_250_hours())
  register.record_reading("gen", 30, 1000)
  register.replace_meter("gen", 40, 1400, 0)
  register.record_reading("gen", 60, 1200)
  expect register.running_time("gen") == 2600
  expect overdue_days(register, 60) == [(59, Cause.hours)]
}

// Enters readings, jobs and replacements again, and readings that only look like repeats.

import ../core/due { Cause }
import ../duelist { NewService, Register }
import ./helpers { oil, overdue_days, with_generator }

fn with_oil_every_50_hours() -> Register {
  with_generator(NewService { ..oil(), days: none, tenths: 500, early_days: 0 })
}

test "a replacement day's records count exactly in their true order, unless two show one value" {
  old_shown = each(0, 5, 200, 240, 480)
  new_shown = each(0, 5, 200)
  var register = with_generator()
  register.complete("gen", "oil", 10, old_shown)
  register.replace_meter("gen", 10, old_shown, 0)
  register.record_reading("gen", 10, new_shown)
  expect register.running_time("gen")
    == if new_shown == old_shown { old_shown } else { old_shown + new_shown }

  register.record_reading("gen", 99, 2499)
  register.record_reading("gen", 100, 2500)
  expect register.plan(100, 30).visits[0].jobs.map(job => (job.due.day, job.due.cause))
    == [(100, Cause.hours)]
}

test "a job and a reading that are sent again after a replacement add no hours" {
  var register = with_oil_every_50_hours()
  register.complete("gen", "oil", 100, 200)
  register.replace_meter("gen", 100, 200, 0)
  register.complete("gen", "oil", 100, 200)
  register.record_reading("gen", 100, 200)
  expect register.running_time("gen") == 200

  register.record_reading("gen", 200, 600)
  expect register.running_time("gen") == 800
  expect overdue_days(register, 200) == [(184, Cause.hours)]
}

test "a new job counts from the reading that has its day and value, even on the old meter" {
  var register = with_oil_every_50_hours()
  register.record_reading("gen", 100, 200)
  register.replace_meter("gen", 100, 200, 0)
  register.complete("gen", "oil", 100, 200)
  expect register.running_time("gen") == 200

  register.record_reading("gen", 100, 30)
  expect register.running_time("gen") == 230
  register.record_reading("gen", 200, 600)
  expect overdue_days(register, 200) == [(183, Cause.hours)]
}

test "a job counts from the earliest of the readings that have its day and value" {
  var register = with_oil_every_50_hours()
  register.record_reading("gen", 100, 200)
  register.replace_meter("gen", 100, 250, 200)
  register.complete("gen", "oil", 100, 200)
  expect register.running_time("gen") == 250

  register.record_reading("gen", 200, 700)
  expect register.running_time("gen") == 750
  expect overdue_days(register, 200) == [(190, Cause.hours)]
}

test "a meter's first reading can be sent again, but its figure on removal isn't a reading" {
  var register = Register.new()
  register.add_equipment("gen", "A", 0, 50)
  register.replace_meter("gen", 0, 60, 30)
  register.replace_meter("gen", 0, 40, 0)
  register.record_reading("gen", 0, each(50, 30))
  expect register.running_time("gen") == 70

  register.record_reading("gen", 0, 60)
  expect register.running_time("gen") == 130
}

test "a replacement that's entered again is refused, and adds no hours" {
  var register = with_generator()
  register.replace_meter("gen", 30, 200, 0)
  expect register.replace_meter("gen", 30, 200, 0) fails :repeated_replacement
  expect register.running_time("gen") == 200

  register.replace_meter("gen", 30, 5, 0)
  register.record_reading("gen", 37, 10)
  expect register.replace_meter("gen", 30, 200, 0) fails :repeated_replacement
  expect register.running_time("gen") == 215

  register.set_today(29)
  expect register.replace_meter("gen", 30, 200, 0) fails :future_record
}

test "a replacement isn't a repeat on another machine, or on one that's entered afresh" {
  var register = with_generator()
  register.replace_meter("gen", 30, 200, 0)
  register.add_equipment("spare", "A", 0, 0)
  expect register.replace_meter("spare", 30, 200, 0) succeeds

  register.remove_equipment("gen")
  register.add_equipment("gen", "A", 0, 0)
  expect register.replace_meter("gen", 30, 200, 0) succeeds
}

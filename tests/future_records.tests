// Gives the register a date, and then records that are dated after it.

import ../duelist { NewService, Register }
import ./helpers { add_door, every_days, oil, with_generator }

test "a record that's dated after today is refused until its day comes" {
  var register = with_generator(NewService { ..oil(), days: none, early_days: 0 })
  register.set_today(17)
  expect register.record_reading("gen", 375, 100) fails :future_record
  expect register.complete("gen", "oil", 375, 100) fails :future_record
  expect register.replace_meter("gen", 18, 180, 0) fails :future_record
  register.record_reading("gen", 17, 170)

  register.set_today(18)
  register.replace_meter("gen", 18, 180, 0)
  expect register.running_time("gen") == 180
}

test "a job with a mistyped year doesn't reset its service when that day comes" {
  var register = Register.new()
  register.set_today(170)
  add_door(edit register, "door", every_days(180))
  expect register.complete("door", "check", 535, none) fails :future_record
  expect register.plan(540, 30).overdue.map(job => job.due.day) == [180]
}

test "the last date that was given counts, and changes no record that's already in" {
  var register = with_generator()
  register.record_reading("gen", 375, 100)
  before = register.plan(375, 30)
  register.set_today(400)
  register.set_today(17)
  expect register.set_today(2_932_897) fails :out_of_range
  expect register.running_time("gen") == 100
  expect register.plan(375, 30) == before
  expect register.record_reading("gen", 376, 110) fails :future_record
}

test "only an unknown machine or a number out of range is reported before a future day" {
  var register = with_generator()
  register.set_today(17)
  expect register.record_reading("x", 18, 0) fails :unknown_equipment
  expect register.replace_meter("x", 18, 0, 0) fails :unknown_equipment
  expect register.complete("x", "oil", 18, 0) fails :unknown_equipment
  expect register.record_reading("gen", 2_932_897, 0) fails :out_of_range
  expect register.record_reading("gen", 18, -1) fails :out_of_range
  expect register.replace_meter("gen", 18, -1, 0) fails :out_of_range
  expect register.replace_meter("gen", 18, 0, -1) fails :out_of_range
  expect register.complete("gen", "oil", 18, -1) fails :out_of_range

  // Equipment may start on a future day. This has no meter either.
  add_door(edit register, "door", every_days(30), since: 100)
  expect register.record_reading("door", 18, 0) fails :future_record
  expect register.replace_meter("door", 18, 0, 0) fails :future_record
  expect register.complete("door", "check", 18, none) fails :future_record
  expect register.complete("gen", "paint", 18, 0) fails :future_record
  expect register.complete("gen", "oil", 18, none) fails :future_record
  expect register.record_reading("gen", 18, 99_999) fails :future_record
}

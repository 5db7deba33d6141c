// Sets calendars through the register's own calls. Day 0 is a Thursday, so days 2 and 3 are a
// weekend.

import ../duelist { NewClosure, NewService, Register }

const weekend: List<Int> = [6, 0]
const all_week: List<Int> = [0, 1, 2, 3, 4, 5, 6]

fn closed(first: Int, last: Int) -> NewClosure { NewClosure { first, last } }

fn shut_at_weekends() -> Register {
  var register = Register.new()
  register.set_calendar("A", weekend, [])
  register
}

fn every_days(days: Int, early_days: Int = 0, grace_days: Int = 0) -> NewService {
  NewService { name: "check", days, tenths: none, early_days, grace_days, includes: [] }
}

fn add_door(
  edit register: Register,
  id: Str,
  check: NewService,
  branch: Str = "A",
  since: Int = 0,
) {
  register.add_equipment(id, branch, since, none)
  register.add_service(id, check)
}

fn shut_days(register: Register, branch: Str) -> List<Int> {
  List.filled_by(17, at => at - 5).filter(day => not register.is_open(branch, day))
}

test "a branch is shut on its weekdays, in its closures and on the bank's holidays" {
  var register = Register.new()
  expect shut_days(register, "A").is_empty()
  register.set_calendar("A", [6, 0, 6], [closed(6, 7), closed(5, 6)])
  register.set_holidays([closed(11, 20), closed(-1, -1)])
  expect shut_days(register, "A") == [-5, -4, -1, 2, 3, 5, 6, 7, 9, 10, 11]
  expect shut_days(register, "a") == [-1, 11]
}

test "each setting replaces the one before, and an empty one clears it" {
  var register = shut_at_weekends()
  register.set_holidays([closed(0, 1)])
  register.set_calendar("B", [3], [])
  register.set_calendar("A", [], [closed(5, 5)])
  register.set_holidays([closed(8, 8)])
  expect shut_days(register, "A") == [5, 8]
  register.set_calendar("A", [], [])
  expect shut_days(register, "A") == [8]
  register.set_holidays([])
  expect shut_days(register, "A").is_empty()
  expect shut_days(register, "B") == [-1, 6]
}

test "a refused calendar leaves the one before, and so does removing the last machine" {
  var register = shut_at_weekends()
  add_door(edit register, "door", every_days(16))
  expect register.set_calendar("A", all_week, []) fails :always_shut
  expect register.set_calendar("A", [], [closed(12, 11)]) fails :backwards_closure
  expect register.set_calendar("A", all_week, [closed(12, 11)]) fails :backwards_closure
  expect not register.is_open("A", 2) and register.is_open("A", 11)
  register.remove_equipment("door")
  expect not register.is_open("A", 2) and register.is_open("A", 11)

  register.set_calendar("A", [1], [])
  expect register.is_open("A", 2) and not register.is_open("A", 11)
}

test "a blank branch is reported first, and then a number out of range anywhere" {
  var register = Register.new()
  day = each(Int.min_value(), -719_529, 2_932_897, Int.max_value())
  faulty = [closed(12, 11), each(closed(day, 0), closed(0, day))]
  expect register.set_calendar(" ", [7], faulty) fails :blank_name
  expect register.set_calendar("A", all_week, faulty) fails :out_of_range
  expect register.set_calendar("A", all_week + [each(-1, 7)], faulty[..1]) fails :out_of_range
  expect register.set_holidays(faulty) fails :out_of_range
  expect register.set_holidays(faulty[..1]) fails :backwards_closure
  expect register.is_open("", day) fails :blank_name
  expect register.is_open("A", day) fails :out_of_range
}

test "six weekdays may be shut, and a closure may take the whole calendar" {
  var register = Register.new()
  register.set_calendar("A", [0, 1, 2, 3, 5, 6, 6], [])
  expect register.is_open("A", 0)
  register.set_holidays([closed(-719_528, 2_932_896)])
  expect not register.is_open("B", each(-719_528, 0, 2_932_896))
}

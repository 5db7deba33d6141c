// Gives branches notice, through the register's own calls. Day 0 is a Thursday, so days 4, 11 and
// 18 are Mondays.

import ../duelist { Register }
import ./helpers {
  add_door, add_oil_and_major, closed, every_days, outline, shut_at_weekends, weekend,
}

// Branch A is shut at weekends. Its door's check is due on day 16, in a window from 10 to 24.
fn door_with_notice(days: Int) -> Register {
  var register = shut_at_weekends()
  add_door(edit register, "door", every_days(16, 6, 8))
  register.set_notice("A", days)
  register
}

test "a visit is put back to the first open day that gives notice, and no window changes" {
  (days, expected) =
    each((0, "15 in 11-22"), (3, "15 in 14-22"), (5, "18 in 18-22"), (11, "22 in 22-22"))
  register = door_with_notice(days)
  expect outline(register, 11) == ["A {expected}: door check"]
  due = register.plan(11, 30).visits[0].jobs[0].due
  expect (due.earliest, due.day, due.latest) == (10, 16, 24)
  expect register.is_open("A", 11)
}

test "a visit that already gives the notice stays as it is" {
  expect outline(door_with_notice(10), 1) == ["A 15 in 11-22: door check"]
  expect outline(door_with_notice(11), 1) == ["A 15 in 12-22: door check"]
}

test "shut days count as notice, but aren't offered" {
  var register = door_with_notice(3)
  expect outline(register, 15) == ["A 18 in 18-22: door check"]
  register.set_holidays([closed(18, 18)])
  register.set_calendar("A", weekend, [closed(19, 19)])
  expect outline(register, 15) == ["A 20 in 20-22: door check"]
}

test "notice moves no other branch's visit, and the list follows the new days" {
  var register = door_with_notice(0)
  add_door(edit register, "other", every_days(16, 6, 8), "B")
  at_b = "B 16 in 11-24: other check"
  expect outline(register, 11) == ["A 15 in 11-22: door check", at_b]
  register.set_notice("A", 5)
  expect outline(register, 11) == [at_b, "A 18 in 18-22: door check"]
  register.set_notice("B", 7)
  expect outline(register, 11) == ["A 18 in 18-22: door check", "B 18 in 18-24: other check"]
}

test "a visit that's put back has the same work" {
  (days, expected) = each((0, "15 in 11-20"), (7, "18 in 18-20"))
  var register = door_with_notice(days)
  add_oil_and_major(edit register, every_days(16, grace_days: 5), every_days(20, 9))
  expect outline(register, 11) == ["A {expected}: gen major, door check, (gen oil)"]
}

test "notice outlasts a refusal, the branch's machines and its calendar, until it's set again" {
  var register = door_with_notice(3)
  expect register.set_notice("C", 365) succeeds
  expect register.set_notice(
    "A",
    each(Int.min_value(), -1, 366, Int.max_value()),
  ) fails :out_of_range
  expect register.set_notice(each("", " "), 366) fails :blank_name
  register.remove_equipment("door")
  add_door(edit register, "door", every_days(16, 6, 8))
  register.set_calendar("A", [], [])
  expect outline(register, 11) == ["A 16 in 14-24: door check"]
  register.set_notice("A", 0)
  expect outline(register, 11) == ["A 16 in 11-24: door check"]
}

test "a visit that can't wait for the notice offers just its last day" {
  expect outline(door_with_notice(each(12, 13, 14, 365)), 11) == ["A 22 in 22-22: door check"]
  expect outline(door_with_notice(1), 22) == ["A 22 in 22-22: door check"]
}

test "a visit isn't put back past the window of a service that it covers" {
  // With no grace, the oil would be blocked.
  (grace_days, last) = each((0, 15), (2, 18))
  var register = door_with_notice(8)
  add_oil_and_major(edit register, every_days(16, 0, grace_days), every_days(20, 9))
  expect outline(register, 11) == ["A {last} in {last}-{last}: gen major, door check, (gen oil)"]
}

test "overdue work doesn't wait for notice, though the branch's next visit does" {
  (today, with_warning) = each((11, 14), (9, 12))
  var register = shut_at_weekends()
  register.set_notice("A", 3)
  add_door(edit register, "late", every_days(5))
  add_door(edit register, "next", every_days(15, 3))
  expect outline(register, today)
    == ["A 11 in 11-11, catch-up: overdue late check", "A 15 in {with_warning}-15: next check"]
}

test "notice doesn't change blocked work" {
  var register = shut_at_weekends()
  register.set_notice("A", 10)
  add_door(edit register, "door", every_days(16, grace_days: 1))
  expect outline(register, 11) == ["blocked door check: 15 or 18"]
}

test "notice may run past the year 9999" {
  last = 2_932_896
  var register = Register.new()
  register.set_notice("A", 365)
  add_door(edit register, "door", every_days(1, grace_days: 400), since: last)
  expect outline(register, last) == ["A {last + 365} in {last + 365}-{last + 401}: door check"]
}

test "each week's plan puts a visit back again, as far as its last day" {
  (today, expected) = each((4, "15 in 11-22"), (11, "18 in 18-22"), (18, "22 in 22-22"))
  expect outline(door_with_notice(7), today) == ["A {expected}: door check"]
}

test "a calendar and notice for a misspelt branch are accepted, and do nothing" {
  var register = Register.new()
  add_door(edit register, "door", every_days(16, 6, 8))
  register.set_calendar("A ", weekend, [])
  register.set_notice("a", 7)
  expect outline(register, 16) == ["A 16 in 16-24: door check"]
}

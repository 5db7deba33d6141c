// Sets calendars and plans around them, through the register's own calls. Day 0 is a Thursday, so
// days 2 and 3 are a weekend.

import ../duelist { Register }
import ./helpers {
  add_door, add_oil_and_major, closed, every_days, outline, overdue_names, shut_at_weekends,
  weekend,
}

const all_week: List<Int> = [0, 1, 2, 3, 4, 5, 6]

fn shut_days(register: Register, branch: Str) -> List<Int> {
  List.filled_by(17, at => at - 5).filter(day => not register.is_open(branch, day))
}

test "a branch is shut on its weekdays, in its closures and on the bank's holidays" {
  var register = Register.new()
  expect shut_days(register, "A").is_empty()
  register.set_calendar("A", [6, 0, 6], [closed(6, 7), closed(5, 6)])
  register.set_holidays([closed(11, 20), closed(-1, -1)])
  expect shut_days(register, "A") == [-5, -4, -1, 2, 3, 5, 6, 7, 9, 10, 11]
  expect shut_days(register, "a") == [-1, 11]
}

test "each setting replaces the one before, and an empty one clears it" {
  var register = shut_at_weekends()
  register.set_holidays([closed(0, 1)])
  register.set_calendar("B", [3], [])
  register.set_calendar("A", [], [closed(5, 5)])
  register.set_holidays([closed(8, 8)])
  expect shut_days(register, "A") == [5, 8]
  register.set_calendar("A", [], [])
  expect shut_days(register, "A") == [8]
  register.set_holidays([])
  expect shut_days(register, "A").is_empty()
  expect shut_days(register, "B") == [-1, 6]
}

test "a refused calendar leaves the one before, and so does removing the last machine" {
  var register = shut_at_weekends()
  add_door(edit register, "door", every_days(16))
  expect register.set_calendar("A", all_week, []) fails :always_shut
  expect register.set_calendar("A", [], [closed(12, 11)]) fails :backwards_closure
  expect register.set_calendar("A", all_week, [closed(12, 11)]) fails :backwards_closure
  expect not register.is_open("A", 2) and register.is_open("A", 11)
  register.remove_equipment("door")
  expect not register.is_open("A", 2) and register.is_open("A", 11)

  register.set_calendar("A", [1], [])
  expect register.is_open("A", 2) and not register.is_open("A", 11)
}

test "a blank branch is reported first, and then a number out of range anywhere" {
  var register = Register.new()
  day = each(Int.min_value(), -719_529, 2_932_897, Int.max_value())
  faulty = [closed(12, 11), each(closed(day, 0), closed(0, day))]
  expect register.set_calendar(" ", [7], faulty) fails :blank_name
  expect register.set_calendar("A", all_week, faulty) fails :out_of_range
  expect register.set_calendar("A", all_week + [each(-1, 7)], faulty[..1]) fails :out_of_range
  expect register.set_holidays(faulty) fails :out_of_range
  expect register.set_holidays(faulty[..1]) fails :backwards_closure
  expect register.is_open("", day) fails :blank_name
  expect register.is_open("A", day) fails :out_of_range
}

test "six weekdays may be shut, and a closure may take the whole calendar" {
  var register = Register.new()
  register.set_calendar("A", [0, 1, 2, 3, 5, 6, 6], [])
  expect register.is_open("A", 0)
  register.set_holidays([closed(-719_528, 2_932_896)])
  expect not register.is_open("B", each(-719_528, 0, 2_932_896))
}

test "a visit offers and proposes only open days, and no window changes" {
  var register = shut_at_weekends()
  add_door(edit register, "a", every_days(16, 6, 8))
  add_door(edit register, "b", every_days(16, 6, 8), "B")
  at_b = "B 16 in 10-24: b check"
  expect outline(register) == ["A 15 in 11-22: a check", at_b]

  register.set_holidays([closed(15, 15)])
  expect outline(register) == ["A 14 in 11-22: a check", at_b]
  expect not register.is_open("B", 15) and register.is_open("B", 16)

  register.set_calendar("A", weekend, [closed(11, 14)])
  expect outline(register) == [at_b, "A 18 in 18-22: a check"]
  jobs = register.plan(1, 30).visits.flat_map(visit => visit.jobs)
  expect jobs.map(job => (job.due.earliest, job.due.day, job.due.latest))
    == [(10, 16, 24), (10, 16, 24)]
}

test "windows that share only a shut day don't share a visit" {
  var register = shut_at_weekends()
  add_door(edit register, "early", every_days(16, early_days: 3))
  add_door(edit register, "late", every_days(16, grace_days: 3))
  expect outline(register) == ["A 15 in 13-15: early check", "A 18 in 18-19: late check"]

  register.set_calendar("A", [], [])
  expect outline(register) == ["A 16 in 16-16: early check, late check"]
}

test "a service with no open day in its window is blocked, but may still be done" {
  var register = shut_at_weekends()
  add_door(edit register, "door", every_days(16, grace_days: 1))
  expect outline(register, each(1, 15)) == ["blocked door check: 15 or 18"]
  expect outline(register, each(16, 17)) == ["blocked door check: 18"]
  expect overdue_names(register, 18) == ["door check"]
  expect outline(register, 18) == ["A 18 in 18-18, catch-up: overdue door check"]
  expect register.complete("door", "check", 16, none) succeeds
}

test "a service is blocked once the open days of its window have passed" {
  var register = shut_at_weekends()
  add_door(edit register, "door", every_days(16, 5, 1))
  expect outline(register, 15) == ["A 15 in 15-15: door check"]
  expect outline(register, 16) == ["blocked door check: 18"]
}

test "blocked work is in the order that its windows close, and isn't sent back to its last reset" {
  var register = shut_at_weekends()
  register.set_calendar("B", weekend, [])
  add_door(edit register, "a", every_days(2, grace_days: 1), since: 14)
  add_door(edit register, "b", every_days(1), "B", since: 15)
  add_door(edit register, "c", every_days(9))
  expect outline(register)
    == ["blocked c check: 8 or 11", "blocked b check: 18", "blocked a check: 15 or 18"]
}

test "a blocked service covers nothing" {
  var register = shut_at_weekends()
  add_oil_and_major(edit register, every_days(20, early_days: 7), every_days(16))
  expect outline(register) == ["A 20 in 13-20: gen oil", "blocked gen major: 15 or 18"]
}

test "a service that would be blocked is covered by a visit that can come before its window ends" {
  (early_days, expected) = each<(Int, List<Text>)>(
    (7, ["A 15 in 13-15: gen major, (gen oil)"]),
    (5, ["A 15 in 15-15: gen major, (gen oil)"]),
    (4, ["A 20 in 18-20: gen major", "blocked gen oil: 15 or 18"]),
    (2, ["A 20 in 18-20: gen major", "blocked gen oil: 15 or 18"]),
  )

  var register = shut_at_weekends()
  add_oil_and_major(edit register, every_days(16), every_days(20, early_days))
  expect outline(register) == expected
}

test "a visit that ends before a blocked service's window covers it, and keeps its days" {
  var register = shut_at_weekends()
  add_oil_and_major(edit register, every_days(16), every_days(7, 2, 1))
  expect outline(register) == ["A 7 in 5-8: gen major, (gen oil)"]
}

test "visits are grouped before they cover blocked work" {
  var register = shut_at_weekends()
  add_oil_and_major(edit register, every_days(16), every_days(20, early_days: 7))
  add_door(edit register, "door", every_days(19))
  expect outline(register) == ["A 19 in 19-19: gen major, door check", "blocked gen oil: 15 or 18"]
}

test "overdue work gets a visit on the first open day, with the jobs whose windows have that day" {
  var register = shut_at_weekends()
  add_oil_and_major(edit register, every_days(180, 14, 7), every_days(365))
  register.complete("gen", "oil", 190, none)
  add_door(edit register, "first", every_days(90, 10), since: 280)
  add_door(edit register, "second", every_days(90, 10), since: 289)
  expect overdue_names(register, 366) == ["gen major"]
  expect outline(register, 366) == [
    "A 368 in 368-368, catch-up: overdue gen major, first check, (gen oil)",
    "A 379 in 369-379: second check",
  ]
}

test "an overdue service is covered by a job or by other overdue work, with no calendar" {
  var register = Register.new()
  add_oil_and_major(edit register, every_days(10), every_days(30, 20))
  expect overdue_names(register, 12) == ["gen oil"]
  expect outline(register, 12) == ["A 12 in 12-12, catch-up: gen major, (gen oil)"]
  expect overdue_names(register, 31) == ["gen oil", "gen major"]
  expect outline(register, 31) == ["A 31 in 31-31, catch-up: overdue gen major, (gen oil)"]
}

test "an overdue service doesn't wait for a major one that's blocked or can't be done yet" {
  var register = shut_at_weekends()
  (days, later) = each((16, "blocked gen major: 15 or 18"), (13, "A 13 in 13-13: gen major"))
  add_oil_and_major(edit register, every_days(10), every_days(days))
  expect outline(register, 12) == ["A 12 in 12-12, catch-up: overdue gen oil", later]
}

test "overdue work covers a blocked service only if its window is still to close" {
  var register = shut_at_weekends()
  add_oil_and_major(edit register, every_days(16, grace_days: 1), every_days(10))
  expect outline(register, 15) == ["A 15 in 15-15, catch-up: overdue gen major, (gen oil)"]
  expect outline(register, 16)
    == ["A 18 in 18-18, catch-up: overdue gen major", "blocked gen oil: 18"]
}

test "overdue and blocked work wait out a closure that lasts for centuries" {
  (last, reopens) = each((1_000_000, 1_000_003), (2_932_896, 2_932_899))
  var register = Register.new()
  register.set_calendar("A", weekend, [closed(5, last)])
  add_door(edit register, "first", every_days(4))
  add_door(edit register, "second", every_days(20))
  expect overdue_names(register, 6) == ["first check"]
  expect outline(register, 6) == [
    "A {reopens} in {reopens}-{reopens}, catch-up: overdue first check",
    "blocked second check: {reopens}",
  ]
}

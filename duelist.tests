import ./core/due { Cause }
import ./tests/helpers { add_door, every_days, oil, overdue_names, with_generator }

test "a generator goes from readings to a visit, to overdue, to done" {
  var register = with_generator()
  register.record_reading("gen", 10, 500)
  register.replace_meter("gen", 20, 1000, 0)
  register.record_reading("gen", 30, 500)
  expect register.running_time("gen") == 1500
  expect register.plan(30, 30).visits.map(visit => visit.day) == [50]
  expect register.plan(51, 30).overdue.map(job => job.due.cause) == [:projected_hours]

  register.complete("gen", "oil", 51, 1550)
  expect register.plan(51, 30).visits.map(visit => visit.day) == [101]
}

test "an idle winter doesn't put off the service of a machine that's now in heavy use" {
  var register = Register.new()
  register.add_equipment("aircon", "York", 0, 0)
  register.add_service("aircon", NewService { ..oil(), name: "filter", days: none, tenths: 5000 })
  register.record_reading("aircon", 200, 0)
  for week in 1..=4 {
    register.record_reading("aircon", 200 + 7 * week, 1120 * week)
  }

  // It ran 448 hours in the last 30 days, and has 52 left.
  expect register.plan(228, 30).visits.map(visit => visit.day) == [232]
}

test "a busy summer doesn't make a machine overdue that has stood still since" {
  var register = Register.new()
  register.add_equipment("aircon", "York", 0, 0)
  register.add_service("aircon", NewService { ..oil(), name: "filter", days: none, tenths: 1000 })
  register.complete("aircon", "filter", 200, 40_000)
  register.record_reading("aircon", 229, 40_000)

  // Of the last 30 days, it only ran on the first, for 20 hours.
  plan = register.plan(236, 30)
  expect plan.overdue.is_empty()
  expect plan.visits.map(visit => visit.day) == [379]
}

test "work isn't overdue before a machine that never stops could have run its hours" {
  var register = Register.new()
  register.add_equipment("aircon", "York", 0, 0)
  register.add_service("aircon", NewService { ..oil(), name: "belt", days: none, tenths: 10_000 })

  // It was read at 8:00, and at 17:00 on the next day. The other 967 hours take over 40 days.
  register.record_reading("aircon", 1, 330)
  plan = register.plan(32, 30)
  expect plan.overdue.is_empty()
  expect plan.visits.map(visit => visit.day) == [42]
}

test "a replacement day's records count exactly in their true order, unless two show one value" {
  old_shown = each(0, 5, 200, 240, 480)
  new_shown = each(0, 5, 200)
  var register = with_generator()
  register.complete("gen", "oil", 10, old_shown)
  register.replace_meter("gen", 10, old_shown, 0)
  register.record_reading("gen", 10, new_shown)
  expect register.running_time("gen")
    == if new_shown == old_shown { old_shown } else { old_shown + new_shown }

  register.record_reading("gen", 99, 2499)
  register.record_reading("gen", 100, 2500)
  expect register.plan(100, 30).visits[0].jobs.map(job => (job.due.day, job.due.cause))
    == [(100, Cause.hours)]
}

fn with_oil_every_50_hours() -> Register {
  with_generator(NewService { ..oil(), days: none, tenths: 500, early_days: 0 })
}

fn Register.overdue_days(self, today: Int) -> List<(Int, Cause)> {
  @plan(today, 30).overdue.map(job => (job.due.day, job.due.cause))
}

test "a job and a reading that are sent again after a replacement add no hours" {
  var register = with_oil_every_50_hours()
  register.complete("gen", "oil", 100, 200)
  register.replace_meter("gen", 100, 200, 0)
  register.complete("gen", "oil", 100, 200)
  register.record_reading("gen", 100, 200)
  expect register.running_time("gen") == 200

  register.record_reading("gen", 200, 600)
  expect register.running_time("gen") == 800
  expect register.overdue_days(200) == [(184, Cause.hours)]
}

test "a new job counts from the reading that has its day and value, even on the old meter" {
  var register = with_oil_every_50_hours()
  register.record_reading("gen", 100, 200)
  register.replace_meter("gen", 100, 200, 0)
  register.complete("gen", "oil", 100, 200)
  expect register.running_time("gen") == 200

  register.record_reading("gen", 100, 30)
  expect register.running_time("gen") == 230
  register.record_reading("gen", 200, 600)
  expect register.overdue_days(200) == [(183, Cause.hours)]
}

test "a job counts from the earliest of the readings that have its day and value" {
  var register = with_oil_every_50_hours()
  register.record_reading("gen", 100, 200)
  register.replace_meter("gen", 100, 250, 200)
  register.complete("gen", "oil", 100, 200)
  expect register.running_time("gen") == 250

  register.record_reading("gen", 200, 700)
  expect register.running_time("gen") == 750
  expect register.overdue_days(200) == [(190, Cause.hours)]
}

test "a meter's first reading can be sent again, but its figure on removal isn't a reading" {
  var register = Register.new()
  register.add_equipment("gen", "A", 0, 50)
  register.replace_meter("gen", 0, 60, 30)
  register.replace_meter("gen", 0, 40, 0)
  register.record_reading("gen", 0, each(50, 30))
  expect register.running_time("gen") == 70

  register.record_reading("gen", 0, 60)
  expect register.running_time("gen") == 130
}

test "a replacement that's entered again is refused, and adds no hours" {
  var register = with_generator()
  register.replace_meter("gen", 30, 200, 0)
  expect register.replace_meter("gen", 30, 200, 0) fails :repeated_replacement
  expect register.running_time("gen") == 200

  register.replace_meter("gen", 30, 5, 0)
  register.record_reading("gen", 37, 10)
  expect register.replace_meter("gen", 30, 200, 0) fails :repeated_replacement
  expect register.running_time("gen") == 215

  register.set_today(29)
  expect register.replace_meter("gen", 30, 200, 0) fails :future_record
}

test "a replacement isn't a repeat on another machine, or on one that's entered afresh" {
  var register = with_generator()
  register.replace_meter("gen", 30, 200, 0)
  register.add_equipment("spare", "A", 0, 0)
  expect register.replace_meter("spare", 30, 200, 0) succeeds

  register.remove_equipment("gen")
  register.add_equipment("gen", "A", 0, 0)
  expect register.replace_meter("gen", 30, 200, 0) succeeds
}

test "a major service resets each of the services that it names, and no other" {
  var register = with_generator()
  register.add_service("gen", NewService { ..oil(), name: "filter" })
  register.add_service("gen", NewService { ..oil(), name: "belt" })
  register.add_service("gen", NewService { ..oil(), name: "annual", includes: ["oil", "filter"] })
  register.complete("gen", "annual", 100, 0)
  resets = register.plan(999, 30).overdue.map(job => "{job.service} {job.counts_from}")
  expect resets.sorted() == ["annual 100", "belt 0", "filter 100", "oil 100"]
}

test "a visit offers just the window that the caller gave, after the day that it counts from" {
  (early_days, opens) = each((0, 180), (1, 179), (60, 120), (179, 1), (180, 1))
  grace_days = each(0, 7, 3_652_424)
  var register = Register.new()
  register.add_equipment("gen", "A", 0, 0)
  register.add_service("gen", NewService { ..oil(), early_days, grace_days })
  offered = register.plan(0, 30).visits.map(visit => (visit.earliest, visit.latest))
  expect offered == [(opens, 180 + grace_days)]
}

// Shows each visit as its day, and its jobs with their windows.
fn Register.job_windows(self, today: Int) -> List<Text> {
  @plan(today, 30).visits.map(visit => {
    jobs = visit.jobs.map(job => "{job.service} {job.due.earliest}-{job.due.latest}")
    "{visit.day}: {jobs.join(", ")}"
  })
}

test "a job that's finished today isn't offered again before tomorrow" {
  var register = with_generator(NewService { ..oil(), days: none })
  register.complete("gen", "oil", 10, 2400)
  add_door(edit register, "door", every_days(10))
  expect register.job_windows(10) == ["10: check 10-10", "21: oil 11-21"]

  register.remove_equipment("door")
  add_door(edit register, "door", every_days(11))
  expect register.job_windows(10) == ["11: oil 11-21, check 11-11"]
}

test "a service that a major job reset today isn't offered again before tomorrow" {
  var register = with_generator()
  register.add_service("gen", NewService { ..every_days(365), includes: ["oil"] })
  register.complete("gen", "check", 10, 2400)
  expect register.job_windows(10) == ["21: oil 11-21", "375: check 375-375"]
}

test "a major job that's due today still covers a minor one that was done today" {
  var register = with_generator()
  register.add_service("gen", NewService { ..every_days(10), includes: ["oil"] })
  register.complete("gen", "oil", 10, 2400)
  expect register.job_windows(10) == ["10: check 10-10"]
  expect register.plan(10, 30).visits[0].covered.map(job => job.service) == ["oil"]
}

test "a service whose hours run out on the day that it was done is offered that day" {
  var register =
    with_generator(NewService { ..oil(), days: none, tenths: 50, early_days: 3, grace_days: 2 })
  register.complete("gen", "oil", 10, 1000)
  register.record_reading("gen", 10, 1060)
  expect register.job_windows(10) == ["10: oil 10-12"]
  due = register.plan(10, 30).visits[0].jobs[0].due
  expect (due.day, due.cause) == (10, :hours)
}

test "a service that has never been done isn't offered until after its records start" {
  var register = Register.new()
  add_door(edit register, "door", every_days(30, early_days: 40), since: 100)
  expect register.job_windows(95) == ["130: check 101-130"]
  expect register.plan(95, 30).visits[0].jobs[0].due.day == 130
}

test "a visit's overdue work is in the order of the overdue list" {
  var register = Register.new()
  for id in ["z", "a"] { register.add_equipment(id, "A", 0, none) }
  for (id, days, grace_days) in [("z", 20, 0), ("z", 10, 0), ("z", 5, 20), ("a", 10, 0)] {
    register.add_service(id, NewService { ..every_days(days), name: "{days}", grace_days })
  }

  plan = register.plan(30, 30)
  expect overdue_names(register, 30) == ["z 10", "a 10", "z 20", "z 5"]
  expect plan.visits[0].overdue == plan.overdue
}

test "a major service doesn't go ahead of overdue work whose window closed on the same day" {
  var register = with_generator()
  register.add_service("gen", every_days(10))
  register.add_service("gen", NewService { ..every_days(10), name: "major", includes: ["oil"] })
  plan = register.plan(30, 30)
  expect overdue_names(register, 30) == ["gen check", "gen major"]
  expect plan.visits[0].overdue == plan.overdue
}

// Shows each of a plan's entries as its due day, its mark and the day of its latest reading.
fn Register.watch_list(self, today: Int) -> List<Text> {
  plan = @plan(today, 30)
  jobs = plan.visits.flat_map(visit => visit.overdue + visit.jobs + visit.covered)
  jobs.map(job => {
    mark = if job.is_hours_unknown { ", hours unknown" } else { "" }
    "{job.service} {job.due.day} by {job.due.cause}{mark}{read_on(job.last_read)}"
  }) + plan.undated.map(item => "{item.service} undated{read_on(item.last_read)}")
}

fn read_on(day: Int?) -> Text { day.map(known => ", read on {known}") else "" }

test "a limit in days doesn't hide an hours limit that has no day" {
  var register = with_generator(NewService { ..oil(), days: 365, early_days: 0 })
  register.add_service("gen", every_days(400))
  register.record_reading("gen", 20, 2400)
  register.record_reading("gen", 50, 2400)
  marked: List<Text> = ["oil 365 by days, hours unknown, read on 50", "check 400 by days"]
  expect register.watch_list(300) == marked

  register.record_reading("gen", 290, 2450)
  expect register.watch_list(300) == ["oil 365 by days, read on 290", "check 400 by days"]
  expect register.watch_list(280) == marked
}

test "an undated service says when its meter was last read, if it has been" {
  var register = with_generator(NewService { ..oil(), days: none })
  expect register.watch_list(3000) == ["oil undated, read on 0"]
  register.replace_meter("gen", 40, 0, 0)
  expect register.watch_list(3000) == ["oil undated, read on 40"]
  register.complete("gen", "oil", 60, 0)
  expect register.watch_list(3000) == ["oil undated, read on 60"]
  expect register.watch_list(-1) == ["oil undated"]
}

test "a service is marked before its records start, and if its hours would outlast the calendar" {
  var register = with_generator(NewService { ..oil(), tenths: 1_000_000_000 })
  register.record_reading("gen", 10, 1)
  expect register.watch_list(-1) == ["oil 180 by days, hours unknown"]
  expect register.watch_list(10) == ["oil 180 by days, hours unknown, read on 10"]
}

test "a job has its mark and its day of reading when it's overdue, covered or blocked" {
  var register = with_generator(NewService { ..oil(), early_days: 0 })
  register.record_reading("gen", 5, 0)
  register.set_holidays([NewClosure { first: 180, last: 180 }])
  blocked = register.plan(170, 30).blocked[0].job
  late = register.plan(181, 30)
  register.add_service("gen", NewService { ..every_days(100), includes: ["oil"] })
  covered = register.plan(90, 30).visits[0].covered[0]
  for job in [blocked, late.overdue[0], late.visits[0].overdue[0], covered] {
    expect job.is_hours_unknown and job.last_read == 5
  }
}

test "a record that's dated after today is refused until its day comes" {
  var register = with_generator(NewService { ..oil(), days: none, early_days: 0 })
  register.set_today(17)
  expect register.record_reading("gen", 375, 100) fails :future_record
  expect register.complete("gen", "oil", 375, 100) fails :future_record
  expect register.replace_meter("gen", 18, 180, 0) fails :future_record
  register.record_reading("gen", 17, 170)

  register.set_today(18)
  register.replace_meter("gen", 18, 180, 0)
  expect register.running_time("gen") == 180
}

test "a job with a mistyped year doesn't reset its service when that day comes" {
  var register = Register.new()
  register.set_today(170)
  add_door(edit register, "door", every_days(180))
  expect register.complete("door", "check", 535, none) fails :future_record
  expect register.plan(540, 30).overdue.map(job => job.due.day) == [180]
}

test "the last date that was given counts, and changes no record that's already in" {
  var register = with_generator()
  register.record_reading("gen", 375, 100)
  before = register.plan(375, 30)
  register.set_today(400)
  register.set_today(17)
  expect register.set_today(2_932_897) fails :out_of_range
  expect register.running_time("gen") == 100
  expect register.plan(375, 30) == before
  expect register.record_reading("gen", 376, 110) fails :future_record
}

test "only an unknown machine or a number out of range is reported before a future day" {
  var register = with_generator()
  register.set_today(17)
  expect register.record_reading("x", 18, 0) fails :unknown_equipment
  expect register.replace_meter("x", 18, 0, 0) fails :unknown_equipment
  expect register.complete("x", "oil", 18, 0) fails :unknown_equipment
  expect register.record_reading("gen", 2_932_897, 0) fails :out_of_range
  expect register.record_reading("gen", 18, -1) fails :out_of_range
  expect register.replace_meter("gen", 18, -1, 0) fails :out_of_range
  expect register.replace_meter("gen", 18, 0, -1) fails :out_of_range
  expect register.complete("gen", "oil", 18, -1) fails :out_of_range

  // Equipment may start on a future day. This has no meter either.
  add_door(edit register, "door", every_days(30), since: 100)
  expect register.record_reading("door", 18, 0) fails :future_record
  expect register.replace_meter("door", 18, 0, 0) fails :future_record
  expect register.complete("door", "check", 18, none) fails :future_record
  expect register.complete("gen", "paint", 18, 0) fails :future_record
  expect register.complete("gen", "oil", 18, none) fails :future_record
  expect register.record_reading("gen", 18, 99_999) fails :future_record
}

test "equipment that's removed leaves the plan, and its id is free again" {
  var register = with_generator()
  expect register.add_equipment("gen", "York", 0, none) fails :duplicate_equipment
  register.remove_equipment("gen")
  expect register.plan(0, 30).visits.is_empty()
  register.add_equipment("gen", "York", 0, none)
  expect register.running_time("gen") fails :no_meter
}

test "removing a machine leaves the others on the list" {
  ids: List<Text> = ["a", "b", "c"]
  var register = Register.new()
  for id in ids {
    register.add_equipment(id, "branch {id}", 0, 0)
    register.add_service(id, oil())
  }

  before = register.plan(0, 30).visits
  expect before.size == 3
  gone = ids[each(0..3)]
  register.remove_equipment(gone)
  expect register.plan(0, 30).visits == before.filter(visit => visit.branch != "branch {gone}")
}

test "unknown equipment and blank names are refused" {
  var register = with_generator()
  expect register.remove_equipment("x") fails :unknown_equipment
  expect register.add_service("x", oil()) fails :unknown_equipment
  expect register.record_reading("x", 1, 1) fails :unknown_equipment
  expect register.replace_meter("x", 1, 1, 0) fails :unknown_equipment
  expect register.complete("x", "oil", 1, 1) fails :unknown_equipment
  expect register.running_time("x") fails :unknown_equipment
  expect register.add_equipment("", "York", 0, none) fails :blank_name
  expect register.add_equipment("x", " ", 0, none) fails :blank_name
  expect register.add_service("gen", NewService { ..oil(), name: "" }) fails :blank_name
}

test "numbers out of range are refused" {
  var register = with_generator()
  day = each(Int.min_value(), -719_529, 2_932_897)
  amount = each(-1, Int.max_value())
  expect register.add_equipment("x", "York", day, none) fails :out_of_range
  expect register.add_equipment("x", "York", 0, amount) fails :out_of_range
  expect register.record_reading("gen", day, 0) fails :out_of_range
  expect register.replace_meter("gen", 1, 0, amount) fails :out_of_range
  expect register.complete("gen", "oil", 1, amount) fails :out_of_range
  expect register.set_today(day) fails :out_of_range
  expect register.plan(day, 30) fails :out_of_range
  expect register.plan(0, 0) fails :out_of_range

  belt = NewService { ..oil(), name: "belt" }
  expect register.add_service("gen", NewService { ..belt, days: 0 }) fails :out_of_range
  expect register.add_service("gen", NewService { ..belt, tenths: 0 }) fails :out_of_range
  expect register.add_service("gen", NewService { ..belt, early_days: amount }) fails :out_of_range
  expect register.add_service("gen", NewService { ..belt, grace_days: amount }) fails :out_of_range
}

// The claims take their ranges from the same types as the code, so this pins those down.
test "the ends of each range are accepted" {
  var register = Register.new()
  register.set_today(-719_528)
  register.set_today(2_932_896)
  register.add_equipment("gen", "A", -719_528, 1_000_000_000)
  longest = NewService { ..oil(), days: 3_652_424, tenths: 1_000_000_000, early_days: 3_652_424 }
  register.add_service("gen", longest)
  register.add_service("gen", NewService { ..oil(), name: "belt", days: 1, tenths: 1 })
  register.replace_meter("gen", 2_932_896, 1_000_000_000, 0)
  expect register.record_reading("gen", 2_932_896, 1) fails :meter_too_fast
  expect register.plan(2_932_896, each(1, 3_652_424)).visits.map(visit => visit.day) == [2_932_896]
}

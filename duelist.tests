// The register's calls, and the checks on their input. tests/ has a file for each larger topic.

import ./tests/helpers { oil, with_generator }

test "a generator goes from readings to a visit, to overdue, to done" {
  var register = with_generator()
  register.record_reading("gen", 10, 500)
  register.replace_meter("gen", 20, 1000, 0)
  register.record_reading("gen", 30, 500)
  expect register.running_time("gen") == 1500
  expect register.plan(30, 30).visits.map(visit => visit.day) == [50]
  expect register.plan(51, 30).overdue.map(job => job.due.cause) == [:projected_hours]

  register.complete("gen", "oil", 51, 1550)
  expect register.plan(51, 30).visits.map(visit => visit.day) == [101]
}

test "a major service resets each of the services that it names, and no other" {
  var register = with_generator()
  register.add_service("gen", NewService { ..oil(), name: "filter" })
  register.add_service("gen", NewService { ..oil(), name: "belt" })
  register.add_service("gen", NewService { ..oil(), name: "annual", includes: ["oil", "filter"] })
  register.complete("gen", "annual", 100, 0)
  resets = register.plan(999, 30).overdue.map(job => "{job.service} {job.counts_from}")
  expect resets.sorted() == ["annual 100", "belt 0", "filter 100", "oil 100"]
}

test "equipment that's removed leaves the plan, and its id is free again" {
  var register = with_generator()
  expect register.add_equipment("gen", "York", 0, none) fails :duplicate_equipment
  register.remove_equipment("gen")
  expect register.plan(0, 30).visits.is_empty()
  register.add_equipment("gen", "York", 0, none)
  expect register.running_time("gen") fails :no_meter
}

test "removing a machine leaves the others on the list" {
  ids: List<Text> = ["a", "b", "c"]
  var register = Register.new()
  for id in ids {
    register.add_equipment(id, "branch {id}", 0, 0)
    register.add_service(id, oil())
  }

  before = register.plan(0, 30).visits
  expect before.size == 3
  gone = ids[each(0..3)]
  register.remove_equipment(gone)
  expect register.plan(0, 30).visits == before.filter(visit => visit.branch != "branch {gone}")
}

test "unknown equipment and blank names are refused" {
  var register = with_generator()
  expect register.remove_equipment("x") fails :unknown_equipment
  expect register.add_service("x", oil()) fails :unknown_equipment
  expect register.record_reading("x", 1, 1) fails :unknown_equipment
  expect register.replace_meter("x", 1, 1, 0) fails :unknown_equipment
  expect register.complete("x", "oil", 1, 1) fails :unknown_equipment
  expect register.running_time("x") fails :unknown_equipment
  expect register.add_equipment("", "York", 0, none) fails :blank_name
  expect register.add_equipment("x", " ", 0, none) fails :blank_name
  expect register.add_service("gen", NewService { ..oil(), name: "" }) fails :blank_name
}

test "numbers out of range are refused" {
  var register = with_generator()
  day = each(Int.min_value(), -719_529, 2_932_897)
  amount = each(-1, Int.max_value())
  expect register.add_equipment("x", "York", day, none) fails :out_of_range
  expect register.add_equipment("x", "York", 0, amount) fails :out_of_range
  expect register.record_reading("gen", day, 0) fails :out_of_range
  expect register.replace_meter("gen", 1, 0, amount) fails :out_of_range
  expect register.complete("gen", "oil", 1, amount) fails :out_of_range
  expect register.set_today(day) fails :out_of_range
  expect register.plan(day, 30) fails :out_of_range
  expect register.plan(0, 0) fails :out_of_range

  belt = NewService { ..oil(), name: "belt" }
  expect register.add_service("gen", NewService { ..belt, days: 0 }) fails :out_of_range
  expect register.add_service("gen", NewService { ..belt, tenths: 0 }) fails :out_of_range
  expect register.add_service("gen", NewService { ..belt, early_days: amount }) fails :out_of_range
  expect register.add_service("gen", NewService { ..belt, grace_days: amount }) fails :out_of_range
}

// The claims take their ranges from the same types as the code, so this pins those down.
test "the ends of each range are accepted" {
  var register = Register.new()
  register.set_today(-719_528)
  register.set_today(2_932_896)
  register.add_equipment("gen", "A", -719_528, 1_000_000_000)
  longest = NewService { ..oil(), days: 3_652_424, tenths: 1_000_000_000, early_days: 3_652_424 }
  register.add_service("gen", longest)
  register.add_service("gen", NewService { ..oil(), name: "belt", days: 1, tenths: 1 })
  register.replace_meter("gen", 2_932_896, 1_000_000_000, 0)
  expect register.record_reading("gen", 2_932_896, 1) fails :meter_too_fast
  expect register.plan(2_932_896, each(1, 3_652_424)).visits.map(visit => visit.day) == [2_932_896]
}

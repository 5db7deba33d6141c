// Checks what's overdue, and its order on the plan's list and in a catch-up visit.

import ../duelist { NewService, Register }
import ./helpers { add_door, every_days, outline, overdue_names, with_generator }

test "a visit's overdue work is in the order of the overdue list" {
  var register = Register.new()
  for id in ["z", "a"] { register.add_equipment(id, "A", 0, none) }
  for (id, days, grace_days) in [("z", 20, 0), ("z", 10, 0), ("z", 5, 20), ("a", 10, 0)] {
    register.add_service(id, NewService { ..every_days(days), name: "{days}", grace_days })
  }

  plan = register.plan(30, 30)
  expect overdue_names(register, 30) == ["z 10", "a 10", "z 20", "z 5"]
  expect plan.visits[0].overdue == plan.overdue
}

test "a major service doesn't go ahead of overdue work whose window closed on the same day" {
  var register = with_generator()
  register.add_service("gen", every_days(10))
  register.add_service("gen", NewService { ..every_days(10), name: "major", includes: ["oil"] })
  plan = register.plan(30, 30)
  expect overdue_names(register, 30) == ["gen check", "gen major"]
  expect plan.visits[0].overdue == plan.overdue
}

test "a catch-up visit covers overdue services in the order that they were added" {
  var register = with_generator(NewService { ..every_days(20), name: "oil" })
  register.add_service("gen", NewService { ..every_days(10), name: "filter" })
  register.add_service("gen", NewService {
    ..every_days(25),
    name: "major",
    includes: ["oil", "filter"],
  })

  expect overdue_names(register, 30) == ["gen filter", "gen oil", "gen major"]
  expect outline(register, 30)
    == ["A 30 in 30-30, catch-up: overdue gen major, (gen oil), (gen filter)"]
}

test "a service that's added later counts from the start of the records, and may be overdue" {
  var register = Register.new()
  add_door(edit register, "door", every_days(90))
  register.complete("door", "check", 90, none)
  register.set_today(100)
  register.add_service("door", NewService { ..every_days(30), name: "hinges" })
  expect register.plan(100, 30).overdue.map(job => (job.service, job.counts_from, job.due.day))
    == [("hinges", 0, 30)]
  expect outline(register, 100)
    == ["A 100 in 100-100, catch-up: overdue door hinges", "A 180 in 180-180: door check"]
}

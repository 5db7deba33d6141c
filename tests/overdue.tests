// Checks the order of overdue work, on the plan's list and in a catch-up visit.

import ../duelist { NewService, Register }
import ./helpers { every_days, overdue_names, with_generator }

test "a visit's overdue work is in the order of the overdue list" {
  var register = Register.new()
  for id in ["z", "a"] { register.add_equipment(id, "A", 0, none) }
  for (id, days, grace_days) in [("z", 20, 0), ("z", 10, 0), ("z", 5, 20), ("a", 10, 0)] {
    register.add_service(id, NewService { ..every_days(days), name: "{days}", grace_days })
  }

  plan = register.plan(30, 30)
  expect overdue_names(register, 30) == ["z 10", "a 10", "z 20", "z 5"]
  expect plan.visits[0].overdue == plan.overdue
}

test "a major service doesn't go ahead of overdue work whose window closed on the same day" {
  var register = with_generator()
  register.add_service("gen", every_days(10))
  register.add_service("gen", NewService { ..every_days(10), name: "major", includes: ["oil"] })
  plan = register.plan(30, 30)
  expect overdue_names(register, 30) == ["gen check", "gen major"]
  expect plan.visits[0].overdue == plan.overdue
}

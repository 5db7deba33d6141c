import ./calendar { Calendars }
import ./equipment { Terms }

fn door(branch: Str, days: Period) -> Equipment {
  var unit = Equipment.new(branch, 0, none)
  unit.add_service("check", Terms { days, tenths: none, early_days: 5, grace_days: 2 }, [])
  unit
}

fn doors() -> Map<Text, Equipment> {
  Map.of_pairs([("a", door("York", 12)), ("b", door("Leeds", 12)), ("c", door("York", 10))])
}

fn plan_for(fleet: Map<Text, Equipment>, today: Day) -> Plan {
  make_plan(fleet, Openings.new(Calendars.new()), Notices.new(), today, 30)
}

fn outline(plan: Plan) -> List<Text> {
  plan.overdue.map(job => "overdue {job.equipment}") + plan.visits.map(
    visit => "{visit.day} {visit.branch} {(visit.overdue + visit.jobs).map(job => job.equipment).join(" ")}"
  )
}

expect outline(plan_for(Map(), 0)).is_empty()

test "each branch gets its own visits, in order of day" {
  expect outline(plan_for(doors(), 0)) == ["10 York a c", "12 Leeds b"]
}

test "work is overdue from the day after its window closes, oldest first" {
  expect outline(plan_for(doors(), 12)) == ["12 Leeds b", "12 York a c"]
  expect outline(plan_for(doors(), 13)) == ["overdue c", "13 Leeds b", "13 York c a"]
  expect outline(plan_for(doors(), 15))
    == ["overdue c", "overdue a", "overdue b", "15 Leeds b", "15 York c a"]
}

test "a service with no date is still listed" {
  var unit = Equipment.new("York", 0, 0)
  unit.add_service("belt", Terms { days: none, tenths: 500, early_days: 0, grace_days: 0 }, [])
  plan = plan_for(Map.of_pairs([("g", unit)]), 100)
  expect plan.undated == [Undated { branch: "York", equipment: "g", service: "belt", last_read: 0 }]
  expect outline(plan).is_empty()
}

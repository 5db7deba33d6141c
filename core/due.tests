// Its oil is changed every 100 days or 50 hours, and its belt every 50 hours.
fn generator() -> Equipment {
  var unit = Equipment.new("Leeds", 0, 1000)
  unit.add_service("oil", Terms { days: 100, tenths: 500, early_days: 7, grace_days: 3 }, [])
  unit.add_service("belt", Terms { days: none, tenths: 500, early_days: 0, grace_days: 0 }, [])
  unit
}

fn next_due(unit: Equipment, name: Str, today: Day) -> Due? {
  Outlook.new(unit, unit.services[name], today, 30).due
}

fn oil_due(unit: Equipment, today: Day) -> (Int, Cause)? {
  next_due(unit, "oil", today).map(due => (due.day, due.cause))
}

test "whichever limit comes first sets the day, and a tie goes to the calendar" {
  (shown, day, cause) = each(
    (1000, 100, Cause.days),
    (1049, 100, Cause.days),
    (1050, 100, Cause.days),
    (1051, 99, Cause.projected_hours),
    (1500, 10, Cause.hours),
    (2000, 5, Cause.hours),
  )
  var unit = generator()
  _ = unit.record_reading(10, shown)
  expect oil_due(unit, 10) == (day, cause)
}

test "the window lies around the due day" {
  expect next_due(generator(), "oil", 0)
    == Due { day: 100, cause: :days, earliest: 93, latest: 103 }
}

test "a job restarts both limits" {
  var unit = generator()
  unit.complete("oil", 10, 1040)
  expect oil_due(unit, 10) == (110, :days)
  _ = unit.record_reading(20, 1200)
  expect oil_due(unit, 20) == (54, :projected_hours)
}

test "a new meter doesn't put a service off" {
  var unit = generator()
  unit.replace_meter(10, 1400, 0)
  _ = unit.record_reading(20, 100)
  expect oil_due(unit, 20) == (20, :hours)
}

test "an hours limit alone gives no date until the machine has run" {
  var unit = generator()
  expect next_due(unit, "belt", 10) is none
  _ = unit.record_reading(10, 1001)
  expect next_due(unit, "belt", 10)?.day == 5000
}

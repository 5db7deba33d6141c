fn every_days(days: Period) -> Terms { Terms { days, tenths: none, early_days: 0, grace_days: 0 } }

// The overhaul includes the annual service, which includes the oil change.
fn generator() -> Equipment {
  var unit = Equipment.new("Leeds", 0, 100)
  unit.add_service("oil", Terms { ..every_days(180), tenths: 2500 }, [])
  unit.add_service("battery", every_days(90), [])
  unit.add_service("annual", every_days(365), ["oil"])
  unit.add_service("overhaul", every_days(1800), ["annual"])
  unit
}

fn Equipment.reset_days(self, today: Day) -> List<Int> {
  @services.map((_, service) => Int(@last_reset(service, today).day))
}

test "a major service resets all that it includes, at any depth, and no others" {
  var unit = generator()
  unit.complete("overhaul", 50, 700)
  expect unit.reset_days(50) == [50, 0, 50, 50]
  expect unit.last_reset(unit.services["oil"], 50).total == 700
}

test "a minor service doesn't reset its major one" {
  var unit = generator()
  unit.complete("oil", 50, 700)
  expect unit.reset_days(50) == [50, 0, 0, 0]
}

test "an old job that's entered late doesn't undo a newer one" {
  var unit = generator()
  unit.complete("oil", 50, 700)
  unit.complete("annual", 40, 600)
  unit.complete("oil", 50, 690)
  expect unit.reset_days(50) == [50, 0, 40, 0]
  expect unit.last_reset(unit.services["oil"], 50).total == 700
}

test "a job dated in the future doesn't count yet" {
  var unit = generator()
  unit.complete("battery", 20, none)
  unit.complete("battery", 20_000, none)
  expect unit.reset_days(50) == [0, 20, 0, 0]
}

test "a job that can't be right is refused, and resets nothing" {
  var unit = generator()
  expect unit.complete("paint", 50, 700) fails :unknown_service
  expect unit.complete("battery", -1, none) fails :before_start
  expect unit.complete("overhaul", 50, none) fails :reading_needed
  expect unit.complete("overhaul", 50, 99) fails :meter_went_back
  expect unit.reset_days(50) == [0, 0, 0, 0]
}

test "a service that makes no sense is refused" {
  var unit = generator()
  expect unit.add_service("oil", every_days(1), []) fails :duplicate_service
  expect unit.add_service("loop", every_days(1), ["loop"]) fails :unknown_service
  expect unit.add_service("never", Terms { ..every_days(1), days: none }, []) fails :no_limit
}

test "a door has no hours" {
  var door = Equipment.new("Leeds", 0, none)
  door.add_service("hinges", every_days(90), [])
  expect door.add_service("motor", Terms { ..every_days(1), tenths: 5 }, []) fails :no_meter
  expect door.record_reading(1, 5) fails :no_meter
  expect door.replace_meter(1, 5, 0) fails :no_meter
  expect door.complete("hinges", 1, 5) fails :no_meter
}

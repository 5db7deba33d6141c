fn meter_with(readings: [(Int, Int)]) -> Meter {
  var meter = Meter.new(0, 0)
  for (day, shown) in readings { _ = meter.record(day, shown) }
  meter
}

fn projected(day: Day) -> Crossing { Crossing { day, is_projected: true } }
fn reached(day: Day) -> Crossing { Crossing { day, is_projected: false } }

test "a projection is the first day on which steady use reaches the target" {
  meter = meter_with([(10, 100)])
  expect crossing(meter, 200, 10, 30) == projected(20)
  expect crossing(meter, 201, 10, 30) == projected(21)
}

test "only recent use sets the rate" {
  meter = meter_with([(100, 100), (101, 110), (130, 1600)])
  expect crossing(meter, 2100, 130, 30) == projected(140)
  expect crossing(meter, 2100, 130, 31) == projected(141)
  expect crossing(meter, 2100, 130, each(130, 131)) == projected(171)
}

test "a rate of less than a tenth in the recent days isn't rounded" {
  expect crossing(meter_with([(100, 1)]), 3, 100, 30) == projected(300)
}

test "the rate carries across a replaced meter" {
  var meter = meter_with([(10, 100)])
  meter.replace(20, 200, 7000)
  _ = meter.record(30, 7100)
  expect crossing(meter, 500, 30, 30) == projected(50)
}

test "a target that was passed between two readings is dated between them" {
  meter = meter_with([(10, 100), (20, 300), (30, 300)])
  expect crossing(meter, 200, 30, 30) == reached(15)
  expect crossing(meter, 300, 30, 30) == reached(20)
  expect crossing(meter_with([(10, 100), (10, 300)]), 200, 30, 30) == reached(10)
}

test "a meter that nobody reads is taken to keep running" {
  expect crossing(meter_with([(10, 100)]), 200, 500, 30) == projected(20)
}

test "readings after today are left out" {
  meter = meter_with([(10, 100), (11, 500)])
  expect crossing(meter, 200, 10, 30) == projected(20)
  expect crossing(meter, 200, -1, 30) is none
}

test "there's no date without a rate" {
  expect crossing(meter_with([]), 200, 50, 30) is none
  expect crossing(meter_with([(0, 100)]), 200, 50, 30) is none
  expect crossing(meter_with([(10, 100), (40, 100)]), 200, 50, 30) is none
}

test "there's no date beyond the calendar" {
  expect crossing(meter_with([(1, 1)]), 2_932_896, 1, 30) == projected(2_932_896)
  expect crossing(meter_with([(1, 1)]), 2_932_897, 1, 30) is none
  expect crossing(meter_with([(2_000_000, 1)]), 2_000_000_000, 2_000_000, 30) is none
}

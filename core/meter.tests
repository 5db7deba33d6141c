fn Meter.totals(self) -> List<Int> { @readings.map(reading => Int(reading.total)) }

test "hours carry on across replaced meters, new or used" {
  var meter = Meter.new(0, 5000)
  expect meter.record(10, 5200) == 5200
  meter.replace(20, 5300, 0)
  expect meter.record(30, 70) == 5370
  meter.replace(40, 100, 90_000)
  expect meter.record(50, 90_010) == 5410
}

test "a late reading is counted on the meter that was fitted on its day" {
  var meter = Meter.new(0, 5000)
  meter.replace(20, 5300, 0)
  _ = meter.record(30, 70)
  expect meter.record(10, 5100) == 5100
  expect meter.record(25, 30) == 5330
  expect meter.totals() == [5000, 5100, 5300, 5330, 5370]
}

test "readings of one day can come in any order, on either side of a replacement" {
  var meter = Meter.new(0, 5000)
  meter.replace(20, 5300, 0)
  expect meter.record(20, 40) == 5340
  expect meter.record(20, 10) == 5310
  expect meter.record(20, 5290) == 5290
  expect meter.totals() == [5000, 5290, 5300, 5310, 5340]
}

test "a reading that can't be true is refused" {
  var meter = Meter.new(0, 5000)
  _ = meter.record(10, 5600)
  expect meter.record(-1, 5000) fails :before_start
  expect meter.record(0, 4999) fails :meter_went_back
  expect meter.record(11, 5599) fails :meter_went_back
  expect meter.record(5, 5601) fails :meter_went_back
  expect meter.record(11, 6081) fails :meter_too_fast
  expect meter.record(9, 5119) fails :meter_too_fast
  expect meter.totals() == [5000, 5600]
  expect meter.record(11, 6080) == 6080
}

test "a second reading of a day that's too high isn't said to run backwards" {
  var meter = Meter.new(0, 5000)
  _ = meter.record(10, 5600)
  expect meter.record(10, 5841) fails :meter_too_fast
  expect meter.record(10, 4999) fails :meter_went_back
  meter.replace(20, 5700, 0)
  expect meter.record(20, 241) fails :meter_too_fast
}

test "several readings can't add up to more than 24 hours a day" {
  var meter = Meter.new(0, 0)
  _ = meter.record(1, 400)
  _ = meter.record(2, 700)
  expect meter.record(3, 961) fails :meter_too_fast
  expect meter.replace(3, 961, 0) fails :meter_too_fast
  meter.replace(3, 960, 0)
  expect meter.record(4, 241) fails :meter_too_fast
  expect meter.record(4, 240) == 1200
}

test "one day's readings can't add up to more than 24 hours, even across a new meter" {
  var meter = Meter.new(0, 0)
  _ = meter.record(0, 239)
  expect meter.record(0, 241) fails :meter_too_fast
  meter.replace(0, 239, 0)

  // The new meter can't have got this far, so it's an earlier reading of the old one.
  expect meter.record(0, 2) == 2
  expect meter.record(0, 1) == 240
}

test "a late reading has to leave time for all of those after it" {
  var meter = Meter.new(0, 0)
  _ = meter.record(10, 400)
  _ = meter.record(11, 880)
  expect meter.record(9, 159) fails :meter_too_fast
  expect meter.record(9, 160) == 160
}

type TimeOfDay = Int where 0 <= it <= 240

test "a machine that never stops can be read at any time of day" (times: List<TimeOfDay>) {
  var meter = Meter.new(0, 0)
  for day, time in times {
    expect meter.record(day, day * 240 + time) == day * 240 + time
  }
}

test "a replacement that can't be true is refused" {
  var meter = Meter.new(0, 5000)
  _ = meter.record(10, 5600)
  expect meter.replace(-1, 5000, 0) fails :before_start
  expect meter.replace(9, 5600, 0) fails :late_replacement
  expect meter.replace(10, 5599, 0) fails :meter_went_back
  expect meter.replace(10, 5841, 0) fails :meter_too_fast
  expect meter.totals() == [5000, 5600]
}

test "a repeat is reported as one, whatever else is wrong with it and whatever came between" {
  // Entered again, these would add hours, change nothing, run backwards and run too fast.
  (last_shown, first_shown) = each((200, 0), (200, 200), (200, 5000), (5000, 0))
  var meter = Meter.new(0, 0)
  meter.replace(30, last_shown, first_shown)
  (day, shown) = each((20, 100 + last_shown / 2), (30, first_shown), (37, first_shown + 10))
  _ = meter.record(day, shown)
  expect meter.replace(30, last_shown, first_shown) fails :repeated_replacement
}

test "a replacement with another day or either reading changed isn't a repeat" {
  (day, last_shown, first_shown) = each((31, 200, 0), (30, 201, 0), (30, 200, 1))
  var meter = Meter.new(0, 0)
  meter.replace(30, 200, 0)
  meter.replace(day, last_shown, first_shown)
  expect meter.latest().total == 200 + last_shown
}

test "a replacement isn't a repeat of a reading with the same numbers" {
  var meter = Meter.new(0, 0)
  _ = meter.record(30, 200)
  expect meter.replace(30, 200, 200) succeeds
}

// A slow, plain register for fleet_vs_plain_fleet.tests. It shares no logic with the real one: it
// keeps what was entered, meter by meter, and works out the rest whenever it's asked.

import ../core/due { Cause }
import ../core/problem { Problem }
import ../duelist { NewService }

pub data Point { day: Int, tenths: Int }

// What one meter showed when it was fitted, while it was in use, and when it was taken out.
pub data Dial { fitted: Point, readings: List<Point> = [], removed: Point? = none }

// `total` is the running time over all meters, or 0 if it wasn't read.
pub data Done { service: Text, day: Int, total: Int }

pub data Machine {
  branch: Text,
  since: Int,
  dials: List<Dial> = [],
  services: List<NewService> = [],
  jobs: List<Done> = [],
}

pub type Call =
  | add_equipment(Text, Int, Int?)
  | remove_equipment
  | add_service(NewService)
  | record_reading(Int, Int)
  | replace_meter(Int, Int, Int)
  | complete(Text, Int, Int?)

pub type Fleet = Map<Text, Machine>

// Returns the fleet after a call on the machine `id`. `date` is the last that the register was
// given. Numbers and names are taken to be in range.
pub fn after_call(fleet: Fleet, date: Int?, id: Str, call: Call) -> Fleet fails Problem {
  var next = copy fleet
  if call is :add_equipment(branch, since, _) {
    if fleet.has(id) { fail :duplicate_equipment }
    next[id] = Machine { branch, since }
  }

  edit machine = next.get(id) else fail :unknown_equipment
  if call is :record_reading(day, _) | :replace_meter(day, _, _) | :complete(_, day, _) {
    if day > (date else day) { fail :future_record }
  }

  match call {
    :add_equipment(_, day, shown) => if shown is some(tenths) {
      machine.dials.push(Dial { fitted: Point { day, tenths } })
    }
    :remove_equipment => next.retain((other, _) => other != id)
    :add_service(service) => machine.add_service(service)
    :record_reading(day, shown) => { _ = machine.read(day, shown) }
    :replace_meter(day, last, first) => machine.replace_meter(day, last, first)
    :complete(service, day, shown) => machine.complete(service, day, shown)
  }

  next
}

fn Machine.has_service(self, name: Str) -> Bool { @services.any(service => service.name == name) }

fn Machine.add_service(edit self, service: NewService) fails Problem {
  if @has_service(service.name) { fail :duplicate_service }
  if service.days is none and service.tenths is none { fail :no_limit }
  if service.tenths is not none and @dials.is_empty() { fail :no_meter }
  if not service.includes.all(name => @has_service(name)) { fail :unknown_service }
  @services.push(service)
}

// Whether doing `done` resets `name`.
pub fn Machine.resets(self, done: Str, name: Str) -> Bool {
  done == name
    or @services.any(
      major => major.name == done and major.includes.any(minor => @resets(minor, name))
    )
}

// The running time at each reading, over all of the meters.
pub fn timeline(dials: [Dial]) -> List<Point> {
  var points = List<Point>()
  for dial in dials {
    carried = (points.last()?.tenths else dial.fitted.tenths) - dial.fitted.tenths
    var seen: List<Point> = [dial.fitted]
    seen += dial.readings.sorted_by(point => (point.day, point.tenths))
    if dial.removed is some(last) { seen.push(last) }
    points += seen.map(point => Point { ..point, tenths: point.tenths + carried })
  }

  points
}

fn first_fault(points: [Point]) -> Problem? {
  for at, point in points {
    if points[..at].any(past => point.tenths < past.tenths) { return :meter_went_back }
    if points[..at].any(past => point.tenths - past.tenths > (point.day - past.day + 1) * 240) {
      return :meter_too_fast
    }
  }

  none
}

// Tries each meter that was in place on the day, newest first, unless one has the reading already.
// Returns the running time.
fn Machine.read(edit self, day: Int, shown: Int) -> Int fails Problem {
  if @dials.is_empty() { fail :no_meter }
  if day < @since { fail :before_start }

  point = Point { day, tenths: shown }
  if @dials.find_where(dial => dial.fitted == point or dial.readings.has(point)) is some(at) {
    return @running_time(at, shown)
  }

  var faults = List<Problem>()
  for at in reverse 0..@dials.size {
    if not @dials[at].fitted.day <= day <= (@dials[at].removed?.day else day) { continue }
    var tried = copy @dials
    tried[at].readings.push(point)
    if first_fault(timeline(tried)) is some(fault) {
      faults.push(fault)
      continue
    }

    @dials = tried
    return @running_time(at, shown)
  }

  fail if faults.has(:meter_too_fast) { Problem.meter_too_fast } else { Problem.meter_went_back }
}

// The running time when the meter at position `at` showed `shown`.
fn Machine.running_time(self, at: Int, shown: Int) -> Int {
  first = @dials[at].fitted.tenths
  (timeline(@dials[..at]).last()?.tenths else first) + shown - first
}

// The day and the two readings of each replacement so far.
fn Machine.replacements(self) -> List<(Int, Int, Int)> {
  var found = List<(Int, Int, Int)>()
  for at, dial in @dials {
    if dial.removed is some(last) {
      found.push((last.day, last.tenths, @dials[at + 1].fitted.tenths))
    }
  }

  found
}

fn Machine.replace_meter(edit self, day: Int, last: Int, first: Int) fails Problem {
  if @dials.is_empty() { fail :no_meter }
  if day < @since { fail :before_start }
  if @replacements().has((day, last, first)) { fail :repeated_replacement }
  if timeline(@dials).any(point => point.day > day) { fail :late_replacement }
  @dials[@dials.size - 1].removed = Point { day, tenths: last }
  @dials.push(Dial { fitted: Point { day, tenths: first } })
  if first_fault(timeline(@dials)) is some(fault) { fail fault }
}

fn Machine.complete(edit self, service: Str, day: Int, shown: Int?) fails Problem {
  if not @has_service(service) { fail :unknown_service }
  if day < @since { fail :before_start }
  if shown is none
      and @services.any(each => @resets(service, each.name) and each.tenths is not none) {
    fail :reading_needed
  }

  total = if shown is some(tenths) { @read(day, tenths) } else { 0 }
  @jobs.push(Done { service, day, total })
}

// The day and the running time that a service counts from.
pub fn Machine.last_done(self, name: Str, today: Int) -> Point {
  var points: List<Point> = [Point { day: @since, tenths: timeline(@dials).first()?.tenths else 0 }]
  for job in @jobs {
    if job.day <= today and @resets(job.service, name) {
      points.push(Point { day: job.day, tenths: job.total })
    }
  }

  points.sorted_by(point => (-point.day, -point.tenths))[0]
}

// The earlier of a service's limits. Days come first in a tie.
pub fn Machine.due(self, service: NewService, today: Int, recent_days: Int) -> (Int, Cause)? {
  last = @last_done(service.name, today)
  known = timeline(@dials).filter(point => point.day <= today)
  var limits = List<(Int, Cause)>()
  if service.days is some(days) { limits.push((last.day + days, :days)) }
  if service.tenths is some(tenths)
      and hours_limit(known, last.tenths + tenths, recent_days) is some(limit) {
    limits.push(limit)
  }

  limits.sorted_by(limit => limit.0).first()
}

// Whether the service has an hours limit, and would have no day without its limit in days.
pub fn Machine.is_hours_unknown(self, service: NewService, today: Int, recent_days: Int) -> Bool {
  service.tenths is not none
    and @due(NewService { ..service, days: none }, today, recent_days) is none
}

pub fn Machine.last_read(self, service: NewService, today: Int) -> Int? {
  if service.tenths is none { return none }
  timeline(@dials).map(point => point.day).filter(day => day <= today).max()
}

fn hours_limit(known: [Point], target: Int, recent_days: Int) -> (Int, Cause)? {
  if known.find_where(point => point.tenths >= target) is some(at) {
    return (day_reached(known[at - 1], known[at], target), :hours)
  }

  latest = try known.last()
  began = max(latest.day - recent_days, known[0].day)
  if began == latest.day { return none }

  // It counts in parts of a tenth, so that each day between two readings has an equal share.
  var from = known[0], parts = 1
  if known.find_last_where(point => latest.day - point.day >= recent_days) is some(at) {
    parts = known[at + 1].day - known[at].day
    from = Point { day: known[at].day, tenths: known[at].tenths * parts }
    while from.day < began {
      from = Point {
        day: from.day + 1,
        tenths: from.tenths + known[at + 1].tenths - known[at].tenths,
      }
    }
  }

  to = Point { ..latest, tenths: latest.tenths * parts }
  if from.tenths == to.tenths { return none }
  never_stopping = Point { day: latest.day + 1, tenths: latest.tenths + 240 }
  day = max(day_reached(from, to, target * parts), day_reached(latest, never_stopping, target))
  (day, :projected_hours)
}

// Steps forward at the rate between two points, in long strides and then in shorter ones.
fn day_reached(from: Point, to: Point, target: Int) -> Int {
  var short = -1
  for stride in [1000, 30, 1] {
    while (short + stride) * (to.tenths - from.tenths)
        < (target - from.tenths) * (to.day - from.day) {
      short += stride
    }
  }

  from.day + short + 1
}

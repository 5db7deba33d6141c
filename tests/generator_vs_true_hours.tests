// Compares the register with a plain model of one generator, which knows its true running hours.

import ../duelist { NewService, Register }

table Level | days: Int? | tenths: Int? | includes: Str? {
  oil       | none       | 300          | none
  annual    | 25         | 900          | "oil"
  overhaul  | 60         | none         | "annual"
}

type Gap = Int where 0 <= it <= 20
type Step = run(Gap, u8) | replace(u16) | complete(Level)
data Point { day: Int, total: Int }

const recent_days = 14
const early_days = 5
const grace_days = 2

fn generator() -> Register {
  var register = Register.new()
  register.add_equipment("gen", "Leeds", 0, 0)
  for level in Level.all {
    var includes = List<Text>()
    if level.includes is some(minor) { includes.push(minor) }
    service = NewService {
      name: level.name,
      days: level.days,
      tenths: level.tenths,
      early_days,
      grace_days,
      includes,
    }

    register.add_service("gen", service)
  }

  register
}

// Walks forward a day at a time, at the rate between two points.
fn walk(from: Point, to: Point, target: Int) -> Int {
  var day = from.day
  while (day - from.day) * (to.total - from.total) < (target - from.total) * (to.day - from.day) {
    day += 1
  }

  day
}

fn day_of_hours(points: [Point], target: Int) -> Int? {
  for at in 1..points.size {
    if points[at].total >= target { return walk(points[at - 1], points[at], target) }
  }

  latest = points[points.size - 1]
  began = latest.day - recent_days

  // It counts in parts of a tenth, so that the hours on the day `began` are a whole number.
  var from = points[0], parts = 1
  for at in 1..points.size {
    (before, after) = (points[at - 1], points[at])
    if before.day <= began < after.day {
      parts = after.day - before.day
      total = before.total * parts + (after.total - before.total) * (began - before.day)
      from = Point { day: began, total }
    }
  }

  to = Point { ..latest, total: latest.total * parts }
  if from.day == to.day or from.total == to.total { return none }
  never_stopping = Point { day: latest.day + 1, total: latest.total + 240 }
  max(walk(from, to, target * parts), walk(latest, never_stopping, target))
}

fn day_due(level: Level, last: Point, points: [Point]) -> Int? {
  var limits = List<Int>()
  if level.days is some(days) { limits.push(last.day + days) }
  if level.tenths is some(tenths) and day_of_hours(points, last.total + tenths) is some(day) {
    limits.push(day)
  }

  limits.min()
}

// `points` has the hours at each reading, and `firsts` the first for each day and value.
type Log { points: List<Point> = [], firsts: Map<(Int, Int), Point> = Map() }

// Two meters that show one value on one day can't be told apart, so the first reading stands.
fn Log.read(edit self, now: Point, shown: Int) -> Point {
  if not @firsts.has((now.day, shown)) { @points.push(now) }
  @firsts.get_or_insert((now.day, shown), now)
}

test "the register agrees with the model" (steps: List<Step>) {
  var register = generator(), now = Point { day: 0, total: 0 }, shown = 0, log = Log {}
  var last = List.filled(3, log.read(now, shown))
  var replacements = List<(Int, Int, Int)>()
  for step in steps {
    match step {
      :run(days, used) => {
        // It can't have run for more than 24 hours a day since any earlier reading.
        var tenths = Int(used)
        for point in log.points {
          tenths = min(tenths, point.total + (now.day + days - point.day + 1) * 240 - now.total)
        }

        now = Point { day: now.day + days, total: now.total + tenths }
        shown += tenths
        register.record_reading("gen", now.day, shown)
        _ = log.read(now, shown)
      }
      :replace(first) if replacements.has((now.day, shown, Int(first))) => {
        expect register.replace_meter("gen", now.day, shown, first) fails :repeated_replacement
      }
      :replace(first) => {
        register.replace_meter("gen", now.day, shown, first)
        replacements.push((now.day, shown, Int(first)))
        shown = first
        log.points.push(now)
        _ = log.read(now, shown)
      }
      :complete(level) => {
        register.complete("gen", level.name, now.day, shown)
        done = log.read(now, shown)
        for minor in 0..=Int(level) {
          if done.total >= last[minor].total { last[minor] = done }
        }
      }
    }

    expect register.running_time("gen") == log.points.last()?.total
    plan = register.plan(now.day, recent_days)
    planned = plan.visits.flat_map(visit => visit.overdue + visit.jobs + visit.covered)
    expect planned.size + plan.undated.size == 3
    for level in Level.all {
      day = day_due(level, last[Int(level)], log.points) else {
        expect plan.undated.any(item => item.service == level.name)
        continue
      }

      expect planned.any(job => job.service == level.name and job.due.day == day)
      expect plan.overdue.count(job => job.service == level.name and job.due.day == day)
        == if day + grace_days < now.day { 1 } else { 0 }
    }
  }
}

type DailyUse = Int where 0 <= it <= 240

test "with steady use, a team that makes each day's visits is never overdue" (daily: DailyUse) {
  var register = generator(), oil_changed_at = 0
  for day in 1..150 {
    register.record_reading("gen", day, day * daily)
    plan = register.plan(day, recent_days)
    expect plan.overdue.is_empty()

    // The oil never runs past its hours for longer than its grace.
    expect (day - 1 - grace_days) * daily - oil_changed_at < 300
    for visit in plan.visits.filter(visit => visit.day == day) {
      for job in visit.jobs { register.complete("gen", job.service, day, day * daily) }
      oil_changed_at = day * daily
    }
  }
}

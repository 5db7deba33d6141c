// Compares the register with a plain one, on several machines at two branches. Records come in any
// order, and many of them are wrong.

import random
import ../core/due { Cause, Due }
import ../core/entries { Job, Undated }
import ../core/plan { Plan }
import ../core/problem { Problem }
import ../core/visits { Visit }
import ../duelist { NewService, Register }
import ./plain_fleet { Call, Fleet, Machine, after_call, timeline }

// There are few names and days, so that calls often meet.
const ids: List<Text> = ["gen", "Gen", "aircon", "door"]
const branches: List<Text> = ["York", "Leeds"]
const names: List<Text> = ["oil", "Oil", "filter", "annual", "overhaul"]

fn pick<T: Copy>(edit rng: random.Rng, choices: [T]) -> T { choices[rng.below(choices.size)] }

fn draw_service(edit rng: random.Rng, machine: Machine) -> NewService {
  var includes = List<Text>()
  for name in names {
    odds = if machine.services.any(service => service.name == name) { 2 } else { 30 }
    if rng.below(odds) == 0 { includes.push(name) }
  }

  NewService {
    name: pick(edit rng, names),
    days: if rng.below(4) == 0 { none } else { 1 + rng.below(60) },
    tenths: if rng.below(3) == 0 { none } else { 50 + 50 * rng.below(40) },
    early_days: rng.below(pick(edit rng, [3, 10, 100])),
    grace_days: rng.below(pick(edit rng, [3, 10, 100])),
    includes,
  }
}

// Draws a reading near an earlier one from any of the machine's meters, usually the day's own.
fn draw_shown(edit rng: random.Rng, machine: Machine, day: Int) -> Int {
  fitted_by = day - pick(edit rng, [0, 0, 1])
  dial = machine.dials.last_where(each => each.fitted.day <= fitted_by) else return 0
  earlier = dial.readings.filter(point => point.day < day).map(point => point.tenths).max()
  gain = pick(edit rng, [-1, 0, 1, 50, 50, 100, 150, 240, 241, 480, 9000])
  max((earlier else dial.fitted.tenths) + gain, 0)
}

fn draw_call(edit rng: random.Rng, known: read Machine?, now: Int) -> Call {
  day = now + pick(edit rng, [0, 0, 0, 0, -1, -2, -5, -12, 3])
  first = pick(edit rng, [0, 100, 5000])
  kind = if known is none and rng.below(4) > 0 { 0 } else { rng.below(40) }
  machine = known else Machine { branch: "", since: 0 }
  shown = draw_shown(edit rng, machine, day)
  match kind {
    0 => :add_equipment(pick(edit rng, branches), day, if rng.below(4) == 0 { none } else { first })
    1 => :remove_equipment
    2..=12 => :add_service(draw_service(edit rng, machine))
    13..=24 => :record_reading(day, shown)
    25..=29 => :replace_meter(day, shown, first)
    30..=32 => :complete(pick(edit rng, names), day, none)
    else => :complete(pick(edit rng, names), day, shown)
  }
}

fn make_call(edit register: Register, id: Str, call: Call) fails Problem {
  match call {
    :add_equipment(branch, since, shown) => register.add_equipment(id, branch, since, shown)
    :remove_equipment => register.remove_equipment(id)
    :add_service(service) => register.add_service(id, service)
    :record_reading(day, shown) => register.record_reading(id, day, shown)
    :replace_meter(day, last, first) => register.replace_meter(id, day, last, first)
    :complete(service, day, shown) => register.complete(id, service, day, shown)
  }
}

fn refusal(edit register: Register, id: Str, call: Call) -> Problem? {
  make_call(edit register, id, call) catch problem { return problem }
  none
}

fn expect_running_times(register: Register, fleet: Fleet) {
  for id in ids {
    if not fleet.has(id) {
      expect register.running_time(id) fails :unknown_equipment
    } else if timeline(fleet[id].dials).last() is some(point) {
      expect register.running_time(id) == point.tenths
    } else {
      expect register.running_time(id) fails :no_meter
    }
  }
}

// Expects each service to be listed once, with the days that its own records give.
fn expect_services(plan: Plan, fleet: Fleet, today: Int, recent_days: Int) {
  planned = plan.visits.flat_map(visit => visit.overdue + visit.jobs + visit.covered)
  expect planned.size + plan.undated.size == fleet.values().sum(machine => machine.services.size)

  late = planned.filter(job => job.due.latest < today)
  expect plan.overdue.size == late.size and late.all(job => plan.overdue.has(job))
  for equipment, machine in fleet {
    for service in machine.services {
      last_read = machine.last_read(service, today)
      (day, cause) = machine.due(service, today, recent_days) else {
        expect plan.undated.has(Undated {
          branch: machine.branch,
          equipment,
          service: service.name,
          last_read,
        })

        continue
      }

      counts_from = machine.last_done(service.name, today).day
      expected = Job {
        branch: machine.branch,
        equipment,
        service: service.name,
        includes: names.sorted()
          .filter(name => name != service.name and machine.resets(service.name, name)),
        counts_from,
        due: Due {
          day,
          cause,
          earliest: if day == counts_from {
            day
          } else {
            max(day - service.early_days, counts_from + 1)
          },
          latest: day + service.grace_days,
        },
        is_hours_unknown: machine.is_hours_unknown(service, today, recent_days),
        last_read,
      }

      expect planned.any(job => Job { ..job, includes: job.includes.sorted() } == expected)
    }
  }
}

fn is_covered(job: Job, visit: Visit) -> Bool {
  (visit.overdue + visit.jobs).any(
    major => major.equipment == job.equipment and major.includes.has(job.service)
  )
}

fn expect_visits(visits: [Visit], today: Int) {
  for at, visit in visits {
    served = visit.overdue + visit.jobs + visit.covered
    expect served.all(job => job.branch == visit.branch)
    expect served.filter(job => is_covered(job, visit)) == visit.covered

    // It offers just the days that suit its work, and proposes the nearest to the first due day.
    expect visit.earliest
      == (visit.overdue + visit.jobs).map(job => max(job.due.earliest, today)).max()
    expect visit.latest == served.map(job => max(job.due.latest, today)).min()
    expect visit.day == served.map(job => max(job.due.day, visit.earliest)).min()
    expect visit.day <= visit.latest

    // Nothing is left for a later visit that this one could take.
    for later in visits[at + 1..].filter(other => other.branch == visit.branch) {
      expect later.jobs.all(job => job.due.earliest > visit.latest and not is_covered(job, visit))
      expect later.covered.all(
        job => job.due.earliest > visit.latest and not is_covered(job, visit)
      )
    }
  }
}

fn expect_plan(plan: Plan, fleet: Fleet, today: Int, recent_days: Int) {
  expect_services(plan, fleet, today, recent_days)
  expect_visits(plan.visits, today)
  expect plan.overdue.map(job => job.due.latest).is_sorted()
  for visit in plan.visits {
    expect visit.overdue == plan.overdue.filter(job => visit.overdue.has(job))
  }

  expect plan.visits.map(visit => (visit.day, visit.branch)).is_sorted()
}

// Names what's awkward about a call that `machine` is about to accept.
fn awkward_case(machine: Machine, call: Call) -> Str? {
  match call {
    :add_service(service) if service.includes.size > 2 => "several included"
    :record_reading(day, _) if machine.dials.any(dial => dial.fitted.day > day) => "old meter"
    :record_reading(day, _) if machine.dials.any(dial => dial.removed?.day == day) => "either meter"
    :complete(name, day, _) if machine.jobs.any(job => job.service == name and job.day > day) =>
      "late job"
    else => none
  }
}

// A reading, a job or a replacement that was accepted, and the call that would enter it again.
data Record { id: Text, day: Int, call: Call }

// The two registers, which have had the same calls. `date` is the last that they were given, and
// `met` names the refusals and awkward cases that have come up.
type Pair {
  register: Register,
  fleet: Fleet = Fleet(),
  date: Int? = none,
  records: List<Record> = [],
  met: Set<Text> = Set(),
}

fn Pair.set_today(edit self, today: Int) {
  @register.set_today(today)
  @date = today
}

// Both have to accept the call, or refuse it for the same reason.
fn Pair.compare_call(edit self, id: Str, call: Call) {
  next = after_call(@fleet, @date, id, call) catch problem {
    expect refusal(edit @register, id, call) == problem
    @met.add(problem.name)
    return
  }

  expect make_call(edit @register, id, call) succeeds
  if @fleet.get(id) is some(machine) and awkward_case(machine, call) is some(case) {
    @met.add(case)
  }

  @fleet = next
  @remember(id, call)
}

// Keeps the records that an accepted call gave. A meter's first reading is one too.
fn Pair.remember(edit self, id: Str, call: Call) {
  if call is :record_reading(day, _) | :complete(_, day, _) | :replace_meter(day, _, _) {
    @records.push(Record { id, day, call })
  }

  if call is :add_equipment(_, day, some(first)) | :replace_meter(day, _, first) {
    @records.push(Record { id, day, call: :record_reading(day, first) })
  }

  if call is :remove_equipment { @records.retain(record => record.id != id) }
}

// Enters every record again, which has to leave the register just as it was.
fn Pair.send_again(edit self) {
  before = copy @register
  for record in @records {
    expected = record.refusal_when_repeated(@date)
    expect refusal(edit @register, record.id, record.call) == expected
    if expected is some(problem) and record.call is :replace_meter(_, _, _) {
      @met.add(problem.name)
    }
  }

  expect @register == before
}

fn Record.refusal_when_repeated(self, date: Int?) -> Problem? {
  if @day > (date else @day) { return :future_record }
  if @call is :replace_meter(_, _, _) { :repeated_replacement } else { none }
}

fn Pair.compare_plan(edit self, today: Int, recent_days: Int) {
  plan = @register.plan(today, recent_days)
  expect_plan(plan, @fleet, today, recent_days)
  for visit in plan.visits {
    if not visit.covered.is_empty() { @met.add("covered") }
    if visit.jobs.any(job => job.equipment != visit.jobs[0].equipment) { @met.add("shared visit") }
    if visit.jobs.any(job => job.is_hours_unknown) { @met.add("hours unknown") }
    for job in visit.jobs { @met.add(job.due.cause.name) }
  }
}

// Makes the same drawn calls on both registers. Returns the refusals and awkward cases that came
// up. With `gives_dates`, each call after the first 30 follows a new date.
fn compare_run(seed: Int, gives_dates: Bool) -> Set<Text> {
  var rng = random.new(seed), pair = Pair { register: Register.new() }
  for step in 0..150 {
    now = step / 3 - 10
    if gives_dates and step >= 30 { pair.set_today(now + pick(edit rng, [0, 0, 0, -1, 2, 3])) }

    id = pick(edit rng, ids)
    call = draw_call(edit rng, pair.fleet.get(id), now)
    pair.compare_call(id, call)
    pair.send_again()
    expect_running_times(pair.register, pair.fleet)

    today = now + pick(edit rng, [0, 0, -1, -10, 20])
    pair.compare_plan(today, pick(edit rng, [1, 5, 30]))
  }

  pair.met
}

test "a fleet agrees with the plain register" (seed: Int) { _ = compare_run(seed, false) }

test "a fleet that's given dates agrees with it too" (seed: Int) { _ = compare_run(seed, true) }

test "the drawn calls reach the awkward cases, and each refusal that depends on the records" {
  var met = Set<Text>()
  for seed in 0..20 { met.add_all(compare_run(seed, false)) }
  met.add_all(compare_run(0, true))
  expect Problem.all.filter(problem => not met.has(problem.name))
    == [:out_of_range, :blank_name, :backwards_closure, :always_shut]
  expect Cause.all.all(cause => met.has(cause.name))
  for case in [
    "several included", "old meter", "either meter", "late job", "covered", "shared visit",
    "hours unknown",
  ] {
    expect met.has(case)
  }
}

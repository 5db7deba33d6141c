import ./calendar { Calendars }
import ./closures { Closure, Closures }
import ./due { Due }

fn shut_on(days: [Day]) -> OpenDays {
  var calendars = Calendars.new()
  calendars.holidays = Closures.new(days.map(day => Closure { first: day, last: day }))
  Openings.new(calendars).at("Leeds")
}

fn job(service: Str, earliest: Int, day: Int, latest: Int, includes: List<Text> = []) -> Job {
  due = Due { day, cause: :days, earliest, latest }
  Job {
    branch: "Leeds",
    equipment: "generator",
    service,
    includes,
    counts_from: 0,
    due,
    is_hours_unknown: false,
    last_read: none,
  }
}

// Shows each visit as its day, its range of days, its jobs and then those that they cover.
fn outline(jobs: [Job], today: Day = 0) -> List<Text> {
  gather("Leeds", jobs, shut_on([]), today).visits.map(visit => {
    names = visit.jobs.map(each => each.service) + visit.covered.map(each => "({each.service})")
    "{visit.day} in {visit.earliest}-{visit.latest}: {names.join(" ")}"
  })
}

expect outline([]).is_empty()

test "a lone job is proposed for its due day, or for today if that has passed" {
  expect outline([job("a", 5, 10, 15)]) == ["10 in 5-15: a"]
  expect outline([job("a", 5, 10, 15)], 15) == ["15 in 15-15: a"]
}

test "windows that share a day share a visit, and those a day apart don't" {
  expect outline([job("a", 5, 10, 15), job("b", 15, 20, 25)]) == ["15 in 15-15: a b"]
  expect outline([job("b", 16, 20, 25), job("a", 5, 10, 15)]) == ["10 in 5-15: a", "20 in 16-25: b"]
}

test "a chain of overlapping windows isn't one visit" {
  jobs = [job("a", 0, 8, 10), job("b", 5, 15, 20), job("c", 15, 25, 30)]
  expect outline(jobs) == ["8 in 5-10: a b", "25 in 15-30: c"]
}

test "a major service covers a minor one that's due with it or after it" {
  annual = job("annual", 5, 10, 15, ["oil"])
  expect outline([job("oil", 5, 8, 9), annual]) == ["8 in 5-9: annual (oil)"]
  expect outline([job("oil", 40, 50, 60), annual]) == ["10 in 5-15: annual (oil)"]
}

test "a minor service doesn't wait past its window for a major one" {
  jobs = [job("oil", 1, 2, 4), job("annual", 5, 10, 15, ["oil"])]
  expect outline(jobs) == ["2 in 1-4: oil", "10 in 5-15: annual"]
}

test "a major service covers nothing on other equipment" {
  jobs = [job("annual", 5, 10, 15, ["oil"]), Job { ..job("oil", 5, 10, 15), equipment: "spare" }]
  expect outline(jobs) == ["10 in 5-15: annual oil"]
}

type Small = Int where 0 <= it <= 3
type Draft { opens: Small, more: Small, length: Small, level: Small, is_spare: Bool }

test "no choice of open days needs fewer visits" (drafts: List<Draft>, shut: List<(Small, Small)>) {
  // On each of two machines, a service includes all those of a lower level.
  jobs = List.filled_by(drafts.size, at => {
    draft = drafts[at]
    opens = draft.opens + draft.more
    includes = List
      .filled_by(drafts.size, other => other)
      .filter(other => drafts[other].level < draft.level)
      .map(other => "{other}")
    Job {
      ..job("{at}", opens, opens, opens + draft.length / 2, includes),
      equipment: "{draft.is_spare}",
    }
  })

  // It's tried with every day open, and with some shut. Blocked jobs need no visit, and cover
  // nothing.
  shut_days: List<Day> = if each(false, true) { shut.map(((a, b)) => a + b) } else { [] }
  possible = jobs.filter(need => {
    List
      .filled_by(8, day => day)
      .any(day => need.due.earliest <= day <= need.due.latest and not shut_days.has(day))
  })

  var fewest = 8
  for chosen in 0..256 {
    days = List.filled_by(8, day => day).filter(day => ((chosen >> day) & 1) == 1)
    if days.any(day => shut_days.has(day)) { continue }
    is_enough = possible.all(need => {
      possible.any(work => {
        work.equipment == need.equipment
          and (work.service == need.service or work.includes.has(need.service))
          and days.any(day => work.due.earliest <= day <= min(work.due.latest, need.due.latest))
      })
    })

    if is_enough { fewest = min(fewest, days.size) }
  }

  expect gather("Leeds", jobs, shut_on(shut_days), 0).visits.size == fewest
}

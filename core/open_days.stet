// Finds the nearest day on which a branch is open, without stepping through the days that it's
// shut.

import ./calendar { Calendars, Week, open_all_week }
import ./closures { Closure, Closures }
import ./units { WindowDay, first_day, last_day }

// All that shuts one branch. The holidays are shared with other branches.
pub type OpenDays { week: Week, holidays: Frozen<Closures>, closures: Closures }

pub spec fn OpenDays.has(self, day: Int) -> Bool {
  not (@week.shuts(day) or @holidays.value.has(day) or @closures.has(day))
}

// Returns the first open day from `from` on.
pub fn OpenDays.first_from(self, from: WindowDay) -> Int {
  claim result >= from and @has(result)
  claim every day in from..result { not @has(day) }

  var day = @week.first_from(from)
  while @closure_around(day) is some(closure) {
    decreases last_day - day

    day = @week.first_from(closure.last + 1)
  }

  day
}

// Returns the last open day up to and including `to`.
pub fn OpenDays.last_up_to(self, to: WindowDay) -> Int {
  claim result <= to and @has(result)
  claim every day in result + 1..=to { not @has(day) }

  var day = @week.last_before(to + 1)
  while @closure_around(day) is some(closure) {
    decreases day - first_day

    day = @week.last_before(closure.first)
  }

  day
}

fn OpenDays.closure_around(self, day: Int) -> Closure? {
  @closures.around(day) else @holidays.value.around(day)
}

// Stretches each closure over the shut days that follow it, which shuts no more days. Closures with
// no open day between them then become one, so a search never has to cross them one by one.
fn OpenDays.join(self, closures: Closures) -> Closures {
  claim every day: Int {
    if @has(day) { result.has(day) == closures.has(day) }
  }

  var stretched = List<Closure>()
  for closure in closures.list {
    last = min(@first_from(closure.last + 1) - 1, last_day)
    stretched.push(Closure { ..closure, last })
  }

  Closures.new(stretched)
}

// Whether the branch is shut on just these weekdays and holidays, with no closures of its own.
spec fn OpenDays.is_just(self, week: Week, holidays: Closures) -> Bool {
  @closures.list.is_empty()
    and every day: Int { @has(day) == not (week.shuts(day) or holidays.has(day)) }
}

fn OpenDays.new(week: Week, holidays: Closures) -> OpenDays {
  claim result.is_just(week, holidays)

  weekly = OpenDays { week, holidays: Frozen.of(Closures.new([])), closures: Closures.new([]) }
  OpenDays { ..weekly, holidays: Frozen.of(weekly.join(holidays)) }
}

// Every branch's open days. `others` is for those that have no calendar.
pub type Openings { branches: Map<Text, OpenDays>, others: OpenDays }

pub fn Openings.new(calendars: Calendars) -> Openings {
  claim every branch: Text {
    every day: Int { result.at(branch).has(day) == calendars.is_open(branch, day) }
  }

  // Branches with the same weekdays share one list of holidays, which may be long.
  var by_week = Map<Week, OpenDays>(), branches = Map<Text, OpenDays>()
  for branch, own in calendars.branches {
    invariant every week, usual in by_week { usual.is_just(week, calendars.holidays) }
    invariant every name: Text {
      branches.has(name) == (calendars.branches.has(name) and not _rest.has(name))
    }

    invariant every name, open in branches {
      every day: Int { open.has(day) == calendars.is_open(name, day) }
    }

    usual = by_week.get_or_insert_by(own.week, () => OpenDays.new(own.week, calendars.holidays))
    branches[branch] = OpenDays { ..usual, closures: usual.join(own.closures) }
  }

  Openings { branches, others: OpenDays.new(open_all_week, calendars.holidays) }
}

pub fn Openings.at(self, branch: Str) -> read OpenDays { @branches.get(branch) else @others }

import ./calendar { Calendar }
import ./units { Day, Weekday }

fn closure(first: Day, last: Day) -> Closure { Closure { first, last } }

fn calendars_for(weekdays: [Weekday], closures: [Closure], holidays: [Closure]) -> Calendars {
  var calendars = Calendars.new()
  calendars.holidays = Closures.new(holidays)
  calendars.set("A", Calendar { week: Week.new(weekdays), closures: Closures.new(closures) })
  calendars
}

type Small = Int where 0 <= it <= 20
type Draft { first: Small, length: Small, is_holiday: Bool }

test "a search finds what stepping a day at a time does" (shut: [Bool; 7], drafts: List<Draft>) {
  open_weekday = each(0, 3)
  weekdays = [0, 1, 2, 3, 4, 5, 6].filter(weekday => shut[weekday] and weekday != open_weekday)
  var closures = List<Closure>(), holidays = List<Closure>()
  for draft in drafts {
    edit list = if draft.is_holiday { holidays } else { closures }
    list.push(closure(draft.first - 10, draft.first - 10 + draft.length / 5))
  }

  calendars = calendars_for(weekdays.filter_map(day => Weekday.of(day)), closures, holidays)
  openings = Openings.new(calendars)
  for branch in ["A", "B"] {
    for day in -15..20 {
      var after = day, before = day
      while not calendars.is_open(branch, after) { after += 1 }
      while not calendars.is_open(branch, before) { before -= 1 }
      expect openings.at(branch).first_from(day) == after
      expect openings.at(branch).last_up_to(day) == before
    }
  }
}

test "a search may end outside the calendar's years" {
  openings = Openings.new(calendars_for([6, 0], [closure(-719_528, 2_932_896)], []))

  // The first day is a Saturday, and the last is a Friday.
  expect openings.at("A").first_from(-719_528) == 2_932_899
  expect openings.at("A").last_up_to(2_932_898) == -719_529
}

test "closures with only weekends and holidays between them are crossed in one step" {
  // The bank and the branch take turns to shut a working week, from Monday, day 4.
  turns = List.filled_by(100, turn => 4 + 14 * turn)
  own = turns.map(monday => closure(monday, monday + 4))
  holidays = turns.map(monday => closure(monday + 7, monday + 11))
  expect Openings.new(calendars_for([6, 0], own, holidays)).at("A").closures.list
    == [closure(4, 1403)]
  expect Openings.new(calendars_for([6, 0], [], own + holidays)).at("A").holidays.list
    == [closure(4, 1403)]
}

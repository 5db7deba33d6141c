// The warning that each branch needs of a visit, and how a visit is put back to give it.

import ./entries { Job }
import ./open_days { OpenDays, Openings }
import ./units { Day }
import ./visits { Visit, keeps_calendar, keeps_rules, keeps_windows, times_in }

// Days of notice, counted from the plan's day. Shut days count too.
pub type Notice = Int where 0 <= it <= 365

pub data Notices { branches: Map<Text, Notice> }

pub fn Notices.new() -> Notices { Notices { branches: Map() } }

// A branch starts with no notice.
pub fn Notices.at(self, branch: Str) -> Notice { @branches.get(branch) else 0 }

// Gives each branch its notice, and lists the visits by the days that they then propose, and then
// by branch.
pub fn give_notice(
  take visits: List<Visit>,
  openings: Openings,
  notices: Notices,
  today: Day,
) -> List<Visit> {
  proved require every visit in visits { keeps_rules(visit, openings.at(visit.branch), today) }

  claim every visit in result { keeps_rules(visit, openings.at(visit.branch), today) }
  claim every job: Job { times_in(result, job) == times_in(old visits, job) }
  claim are_put_back(result, old visits, openings, notices, today)

  var given = List<Visit>()
  for at, visit in take visits {
    invariant every job: Job { times_in(given, job) == times_in((old visits)[..at], job) }

    invariant are_put_back(given, (old visits)[..at], openings, notices, today)

    notice = notices.at(visit.branch)
    open = openings.at(visit.branch)
    given.push(put_back(visit, notice, open, today))
  }

  given.sort_by(visit => (visit.day, visit.branch[..]))
  given
}

// Puts back a first or proposed day that's too soon. A visit never goes past its last day, even if
// the branch then gets short notice, since a window would close or overdue work would wait.
fn put_back(take visit: Visit, notice: Notice, open: OpenDays, today: Day) -> Visit {
  proved require keeps_windows(visit, today) and keeps_calendar(visit, open)

  claim is_put_back(result, old visit, notice, open, today)
  claim keeps_windows(result, today) and keeps_calendar(result, open)
  claim if (old visit).earliest >= today + notice { result == old visit }

  if visit.earliest < today + notice {
    visit.earliest = open.first_from(min(today + notice, visit.latest))
    visit.day = max(visit.day, visit.earliest)
  }

  visit
}

// Whether each visit is one of `grouped`, put back for its branch's notice. A branch that needs
// none has just the visits that it had.
pub spec fn are_put_back(
  visits: [Visit],
  grouped: [Visit],
  openings: Openings,
  notices: Notices,
  today: Day,
) -> Bool {
  (every visit in visits {
    any was in grouped {
      is_put_back(visit, was, notices.at(visit.branch), openings.at(visit.branch), today)
    }
  })
    and every visit: Visit {
      if notices.at(visit.branch) == 0 { visits.count_of(visit) == grouped.count_of(visit) }
    }
}

// Whether `visit` is `was`, starting on the first of its open days that gives the notice, or on its
// last if none does. Its proposed day moves only if that's now too soon.
spec fn is_put_back(visit: Visit, was: Visit, notice: Int, open: OpenDays, today: Int) -> Bool {
  visit == Visit { ..was, earliest: visit.earliest, day: visit.day }
    and was.earliest <= visit.earliest <= was.latest
    and open.has(visit.earliest)
    and (visit.earliest >= today + notice or visit.earliest == was.latest)
    and (every day in max(was.earliest, today + notice)..visit.earliest { not open.has(day) })
    and visit.day == if was.day >= today + notice { was.day } else { visit.earliest }
}

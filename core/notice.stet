// The warning that each branch needs of a visit, and how a visit is put back to give it.

import ./open_days { OpenDays }
import ./units { Day }
import ./visits { Visit, keeps_calendar, keeps_windows }

// Days of notice, counted from the plan's day. Shut days count too.
pub type Notice = Int where 0 <= it <= 365

pub data Notices { branches: Map<Text, Notice> }

pub fn Notices.new() -> Notices { Notices { branches: Map() } }

// A branch starts with no notice.
pub fn Notices.at(self, branch: Str) -> Notice { @branches.get(branch) else 0 }

// Whether `visit` is `was`, starting on the first of its open days that gives the notice, or on its
// last if none does. Its proposed day moves only if that's now too soon.
pub spec fn is_put_back(visit: Visit, was: Visit, notice: Int, open: OpenDays, today: Int) -> Bool {
  visit == Visit { ..was, earliest: visit.earliest, day: visit.day }
    and was.earliest <= visit.earliest <= was.latest
    and open.has(visit.earliest)
    and (visit.earliest >= today + notice or visit.earliest == was.latest)
    and (every day in max(was.earliest, today + notice)..visit.earliest { not open.has(day) })
    and visit.day == if was.day >= today + notice { was.day } else { visit.earliest }
}

// Puts back a first or proposed day that's too soon. A visit never goes past its last day, even if
// the branch then gets short notice, since a window would close or overdue work would wait.
pub fn with_notice(take visit: Visit, notice: Notice, open: OpenDays, today: Day) -> Visit {
  proved require keeps_windows(visit, today) and keeps_calendar(visit, open)

  claim is_put_back(result, old visit, notice, open, today)
  claim keeps_windows(result, today) and keeps_calendar(result, open)
  claim if (old visit).earliest >= today + notice { result == old visit }

  if visit.earliest < today + notice {
    visit.earliest = open.first_from(min(today + notice, visit.latest))
    visit.day = max(visit.day, visit.earliest)
  }

  visit
}

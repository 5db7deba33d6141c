// The warning that each branch needs of a visit, and how a visit is put back to give it.

import ./open_days { OpenDays }
import ./units { Day }
import ./visits { Visit }

// Days of notice, counted from the plan's day. Shut days count too.
pub type Notice = Int where 0 <= it <= 365

pub data Notices { branches: Map<Text, Notice> }

pub fn Notices.new() -> Notices { Notices { branches: Map() } }

// A branch starts with no notice.
pub fn Notices.at(self, branch: Str) -> Notice { @branches.get(branch) else 0 }

// Puts back a first or proposed day that's too soon. A visit never goes past its last day, even if
// the branch then gets short notice, since a window would close or overdue work would wait.
pub fn give_notice(edit visit: Visit, notice: Notice, open: OpenDays, today: Day) {
  proved require today <= visit.latest

  if visit.earliest < today + notice {
    visit.earliest = open.first_from(min(today + notice, visit.latest))
    visit.day = max(visit.day, visit.earliest)
  }
}

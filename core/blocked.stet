// Work that no visit can take, because its branch is shut for all that's left of its window.

import ./entries { Job }
import ./open_days { OpenDays }
import ./units { Day }

// A job with no open day left in its window, and the nearest open day on either side of that. The
// earlier one is left out unless it's today or later, and after the day that the job counts from.
pub data Blocked { job: Job, open_before: Int?, open_after: Int }

// Whether a job isn't overdue, but has no open day left in its window.
pub fn is_blocked(job: Job, open: OpenDays, today: Day) -> Bool {
  claim result
    == (job.due.latest >= today
      and every day in max(today, job.due.earliest)..=job.due.latest { not open.has(day) })

  job.due.latest >= today and open.first_from(max(today, job.due.earliest)) > job.due.latest
}

pub fn Blocked.new(job: Job, open: OpenDays, today: Day) -> Blocked {
  claim result.job == job
  claim if is_blocked(job, open, today) { is_explained(result, open, today) }

  // The rest of the window is shut, so both searches can start from its end.
  before = open.last_up_to(job.due.latest)
  Blocked {
    job,
    open_before: if before >= today and before > job.counts_from { before } else { none },
    open_after: open.first_from(job.due.latest),
  }
}

// Whether the job is blocked, and the entry has the nearest open days that the team could use.
pub spec fn is_explained(entry: Blocked, open: OpenDays, today: Day) -> Bool {
  due = entry.job.due
  allowed = max(today, entry.job.counts_from + 1)
  due.latest >= today
    and entry.open_after > due.latest
    and open.has(entry.open_after)
    and (every day in max(today, due.earliest)..entry.open_after { not open.has(day) })
    and if entry.open_before is some(before) {
      allowed <= before < due.earliest
        and open.has(before)
        and every day in before + 1..due.earliest { not open.has(day) }
    } else {
      every day in allowed..due.earliest { not open.has(day) }
    }
}

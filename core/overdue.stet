// Lists the overdue work, and keeps each visit's share of it in the same order.

import ./entries { Job }
import ./units { Day }
import ./visits { Visit, times_in }

// Returns the jobs whose windows have closed, in the order that they closed.
pub fn list_overdue(jobs: [Job], today: Day) -> List<Job> {
  var overdue = jobs.filter(job => job.due.latest < today)
  overdue.sort_by(job => job.due.latest)
  overdue
}

// Puts each visit's overdue work in the order that it has in `overdue`. Grouping leaves it in
// another order, since it takes major services first.
pub fn order_overdue(take visits: List<Visit>, overdue: [Job]) -> List<Visit> {
  proved require has_unique_names(overdue)
  proved require every visit in visits {
    every job in visit.overdue { overdue.has(job) }
  }

  claim result.size == (old visits).size
  claim every at, visit in result { is_reordered(visit, (old visits)[at]) }
  claim every visit in result { follows_order(visit.overdue, overdue) }
  claim every job: Job { times_in(result, job) == times_in(old visits, job) }

  // Names are borrowed, where whole jobs would have to be copied.
  var places = Map<(Str, Str), Int>()
  for at, job in overdue {
    invariant every seen in overdue[..at] { places.has((seen.equipment, seen.service)) }
    invariant every each in overdue {
      if places.get((each.equipment, each.service)) is some(place) { overdue.find(each) == place }
    }

    _ = places.get_or_insert((job.equipment, job.service), at)
  }

  var ordered = List<Visit>()
  for at, visit in take visits {
    invariant ordered.size == at
    invariant every each in ordered { follows_order(each.overdue, overdue) }

    var next = visit
    next.overdue.sort_by(job => places[(job.equipment, job.service)])
    ordered.push(next)
  }

  ordered
}

spec fn is_reordered(visit: Visit, was: Visit) -> Bool {
  visit == Visit { ..was, overdue: visit.overdue } and is_permutation(visit.overdue, was.overdue)
}

spec fn has_unique_names(jobs: [Job]) -> Bool {
  every a in jobs {
    every b in jobs {
      a == b or a.equipment != b.equipment or a.service != b.service
    }
  }
}

// Whether `list` has all of the `work`, and in the same order.
pub spec fn follows_order(work: [Job], list: [Job]) -> Bool {
  every later, job in work {
    list.find(job) is some(place)
      and every earlier in 0..later { list.find(work[earlier]) is some(before) and before <= place }
  }
}

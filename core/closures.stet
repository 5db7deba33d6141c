// Runs of days on which a branch is shut, kept so that it's quick to find the one around a day.

import ./units { Day }

// It includes both its first day and its last.
pub data Closure { first: Day, last: Day } where first <= last

pub spec fn is_in_any(closures: [Closure], day: Int) -> Bool {
  any closure in closures { closure.first <= day <= closure.last }
}

pub type Closures { pub readonly list: List<Closure> }
  // They're in order, and no two overlap or touch.
  claim every i in 0..@list.size {
    every j in i + 1..@list.size { @list[i].last + 1 < @list[j].first }
  }

// The closures may overlap, and come in any order.
pub fn Closures.new(closures: [Closure]) -> Closures {
  claim every day: Int { is_in_any(result.list, day) == is_in_any(closures, day) }

  sorted = closures.sorted_by(closure => closure.first)
  var list = List<Closure>()
  for at, closure in sorted {
    invariant every day: Int { is_in_any(list, day) == is_in_any(sorted[..at], day) }
    invariant every each in list {
      every later in sorted[at..] { each.first <= later.first }
    }

    if edit list.last() is some(before) and closure.first <= before.last + 1 {
      before.last = max(before.last, closure.last)
    } else {
      list.push(closure)
    }
  }

  Closures { list }
}

// Returns the closure that has this day.
pub fn Closures.around(self, day: Int) -> Closure? {
  claim (result is not none) == is_in_any(@list, day)
  claim if result is some(closure) { @list.has(closure) and closure.first <= day <= closure.last }

  closure = try @list.get(@list.partition_point(each => each.last < day))
  if closure.first <= day { closure } else { none }
}

pub fn Closures.has(self, day: Int) -> Bool { @around(day) is not none }

fn closure(first: Day, last: Day) -> Closure { Closure { first, last } }

test "closures that overlap or touch become one, and those a day apart don't" {
  entered = [closure(12, 12), closure(3, 4), closure(1, 8), closure(9, 10), closure(1, 2)]
  expect Closures.new(entered).list == [closure(1, 10), closure(12, 12)]
}

type Small = Int where 0 <= it <= 12

test "they have just the days that were entered" (drafts: List<(Small, Small)>) {
  entered = drafts.map(((first, length)) => closure(first, first + length / 4))
  closures = Closures.new(entered)
  for day in -1..17 {
    expect closures.has(day) == entered.any(each => each.first <= day <= each.last)
  }
}

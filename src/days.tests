type Step = Int where 0 <= it <= 4
type Near = Int where -12 <= it <= 40

test "it counts what a look at each day would" (steps: List<(Step, Step)>, first: Near, size: u8) {
  var days = Days.new(), listed = List<Int>(), next = -10
  for (skipped, kept) in steps {
    next += skipped
    days.add(next, next + kept)
    for day in next..next + kept { listed.push(day) }
    next += kept
  }

  last = first + Int(size)
  expect days.count(first, last) == listed.count(day => first <= day <= last)
  expect days.has_all(first, last)
    == List.filled_by(Int(size) + 1, at => first + at).all(day => listed.has(day))
}

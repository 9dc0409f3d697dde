fn period(start: Minute, end: Minute) -> Period { Period { start, end } }

expect merge([]).is_empty()

test "overlaps are merged, gaps are left out, and slots end on the hour" {
  expect merge([period(0, 30), period(20, 70), period(100, 101)]) == [
    Slot { period: period(0, 20), active: [0] },
    Slot { period: period(20, 30), active: [0, 1] },
    Slot { period: period(30, 60), active: [1] },
    Slot { period: period(60, 70), active: [1] },
    Slot { period: period(100, 101), active: [2] },
  ]
}

test "each covered minute is in one slot, which lists the periods that cover it" (
  drawn: List<(i8, u8)>,
) {
  periods = drawn.sorted().map(((start, size)) => period(Int(start), Int(start) + Int(size) + 1))
  slots = merge(periods)
  for minute in -130..400 {
    covering = periods.count(each => each.start <= minute < each.end)
    found = slots.filter(slot => slot.period.covers(minute))
    expect found.map(slot => slot.active.size) == if covering == 0 { [] } else { [covering] }
  }
}

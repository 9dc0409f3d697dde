import ./samples { green, north, red, south }

const three = Policy { min_couriers: 3, min_minutes: 60 }

fn hour(platform: Platform, district: District, pay: Int) -> (Cell, Tally) {
  (
    Cell { platform, district, day_part: :morning },
    Tally { carrying: 1800, fetching: 720, waiting: 1080, pay, bonus: 500, fuel: 2000 },
  )
}

fn ledger_of(cells: [(Cell, Tally)]) -> Ledger { Ledger { cells: Map.of_pairs(copy cells) } }

fn three_on_red() -> List<Ledger> {
  [10_000, 30_000, 20_000].map(pay => ledger_of([hour(red, north, pay)]))
}

expect quartiles([7]) == Quartiles { low: 7, median: 7, high: 7 }
expect quartiles([50, 10, 40, 20, 30]) == Quartiles { low: 20, median: 30, high: 40 }
expect quartiles([-100, 0, 100, 1000]) == Quartiles { low: -25, median: 50, high: 325 }

test "a row has the quartiles of its couriers' own hourly rates" {
  expect rows(three_on_red(), [:platform], three) == [
    Row {
      group: Group { platform: red },
      couriers: 3,
      take_home: Quartiles { low: 13_500, median: 18_500, high: 23_500 },
      below_floor: none,
      pay: 20_000,
      bonus: 500,
      fuel: 2000,
      other: 0,
      carrying: 50,
      fetching: 20,
      waiting: 30,
    },
  ]
}

test "a courier is below a floor that's above their rate, and not one that equals it" {
  (floor, count) = each((0, 0), (8500, 0), (8501, 1), (28_500, 2), (28_501, 3))
  [row] = rows(three_on_red(), [], three, Rupiah(floor)) else panic("all work is one row")
  expect row.below_floor?.couriers == count
}

test "the median shortfall is of those who are below, and a half goes to the even rupiah" {
  take_home: List<Int> = [900, -7, 100, 5000, 101, 0]
  expect below_floor(take_home, 101, three) == BelowFloor { couriers: 3, median_shortfall: 101 }
  expect below_floor(take_home, 1000, three) == BelowFloor { couriers: 5, median_shortfall: 900 }
  expect [5001, 5002, 5003].map(
    floor => below_floor(take_home, Rupiah(floor), three).median_shortfall
  ) == [4900, 4902, 4902]
}

test "a shortfall is withheld if too few are below, though the group has enough couriers" {
  (floor, count) = each((0, 0), (8501, 1), (28_500, 2))
  [row] = rows(three_on_red(), [], three, Rupiah(floor)) else panic("all work is one row")
  expect row.below_floor == BelowFloor { couriers: Size(count), median_shortfall: none }
}

test "a large group's figures are drawn from all of its couriers, in any order" {
  step = each(1, 7, 500)
  ledgers = List.filled_by(501, at => ledger_of([hour(red, north, at * step % 501 * 100)]))
  [row] = rows(ledgers, [], three) else panic("all work is one row")
  expect row.couriers == 501 and row.pay == 25_000
  expect row.take_home == Quartiles { low: 11_000, median: 23_500, high: 36_000 }
}

test "many small groups don't each cost a look at every courier" {
  ledgers = List.filled_by(60_000, at => ledger_of([hour(red, District(at + 1), 1)]))
  expect rows(ledgers + three_on_red(), [:district], three).map(row => row.group)
    == [Group { district: north }]
}

test "a courier who worked in several of a group's cells counts once" {
  busy = ledger_of([hour(red, north, 1), hour(red, south, 1), hour(green, north, 1)])
  expect rows([busy, busy], each([], [Dimension.platform], [Dimension.district]), three).is_empty()
  expect totals([busy, busy], three) is none
}

test "a courier with too little time in a group doesn't make up its numbers" {
  var ledgers = three_on_red()
  for _, edit tally in ledgers[0].cells { tally.waiting -= 1 }
  expect rows(ledgers, [:platform], three).is_empty()
  expect totals(ledgers, three) is none
}

test "withheld groups leave no trace among the rows" (pays: [u32; 3]) {
  ledgers = three_on_red()
    + List.filled_by(3, at => ledger_of([hour(Platform(at + 1), District(at + 1), Int(pays[at]))]))
  by = [each(Dimension.platform, Dimension.district)]
  expect rows(ledgers, by, three) == rows(three_on_red(), by, three)
}

test "a group is withheld if one or two of its own couriers did any work outside it" {
  (count, is_published) = each((0, true), (1, false), (2, false), (3, true))
  elsewhere = hour(green, north, 0).0
  var ledgers = three_on_red()

  // With over 60 orders or apps in a minute, a share of it may have no seconds.
  for edit ledger in ledgers { ledger.cells[elsewhere] = Tally {} }
  work = each(Tally { waiting: 1 }, Tally { pay: 9000 })
  for at in 0..count { ledgers[at].cells[elsewhere] = work }
  expect rows(ledgers, [:platform], three).size == if is_published { 1 } else { 0 }
}

test "a combination needs enough couriers of its own" {
  ledgers = three_on_red() + [
    ledger_of([hour(red, south, 1)]),
    ledger_of([hour(green, south, 1)]),
    ledger_of([hour(green, south, 1)]),
  ]
  expect rows(ledgers, [:district], three).size == 2
  expect rows(ledgers, [:platform, :district], three).map(row => row.group)
    == [Group { platform: red, district: north }]
}

test "the totals take in every courier" {
  expect totals(three_on_red(), three)?.tally
    == Tally { carrying: 5400, fetching: 2160, waiting: 3240, pay: 60_000, bonus: 1500, fuel: 6000 }
}

// A courier's time on one of two platforms, in one of two districts.
data Stint { is_red: Bool, is_north: Bool, is_an_hour: Bool }

type Stints = List<Stint> where it.size <= 2

fn ledger_for(stints: [Stint]) -> Ledger {
  ledger_of(stints.map(stint => {
    (cell, tally) =
      hour(if stint.is_red { red } else { green }, if stint.is_north { north } else { south }, 9000)
    (cell, if stint.is_an_hour { tally } else { Tally { waiting: 1 } })
  }))
}

test "leaving out the work outside a published group changes none of All work's couriers, or three or more" (
  couriers: List<Stints>,
) {
  ledgers = three_on_red() + couriers.map(stints => ledger_for(stints))
  in_all_work = ledgers.filter(ledger => Tally.total(ledger.cells.values()).seconds() >= 3600)
  by: List<Dimension> = each([:platform], [:district], [:platform, :district])
  for row in rows(ledgers, by, three) {
    changed = in_all_work.count(ledger => {
      var inside = copy ledger.cells
      inside.retain((cell, _) => group_of(cell, by) == row.group)
      inside != ledger.cells
    })

    expect changed == 0 or changed >= 3
  }
}

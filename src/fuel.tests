import server/scenarios { CommandResult }
import ./diaries { Diary }
import ./main { on_machine }
import ./records { Rupiah }
import ./results { published }
import ./samples { BreakMeters, Outcome, online, outcome, purchase, reading, red, short_day, trip }

test "fuel is divided by distance, and riding off duty isn't a cost of work" {
  expect outcome(short_day()) == Outcome {
    distance: Distance { carrying: 6000, empty: 3000, off_duty: 1000 },
    by_piece: [2000, 1000, 6000],
    off_duty: 1000,
  }
}

test "a courier who did no work has only fuel off duty" {
  expect outcome(Courier { ..short_day(), online: [], trips: [] }).off_duty == 10_000
}

// A break, whose fuel is bought `early` minutes before the last minute of its whole days.
data Break { extra_days: u8, meters: BreakMeters, cost: Rupiah, early: u8 }

test "whatever is ridden and spent in breaks, each day between them costs what it would alone" (
  breaks: List<Break>,
) {
  var courier = short_day(), midnight = 0, odometer = 110_000
  for away in breaks {
    midnight += 1440 * (2 + Int(away.extra_days))
    odometer += away.meters
    courier.online.push(online(red, midnight, midnight + 50))
    courier.trips.push(trip(red, midnight + 20, midnight + 30, midnight + 50, carried: 6000))
    for (minute, meters) in [(0, 0), (50, 9000), (500, 10_000)] {
      courier.readings.push(reading(midnight + minute, odometer + meters))
    }

    courier.purchases.push(purchase(midnight - 1 - Int(away.early), away.cost))
    courier.purchases.push(purchase(midnight, 10_000))
    odometer += 10_000
  }

  days = breaks.size + 1
  expect outcome(courier) == Outcome {
    distance: Distance {
      carrying: 6000 * days,
      empty: 3000 * days,
      off_duty: 1000 * days + breaks.sum(away => Int(away.meters)),
    },
    by_piece: List.filled_by(3 * days, index => [2000, 1000, 6000][index % 3]),
    off_duty: 1000 * days + breaks.sum(away => Int(away.cost)),
  }
}

test "days with any work in them aren't a break" {
  courier = Courier {
    readings: [reading(0, 0), reading(5000, 300_000)],
    purchases: [purchase(2000, 7000)],
  }

  expect outcome(courier).off_duty == 7000
  expect outcome(Courier {
    ..courier,
    online: [each(online(red, 0, 1), online(red, 4999, 5000))],
  }).off_duty == 0

  expect outcome(Courier { ..courier, trips: [trip(red, 1, none, 1)] }).off_duty == 0
}

test "a courier who only rode in a break has no cost of work" {
  courier = Courier {
    online: [online(red, 0, 50)],
    readings: [reading(0, 0), reading(50, 0), reading(5000, 300_000)],
    purchases: [purchase(0, 7000), purchase(2000, 500)],
  }

  expect outcome(courier)
    == Outcome { distance: Distance { off_duty: 300_000 }, by_piece: [0], off_duty: 7500 }
}

test "a month that wasn't recorded doesn't make fuel look cheap" with scenarios {
  var diary = Diary {}
  diary.add_morning("01-04", 1000, 1030)
  diary.add_morning("02-04", 4030, 4060)
  on_machine(() => {
    expect diary.report() == published([
      ",,,1,15500,15500,15500,20000,0,4500,50,25,25",
      ",Tebet,,1,15500,15500,15500,20000,0,4500,50,25,25",
    ])
  })
}

test "fuel from a break's whole days is off duty, and so is all of it with no other riding"
    with scenarios {
  var diary = Diary {}
  diary.add_morning("01-04", 1000, 1030)
  diary.add_morning("01-05", 1060, 1090)
  diary.add_morning("01-20", 2090, 2120)
  diary.odometer.add("Budi,2027-01-04 08:00,500\nBudi,2027-01-10 08:00,800\n")
  diary.fuel.add("""
    Ani,2027-01-05 23:59,9000
    Ani,2027-01-06 00:00,20000
    Ani,2027-01-19 23:59,30000
    Budi,2027-01-04 09:00,7000
    """)
  on_machine(() => {
    expect diary.report("--by platform") == CommandResult {
      stdout: """
        Take-home pay per working hour, in rupiah, after fuel

                  Couriers     Low  Median    High     Pay  Bonus   Fuel  Carry  Fetch  Wait
        All work         1  15,500  15,500  15,500  20,000      0  4,500    50%    25%   25%

        Platform  Couriers     Low  Median    High     Pay  Bonus   Fuel  Carry  Fetch  Wait
        Kilat            1  15,500  15,500  15,500  20,000      0  4,500    50%    25%   25%

        Low and High are quartiles: the middle half of a group's couriers take home between them.
        Pay, Bonus and Fuel are per hour. Carry, Fetch and Wait are shares of working time.
        Each of those six is its own median, so they need not add up.
        A group is left out unless at least 1 courier each worked 60 minutes or more in it.

        Totals for 1 courier
        Working hours                     6.0
          carrying                        3.0
          fetching                        1.5
          waiting                         1.5
        Kilometers carrying              60.0
        Kilometers empty                 30.0
        Kilometers off duty           1,330.0
        Pay and bonuses               120,000
        Fuel for work                  27,000
        Take-home pay                  93,000
        Fuel off duty, not taken off   66,000

        """,
    }
  })
}

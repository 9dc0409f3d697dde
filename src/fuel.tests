import ./records { Rupiah }
import ./samples { BreakMeters, green, online, purchase, reading, red, short_day, trip }
import ./work

fn costs(courier: Courier) -> Costs {
  logbook = Logbook.of(courier)
  odometer.check_readings(courier, logbook)
  divide(courier, logbook, work.divide(courier))
}

test "fuel is divided by distance, and riding off duty isn't a cost of work" {
  expect costs(short_day()) == Costs {
    distance: Distance { carrying: 6000, empty: 3000, off_duty: 1000 },
    by_piece: [2000, 1000, 6000],
    off_duty: 1000,
  }
}

test "the night's riding is off duty when the readings are taken on the very minutes of work" {
  (goes_offline, goes_online, off_duty) = each((50, 1440, 20_000), (51, 1440, 0), (50, 1439, 0))
  courier = Courier {
    online: [online(red, 0, goes_offline), online(red, goes_online, 1500)],
    readings: [reading(0, 0), reading(50, 5000), reading(1440, 25_000), reading(1500, 30_000)],
    purchases: [purchase(0, 30_000)],
  }

  result = costs(courier)
  expect result.distance == Distance { empty: 30_000 - off_duty, off_duty }
  expect result.off_duty == off_duty
}

test "orders that are carried together are ridden once" {
  trips = [trip(red, 0, 0, 20, carried: 6000), trip(green, 10, 10, 30, carried: 6000)]
  result = costs(Courier { ..short_day(), online: [], trips })
  expect result.distance == Distance { carrying: 9000, empty: 0, off_duty: 1000 }
  expect result.by_piece == [2250, 2250, 2250, 2250]
}

test "a distance that doesn't divide evenly over its minutes loses no meter" {
  trips = [trip(red, 0, 0, 3, carried: 1000), trip(green, 1, 1, 2, carried: 100)]
  result = costs(Courier { ..short_day(), online: [], trips })
  expect result.distance == Distance { carrying: 1000, empty: 8000, off_duty: 1000 }
}

test "with no time spent empty, the trips bear the empty riding" {
  trips = [trip(red, 0, 0, 20, carried: 6000)]
  expect costs(Courier { ..short_day(), online: [], trips }).by_piece == [9000]
}

test "a courier who did no work has only fuel off duty" {
  expect costs(Courier { ..short_day(), online: [], trips: [] }).off_duty == 10_000
}

// A break, whose fuel is bought `early` minutes before the last minute of its whole days.
data Gap { extra_days: u8, meters: BreakMeters, cost: Rupiah, early: u8 }

test "whatever is ridden and spent in breaks, each day between them costs what it would alone" (
  gaps: List<Gap>,
) {
  var courier = short_day(), midnight = 0, odometer = 110_000
  for gap in gaps {
    midnight += 1440 * (2 + Int(gap.extra_days))
    odometer += gap.meters
    courier.online.push(online(red, midnight, midnight + 50))
    courier.trips.push(trip(red, midnight + 20, midnight + 30, midnight + 50, carried: 6000))
    for (minute, meters) in [(0, 0), (50, 9000), (500, 10_000)] {
      courier.readings.push(reading(midnight + minute, odometer + meters))
    }

    courier.purchases.push(purchase(midnight - 1 - Int(gap.early), gap.cost))
    courier.purchases.push(purchase(midnight, 10_000))
    odometer += 10_000
  }

  days = gaps.size + 1
  expect costs(courier) == Costs {
    distance: Distance {
      carrying: 6000 * days,
      empty: 3000 * days,
      off_duty: 1000 * days + gaps.sum(gap => Int(gap.meters)),
    },
    by_piece: List.filled_by(3 * days, index => [2000, 1000, 6000][index % 3]),
    off_duty: 1000 * days + gaps.sum(gap => Int(gap.cost)),
  }
}

test "days with any work in them aren't a break" {
  courier = Courier {
    readings: [reading(0, 0), reading(5000, 300_000)],
    purchases: [purchase(2000, 7000)],
  }

  expect costs(courier).off_duty == 7000
  expect costs(Courier {
    ..courier,
    online: [each(online(red, 0, 1), online(red, 4999, 5000))],
  }).off_duty == 0

  expect costs(Courier { ..courier, trips: [trip(red, 1, none, 1)] }).off_duty == 0
}

test "a courier who only rode in a break has no cost of work" {
  courier = Courier {
    online: [online(red, 0, 50)],
    readings: [reading(0, 0), reading(50, 0), reading(5000, 300_000)],
    purchases: [purchase(0, 7000), purchase(2000, 500)],
  }

  expect costs(courier)
    == Costs { distance: Distance { off_duty: 300_000 }, by_piece: [0], off_duty: 7500 }
}

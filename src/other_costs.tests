import ./problems { Refused }
import ./records { Origin, Reading, Rupiah }
import ./samples { BreakMeters, cost, green, online, reading, red, short_day }
import ./sheets { complaints, pool_with, valid_file }
import ./work

fn shares(courier: Courier) -> Shares {
  pieces = work.divide(courier)
  logbook = Logbook.of(courier)
  divide(courier, logbook, Riding.measure(courier, logbook, pieces), pieces)
}

fn missing(courier: Courier) -> List<Problem> { find_missing_records(courier, Logbook.of(courier)) }

test "a week's diary bears 7/31 of a month's cost, to the nearest rupiah" {
  var week = Days.new()
  week.add(4, 11)
  expect recorded_share(cost(:motorcycle, 1, 31, 750_000), week) == 169_355
  expect recorded_share(cost(:motorcycle, 1, 31, 100_000), week) == 22_581
  expect recorded_share(cost(:motorcycle, 1, 31, 150_001), week) == 33_871
  expect recorded_share(cost(:motorcycle, 10, 11, 5), week) == 3
  expect recorded_share(cost(:motorcycle, 4, 10, 5), week) == 5
  expect recorded_share(each(cost(:motorcycle, 1, 3, 5), cost(:motorcycle, 11, 31, 5)), week) == 0
}

test "a motorcycle cost is divided by distance, and riding off duty bears its part" {
  expect shares(short_day([cost(:motorcycle, -1, 1, 30_000)]))
    == Shares { by_piece: [2000, 1000, 6000], not_taken: 21_000 }
}

test "with no kilometers outside breaks, no motorcycle cost is taken off" {
  courier = Courier {
    online: [online(red, 0, 50)],
    readings: [reading(0, 0), reading(50, 0), reading(5000, each(0, 300_000))],
    costs: [cost(:motorcycle, 0, 3, 8000)],
  }

  expect shares(courier) == Shares { by_piece: [0], not_taken: 8000 }
}

test "a work cost is spread over all working time, whatever its days" {
  var courier = short_day([cost(:work(none), 1, 2, 10_000)])
  courier.readings.push(reading(1440, 110_000))
  expect shares(courier) == Shares { by_piece: [2000, 1000, 2000], not_taken: 5000 }
}

test "only a platform's own time bears its costs, and a minute on two apps is half each" {
  courier = Courier {
    online: [online(red, 0, 30), online(green, 10, 40)],
    readings: [reading(0, 0), reading(40, 0)],
    costs: [cost(:work(red), 0, 0, 600), cost(:work(green), 0, 0, 30), cost(:work(red), 0, 1, 800)],
  }

  expect work.divide(courier).map(piece => piece.stage.platform) == [red, green, red, green]
  expect shares(courier) == Shares { by_piece: [500, 15, 500, 15], not_taken: 400 }
}

test "a cost is refused if its platform's app was on only during another's trip" {
  var courier = short_day([cost(:work(green), 5, 5, 0)])
  courier.online.push(online(green, 20, 50))
  expect shares(courier) fails Refused { problems: [_] }

  courier.online.push(online(green, 19, 20))
  expect shares(courier).not_taken == 0
}

test "a cost is refused if its platform's share of a minute is less than a second" {
  courier = Courier {
    online: List.filled_by(61, index => online(Platform(index), 0, 1)),
    readings: [reading(0, 0), reading(1, 0)],
    costs: List.filled_by(61, index => cost(:work(Platform(index)), 0, 0, 1000)),
  }

  expect shares(courier) fails Refused { problems: [_] }
}

test "nothing is taken off a member who never worked" {
  costs: List<Cost> = [cost(:work(none), 0, 0, 600), cost(:motorcycle, 0, 0, 30)]
  expect shares(Courier { ..short_day(costs), online: [], trips: [] })
    == Shares { by_piece: [], not_taken: 630 }
}

test "a member who worked needs a cost for a recorded day, or their earliest reading is named" {
  var courier =
    short_day([cost(:work(none), -9, -1, 5), cost(:motorcycle, 1, 3, 5), cost(:work(red), 5, 9, 5)])
  courier.trips[0].expenses = 2000
  courier.readings.insert(0, Reading {
    time: 4 * 1440,
    odometer: 400_000,
    origin: Origin { line: 2 },
  })

  courier.readings[2].origin.line = 3
  expect missing(courier) is [only] and only.sheet == :odometer and only.origin.line == 3
  expect missing(Courier { ..courier, trips: [] }) == missing(Courier { ..courier, online: [] })
  expect missing(Courier { ..courier, trips: [], online: [] }) == []
  expect missing(Courier { ..courier, trips: [], online: [online(red, 5, 5)] }) == []

  courier.costs.push(each(cost(:work(none), -9, 0, 0), cost(:motorcycle, 4, 4, 0)))
  expect missing(courier) == []
}

test "what's ridden in a break and paid for its whole days never changes the cost of work" (
  meters: BreakMeters,
  paid: Rupiah,
) {
  var courier = short_day([cost(:motorcycle, 0, 4, 25_000), cost(:motorcycle, 1, 3, paid)])
  courier.readings.push(reading(4 * 1440, 110_000 + meters))
  expect shares(courier) == Shares { by_piece: [2000, 1000, 6000], not_taken: 16_000 + paid }
}

test "each cost of someone with no reading is refused" {
  rows = "Anni,work,,2027-01-01,2027-01-31,0\nAnni,motorcycle,,2027-01-01,2027-01-31,5\n"
  expect complaints(pool_with(:costs, valid_file(:costs) + rows))
    == [3, 4].map(line => "costs:{line}: this courier has no odometer reading")
}

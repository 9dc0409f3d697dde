import ./drawn { Day }
import ./problems { Refused, Sheet }
import ./records { Origin, Rupiah }
import ./samples { BreakMeters, green, online, purchase, reading, red, short_day, trip }
import ./work

fn costs(courier: Courier) -> Costs {
  check_records(courier)
  divide(courier, work.divide(courier))
}

fn refused_sheets(courier: Courier) -> List<Sheet> {
  _ = costs(courier) catch Refused(refused) {
    return refused.problems.map(problem => problem.sheet)
  }

  []
}

test "fuel is divided by distance, and riding off duty isn't a cost of work" {
  expect costs(short_day()) == Costs {
    distance: Distance { carrying: 6000, empty: 3000, off_duty: 1000 },
    by_piece: [2000, 1000, 6000],
    off_duty: 1000,
  }
}

test "the night's riding is off duty when the readings are taken on the very minutes of work" {
  (goes_offline, goes_online, off_duty) = each((50, 1440, 20_000), (51, 1440, 0), (50, 1439, 0))
  courier = Courier {
    online: [online(red, 0, goes_offline), online(red, goes_online, 1500)],
    readings: [reading(0, 0), reading(50, 5000), reading(1440, 25_000), reading(1500, 30_000)],
    purchases: [purchase(0, 30_000)],
  }

  result = costs(courier)
  expect result.distance == Distance { empty: 30_000 - off_duty, off_duty }
  expect result.off_duty == off_duty
}

test "a reading in the minute that the last order ended is taken after finishing" {
  var courier = short_day()
  courier.trips.push(each(trip(green, 50, none, 50), trip(green, 45, 50, 50)))
  expect costs(courier).distance == Distance { carrying: 6000, empty: 3000, off_duty: 1000 }

  courier.readings.retain(each => each.time <= 50)
  courier.purchases = [purchase(0, 9000)]
  expect refused_sheets(courier) == []
}

test "whatever a day's work, one reading at its end is enough, and the rest is off duty" (
  day: Day,
) {
  var courier = drawn.courier(day)
  ends = courier.online.map(each => Int(each.period.end))
    + courier.trips.map(each => max(each.ended, each.accepted + min(each.carried, 1)))
  finished = ends.max() else drawn.opening
  courier.readings = [reading(0, 0), reading(finished, 1_000_000)]
  expect refused_sheets(courier) == []

  by_day = costs(courier).distance
  courier.readings.push(reading(finished + 600, 1_007_000))
  expect costs(courier).distance == Distance { ..by_day, off_duty: by_day.off_duty + 7000 }
}

test "orders that are carried together are ridden once" {
  trips = [trip(red, 0, 0, 20, carried: 6000), trip(green, 10, 10, 30, carried: 6000)]
  result = costs(Courier { ..short_day(), online: [], trips })
  expect result.distance == Distance { carrying: 9000, empty: 0, off_duty: 1000 }
  expect result.by_piece == [2250, 2250, 2250, 2250]
}

test "a distance that doesn't divide evenly over its minutes loses no meter" {
  trips = [trip(red, 0, 0, 3, carried: 1000), trip(green, 1, 1, 2, carried: 100)]
  result = costs(Courier { ..short_day(), online: [], trips })
  expect result.distance == Distance { carrying: 1000, empty: 8000, off_duty: 1000 }
}

test "with no time spent empty, the trips bear the empty riding" {
  trips = [trip(red, 0, 0, 20, carried: 6000)]
  expect costs(Courier { ..short_day(), online: [], trips }).by_piece == [9000]
}

test "a courier who did no work has only fuel off duty" {
  expect costs(Courier { ..short_day(), online: [], trips: [] }).off_duty == 10_000
}

// A break, whose fuel is bought `early` minutes before the last minute of its whole days.
data Gap { extra_days: u8, meters: BreakMeters, cost: Rupiah, early: u8 }

test "whatever is ridden and spent in breaks, each day between them costs what it would alone" (
  gaps: List<Gap>,
) {
  var courier = short_day(), midnight = 0, odometer = 110_000
  for gap in gaps {
    midnight += 1440 * (2 + Int(gap.extra_days))
    odometer += gap.meters
    courier.online.push(online(red, midnight, midnight + 50))
    courier.trips.push(trip(red, midnight + 20, midnight + 30, midnight + 50, carried: 6000))
    for (minute, meters) in [(0, 0), (50, 9000), (500, 10_000)] {
      courier.readings.push(reading(midnight + minute, odometer + meters))
    }

    courier.purchases.push(purchase(midnight - 1 - Int(gap.early), gap.cost))
    courier.purchases.push(purchase(midnight, 10_000))
    odometer += 10_000
  }

  days = gaps.size + 1
  expect costs(courier) == Costs {
    distance: Distance {
      carrying: 6000 * days,
      empty: 3000 * days,
      off_duty: 1000 * days + gaps.sum(gap => Int(gap.meters)),
    },
    by_piece: List.filled_by(3 * days, index => [2000, 1000, 6000][index % 3]),
    off_duty: 1000 * days + gaps.sum(gap => Int(gap.cost)),
  }
}

test "days with any work in them aren't a break" {
  courier = Courier {
    readings: [reading(0, 0), reading(5000, 300_000)],
    purchases: [purchase(2000, 7000)],
  }

  expect costs(courier).off_duty == 7000
  expect costs(Courier {
    ..courier,
    online: [each(online(red, 0, 1), online(red, 4999, 5000))],
  }).off_duty == 0

  expect costs(Courier { ..courier, trips: [trip(red, 1, none, 1)] }).off_duty == 0
}

test "a courier who only rode in a break has no cost of work" {
  courier = Courier {
    online: [online(red, 0, 50)],
    readings: [reading(0, 0), reading(50, 0), reading(5000, 300_000)],
    purchases: [purchase(0, 7000), purchase(2000, 500)],
  }

  expect costs(courier)
    == Costs { distance: Distance { off_duty: 300_000 }, by_piece: [0], off_duty: 7500 }
}

test "the recorded days take in days off, but not a break's whole days" {
  courier = Courier {
    online: [online(red, 9 * 1440, 9 * 1440 + 1)],
    readings: [
      reading(11 * 1440 + 1439, 701_000),  // Far, but with work in between.
      reading(-1, 0),
      reading(3 * 1440 + 1439, 200_000),  // Not far enough for a break.
      reading(7 * 1440, 401_000),
      reading(7 * 1440, 401_000),
    ],
  }

  recorded = recorded_days(courier)
  expect List.filled_by(20, at => at - 5).filter(day => recorded.count(day, day) == 1)
    == [-1, 0, 1, 2, 3, 7, 8, 9, 10, 11]
  expect recorded.count(-5, 20) == 10 and recorded.count(3, 7) == 2
  expect recorded_days(Courier { readings: [reading(5, 0)] }).count(-5, 20) == 1
  expect recorded_days(Courier {}).count(-5, 20) == 0
}

test "work has to lie between two readings" {
  expect refused_sheets(Courier { ..short_day(), readings: [] }) == [:trips, :online, :fuel]
  expect refused_sheets(Courier { ..short_day(), online: [online(red, -1, 50)] }) == [:online]
  expect refused_sheets(Courier { ..short_day(), online: [online(red, 0, 501)] }) == [:online]
  outside =
    each(trip(red, -1, 30, 50), trip(red, 20, 30, 501), trip(red, 500, 500, 500, carried: 1))
  expect refused_sheets(Courier { ..short_day(), trips: [outside] }) == [:trips]
  expect refused_sheets(Courier { ..short_day(), trips: [trip(red, 0, each(30, 500), 500)] }) == []
}

test "fuel has to be recorded, on the days of the readings" {
  expect refused_sheets(Courier { ..short_day(), purchases: [] }) == [:odometer]
  expect refused_sheets(Courier { ..short_day(), purchases: [purchase(each(-1, 1440), 1)] })
    == [:fuel]
  expect refused_sheets(Courier { ..short_day(), purchases: [purchase(each(0, 1439), 0)] }) == []
}

type Step = Int where 0 <= it <= 4

// A reading, which is this many minutes and kilometers after the last.
data Leg { minutes: Step, km: Step }

test "a trip is refused just when it's over 2 km longer than the readings around it show" (
  legs: List<Leg>,
  times: [Step; 3],
) {
  accepted = Int(times[0])
  picked_up = accepted + times[1]
  ended = picked_up + times[2]
  var readings: List<Reading> = [reading(0, 0)], time = 0, odometer = 0
  for leg in legs + List.filled(4, Leg { minutes: 4, km: 1 }) {
    time += leg.minutes
    if leg.minutes > 0 { odometer += 1000 * leg.km }
    readings.push(reading(time, odometer))
  }

  before = readings.last_where(each => each.time <= accepted) else panic("one is at 0")
  after = readings.first_where(each => each.time >= ended and each.time > accepted)
    else panic("one is after every trip")
  excess = each(2000, 2001)
  refused: List<Sheet> = if excess > 2000 { [:trips] } else { [] }
  carried = after.odometer - before.odometer + excess

  // An hour's spare riding satisfies the comparison over the whole record.
  expect refused_sheets(Courier {
    trips: [trip(red, accepted, picked_up, ended, carried: carried)],
    online: [online(red, time, time + 60)],
    readings: (readings + [reading(time + 60, odometer + 50_000)]).reversed(),
    purchases: [purchase(0, 1000)],
  }) == refused
}

type MinuteOfDay = Int where 1 <= it <= 1440

test "a reading is refused just when it's over 1,000 km higher for each 24 hours or part of them" (
  start: MinuteOfDay,
  whole_days: Step,
  rest: MinuteOfDay,
  is_working: Bool,
) {
  excess = each(0, 1)
  end = start + 1440 * whole_days + rest
  later = reading(end, 1_000_000 * (whole_days + 1) + excess)
  courier = Courier {
    online: if is_working { [online(red, start, start + 1)] } else { [] },
    readings: [Reading { ..later, origin: Origin { line: 2 } }, reading(start, 0)],
    purchases: [purchase(start, 1000)],
  }

  if excess == 0 {
    expect refused_sheets(courier) == []
  } else {
    expect costs(courier) fails Refused { problems: [problem] }
      and problem.sheet == :odometer
      and problem.origin.line == 2
  }
}

test "a trip isn't blamed for an odometer that runs backward" {
  var courier = short_day()
  courier.readings[0] = reading(50, 10_900)
  expect refused_sheets(courier) == [:odometer]
}

test "an odometer can't run backward, jump or show less than the trips" {
  var courier = short_day()
  courier.readings.push(each(reading(501, 109_999), reading(500, 110_001), reading(1, 99_999)))
  expect refused_sheets(courier) == [:odometer]
  expect refused_sheets(Courier { ..short_day(), trips: [trip(red, 20, 30, 50, carried: 9001)] })
    == [:odometer]
  expect refused_sheets(Courier { readings: [reading(0, 5)], purchases: [purchase(0, 1)] })
    == [:odometer]
}

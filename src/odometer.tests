import server/scenarios
import ./diaries { Diary }
import ./drawn { Day }
import ./main { on_machine }
import ./problems { Refused, Sheet }
import ./records { Origin }
import ./results { published, refused }
import ./riding { Distance }
import ./samples { green, ledger_of, online, purchase, reading, red, short_day, trip }

fn refused_sheets(courier: Courier) -> List<Sheet> {
  _ = ledger_of(courier) catch Refused(refused) {
    return refused.problems.map(problem => problem.sheet)
  }

  []
}

test "a reading in the minute that the last order ended is taken after finishing" {
  var courier = short_day()
  courier.trips.push(each(trip(green, 50, none, 50), trip(green, 45, 50, 50)))
  expect ledger_of(courier).distance == Distance { carrying: 6000, empty: 3000, off_duty: 1000 }

  courier.readings.retain(each => each.time <= 50)
  courier.purchases = [purchase(0, 9000)]
  expect refused_sheets(courier) == []
}

test "whatever a day's work, one reading at its end is enough, and the rest is off duty" (
  day: Day,
) {
  var courier = drawn.courier(day)
  ends = courier.online.map(each => Int(each.end))
    + courier.trips.map(each => max(each.ended, each.accepted + min(each.carried, 1)))
  finished = ends.max() else drawn.opening
  courier.readings = [reading(0, 0), reading(finished, 1_000_000)]
  expect refused_sheets(courier) == []

  by_day = ledger_of(courier).distance
  courier.readings.push(reading(finished + 600, 1_007_000))
  expect ledger_of(courier).distance == Distance { ..by_day, off_duty: by_day.off_duty + 7000 }
}

test "work has to lie between two readings" {
  expect refused_sheets(Courier { ..short_day(), readings: [] }) == [:trips, :online, :fuel]
  expect refused_sheets(Courier { ..short_day(), online: [online(red, -1, 50)] }) == [:online]
  expect refused_sheets(Courier { ..short_day(), online: [online(red, 0, 501)] }) == [:online]
  outside =
    each(trip(red, -1, 30, 50), trip(red, 20, 30, 501), trip(red, 500, 500, 500, carried: 1))
  expect refused_sheets(Courier { ..short_day(), trips: [outside] }) == [:trips]
  expect refused_sheets(Courier { ..short_day(), trips: [trip(red, 0, each(30, 500), 500)] }) == []
}

test "fuel has to be recorded, on the days of the readings" {
  expect refused_sheets(Courier { ..short_day(), purchases: [] }) == [:odometer]
  expect refused_sheets(Courier { ..short_day(), purchases: [purchase(each(-1, 1440), 1)] })
    == [:fuel]
  expect refused_sheets(Courier { ..short_day(), purchases: [purchase(each(0, 1439), 0)] }) == []
}

type Step = Int where 0 <= it <= 4

// A reading, which is this many minutes and kilometers after the last.
data Leg { minutes: Step, km: Step }

test "a trip is refused just when it's over 2 km longer than the readings around it show" (
  legs: List<Leg>,
  times: [Step; 3],
) {
  accepted = Int(times[0])
  picked_up = accepted + times[1]
  ended = picked_up + times[2]
  var readings: List<Reading> = [reading(0, 0)], time = 0, odometer = 0
  for leg in legs + List.filled(4, Leg { minutes: 4, km: 1 }) {
    time += leg.minutes
    if leg.minutes > 0 { odometer += 1000 * leg.km }
    readings.push(reading(time, odometer))
  }

  before = readings.last_where(each => each.time <= accepted) else panic("one is at 0")
  after = readings.first_where(each => each.time >= ended and each.time > accepted)
    else panic("one is after every trip")
  excess = each(2000, 2001)
  refused: List<Sheet> = if excess > 2000 { [:trips] } else { [] }
  carried = after.odometer - before.odometer + excess

  // An hour's spare riding satisfies the comparison over the whole record.
  expect refused_sheets(Courier {
    trips: [trip(red, accepted, picked_up, ended, carried: carried)],
    online: [online(red, time, time + 60)],
    readings: (readings + [reading(time + 60, odometer + 50_000)]).reversed(),
    purchases: [purchase(0, 1000)],
  }) == refused
}

type MinuteOfDay = Int where 1 <= it <= 1440

test "a reading is refused just when it's over 1,000 km higher for each 24 hours or part of them" (
  start: MinuteOfDay,
  whole_days: Step,
  rest: MinuteOfDay,
  is_working: Bool,
) {
  excess = each(0, 1)
  end = start + 1440 * whole_days + rest
  later = reading(end, 1_000_000 * (whole_days + 1) + excess)
  courier = Courier {
    online: if is_working { [online(red, start, start + 1)] } else { [] },
    readings: [Reading { ..later, origin: Origin { line: 2 } }, reading(start, 0)],
    purchases: [purchase(start, 1000)],
  }

  if excess == 0 {
    expect refused_sheets(courier) == []
  } else {
    expect ledger_of(courier) fails Refused { problems: [problem] }
      and problem.sheet == :odometer
      and problem.origin.line == 2
  }
}

test "a trip isn't blamed for an odometer that runs backward" {
  var courier = short_day()
  courier.readings[0] = reading(50, 10_900)
  expect refused_sheets(courier) == [:odometer]
}

test "an odometer can't run backward, jump or show less than the trips" {
  var courier = short_day()
  courier.readings.push(each(reading(501, 109_999), reading(500, 110_001), reading(1, 99_999)))
  expect refused_sheets(courier) == [:odometer]
  expect refused_sheets(Courier { ..short_day(), trips: [trip(red, 20, 30, 50, carried: 9001)] })
    == [:odometer]
  expect refused_sheets(Courier { readings: [reading(0, 5)], purchases: [purchase(0, 1)] })
    == [:odometer]
}

test "a time online with no minutes isn't work, and needs no readings around it" {
  var courier = short_day()
  minute = each(-1, 200, 501)
  courier.online.push(online(green, minute, minute))
  expect ledger_of(courier) == ledger_of(short_day())
}

test "a copied reading is refused, though the next day has spare kilometers" with scenarios {
  var diary = Diary {}
  diary.add_morning("01-04", 1000, 1000)
  diary.add_morning("01-05", 1050, 1100)
  on_machine(() => {
    expect diary.report() == refused(
      "p/trips.csv:2: this trip's km is more than 2 km above what the odometer rose; check it, and the readings just before and after it in odometer.csv"
    )
  })
}

test "an extra digit in the last reading is refused" with scenarios {
  var diary = Diary {}
  diary.add_morning("01-04", 1000, 1030)
  diary.odometer.add("Ani,2027-01-04 21:00,10350\n")
  on_machine(() => {
    expect diary.report() == refused(
      "p/odometer.csv:4: the reading is more than 1,000 km a day above the one before it; check both for a wrong digit or date"
    )
  })
}

test "24 hours online, 1,000 km in them and a trip 2 km over the odometer count in full"
    with scenarios {
  var diary = Diary {
    trips: "Ani,Kilat,Menteng,2027-01-04 08:00,2027-01-04 14:00,2027-01-05 02:00,720000,600\n",
    online: "Ani,Kilat,Menteng,2027-01-04 08:00,2027-01-05 08:00\n",
    odometer: "Ani,2027-01-04 08:00,1000\nAni,2027-01-05 08:00,2000\n",
    fuel: "Ani,2027-01-04 08:00,240000\n",
  }

  diary.add_morning("01-04", 1000, 1018, "Budi")
  diary.add_morning("01-05", 1018, 1060, "Budi")
  on_machine(() => {
    expect diary.report() == published([
      ",,,2,16625,17750,18875,25000,0,7250,50,25,25",
      ",Menteng,,1,20000,20000,20000,30000,0,10000,50,25,25",
      ",Tebet,,1,15500,15500,15500,20000,0,4500,50,25,25",
    ])
  })
}

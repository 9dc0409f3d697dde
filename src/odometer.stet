// Checks that a courier's odometer readings agree with each other, and cover their work and fuel.
import ./logbook { Logbook, Ridden, in_order }
import ./minutes
import ./problems { Problem, Refused, refuse_if_any }
import ./records { Courier, Reading, Trip }

// A trip's distance is an estimate, so it may be this much more than the odometer shows.
const spare_meters = 2000

// The most that an odometer may rise in each 24 hours, or part of 24 hours.
const meters_a_day = 1_000_000

// In order of time, the odometer never runs backward, never shows two things at once, and rises by
// at most 1,000 km for each 24 hours that have begun.
pub spec fn is_steady(readings: [Reading]) -> Bool {
  every index in 1..readings.size {
    readings[index - 1].time < readings[index].time
        and readings[index - 1].odometer <= readings[index].odometer
        and readings[index].odometer - readings[index - 1].odometer
          <= 1_000_000 * ((readings[index].time - readings[index - 1].time + 1439) / 1440)
      or readings[index - 1].time == readings[index].time
        and readings[index - 1].odometer == readings[index].odometer
  }
}

// Between any reading before the trip and any after it, the odometer rose by the trip's distance,
// less 2 km at most.
pub spec fn is_on_odometer(trip: Trip, readings: [Reading]) -> Bool {
  every before in readings {
    every after in readings {
      if before.time <= trip.accepted and trip.accepted < after.time and trip.ended <= after.time {
        trip.carried <= after.odometer - before.odometer + 2000
      }
    }
  }
}

// Refuses records that would make riding look cheaper or dearer than it was.
pub fn check_readings(courier: Courier, logbook: Logbook) {
  proved require logbook.is_of(courier)

  claim if succeeds { is_steady(in_order(courier)) }

  claim if succeeds {
    every trip in courier.trips { is_on_odometer(trip, courier.readings) }
  }

  readings = logbook.readings
  var problems = disagreements(readings)
  unmeasured = "this needs an odometer reading at or before its start, and one at or after its end"
  for trip in courier.trips {
    if is_between(readings, trip.accepted, trip.parked()) { continue }
    problems.push(Problem { sheet: :trips, origin: trip.origin, message: unmeasured })
  }

  problems.append(overlong_trips(courier.trips, readings))

  for online in courier.online {
    if not online.has_minutes() or is_between(readings, online.start, online.end) { continue }
    problems.push(Problem { sheet: :online, origin: online.origin, message: unmeasured })
  }

  for purchase in courier.purchases {
    if logbook.spans(minutes.day(purchase.time)) { continue }
    message = "this fuel was bought outside the days that the courier's odometer readings cover"
    problems.push(Problem { sheet: :fuel, origin: purchase.origin, message })
  }

  if readings.first() is some(first) and courier.purchases.is_empty() {
    message = "this courier has no fuel costs; if there were none, add a cost of 0"
    problems.push(Problem { sheet: :odometer, origin: first.origin, message })
  }

  refuse_if_any(problems)
}

// Refuses an odometer that rose too little, over the whole record, for the trips or the fuel.
// `carrying` is the meters that were ridden with an order.
pub fn check_distance(courier: Courier, logbook: Logbook, carrying: Int) {
  first = courier.readings.first() else return
  meters = logbook.meters
  message = if carrying > meters.at_work {
    "this courier's trips are {(carrying - meters.at_work).with_commas()} m longer than the odometer shows"
  } else if meters == Ridden {} and courier.purchases.any(purchase => purchase.cost > 0) {
    "this courier bought fuel, but the odometer never moved"
  } else {
    return
  }

  fail Refused { problems: [Problem { sheet: :odometer, origin: first.origin, message }] }
}

fn disagreements(readings: [Reading]) -> List<Problem> {
  proved require every index in 1..readings.size {
    readings[index - 1].time <= readings[index].time
  }

  claim result.is_empty() == is_steady(readings)

  var problems = List<Problem>()
  for index in 1..readings.size {
    if disagreement(readings[index - 1], readings[index]) is some(message) {
      problems.push(Problem { sheet: :odometer, origin: readings[index].origin, message })
    }
  }

  problems
}

fn disagreement(earlier: Reading, later: Reading) -> Str? {
  if later.odometer < earlier.odometer { return "the reading is lower than the one before it" }
  if later.time == earlier.time and later.odometer != earlier.odometer {
    return "another reading for the same minute differs"
  }

  if later.odometer - earlier.odometer
      > meters_a_day * (later.time - earlier.time).ceil_div(24 * 60) {
    return "the reading is more than 1,000 km a day above the one before it; check both for a wrong digit or date"
  }

  none
}

fn overlong_trips(trips: [Trip], readings: [Reading]) -> List<Problem> {
  proved require every j in 0..readings.size {
    every i in 0..j { readings[i].time <= readings[j].time }
  }

  claim if is_steady(readings) {
    result.is_empty() == every trip in trips { is_on_odometer(trip, readings) }
  }

  trips.filter(trip => is_overlong(trip, readings)).map(trip => Problem {
    sheet: :trips,
    origin: trip.origin,
    message: "this trip's km is more than 2 km above what the odometer rose; check it, and the readings just before and after it in odometer.csv",
  })
}

// A reading that's missing or runs backward is refused in its own words, and says nothing of the
// trip.
fn is_overlong(trip: Trip, readings: [Reading]) -> Bool {
  proved require every j in 0..readings.size {
    every i in 0..j { readings[i].time <= readings[j].time }
  }

  claim if is_steady(readings) { result == not is_on_odometer(trip, readings) }

  before =
    readings.get(readings.partition_point(each => each.time <= trip.accepted) - 1) else return false
  after =
    readings.get(readings.partition_point(each => each.time < trip.parked())) else return false

  // The nearest readings are the ones with the least between them.
  prove if is_steady(readings) {
    every each in readings {
      (each.time > trip.accepted or each.odometer <= before.odometer)
        and (each.time < trip.parked() or after.odometer <= each.odometer)
    }
  } by {
    later_is_no_lower(readings)
  }

  0 <= after.odometer - before.odometer < trip.carried - spare_meters
}

proof fn later_is_no_lower(readings: [Reading]) {
  require is_steady(readings)

  claim every j in 0..readings.size {
    every i in 0..j { readings[i].odometer <= readings[j].odometer }
  }

  if readings.size > 1 { later_is_no_lower(readings[..readings.size - 1]) }
}

fn is_between(readings: [Reading], start: Int, end: Int) -> Bool {
  readings.size > 0 and readings[0].time <= start and end <= readings[readings.size - 1].time
}

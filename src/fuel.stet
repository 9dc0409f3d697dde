// Works out how far a courier rode, and divides their fuel by distance.
import ./income
import ./minutes
import ./money
import ./problems { Problem, refuse_if_any }
import ./records { Courier, Reading }
import ./work { Piece }

// In meters. `private` is what was ridden between two readings with no work between them.
pub data Distance { carrying: Int = 0, empty: Int = 0, private: Int = 0 }

pub data Costs { distance: Distance, by_piece: List<Int>, private: Int }

// Refuses records that would make riding look cheaper or dearer than it was.
pub fn check_records(courier: Courier) {
  readings = in_order(courier.readings)
  var problems = List<Problem>()
  for index in 1..readings.size {
    if disagreement(readings[index - 1], readings[index]) is some(message) {
      problems.push(Problem { sheet: :odometer, origin: readings[index].origin, message })
    }
  }

  unmeasured = "this needs an odometer reading at or before its start, and one at or after its end"
  for trip in courier.trips {
    if is_between(readings, trip.accepted, trip.period().end) { continue }
    problems.push(Problem { sheet: :trips, origin: trip.origin, message: unmeasured })
  }

  for online in courier.online {
    if is_between(readings, online.period.start, online.period.end) { continue }
    problems.push(Problem { sheet: :online, origin: online.origin, message: unmeasured })
  }

  for purchase in courier.purchases {
    if is_in_days_of(readings, minutes.day(purchase.time)) { continue }
    message = "this fuel was bought outside the days that the courier's odometer readings cover"
    problems.push(Problem { sheet: :fuel, origin: purchase.origin, message })
  }

  if readings.first() is some(first) and courier.purchases.is_empty() {
    message = "this courier has no fuel costs; if there were none, add a cost of 0"
    problems.push(Problem { sheet: :odometer, origin: first.origin, message })
  }

  refuse_if_any(problems)
}

fn in_order(readings: [Reading]) -> List<Reading> { readings.sorted_by(reading => reading.time) }

fn disagreement(earlier: Reading, later: Reading) -> Str? {
  if later.odometer < earlier.odometer { return "the reading is lower than the one before it" }
  if later.time == earlier.time and later.odometer != earlier.odometer {
    return "another reading for the same minute differs"
  }

  none
}

fn is_between(readings: [Reading], start: Int, end: Int) -> Bool {
  readings.size > 0 and readings[0].time <= start and end <= readings[readings.size - 1].time
}

fn is_in_days_of(readings: [Reading], day: Int) -> Bool {
  readings.size > 0
    and minutes.day(readings[0].time) <= day <= minutes.day(readings[readings.size - 1].time)
}

// A tank is burned over several days, so each kilometer that a courier rode costs the same. The
// records must have passed `check_records`.
pub fn divide(courier: Courier, pieces: [Piece]) -> Costs {
  claim if succeeds {
    result.by_piece.size == pieces.size
      and result.by_piece.sum() + result.private == courier.purchases.sum(purchase => purchase.cost)
  }

  carried = income.spread_over_trips(
    courier.trips.map(trip => Int(trip.carried)),
    pieces,
    piece => piece.stage.activity is :carrying,
  )
  distance = measure(in_order(courier.readings), pieces, carried)
  spent: Int = courier.purchases.sum(purchase => purchase.cost)
  refuse_if_any(contradictions(courier, distance, spent))

  parts = money.split(spent, [distance.carrying, distance.empty, distance.private])
  loaded = money.split(parts[0], carried)
  empty = money.split(parts[1], empty_weights(pieces))
  Costs { distance, by_piece: add_pairs(loaded, empty), private: parts[2] }
}

fn measure(readings: [Reading], pieces: [Piece], carried: [Int]) -> Distance {
  var at_work = 0, private = 0
  for index in 1..readings.size {
    from = readings[index - 1]
    to = readings[index]
    next = pieces.get(pieces.partition_point(piece => piece.period.end <= from.time))
    ridden = to.odometer - from.odometer
    if next is some(piece) and piece.period.start < to.time {
      at_work += ridden
    } else {
      private += ridden
    }
  }

  carrying = distance_carrying(pieces, carried)
  Distance { carrying, empty: at_work - carrying, private }
}

// Orders that are carried together share the road, so each slot counts only its longest distance.
fn distance_carrying(pieces: [Piece], carried: [Int]) -> Int {
  var total = 0, longest = 0
  for index, piece in pieces {
    if index > 0 and piece.period != pieces[index - 1].period { total += replace(edit longest, 0) }
    longest = max(longest, carried[index])
  }

  total + longest
}

fn contradictions(courier: Courier, distance: Distance, spent: Int) -> List<Problem> {
  first = courier.readings.first() else return []
  message = if distance.empty < 0 {
    "this courier's trips are {(-distance.empty).with_commas()} m longer than the odometer shows"
  } else if spent > 0 and distance == Distance {} {
    "this courier bought fuel, but the odometer never moved"
  } else {
    return []
  }

  [Problem { sheet: :odometer, origin: first.origin, message }]
}

// Empty riding is done while fetching and waiting. If no such time is recorded, the trips bear it.
fn empty_weights(pieces: [Piece]) -> List<Int> {
  is_always_carrying = pieces.all(piece => piece.activity is :carrying)
  pieces.map(piece => if piece.activity is not :carrying or is_always_carrying {
    piece.seconds
  } else {
    0
  })
}

fn add_pairs(left: [Int], right: [Int]) -> List<Int> {
  require left.size == right.size

  claim result.size == left.size and result.sum() == left.sum() + right.sum()

  List.filled_by(left.size, index => left[index] + right[index])
}

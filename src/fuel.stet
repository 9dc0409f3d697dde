// Works out how far a courier rode, and divides their fuel by distance.
import ./income
import ./logbook { Logbook, has_break, is_on_break, ridden, ridden_between, ridden_in_breaks }
import ./minutes
import ./money
import ./odometer { is_steady }
import ./outings { works_between }
import ./problems { Problem, refuse_if_any }
import ./records { Courier, Reading, Trip }
import ./work { Piece }

// In meters. `off_duty` is what was ridden between two readings with no work between them.
pub data Distance { carrying: Int = 0, empty: Int = 0, off_duty: Int = 0 }

pub data Costs { distance: Distance, by_piece: List<Int>, off_duty: Int }

spec fn spent_in_breaks(readings: [Reading], courier: Courier) -> Int {
  courier.purchases.sum(purchase => if is_on_break(purchase.time, readings, courier) {
    purchase.cost
  } else {
    0
  })
}

// A tank is burned over several days, so each kilometer that a courier rode outside their breaks
// costs the same. The records must have passed `odometer.check_readings`.
pub fn divide(courier: Courier, logbook: Logbook, pieces: [Piece]) -> Costs {
  proved require logbook.is_of(courier)
  proved require is_steady(courier.readings.sorted_by(reading => reading.time))

  claim if succeeds {
    is_divided_by_duty(courier, result.distance, result.off_duty)
  }

  claim if succeeds {
    result.by_piece.size == pieces.size
      and result.by_piece.sum() + result.off_duty
        == courier.purchases.sum(purchase => purchase.cost)
  }

  carried = meters_carried(courier.trips, pieces)
  distance = measure(logbook, pieces, carried)
  spent: Int = courier.purchases.sum(purchase => purchase.cost)
  refuse_if_any(contradictions(courier, distance, spent))

  set_aside = bought_in_breaks(courier, logbook)
  outside_breaks = Distance { ..distance, off_duty: distance.off_duty - logbook.meters.in_breaks }
  (by_piece, off_duty) = share_by_distance(spent - set_aside, outside_breaks, pieces, carried)
  Costs { distance, by_piece, off_duty: off_duty + set_aside }
}

// Shares another cost of riding as the fuel outside breaks is shared. `distance` is what `divide`
// found.
pub fn share_as_fuel(
  cost: Int,
  courier: Courier,
  logbook: Logbook,
  pieces: [Piece],
  distance: Distance,
) -> (List<Int>, Int) {
  claim result.0.size == pieces.size and result.0.sum() + result.1 == cost
  claim if cost >= 0 { money.has_none_negative(result.0) and result.1 >= 0 }

  outside_breaks = Distance { ..distance, off_duty: distance.off_duty - logbook.meters.in_breaks }
  share_by_distance(cost, outside_breaks, pieces, meters_carried(courier.trips, pieces))
}

fn meters_carried(trips: [Trip], pieces: [Piece]) -> List<Int> {
  claim result.size == pieces.size

  income.spread_over_trips(
    trips.map(trip => Int(trip.carried)),
    pieces,
    piece => piece.stage.activity is :carrying,
  )
}

// Returns each piece's share of the cost, and the share that's off duty, which is all of it if
// there's no distance to bear it.
fn share_by_distance(
  cost: Int,
  distance: Distance,
  pieces: [Piece],
  carried: [Int],
) -> (List<Int>, Int) {
  require carried.size == pieces.size

  claim result.0.size == pieces.size and result.0.sum() + result.1 == cost
  claim if cost >= 0 { money.has_none_negative(result.0) and result.1 >= 0 }
  claim {
    meters = distance.carrying + distance.empty + distance.off_duty
    if meters == 0 {
      result.1 == cost
    } else {
      money.is_share(result.1, cost, distance.off_duty, meters)
    }
  }

  weights = [distance.carrying, distance.empty, distance.off_duty]
  if weights.sum() == 0 { return (List.filled(pieces.size, 0), cost) }
  parts = money.split(cost, weights)
  loaded = money.split(parts[0], carried)
  empty = money.split(parts[1], empty_weights(pieces))
  (money.add_pairs(loaded, empty), parts[2])
}

// Riding off duty is never a cost of work, nor the other way around. The fuel of breaks is all off
// duty, and the rest is shared by the meters outside them.
pub spec fn is_divided_by_duty(courier: Courier, distance: Distance, off_duty_fuel: Int) -> Bool {
  readings = courier.readings.sorted_by(reading => reading.time)
  spent = courier.purchases.sum(purchase => purchase.cost)
  set_aside = spent_in_breaks(readings, courier)
  at_work = ridden(courier, true)
  off_duty = ridden(courier, false) - ridden_in_breaks(readings, courier)
  is_fuel_divided = if at_work + off_duty == 0 {
    off_duty_fuel == spent
  } else {
    money.is_share(off_duty_fuel - set_aside, spent - set_aside, off_duty, at_work + off_duty)
  }

  distance.off_duty == ridden(courier, false)
    and distance.carrying + distance.empty == at_work
    and is_fuel_divided
}

fn measure(logbook: Logbook, pieces: [Piece], carried: [Int]) -> Distance {
  carrying = distance_carrying(pieces, carried)
  Distance { carrying, empty: logbook.meters.at_work - carrying, off_duty: logbook.meters.off_duty }
}

// A member may not have recorded all of the fuel that a break burned, so what they spent on its
// whole days doesn't say what a kilometer costs.
fn bought_in_breaks(courier: Courier, logbook: Logbook) -> Int {
  proved require logbook.is_of(courier)

  claim result == spent_in_breaks(logbook.readings, courier)

  courier.purchases.sum(purchase => if logbook.is_break_day(minutes.day(purchase.time)) {
    purchase.cost
  } else {
    0
  })
}

// Orders that are carried together share the road, so each slot counts only its longest distance.
fn distance_carrying(pieces: [Piece], carried: [Int]) -> Int {
  var total = 0, longest = 0
  for index, piece in pieces {
    if index > 0 and piece.period != pieces[index - 1].period { total += replace(edit longest, 0) }
    longest = max(longest, carried[index])
  }

  total + longest
}

fn contradictions(courier: Courier, distance: Distance, spent: Int) -> List<Problem> {
  first = courier.readings.first() else return []
  message = if distance.empty < 0 {
    "this courier's trips are {(-distance.empty).with_commas()} m longer than the odometer shows"
  } else if spent > 0 and distance == Distance {} {
    "this courier bought fuel, but the odometer never moved"
  } else {
    return []
  }

  [Problem { sheet: :odometer, origin: first.origin, message }]
}

// Empty riding is done while fetching and waiting. If no such time is recorded, the trips bear it.
fn empty_weights(pieces: [Piece]) -> List<Int> {
  is_always_carrying = pieces.all(piece => piece.activity is :carrying)
  pieces.map(piece => if piece.activity is not :carrying or is_always_carrying {
    piece.seconds
  } else {
    0
  })
}

// While a break stays a break, what was ridden and spent in it never changes the cost of work.
pub proof fn breaks_cost_work_nothing(courier: Courier, changed: Courier, pieces: [Piece]) {
  require is_steady(courier.readings.sorted_by(reading => reading.time))
  require is_steady(changed.readings.sorted_by(reading => reading.time))
  require differ_only_in_breaks(courier, changed)

  claim if divide(courier, Logbook.of(courier), pieces) succeeds
      and divide(changed, Logbook.of(changed), pieces) succeeds {
    divide(courier, Logbook.of(courier), pieces).by_piece
      == divide(changed, Logbook.of(changed), pieces).by_piece
  }

  spec readings = courier.readings.sorted_by(reading => reading.time)
  spec others = changed.readings.sorted_by(reading => reading.time)
  same_outside_breaks(courier, changed, readings, others)
}

proof fn same_outside_breaks(
  courier: Courier,
  changed: Courier,
  readings: [Reading],
  others: [Reading],
) {
  require courier.trips == changed.trips, courier.online == changed.online
  require readings.size == others.size
  require every index in 1..readings.size {
    is_same_or_break(
      courier,
      (readings[index - 1], readings[index]),
      (others[index - 1], others[index]),
    )
  }

  claim ridden_between(readings, courier, true) == ridden_between(others, changed, true)
  claim ridden_between(readings, courier, false) - ridden_in_breaks(readings, courier)
    == ridden_between(others, changed, false) - ridden_in_breaks(others, changed)

  if readings.size > 1 {
    last = readings.size - 1
    same_outside_breaks(courier, changed, readings[..last], others[..last])
    spec rise = readings[last].odometer - readings[last - 1].odometer
    spec other_rise = others[last].odometer - others[last - 1].odometer
    spec is_idle = not works_between(courier, readings[last - 1].time, readings[last].time)
    prove ridden_between(readings, courier, false)
      == ridden_between(readings[..last], courier, false) + if is_idle { rise } else { 0 }
    prove ridden_between(others, changed, false)
      == ridden_between(others[..last], changed, false) + if is_idle { other_rise } else { 0 }
    prove ridden_in_breaks(readings, courier)
      == ridden_in_breaks(readings[..last], courier)
        + if has_break(courier, readings[last - 1], readings[last]) { rise } else { 0 }
    prove ridden_in_breaks(others, changed)
      == ridden_in_breaks(others[..last], changed)
        + if has_break(changed, others[last - 1], others[last]) { other_rise } else { 0 }
  }
}

spec fn differ_only_in_breaks(courier: Courier, changed: Courier) -> Bool {
  readings = courier.readings.sorted_by(reading => reading.time)
  others = changed.readings.sorted_by(reading => reading.time)
  identical(courier.trips, changed.trips)
    and courier.online == changed.online
    and readings.size == others.size
    and (every index in 1..readings.size {
      is_same_or_break(
        courier,
        (readings[index - 1], readings[index]),
        (others[index - 1], others[index]),
      )
    })
    and courier.purchases.sum(purchase => purchase.cost) - spent_in_breaks(readings, courier)
      == changed.purchases.sum(purchase => purchase.cost) - spent_in_breaks(others, changed)
}

spec fn is_same_or_break(
  courier: Courier,
  pair: (Reading, Reading),
  other: (Reading, Reading),
) -> Bool {
  pair.0.time == other.0.time
    and pair.1.time == other.1.time
    and (pair.1.odometer - pair.0.odometer == other.1.odometer - other.0.odometer
      or has_break(courier, pair.0, pair.1) and has_break(courier, other.0, other.1))
}

// Works out how far a courier rode, and divides their fuel by distance.
import ./days { Days }
import ./income
import ./minutes { Minute }
import ./money
import ./odometer { is_steady }
import ./problems { Problem, refuse_if_any }
import ./records { Courier, Reading, Trip }
import ./work { Piece }

// Riding off duty is a break if it's further than this, and takes in a whole day.
const break_meters = 200_000

// In meters. `off_duty` is what was ridden between two readings with no work between them.
pub data Distance { carrying: Int = 0, empty: Int = 0, off_duty: Int = 0 }

pub data Costs { distance: Distance, by_piece: List<Int>, off_duty: Int }

// The meters between each two readings that have work between them, or that have none.
pub spec fn ridden(courier: Courier, is_for_work: Bool) -> Int {
  ridden_between(courier.readings.sorted_by(reading => reading.time), courier, is_for_work)
}

spec fn ridden_between(readings: [Reading], courier: Courier, is_for_work: Bool) -> Int {
  range_list(1, readings.size)
    .sum(
      index => if works_between(courier, readings[index - 1].time, readings[index].time)
          == is_for_work {
        readings[index].odometer - readings[index - 1].odometer
      } else {
        0
      }
    )
}

// Work that's recorded as over by `from`, or as not begun before `to`, isn't between them. A trip
// that covered some distance did so after it was accepted.
spec fn works_between(courier: Courier, from: Int, to: Int) -> Bool {
  (any online in courier.online { online.period.start < to and from < online.period.end })
    or (any trip in courier.trips {
      trip.accepted < to and (from < trip.ended or from == trip.accepted and trip.carried > 0)
    })
}

// The two readings are more than 200 km apart, with no work and at least one whole day between
// them.
spec fn has_break(courier: Courier, from: Reading, to: Reading) -> Bool {
  to.odometer - from.odometer > 200_000
    and not works_between(courier, from.time, to.time)
    and to.time.floor_div(1440) - from.time.floor_div(1440) >= 2
}

spec fn ridden_in_breaks(readings: [Reading], courier: Courier) -> Int {
  range_list(1, readings.size)
    .sum(index => if has_break(courier, readings[index - 1], readings[index]) {
      readings[index].odometer - readings[index - 1].odometer
    } else {
      0
    })
}

// The minute is on one of a break's whole days, which the days of its two readings are not.
spec fn is_on_break(minute: Int, readings: [Reading], courier: Courier) -> Bool {
  any index in 1..readings.size {
    has_break(courier, readings[index - 1], readings[index])
      and readings[index - 1].time.floor_div(1440) < minute.floor_div(1440)
      and minute.floor_div(1440) < readings[index].time.floor_div(1440)
  }
}

// The day is from that of the first reading to that of the last, and isn't a break's whole day.
pub spec fn is_recorded(day: Int, courier: Courier) -> Bool {
  is_recorded_in(day, courier.readings.sorted_by(reading => reading.time), courier)
}

spec fn is_recorded_in(day: Int, readings: [Reading], courier: Courier) -> Bool {
  opaque

  readings.size > 0
    and readings[0].time.floor_div(1440) <= day <= readings[readings.size - 1].time.floor_div(1440)
    and not is_on_break(1440 * day, readings, courier)
}

spec fn spent_in_breaks(readings: [Reading], courier: Courier) -> Int {
  courier.purchases.sum(purchase => if is_on_break(purchase.time, readings, courier) {
    purchase.cost
  } else {
    0
  })
}

fn in_order(readings: [Reading]) -> List<Reading> { readings.sorted_by(reading => reading.time) }

// A tank is burned over several days, so each kilometer that a courier rode outside their breaks
// costs the same. The records must have passed `odometer.check_readings`.
pub fn divide(courier: Courier, pieces: [Piece]) -> Costs {
  proved require is_steady(courier.readings.sorted_by(reading => reading.time))

  claim if succeeds {
    is_divided_by_duty(courier, result.distance, result.off_duty)
  }

  claim if succeeds {
    result.by_piece.size == pieces.size
      and result.by_piece.sum() + result.off_duty
        == courier.purchases.sum(purchase => purchase.cost)
  }

  carried = meters_carried(courier.trips, pieces)
  distance = measure(courier, pieces, carried)
  spent: Int = courier.purchases.sum(purchase => purchase.cost)
  refuse_if_any(contradictions(courier, distance, spent))

  breaks = breaks_of(courier)
  outside_breaks = Distance { ..distance, off_duty: distance.off_duty - breaks.meters }
  (by_piece, off_duty) = share_by_distance(spent - breaks.fuel, outside_breaks, pieces, carried)
  Costs { distance, by_piece, off_duty: off_duty + breaks.fuel }
}

// Shares another cost of riding as the fuel outside breaks is shared. `distance` is what `divide`
// found.
pub fn share_as_fuel(
  cost: Int,
  courier: Courier,
  pieces: [Piece],
  distance: Distance,
) -> (List<Int>, Int) {
  claim result.0.size == pieces.size and result.0.sum() + result.1 == cost
  claim if cost >= 0 { money.has_none_negative(result.0) and result.1 >= 0 }

  outside_breaks = Distance { ..distance, off_duty: distance.off_duty - breaks_of(courier).meters }
  share_by_distance(cost, outside_breaks, pieces, meters_carried(courier.trips, pieces))
}

fn meters_carried(trips: [Trip], pieces: [Piece]) -> List<Int> {
  claim result.size == pieces.size

  income.spread_over_trips(
    trips.map(trip => Int(trip.carried)),
    pieces,
    piece => piece.stage.activity is :carrying,
  )
}

// Returns each piece's share of the cost, and the share that's off duty, which is all of it if
// there's no distance to bear it.
fn share_by_distance(
  cost: Int,
  distance: Distance,
  pieces: [Piece],
  carried: [Int],
) -> (List<Int>, Int) {
  require carried.size == pieces.size

  claim result.0.size == pieces.size and result.0.sum() + result.1 == cost
  claim if cost >= 0 { money.has_none_negative(result.0) and result.1 >= 0 }
  claim {
    meters = distance.carrying + distance.empty + distance.off_duty
    if meters == 0 {
      result.1 == cost
    } else {
      money.is_share(result.1, cost, distance.off_duty, meters)
    }
  }

  weights = [distance.carrying, distance.empty, distance.off_duty]
  if weights.sum() == 0 { return (List.filled(pieces.size, 0), cost) }
  parts = money.split(cost, weights)
  loaded = money.split(parts[0], carried)
  empty = money.split(parts[1], empty_weights(pieces))
  (money.add_pairs(loaded, empty), parts[2])
}

// Riding off duty is never a cost of work, nor the other way around. The fuel of breaks is all off
// duty, and the rest is shared by the meters outside them.
pub spec fn is_divided_by_duty(courier: Courier, distance: Distance, off_duty_fuel: Int) -> Bool {
  readings = courier.readings.sorted_by(reading => reading.time)
  spent = courier.purchases.sum(purchase => purchase.cost)
  set_aside = spent_in_breaks(readings, courier)
  at_work = ridden(courier, true)
  off_duty = ridden(courier, false) - ridden_in_breaks(readings, courier)
  is_fuel_divided = if at_work + off_duty == 0 {
    off_duty_fuel == spent
  } else {
    money.is_share(off_duty_fuel - set_aside, spent - set_aside, off_duty, at_work + off_duty)
  }

  distance.off_duty == ridden(courier, false)
    and distance.carrying + distance.empty == at_work
    and is_fuel_divided
}

fn measure(courier: Courier, pieces: [Piece], carried: [Int]) -> Distance {
  proved require is_steady(courier.readings.sorted_by(reading => reading.time))

  claim result.off_duty == ridden(courier, false)
  claim result.carrying + result.empty == ridden(courier, true)
  claim result.carrying == distance_carrying(pieces, carried)

  readings = in_order(courier.readings)
  outings = outings_of(courier)
  var at_work = 0, off_duty = 0
  for index, to in readings {
    invariant at_work == ridden_between(readings[..index], courier, true)
    invariant off_duty == ridden_between(readings[..index], courier, false)

    from = readings.get(index - 1) else continue
    meters = to.odometer - from.odometer
    if is_out_between(outings, from.time, to.time) { at_work += meters } else { off_duty += meters }
  }

  carrying = distance_carrying(pieces, carried)
  Distance { carrying, empty: at_work - carrying, off_duty }
}

// What was ridden in a courier's breaks, and what was spent on their whole days. A member may not
// have recorded all of the fuel that a break burned, so neither says what a kilometer costs.
data Breaks { meters: Int, fuel: Int }

fn breaks_of(courier: Courier) -> Breaks {
  claim result.meters == ridden_in_breaks(courier.readings.sorted_by(each => each.time), courier)
  claim result.fuel == spent_in_breaks(courier.readings.sorted_by(each => each.time), courier)

  readings = in_order(courier.readings)
  outings = outings_of(courier)
  var meters = 0
  for index, to in readings {
    invariant meters == ridden_in_breaks(readings[..index], courier)

    from = readings.get(index - 1) else continue
    if is_break(from, to, outings) { meters += to.odometer - from.odometer }
  }

  prove every purchase in courier.purchases {
    is_on_break_day(purchase.time, readings, outings)
      == is_on_break(purchase.time, readings, courier)
  }

  fuel: Int = courier.purchases.sum(
    purchase => if is_on_break_day(purchase.time, readings, outings) { purchase.cost } else { 0 }
  )

  Breaks { meters, fuel }
}

fn is_break(from: Reading, to: Reading, outings: [Outing]) -> Bool {
  proved require is_rising(outings)

  to.odometer - from.odometer > break_meters
    and minutes.day(from.time) + 1 < minutes.day(to.time)
    and not is_out_between(outings, from.time, to.time)
}

// Whether the minute is on one of a break's whole days.
fn is_on_break_day(minute: Minute, readings: [Reading], outings: [Outing]) -> Bool {
  proved require is_rising(outings)
  proved require every j in 0..readings.size {
    every i in 0..j { readings[i].time <= readings[j].time }
  }

  claim result == any index in 1..readings.size {
    is_break(readings[index - 1], readings[index], outings)
      and readings[index - 1].time.floor_div(1440) < minute.floor_div(1440)
      and minute.floor_div(1440) < readings[index].time.floor_div(1440)
  }

  next = readings.partition_point(reading => reading.time <= minute)
  from = readings.get(next - 1) else return false
  to = readings.get(next) else return false
  minutes.day(from.time) < minutes.day(minute) < minutes.day(to.time)
    and is_break(from, to, outings)
}

// The days from that of the first reading to that of the last, without the breaks' whole days.
pub fn recorded_days(courier: Courier) -> Days {
  claim every day: Int { result.has(day) == is_recorded(day, courier) }

  readings = in_order(courier.readings)
  outings = outings_of(courier)
  var recorded = Days.new()
  var from = readings.first() else return recorded
  for index in 1..readings.size {
    invariant from == readings[index - 1]
    invariant recorded.ends_by(from.time.floor_div(1440))
    invariant every day: Int {
      recorded.has(day)
        == (readings[0].time.floor_div(1440) <= day < from.time.floor_div(1440)
          and not is_on_break(1440 * day, readings[..index], courier))
    }

    to = readings[index]
    start = minutes.day(from.time)
    recorded.add(start, if is_break(from, to, outings) { start + 1 } else { minutes.day(to.time) })
    from = to
  }

  last = minutes.day(from.time)
  prove every each in readings { each.time.floor_div(1440) <= last }
  prove not is_on_break(1440 * last, readings, courier)
  prove every day: Int {
    recorded.has(day)
      == (readings[0].time.floor_div(1440) <= day < last
        and not is_on_break(1440 * day, readings, courier))
  }

  recorded.add(last, last + 1)
  prove every day: Int { recorded.has(day) == is_recorded_in(day, readings, courier) }
  prove identical(readings, courier.readings.sorted_by(reading => reading.time))
  recorded
}

// Some work began at `start`. All that had begun by then was over at `until`.
data Outing { start: Int, until: Int }

spec fn overlaps(outings: [Outing], from: Int, to: Int) -> Bool {
  any outing in outings { outing.start < to and from < outing.until }
}

spec fn is_rising(outings: [Outing]) -> Bool {
  every j in 0..outings.size {
    every i in 0..j {
      outings[i].start <= outings[j].start and outings[i].until <= outings[j].until
    }
  }
}

fn outings_of(courier: Courier) -> List<Outing> {
  claim is_rising(result)
  claim every from: Int, to: Int {
    overlaps(result, from, to) == works_between(courier, from, to)
  }

  var outings = courier.online.map(online => Outing {
    start: online.period.start,
    until: online.period.end,
  }) + courier.trips.map(trip => Outing { start: trip.accepted, until: trip.parked() })

  outings.sort_by(outing => outing.start)
  for index in 1..outings.size {
    outings[index].until = max(outings[index].until, outings[index - 1].until)
  }

  outings
}

fn is_out_between(outings: [Outing], from: Int, to: Int) -> Bool {
  proved require is_rising(outings)

  claim result == overlaps(outings, from, to)

  next = outings.get(outings.partition_point(outing => outing.until <= from)) else return false
  next.start < to
}

// Orders that are carried together share the road, so each slot counts only its longest distance.
fn distance_carrying(pieces: [Piece], carried: [Int]) -> Int {
  var total = 0, longest = 0
  for index, piece in pieces {
    if index > 0 and piece.period != pieces[index - 1].period { total += replace(edit longest, 0) }
    longest = max(longest, carried[index])
  }

  total + longest
}

fn contradictions(courier: Courier, distance: Distance, spent: Int) -> List<Problem> {
  first = courier.readings.first() else return []
  message = if distance.empty < 0 {
    "this courier's trips are {(-distance.empty).with_commas()} m longer than the odometer shows"
  } else if spent > 0 and distance == Distance {} {
    "this courier bought fuel, but the odometer never moved"
  } else {
    return []
  }

  [Problem { sheet: :odometer, origin: first.origin, message }]
}

// Empty riding is done while fetching and waiting. If no such time is recorded, the trips bear it.
fn empty_weights(pieces: [Piece]) -> List<Int> {
  is_always_carrying = pieces.all(piece => piece.activity is :carrying)
  pieces.map(piece => if piece.activity is not :carrying or is_always_carrying {
    piece.seconds
  } else {
    0
  })
}

// While a break stays a break, what was ridden and spent in it never changes the cost of work.
pub proof fn breaks_cost_work_nothing(courier: Courier, changed: Courier, pieces: [Piece]) {
  require is_steady(courier.readings.sorted_by(reading => reading.time))
  require is_steady(changed.readings.sorted_by(reading => reading.time))
  require differ_only_in_breaks(courier, changed)

  claim if divide(courier, pieces) succeeds and divide(changed, pieces) succeeds {
    divide(courier, pieces).by_piece == divide(changed, pieces).by_piece
  }

  spec readings = courier.readings.sorted_by(reading => reading.time)
  spec others = changed.readings.sorted_by(reading => reading.time)
  same_outside_breaks(courier, changed, readings, others)
}

proof fn same_outside_breaks(
  courier: Courier,
  changed: Courier,
  readings: [Reading],
  others: [Reading],
) {
  require courier.trips == changed.trips, courier.online == changed.online
  require readings.size == others.size
  require every index in 1..readings.size {
    is_same_or_break(
      courier,
      (readings[index - 1], readings[index]),
      (others[index - 1], others[index]),
    )
  }

  claim ridden_between(readings, courier, true) == ridden_between(others, changed, true)
  claim ridden_between(readings, courier, false) - ridden_in_breaks(readings, courier)
    == ridden_between(others, changed, false) - ridden_in_breaks(others, changed)

  if readings.size > 1 {
    last = readings.size - 1
    same_outside_breaks(courier, changed, readings[..last], others[..last])
    spec rise = readings[last].odometer - readings[last - 1].odometer
    spec other_rise = others[last].odometer - others[last - 1].odometer
    spec is_idle = not works_between(courier, readings[last - 1].time, readings[last].time)
    prove ridden_between(readings, courier, false)
      == ridden_between(readings[..last], courier, false) + if is_idle { rise } else { 0 }
    prove ridden_between(others, changed, false)
      == ridden_between(others[..last], changed, false) + if is_idle { other_rise } else { 0 }
    prove ridden_in_breaks(readings, courier)
      == ridden_in_breaks(readings[..last], courier)
        + if has_break(courier, readings[last - 1], readings[last]) { rise } else { 0 }
    prove ridden_in_breaks(others, changed)
      == ridden_in_breaks(others[..last], changed)
        + if has_break(changed, others[last - 1], others[last]) { other_rise } else { 0 }
  }
}

spec fn differ_only_in_breaks(courier: Courier, changed: Courier) -> Bool {
  readings = courier.readings.sorted_by(reading => reading.time)
  others = changed.readings.sorted_by(reading => reading.time)
  identical(courier.trips, changed.trips)
    and courier.online == changed.online
    and readings.size == others.size
    and (every index in 1..readings.size {
      is_same_or_break(
        courier,
        (readings[index - 1], readings[index]),
        (others[index - 1], others[index]),
      )
    })
    and courier.purchases.sum(purchase => purchase.cost) - spent_in_breaks(readings, courier)
      == changed.purchases.sum(purchase => purchase.cost) - spent_in_breaks(others, changed)
}

spec fn is_same_or_break(
  courier: Courier,
  pair: (Reading, Reading),
  other: (Reading, Reading),
) -> Bool {
  pair.0.time == other.0.time
    and pair.1.time == other.1.time
    and (pair.1.odometer - pair.0.odometer == other.1.odometer - other.0.odometer
      or has_break(courier, pair.0, pair.1) and has_break(courier, other.0, other.1))
}

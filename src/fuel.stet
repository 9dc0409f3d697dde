// Divides a courier's fuel between their working time and their riding off duty.
import ./logbook {
  Logbook, has_break, in_order, is_on_break, ridden, ridden_between, ridden_in_breaks,
}
import ./minutes
import ./money
import ./odometer { is_steady }
import ./outings { works_between }
import ./records { Courier, Reading }
import ./riding { Distance, Riding, RidingCost }
import ./work { Piece }

// A tank is burned over several days, so each kilometer that a courier rode outside their breaks
// costs the same.
pub fn divide(courier: Courier, logbook: Logbook, riding: Riding, pieces: [Piece]) -> RidingCost {
  proved require logbook.is_of(courier) and riding.is_of(courier)

  claim is_divided_by_duty(courier, riding.distance, result.off_duty)
  claim result.by_piece.size == pieces.size
    and result.by_piece.sum() + result.off_duty == courier.purchases.sum(purchase => purchase.cost)

  spent: Int = courier.purchases.sum(purchase => purchase.cost)
  set_aside = bought_in_breaks(courier, logbook)
  var shared = riding.share(spent - set_aside, pieces)
  shared.off_duty += set_aside
  shared
}

// A member may not have recorded all of the fuel that a break burned, so what they spent on its
// whole days doesn't say what a kilometer costs.
fn bought_in_breaks(courier: Courier, logbook: Logbook) -> Int {
  proved require logbook.is_of(courier)

  claim result == spent_in_breaks(logbook.readings, courier)

  courier.purchases.sum(purchase => if logbook.is_break_day(minutes.day(purchase.time)) {
    purchase.cost
  } else {
    0
  })
}

// The terms that the claims above use.

// Riding off duty is never a cost of work, nor the other way around. The fuel of breaks is all off
// duty, and the rest is shared by the meters outside them.
pub spec fn is_divided_by_duty(courier: Courier, distance: Distance, off_duty_fuel: Int) -> Bool {
  readings = in_order(courier)
  spent = courier.purchases.sum(purchase => purchase.cost)
  set_aside = spent_in_breaks(readings, courier)
  at_work = ridden(courier, true)
  off_duty = ridden(courier, false) - ridden_in_breaks(readings, courier)
  is_fuel_divided = if at_work + off_duty == 0 {
    off_duty_fuel == spent
  } else {
    money.is_share(off_duty_fuel - set_aside, spent - set_aside, off_duty, at_work + off_duty)
  }

  distance.off_duty == ridden(courier, false)
    and distance.carrying + distance.empty == at_work
    and is_fuel_divided
}

spec fn spent_in_breaks(readings: [Reading], courier: Courier) -> Int {
  courier.purchases.sum(purchase => if is_on_break(purchase.time, readings, courier) {
    purchase.cost
  } else {
    0
  })
}

// While a break stays a break, what was ridden and spent in it never changes the cost of work.
pub proof fn breaks_cost_work_nothing(courier: Courier, changed: Courier, pieces: [Piece]) {
  require is_steady(in_order(courier))
  require is_steady(in_order(changed))
  require differ_only_in_breaks(courier, changed)

  claim if Logbook.of(courier) returns logbook
      and Logbook.of(changed) returns other_logbook
      and Riding.measure(courier, logbook, pieces) returns riding
      and Riding.measure(changed, other_logbook, pieces) returns other_riding
      and divide(courier, logbook, riding, pieces) returns cost
      and divide(changed, other_logbook, other_riding, pieces) returns other_cost {
    cost.by_piece == other_cost.by_piece
  }

  spec readings = in_order(courier)
  spec others = in_order(changed)
  same_outside_breaks(courier, changed, readings, others)
}

proof fn same_outside_breaks(
  courier: Courier,
  changed: Courier,
  readings: [Reading],
  others: [Reading],
) {
  require courier.trips == changed.trips, courier.online == changed.online
  require readings.size == others.size
  require every index in 1..readings.size {
    is_same_or_break(
      courier,
      (readings[index - 1], readings[index]),
      (others[index - 1], others[index]),
    )
  }

  claim ridden_between(readings, courier, true) == ridden_between(others, changed, true)
  claim ridden_between(readings, courier, false) - ridden_in_breaks(readings, courier)
    == ridden_between(others, changed, false) - ridden_in_breaks(others, changed)

  if readings.size > 1 {
    last = readings.size - 1
    same_outside_breaks(courier, changed, readings[..last], others[..last])
    spec rise = readings[last].odometer - readings[last - 1].odometer
    spec other_rise = others[last].odometer - others[last - 1].odometer
    spec is_idle = not works_between(courier, readings[last - 1].time, readings[last].time)
    prove ridden_between(readings, courier, false)
      == ridden_between(readings[..last], courier, false) + if is_idle { rise } else { 0 }
    prove ridden_between(others, changed, false)
      == ridden_between(others[..last], changed, false) + if is_idle { other_rise } else { 0 }
    prove ridden_in_breaks(readings, courier)
      == ridden_in_breaks(readings[..last], courier)
        + if has_break(courier, readings[last - 1], readings[last]) { rise } else { 0 }
    prove ridden_in_breaks(others, changed)
      == ridden_in_breaks(others[..last], changed)
        + if has_break(changed, others[last - 1], others[last]) { other_rise } else { 0 }
  }
}

spec fn differ_only_in_breaks(courier: Courier, changed: Courier) -> Bool {
  readings = in_order(courier)
  others = in_order(changed)
  identical(courier.trips, changed.trips)
    and courier.online == changed.online
    and readings.size == others.size
    and (every index in 1..readings.size {
      is_same_or_break(
        courier,
        (readings[index - 1], readings[index]),
        (others[index - 1], others[index]),
      )
    })
    and courier.purchases.sum(purchase => purchase.cost) - spent_in_breaks(readings, courier)
      == changed.purchases.sum(purchase => purchase.cost) - spent_in_breaks(others, changed)
}

spec fn is_same_or_break(
  courier: Courier,
  pair: (Reading, Reading),
  other: (Reading, Reading),
) -> Bool {
  pair.0.time == other.0.time
    and pair.1.time == other.1.time
    and (pair.1.odometer - pair.0.odometer == other.1.odometer - other.0.odometer
      or has_break(courier, pair.0, pair.1) and has_break(courier, other.0, other.1))
}

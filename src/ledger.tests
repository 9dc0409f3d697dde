// Compares the ledger with a model that looks at one minute at a time, and never rounds.
import ./drawn { Absence, Bill, Day, closing, first_reading, meters_a_minute, opening }
import ./records { Bonus, CostKind, Online, Trip }
import ./samples { ledger_of }

fn is_on(ride: Trip, minute: Int) -> Bool {
  ride.accepted <= minute < ride.ended or minute == (ride.picked_up else ride.accepted)
}

fn is_loaded(ride: Trip, minute: Int) -> Bool {
  ride.picked_up is some(picked_up) and picked_up <= minute and is_on(ride, minute)
}

fn count_minutes(is_counted: fn(Int) -> Bool) -> F64 {
  F64(List.filled_by(closing - opening, at => opening + at).count(is_counted))
}

fn shifts_at(courier: Courier, minute: Int) -> List<Online> {
  courier.online.filter(shift => shift.start <= minute < shift.end)
}

fn is_working(courier: Courier, minute: Int) -> Bool {
  courier.trips.any(ride => is_on(ride, minute)) or shifts_at(courier, minute).size > 0
}

// The district of each of the next trips, or else of the last, with no stop in work between.
fn wait_districts(courier: Courier, minute: Int) -> List<District> {
  var at = minute
  while is_working(courier, at) {
    next = courier.trips.filter(ride => ride.accepted == at)
    if not next.is_empty() { return next.map(ride => ride.district) }
    at += 1
  }

  at = minute
  while is_working(courier, at - 1) { at -= 1 }
  earlier = courier.trips.filter(ride => at <= ride.accepted < minute)
  earlier.filter(ride => earlier.all(other => other.ended <= ride.ended)).map(ride => ride.district)
}

fn model_bonus(bonus: Bonus, trips: [Trip], index: Int) -> F64 {
  ranked = List
    .filled_by(trips.size, at => at)
    .filter(at => trips[at].platform == bonus.platform and trips[at].picked_up is not none)
    .filter(at => bonus.period.start <= trips[at].ended < bonus.period.end)
    .sorted_by(at => (trips[at].ended, trips[at].accepted))
  target = bonus.target else ranked.size
  if ranked[..target].any(at => at == index) { F64(bonus.amount) / F64(target) } else { 0.0 }
}

// Whether the courier works at some time between the readings on each side of this minute.
fn is_riding_for_work(courier: Courier, minute: Int) -> Bool {
  times = courier.readings.map(reading => Int(reading.time))
  from = times.filter(time => time <= minute).max() else panic("there's an earlier reading")
  to = times.filter(time => time > minute).min() else panic("there's a later reading")
  for at in from..to {
    if shifts_at(courier, at).size > 0 { return true }
    for ride in courier.trips {
      if ride.accepted <= at < ride.ended { return true }

      // A trip that took no time may be over by a reading in its minute, unless it went somewhere.
      if ride.accepted == at and (at > from or ride.carried > 0) { return true }
    }
  }

  false
}

// What's left of a courier's riding, fuel and days once their breaks are taken out.
data Rest { meters: Int, fuel: Int, days: List<Int> }

fn Rest.fuel_for(self, meters: F64) -> F64 { meters * F64(@fuel) / F64(@meters) }

fn outside_breaks(courier: Courier) -> Rest {
  readings = courier.readings.sorted_by(reading => reading.time)
  var meters = 0, break_days = Set<Int>()
  for index in 1..readings.size {
    (from, to) = (readings[index - 1], readings[index])
    var whole_days = List<Int>()
    for date in from.time / 1440 + 1..to.time / 1440 { whole_days.push(date) }
    is_break = to.odometer - from.odometer > 200_000
      and whole_days.size > 0
      and not is_riding_for_work(courier, from.time)
    if is_break { break_days.extend(whole_days) } else { meters += to.odometer - from.odometer }
  }

  kept = courier.purchases.filter(purchase => not break_days.has(purchase.time / 1440))
  days = List.filled_by(readings[readings.size - 1].time / 1440 + 1, date => date)
  Rest {
    meters,
    fuel: kept.sum(purchase => Int(purchase.cost)),
    days: days.filter(date => not break_days.has(date)),
  }
}

// One trip's or one app's part of one minute. Its time is in sixtieths of a second.
data Share {
  cell: Cell,
  time: Tally,
  pay: F64 = 0.0,
  bonus: F64 = 0.0,
  expenses: F64 = 0.0,
  meters: F64 = 0.0,
}

fn shares_at(courier: Courier, minute: Int) -> List<Share> {
  day_part: DayPart = if minute < 360 { :night } else { :morning }
  trip_count = courier.trips.count(ride => is_on(ride, minute))
  is_carrying = courier.trips.any(ride => is_loaded(ride, minute))
  var shares = List<Share>()
  for index, ride in courier.trips {
    if not is_on(ride, minute) { continue }
    size = count_minutes(at => is_on(ride, at))
    shares.push(Share {
      cell: Cell { platform: ride.platform, district: ride.district, day_part },
      time: if is_carrying {
        Tally { carrying: 3600 / trip_count }
      } else {
        Tally { fetching: 3600 / trip_count }
      },
      pay: F64(ride.pay) / size,
      bonus: courier.bonuses.sum(bonus => model_bonus(bonus, courier.trips, index)) / size,
      expenses: F64(ride.expenses) / size,
      meters: if is_loaded(ride, minute) {
        F64(ride.carried) / count_minutes(at => is_loaded(ride, at))
      } else {
        0.0
      },
    })
  }

  if trip_count > 0 { return shares }
  apps =
    shifts_at(courier, minute).sorted_by(shift => shift.start).group_by(shift => shift.platform)
  for platform, shifts in apps {
    var districts = wait_districts(courier, minute)
    if districts.is_empty() { districts.push(shifts[shifts.size - 1].district) }
    for district in districts {
      shares.push(Share {
        cell: Cell { platform, district, day_part },
        time: Tally { waiting: 3600 / apps.size / districts.size },
      })
    }
  }

  shares
}

// Several apps and trips can share a wait in parts that aren't whole seconds, and rounding then
// moves less than a second for each. This adds what it moved, since money follows the seconds.
fn with_odd_seconds(parts: [Share], tally: Tally) -> List<Share> {
  moved = 60 * tally.waiting - parts.sum(share => share.time.waiting)
  expect moved.abs() <= 59 * parts.count(share => share.time.waiting % 60 != 0)
  parts + [Share { cell: parts[0].cell, time: Tally { waiting: moved } }]
}

// Rounding moves less than a rupiah for each share.
fn is_near(actual: Int, exact: F64, tolerance: Int) -> Bool {
  (F64(actual) - exact).abs() <= F64(tolerance)
}

test "the ledger agrees with a model that goes minute by minute" (
  day: Day,
  absences: List<Absence>,
) {
  courier = drawn.courier_with_absences(each(day, drawn.with_ties(day)), absences)
  odometers = courier.readings.map(reading => Int(reading.odometer)).sorted()
  ridden = odometers[odometers.size - 1] - odometers[0]
  spent = courier.purchases.sum(purchase => Int(purchase.cost))
  rest = outside_breaks(courier)
  ledger = ledger_of(courier)
  var shares = List<Share>(), carrying = 0.0, worked = 0
  for minute in opening..closing {
    now = shares_at(courier, minute)
    carrying += now.map(share => share.meters).max_by(meters => meters) else 0.0
    if is_working(courier, minute) { worked += 1 }
    shares.extend(now)
  }

  expect ledger.cells.values().sum(tally => tally.seconds()) == 60 * worked
  expect ledger.off_duty_fuel + ledger.cells.values().sum(tally => tally.fuel) == spent
  expect is_near(ledger.distance.carrying, carrying, shares.size)

  at_work = meters_a_minute
    * List
      .filled_by(closing - first_reading, at => first_reading + at)
      .count(minute => is_riding_for_work(courier, minute))
  expect ledger.distance.carrying + ledger.distance.empty == at_work
  expect ledger.distance.off_duty == ridden - at_work
  expect is_near(ledger.off_duty_fuel, F64(spent) - rest.fuel_for(F64(at_work)), 1)

  by_cell = shares.group_by(share => share.cell)
  expect Set.of(ledger.cells.keys()) == Set.of(by_cell.keys())
  for cell, parts in by_cell {
    tally = ledger.cells[cell]
    expect 60 * tally.carrying == parts.sum(share => share.time.carrying)
    expect 60 * tally.fetching == parts.sum(share => share.time.fetching)
    rounded = with_odd_seconds(parts, tally)
    expect is_near(tally.pay, parts.sum(share => share.pay), parts.size)
    expect is_near(
      tally.bonus,
      parts.sum(share => share.bonus),
      (1 + courier.bonuses.size) * parts.size,
    )
    fuel_used = rest.fuel_for(model_meters(rounded, shares, carrying, at_work))
    expect is_near(tally.fuel, fuel_used, 4 * (shares.size + 1))
  }
}

// What the costs of one kind come to, a recorded day at a time.
fn model_due(courier: Courier, kind: CostKind, rest: Rest) -> F64 {
  var due = 0.0
  for cost in courier.costs.filter(each => each.kind == kind) {
    for date in cost.first_day..=cost.last_day {
      if rest.days.has(date) {
        due += F64(cost.amount) / F64(cost.last_day - cost.first_day + 1)
      }
    }
  }

  due
}

fn all_time(shares: [Share]) -> F64 { F64(shares.sum(share => share.time.seconds())) }

test "other costs agree with the model, and change nothing else" (
  day: Day,
  absences: List<Absence>,
  bills: List<Bill>,
) {
  courier = drawn.with_bills(drawn.courier_with_absences(day, absences), bills)
  rest = outside_breaks(courier)
  (ledger, without) = (ledger_of(courier, with_costs: true), ledger_of(courier))
  expect ledger.other_not_taken + ledger.cells.values().sum(tally => tally.other)
    == courier.costs.sum(cost => Int(cost.amount)) + courier.trips.sum(ride => Int(ride.expenses))
  expect without == Ledger {
    ..ledger,
    cells: Map.of_pairs(ledger.cells.map((cell, tally) => (cell, Tally { ..tally, other: 0 }))),
    other_not_taken: 0,
  }

  // The test above checks the ledger's distances.
  carrying = F64(ledger.distance.carrying)
  at_work = ledger.distance.carrying + ledger.distance.empty
  shares =
    List.filled_by(closing - opening, at => shares_at(courier, opening + at)).flat_map(now => now)
  for cell, parts in shares.group_by(share => share.cell) {
    on_platform = shares.filter(share => share.cell.platform == cell.platform)
    rounded = with_odd_seconds(parts, ledger.cells[cell])
    exact = parts.sum(share => share.expenses)
      + model_due(courier, :motorcycle, rest) * model_meters(rounded, shares, carrying, at_work)
        / F64(rest.meters)
      + model_due(courier, :work(none), rest) * all_time(rounded) / all_time(shares)
      + model_due(courier, :work(cell.platform), rest) * all_time(rounded) / all_time(on_platform)
    expect ledger.cells[cell].other >= 0
    expect is_near(ledger.cells[cell].other, exact, 4 * (parts.size + 1) + courier.costs.size)
  }
}

fn model_meters(parts: [Share], all: [Share], carrying: F64, at_work: Int) -> F64 {
  var empty = empty_time(parts) / empty_time(all)
  if empty_time(all) == 0.0 {
    empty =
      F64(parts.sum(share => share.time.carrying)) / F64(all.sum(share => share.time.carrying))
  }

  loaded = if carrying == 0.0 {
    0.0
  } else {
    parts.sum(share => share.meters) / all.sum(share => share.meters)
  }

  loaded * carrying + empty * (F64(at_work) - carrying)
}

fn empty_time(shares: [Share]) -> F64 {
  F64(shares.sum(share => share.time.fetching + share.time.waiting))
}

// Compares the ledger with a model that looks at one minute at a time, and never rounds.
import ./records { Bonus, Online, Trip }
import ./samples { north, online, purchase, reading, south, trip }
import ./timeline { Period }

type App = Int where 0 <= it <= 2
type Start = Int where 0 <= it <= 60
type Length = Int where 0 <= it <= 20

data Ride { app: App, is_north: Bool, start: Start, fetch: Length, carry: Length, pay: u8, km: u8 }
data Shift { app: App, is_north: Bool, start: Start, size: Length }

// Up to six trips share a minute in whole seconds, so that the model's times are exact.
type Rides = List<Ride> where it.size <= 6

const opening = 330  // Half an hour before night turns to morning.
const closing = 500
const at_work = 2_000_000  // Meters.
const off_duty = 500_000
const fuel_cost = 999_999_937
const bonus_amount = 100_000_007

fn drawn_trip(ride: Ride) -> Trip {
  accepted = opening + ride.start
  picked_up = accepted + ride.fetch
  pay = Int(ride.pay) * 1_000_003
  district = if ride.is_north { north } else { south }
  if ride.carry == 0 {
    return trip(Platform(ride.app), accepted, none, picked_up + 1, pay, 0, district)
  }

  trip(
    Platform(ride.app),
    accepted,
    picked_up,
    picked_up + ride.carry,
    pay,
    Int(ride.km) * 1000,
    district,
  )
}

fn drawn_online(shift: Shift) -> Online {
  start = opening + shift.start
  online(
    Platform(shift.app),
    start,
    start + 3 * shift.size + 1,
    if shift.is_north { north } else { south },
  )
}

fn drawn_courier(rides: Rides, shifts: [Shift], target: u8) -> Courier {
  trips = rides.map(drawn_trip)
  delivered = trips.count(each => each.platform == Platform(0) and each.picked_up is not none)
  period = Period { start: opening, end: closing }
  Courier {
    trips,
    online: shifts.map(drawn_online),
    bonuses: if delivered == 0 {
      []
    } else {
      [
        Bonus {
          platform: Platform(0),
          period,
          target: Int(target) % delivered + 1,
          amount: bonus_amount,
        },
      ]
    },
    readings: [reading(opening, 0), reading(closing, at_work), reading(900, at_work + off_duty)],
    purchases: [purchase(opening, fuel_cost)],
  }
}

fn is_on(ride: Trip, minute: Int) -> Bool { ride.accepted <= minute < ride.ended }

fn is_loaded(ride: Trip, minute: Int) -> Bool {
  ride.picked_up is some(picked_up) and picked_up <= minute < ride.ended
}

fn shifts_at(courier: Courier, minute: Int) -> List<Online> {
  courier.online.filter(shift => shift.period.start <= minute < shift.period.end)
}

fn is_working(courier: Courier, minute: Int) -> Bool {
  courier.trips.any(ride => is_on(ride, minute)) or shifts_at(courier, minute).size > 0
}

// The district of the next trip, or else of the last, with no break in between.
fn wait_district(courier: Courier, minute: Int) -> District? {
  in_order = courier.trips.sorted_by(ride => ride.accepted)
  var at = minute
  while is_working(courier, at) {
    if in_order.first_where(ride => is_on(ride, at)) is some(ride) { return ride.district }
    at += 1
  }

  at = minute
  while is_working(courier, at) {
    on = courier.trips
      .filter(ride => is_on(ride, at))
      .sorted_by(ride => ride.picked_up else ride.accepted)
    if on.last() is some(ride) { return ride.district }
    at -= 1
  }

  none
}

fn model_bonus(courier: Courier, index: Int) -> F64 {
  bonus = courier.bonuses.first() else return 0.0
  target = bonus.target else panic("a drawn bonus has a target")
  ranked = List
    .filled_by(courier.trips.size, at => at)
    .filter(
      at => courier.trips[at].platform == bonus.platform and courier.trips[at].picked_up is not none
    )
    .sorted_by(at => (courier.trips[at].ended, courier.trips[at].accepted))
  if ranked[..target].any(at => at == index) { F64(bonus.amount) / F64(target) } else { 0.0 }
}

// One trip's or one app's part of one minute.
data Share { cell: Cell, time: Tally, pay: F64 = 0.0, bonus: F64 = 0.0, meters: F64 = 0.0 }

fn shares_at(courier: Courier, minute: Int) -> List<Share> {
  day_part: DayPart = if minute < 360 { :night } else { :morning }
  trip_count = courier.trips.count(ride => is_on(ride, minute))
  is_carrying = courier.trips.any(ride => is_loaded(ride, minute))
  var shares = List<Share>()
  for index, ride in courier.trips {
    if not is_on(ride, minute) { continue }
    size = F64(ride.ended - ride.accepted)
    shares.push(Share {
      cell: Cell { platform: ride.platform, district: ride.district, day_part },
      time: if is_carrying {
        Tally { carrying: 60 / trip_count }
      } else {
        Tally { fetching: 60 / trip_count }
      },
      pay: F64(ride.pay) / size,
      bonus: model_bonus(courier, index) / size,
      meters: if is_loaded(ride, minute) {
        F64(ride.carried) / F64(ride.ended - (ride.picked_up else 0))
      } else {
        0.0
      },
    })
  }

  if trip_count > 0 { return shares }
  apps = shifts_at(courier, minute)
    .sorted_by(shift => shift.period.start)
    .group_by(shift => shift.platform)
  apps.map((platform, shifts) => Share {
    cell: Cell {
      platform,
      district: wait_district(courier, minute) else shifts[shifts.size - 1].district,
      day_part,
    },
    time: Tally { waiting: 60 / apps.size },
  })
}

// Rounding moves less than a rupiah for each share, and a meter's fuel costs 400.
fn is_near(actual: Int, exact: F64, tolerance: Int) -> Bool {
  (F64(actual) - exact).abs() <= F64(tolerance)
}

test "the ledger agrees with a model that goes minute by minute" (
  rides: Rides,
  shifts: List<Shift>,
  target: u8,
) {
  courier = drawn_courier(rides, shifts, target)
  ledger = Ledger.of(courier)
  var shares = List<Share>(), carrying = 0.0, worked = 0
  for minute in opening..closing {
    now = shares_at(courier, minute)
    carrying += now.map(share => share.meters).max_by(meters => meters) else 0.0
    if is_working(courier, minute) { worked += 1 }
    shares.extend(now)
  }

  expect ledger.cells.values().sum(tally => tally.seconds()) == 60 * worked
  expect ledger.private_fuel + ledger.cells.values().sum(tally => tally.fuel) == fuel_cost
  expect is_near(ledger.distance.carrying, carrying, shares.size)
  expect ledger.distance.private == off_duty + if worked == 0 { at_work } else { 0 }

  by_cell = shares.group_by(share => share.cell)
  expect Set.of(ledger.cells.keys()) == Set.of(by_cell.keys())
  for cell, parts in by_cell {
    tally = ledger.cells[cell]
    expect tally.carrying == parts.sum(share => share.time.carrying)
    expect tally.fetching == parts.sum(share => share.time.fetching)
    expect tally.waiting == parts.sum(share => share.time.waiting)
    expect is_near(tally.pay, parts.sum(share => share.pay), parts.size)
    expect is_near(tally.bonus, parts.sum(share => share.bonus), 2 * parts.size)
    expect is_near(tally.fuel, model_fuel(parts, shares, carrying), 2 * 400 * (shares.size + 1))
  }
}

fn model_fuel(parts: [Share], all: [Share], carrying: F64) -> F64 {
  var empty = empty_seconds(parts) / empty_seconds(all)
  if empty_seconds(all) == 0.0 {
    empty =
      F64(parts.sum(share => share.time.carrying)) / F64(all.sum(share => share.time.carrying))
  }

  loaded = if carrying == 0.0 {
    0.0
  } else {
    parts.sum(share => share.meters) / all.sum(share => share.meters)
  }

  (loaded * carrying + empty * (F64(at_work) - carrying)) * F64(fuel_cost) / F64(at_work + off_duty)
}

fn empty_seconds(shares: [Share]) -> F64 {
  F64(shares.sum(share => share.time.fetching + share.time.waiting))
}

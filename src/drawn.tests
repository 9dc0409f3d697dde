// Makes a courier's valid records from generated values.
import ./records { Bonus, Cost, CostKind, Courier, Online, Platform, Trip }
import ./samples { cost, north, online, purchase, reading, south, trip }
import ./timeline { Period }
import ./work

pub type App = Int where 0 <= it <= 2
pub type Start = Int where 0 <= it <= 60
pub type Length = Int where 0 <= it <= 20

// Tens of meters a minute. A trip's distance is whole meters in each minute, so a model's is exact.
pub type Pace = Int where 0 <= it <= 125

// When the courier reads the odometer, around a trip or a time online.
pub data Habit { reads_before: Bool, reads_after: Bool }

pub data Ride {
  app: App,
  is_north: Bool,
  start: Start,
  fetch: Length,
  carry: Length?,  // This is none if it's canceled.
  pay: u8,
  expenses: u8,
  pace: Pace,
  habit: Habit,
}

pub data Shift { app: App, is_north: Bool, start: Start, size: Length, habit: Habit }
pub data Offer { app: App, start: Start, size: Start, target: u8? }

// Up to six trips share a minute in whole seconds, so that a model's times are exact.
pub type Rides = List<Ride> where it.size <= 6

pub data Day { rides: Rides, shifts: List<Shift>, offers: List<Offer>, stops: List<Start> }

pub type Hours = Int where 1 <= it <= 72
pub type NearLimit = Int where 198 <= it <= 204

// A time after the day's work, which ends with a reading. It may be a break or fall just short.
pub data Absence { hours: Hours, km: NearLimit }

// Days from that of the work. With `Length`, a bill may cover absences, or no recorded day at all.
pub type FirstDay = Int where -3 <= it <= 7

pub data Bill { is_motorcycle: Bool, app: App?, first_day: FirstDay, more_days: Length, amount: u8 }

pub const opening = 330  // Half an hour before night turns to morning.
pub const closing = 500
pub const first_reading = 320
pub const last_reading = 900
pub const meters_a_minute = 2500  // The odometer turns steadily, and outruns any trips.
pub const fuel_cost = 999_999_937

pub fn courier(day: Day) -> Courier {
  trips = day.rides.map(ride => Trip { ..drawn_trip(ride), expenses: Int(ride.expenses) * 100_003 })
  shifts = day.shifts.map(drawn_online)
  var times = [last_reading, first_reading, closing] + day.stops.map(stop => opening + 2 * stop)
  for index, ride in day.rides {
    if ride.habit.reads_before { times.push(trips[index].accepted) }
    if ride.habit.reads_after { times.push(trips[index].ended) }
  }

  for index, shift in day.shifts {
    if shift.habit.reads_before { times.push(shifts[index].start) }
    if shift.habit.reads_after { times.push(shifts[index].end) }
  }

  var bonuses = List<Bonus>()
  for index, offer in day.offers {
    if drawn_bonus(offer, index, trips) is some(bonus) { bonuses.push(bonus) }
  }

  Courier {
    trips,
    // Each trip needs a time online on its day, and these add no minutes.
    online: shifts + trips.map(each => online(each.platform, opening, opening)),
    bonuses,
    readings: times.map(time => reading(time, time * meters_a_minute)),
    purchases: [purchase(opening, fuel_cost - 1000), purchase(closing, 1000)],
  }
}

// Puts the work in the order that settles ties. Drawn names and order numbers are written so that
// they sort as their numbers do.
pub fn sorted(records: Courier) -> Courier {
  Courier {
    ..records,
    trips: records.trips.sorted_by(each => (each.accepted, each.ended, Int(each.platform))),
    online: records.online.sorted_by(
      each => (each.start, each.end, Int(each.platform), Int(each.district))
    ),
  }
}

// Moves the day's work onto a few times, so that much of it starts or ends together.
pub fn with_ties(day: Day) -> Day {
  Day {
    ..day,
    rides: day.rides.map(ride => Ride {
      ..ride,
      start: 7 + ride.start % 2 * 21,
      fetch: ride.fetch % 2 * 7,
      carry: ride.carry.map(carry => carry % 3 * 7),
    }),
    shifts: day.shifts.map(shift => Shift {
      ..shift,
      start: shift.start % 2,
      size: 20 - shift.size % 3 * 9,
    }),
  }
}

// The courier buys fuel in the first and the last minute of each later day.
pub fn courier_with_absences(day: Day, absences: [Absence]) -> Courier {
  var records = courier(day), time = last_reading, odometer = last_reading * meters_a_minute
  for absence in absences {
    time += 60 * absence.hours
    odometer += 1000 * absence.km
    records.readings.push(reading(time, odometer))
  }

  for date in 1..=time / 1440 {
    records.purchases.push(purchase(1440 * date, 30_000))
    records.purchases.push(purchase(1440 * date + 1439, 50_000))
  }

  records
}

// Adds the bills, apart from any for a platform with no working time, and a cost of 0 for the day
// of the work. No two have the same amount.
pub fn with_bills(records: Courier, bills: [Bill]) -> Courier {
  worked = work.divide(records).map(piece => piece.stage.platform)
  var costs: List<Cost> = [cost(:work(none), 0, 0, 0)]
  for index, bill in bills {
    kind: CostKind = if bill.is_motorcycle {
      :motorcycle
    } else {
      :work(bill.app.map(app => Platform(app)))
    }

    if kind is :work(some(platform)) and not worked.has(platform) { continue }
    amount = Int(bill.amount) * 3_000_017 + index + 1
    costs.push(cost(kind, bill.first_day, bill.first_day + bill.more_days, amount))
  }

  Courier { ..records, costs }
}

fn drawn_trip(ride: Ride) -> Trip {
  accepted = opening + ride.start
  arrived = accepted + ride.fetch
  pay = Int(ride.pay) * 1_000_003
  district = if ride.is_north { north } else { south }
  platform = Platform(ride.app)
  carry = ride.carry else return trip(platform, accepted, none, arrived, pay, 0, district)
  trip(platform, accepted, arrived, arrived + carry, pay, 10 * ride.pace * max(carry, 1), district)
}

fn drawn_online(shift: Shift) -> Online {
  start = opening + shift.start
  district = if shift.is_north { north } else { south }
  online(Platform(shift.app), start, start + 3 * shift.size + 1, district)
}

// Returns none if no trip could have earned it.
fn drawn_bonus(offer: Offer, index: Size, trips: [Trip]) -> Bonus? {
  start = opening + offer.start
  end = start + 2 * offer.size + 1
  platform = Platform(offer.app)
  delivered = trips.count(
    each => each.platform == platform and each.picked_up is not none and start <= each.ended < end
  )
  if delivered == 0 { return none }
  Bonus {
    platform,
    period: Period { start, end },
    target: offer.target.map(target => Int(target) % delivered + 1),
    amount: 100_000_007 + index,
  }
}

// What members contribute, once it has been read.
import ./minutes { Day, Minute, latest }
import ./timeline { Period }

// The limits are far above any real row. They catch a slip, and keep the totals from overflowing.
pub type Rupiah = Int where 0 <= it <= 1_000_000_000
pub type Meters = Int where 0 <= it <= 10_000_000_000

// The most minutes that a trip or a time online may last. Anything longer is a slip in a date.
pub const longest_work = 24 * 60

// Each stands for a name, however it was spelled.
pub type Platform = distinct Int
pub type District = distinct Int

// Where a record was read from. `folder` is a position on the command line.
pub data Origin { folder: Size = 0, line: Int = 0 }

Origin is Ordered

pub data Trip {
  platform: Platform,
  district: District,
  accepted: Minute,
  picked_up: Minute?,  // This is none if the order was canceled.
  ended: Minute,
  pay: Rupiah,
  carried: Meters,
  expenses: Rupiah = 0,  // Parking and tolls that weren't paid back.
  order: Text = "",
  origin: Origin = Origin {},
} where accepted <= (picked_up else accepted) <= ended < latest and ended - accepted <= longest_work

// The minutes that it counts as work. A last stage that's over within a minute counts that minute,
// to hold its pay and distance.
pub fn Trip.period(self) -> Period {
  Period { start: @accepted, end: max(@ended, (@picked_up else @accepted) + 1) }
}

// The first minute whose reading comes after the trip. That's the one that it ended in, even if the
// minute counts as work, unless the trip had no earlier minute in which to cover its distance.
pub fn Trip.parked(self) -> Int {
  if @carried > 0 { max(@ended, @accepted + 1) } else { @ended }
}

// A row of online.csv. One that ends in its first minute adds no time, but shows that the app was
// on.
pub data Online {
  platform: Platform,
  district: District,
  start: Minute,
  end: Minute,
  origin: Origin = Origin {},
} where start <= end and end - start <= longest_work

pub fn Online.has_minutes(self) -> Bool { @start < @end }

pub type Target = Int where it >= 1

// A bonus that was paid. With no target, every trip delivered in its period earned it.
pub data Bonus {
  platform: Platform,
  period: Period,
  target: Target?,
  amount: Rupiah,
  origin: Origin = Origin {},
}

pub data Reading { time: Minute, odometer: Meters, origin: Origin = Origin {} }
pub data Purchase { time: Minute, cost: Rupiah, origin: Origin = Origin {} }

// A cost of work may name the one platform whose time bears it.
pub type CostKind = motorcycle | work(Platform?)

// A cost other than fuel. It pays for its first and last days, and those between.
pub data Cost {
  kind: CostKind,
  first_day: Day,
  last_day: Day,
  amount: Rupiah,
  origin: Origin = Origin {},
} where first_day <= last_day

// One courier's records.
pub data Courier {
  trips: List<Trip> = [],
  online: List<Online> = [],
  bonuses: List<Bonus> = [],
  readings: List<Reading> = [],
  purchases: List<Purchase> = [],
  costs: List<Cost> = [],
}

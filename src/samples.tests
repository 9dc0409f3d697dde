// Records for the tests of several modules. Times are minutes after a midnight.
import ./minutes { Day, Minute }
import ./records {
  Cost, CostKind, District, Meters, Online, Platform, Purchase, Reading, Rupiah, Trip,
}
import ./timeline { Period }

pub const red = Platform(0)
pub const green = Platform(1)
pub const north = District(0)
pub const south = District(1)

pub fn online(
  platform: Platform,
  start: Minute,
  end: Minute,
  district: District = north,
) -> Online {
  Online { platform, district, period: Period { start, end } }
}

pub fn trip(
  platform: Platform,
  accepted: Minute,
  picked_up: Minute?,
  ended: Minute,
  pay: Rupiah = 0,
  carried: Meters = 0,
  district: District = north,
) -> Trip {
  Trip { platform, district, accepted, picked_up, ended, pay, carried }
}

pub fn reading(time: Minute, odometer: Meters) -> Reading { Reading { time, odometer } }
pub fn purchase(time: Minute, cost: Rupiah) -> Purchase { Purchase { time, cost } }

pub fn cost(kind: CostKind, first_day: Day, last_day: Day, amount: Rupiah) -> Cost {
  Cost { kind, first_day, last_day, amount }
}

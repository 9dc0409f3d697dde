// Records and helpers for the tests of several modules. Times are minutes after a midnight.
import ./fuel
import ./ledger { Ledger }
import ./logbook { Logbook }
import ./minutes { Day, Minute }
import ./odometer
import ./records {
  Cost, CostKind, Courier, District, Meters, Online, Platform, Purchase, Reading, Rupiah, Trip,
}
import ./riding { Distance, Riding }
import ./work

pub const red = Platform(0)
pub const green = Platform(1)
pub const north = District(0)
pub const south = District(1)

pub fn online(
  platform: Platform,
  start: Minute,
  end: Minute,
  district: District = north,
) -> Online {
  Online { platform, district, start, end }
}

pub fn trip(
  platform: Platform,
  accepted: Minute,
  picked_up: Minute?,
  ended: Minute,
  pay: Rupiah = 0,
  carried: Meters = 0,
  district: District = north,
) -> Trip {
  Trip { platform, district, accepted, picked_up, ended, pay, carried }
}

pub fn reading(time: Minute, odometer: Meters) -> Reading { Reading { time, odometer } }
pub fn purchase(time: Minute, cost: Rupiah) -> Purchase { Purchase { time, cost } }

pub fn cost(kind: CostKind, first_day: Day, last_day: Day, amount: Rupiah) -> Cost {
  Cost { kind, first_day, last_day, amount }
}

// Waits 20 minutes, fetches for 10 and carries for 20. Rides 6 km with the order, 3 km empty and
// then 1 km off duty, at a rupiah a meter. The readings are out of order, as a file's may be.
pub fn short_day(costs: List<Cost> = []) -> Courier {
  Courier {
    online: [online(red, 0, 50)],
    trips: [trip(red, 20, 30, 50, carried: 6000)],
    readings: [reading(50, 109_000), reading(0, 100_000), reading(500, 110_000)],
    purchases: [purchase(600, 10_000)],
    costs,
  }
}

// Far enough for a break, and not too far for two days.
pub type BreakMeters = Int where 200_000 < it <= 2_000_000

pub fn ledger_of(courier: Courier, with_costs: Bool = false) -> Ledger {
  Ledger.of(courier, Logbook.of(courier), with_costs)
}

// How far the courier rode, and how their fuel is divided.
pub data Outcome { distance: Distance, by_piece: List<Int>, off_duty: Int }

pub fn outcome(courier: Courier) -> Outcome {
  (logbook, pieces) = (Logbook.of(courier), work.divide(courier))
  odometer.check_readings(courier, logbook)
  riding = Riding.measure(courier, logbook, pieces)
  shared = fuel.divide(courier, logbook, riding, pieces)
  Outcome { distance: riding.distance, by_piece: shared.by_piece, off_duty: shared.off_duty }
}

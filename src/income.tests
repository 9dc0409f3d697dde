import ./problems { Refused }
import ./records { Courier, Rupiah, Target }
import ./samples { green, online, red, trip }
import ./timeline { Period }
import ./work

fn red_bonus(target: Target?, amount: Rupiah) -> Bonus {
  Bonus { platform: red, period: Period { start: 100, end: 200 }, target, amount }
}

fn three_trips() -> List<Trip> {
  [trip(red, 150, 155, 160), trip(red, 110, 115, 120), trip(red, 130, 135, 140)]
}

test "a bonus goes to the first trips delivered, up to its target, and tiers add up" {
  expect bonus_by_trip([red_bonus(2, 1001)], three_trips()) == [0, 501, 500]
  expect bonus_by_trip([red_bonus(2, 1000), red_bonus(3, 30)], three_trips()) == [10, 510, 510]
  expect bonus_by_trip([red_bonus(none, 100)], three_trips()) == [33, 34, 33]
}

test "only a delivery on the platform and in the period counts" {
  trips = [
    trip(red, 90, 95, 99),
    trip(red, 90, 95, 100),
    trip(green, 110, 115, 120),
    trip(red, 110, none, 120),
    trip(red, 190, 195, 199),
    trip(red, 190, 195, 200),
  ]

  expect bonus_by_trip([red_bonus(none, 100)], trips) == [0, 50, 0, 0, 50, 0]
}

test "a bonus with too few trips is refused" {
  expect bonus_by_trip([red_bonus(4, 1000)], three_trips()) fails Refused { .. }
  expect bonus_by_trip([red_bonus(none, 1000)], []) fails Refused { .. }
}

test "a trip's pay is spread over its own minutes" {
  courier = Courier { online: [online(red, 40, 80)], trips: [trip(red, 50, 55, 70)] }
  expect spread_over_trips([10_000], work.divide(courier), _ => true) == [0, 2500, 2500, 5000, 0]
}

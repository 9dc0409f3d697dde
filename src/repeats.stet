// Finds money that was sent in twice, which would be counted twice. Repeated periods and readings
// do no harm.
import ./minutes { Minute }
import ./problems { Problem }
import ./records { Courier, Platform, Trip }

pub fn find(courier: Courier) -> List<Problem> {
  bonuses =
    repeated(courier.bonuses, bonus => (bonus.platform, bonus.period, bonus.target, bonus.amount))
  purchases = repeated(courier.purchases, purchase => (purchase.time, purchase.cost))
  repeated_trips(courier.trips).map(trip => Problem {
    sheet: :trips,
    origin: trip.origin,
    message: "this trip is listed twice; if there were two, give each its own `order`",
  })
    + bonuses.map(bonus => Problem {
      sheet: :bonuses,
      origin: bonus.origin,
      message: "this bonus is listed twice",
    })
    + purchases.map(purchase => Problem {
      sheet: :fuel,
      origin: purchase.origin,
      message: "this purchase is listed twice",
    })
}

// A trip with no `order` could be a copy of any trip that has its times.
fn repeated_trips(trips: [Trip]) -> List<Trip> {
  var numbered = Set<(Platform, Minute, Minute)>()
  for trip in trips {
    if not trip.order.is_empty() { numbered.add(times(trip)) }
  }

  var seen = Set<((Platform, Minute, Minute), Text)>(), found = List<Trip>()
  for trip in trips {
    is_new = seen.add((times(trip), trip.order))
    if not is_new or trip.order.is_empty() and numbered.has(times(trip)) { found.push(trip) }
  }

  found
}

fn times(trip: Trip) -> (Platform, Minute, Minute) { (trip.platform, trip.accepted, trip.ended) }

fn repeated<T: Copy, K: Key + Copy + Owned>(items: [T], key: fn(T) -> K) -> List<T> {
  var seen = Set<K>()
  items.filter(item => not seen.add(key(item)))
}

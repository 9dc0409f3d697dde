// Finds money that was sent in twice, which would be counted twice. Repeated periods and readings
// do no harm.
import ./minutes { Minute }
import ./problems { Problem }
import ./records { Bonus, Cost, Courier, Origin, Platform, Purchase, Trip }

type Times = (Platform, Minute, Minute)

pub spec fn has_none(courier: Courier) -> Bool {
  are_told_apart(courier.trips)
    and are_done_once(courier.trips.sorted_by(trip => (trip.accepted, trip.origin)))
    and (every j, later in courier.bonuses {
      every earlier in courier.bonuses[..j] { Bonus { ..earlier, origin: later.origin } != later }
    })
    and (every j, later in courier.purchases {
      every earlier in courier.purchases[..j] {
        Purchase { ..earlier, origin: later.origin } != later
      }
    })
    and (every j, later in courier.costs {
      every earlier in courier.costs[..j] { Cost { ..earlier, origin: later.origin } != later }
    })
}

// No two members list one order with the same times.
pub spec fn share_no_order(couriers: [Courier]) -> Bool {
  every j, later in couriers {
    every earlier in couriers[..j] {
      every one in earlier.trips {
        every other in later.trips { not is_same_order(one, other) }
      }
    }
  }
}

spec fn is_same_order(one: Trip, other: Trip) -> Bool {
  one.order != ""
    and one.order == other.order
    and one.platform == other.platform
    and one.accepted == other.accepted
    and one.ended == other.ended
}

// Two trips on one platform with the same times each have an order number.
spec fn are_told_apart(trips: [Trip]) -> Bool {
  every j, later in trips {
    every earlier in trips[..j] {
      if earlier.platform == later.platform
          and earlier.accepted == later.accepted
          and earlier.ended == later.ended {
        earlier.order != "" and later.order != ""
      }
    }
  }
}

// No order is accepted while it's already under way. The trips are in order of `accepted`.
spec fn are_done_once(trips: [Trip]) -> Bool {
  every j, later in trips {
    every earlier in trips[..j] {
      if earlier.platform == later.platform and earlier.order == later.order and later.order != "" {
        earlier.accepted < later.accepted and earlier.ended <= later.accepted
      }
    }
  }
}

pub fn find(courier: Courier) -> List<Problem> {
  claim result.is_empty() == has_none(courier)

  // The pool has sorted the trips by what they say. Of two copies that were accepted in the same
  // minute, the one to refuse is the later in the files, so `origin` restores that order.
  orders = repeated_orders(courier.trips.sorted_by(trip => (trip.accepted, trip.origin)))
  bonuses =
    repeated(courier.bonuses, bonus => (bonus.platform, bonus.period, bonus.target, bonus.amount))
  purchases = repeated(courier.purchases, purchase => (purchase.time, purchase.cost))
  costs = repeated(courier.costs, cost => (cost.kind, cost.first_day, cost.last_day, cost.amount))
  repeated_trips(courier.trips).map(trip => Problem {
    sheet: :trips,
    origin: trip.origin,
    message: "this trip is listed twice; if there were two, give each its own `order`",
  })
    + orders.map(trip => Problem {
      sheet: :trips,
      origin: trip.origin,
      message: "this order is listed twice; if there were two, give each its own `order`",
    })
    + bonuses.map(bonus => Problem {
      sheet: :bonuses,
      origin: bonus.origin,
      message: "this bonus is listed twice",
    })
    + purchases.map(purchase => Problem {
      sheet: :fuel,
      origin: purchase.origin,
      message: "this purchase is listed twice",
    })
    + costs.map(cost => Problem {
      sheet: :costs,
      origin: cost.origin,
      message: "this cost is listed twice",
    })
}

// The earliest row so far that lists an order.
data Listing { member: Size, origin: Origin }

// Finds the later rows of an order that several members list. `find` has a member's own repeats.
pub fn find_shared_orders(couriers: [Courier]) -> List<Problem> {
  claim if result.is_empty() { share_no_order(couriers) }

  var earliest = Map<(Times, Str), Listing>(), found = List<Origin>()
  for member, courier in couriers {
    invariant if found.is_empty() { are_listed(couriers[..member], earliest) }

    for at, trip in courier.trips {
      invariant if found.is_empty() {
        are_listed(couriers[..member], earliest)
          and are_listed_by(member, courier.trips[..at], earliest)
      }

      if trip.order.is_empty() { continue }
      listing = Listing { member, origin: trip.origin }
      edit first = earliest.get_or_insert((times(trip), trip.order[..]), listing)
      later = if listing.origin < first.origin { replace(edit first, listing) } else { listing }
      if later.member != first.member { found.push(later.origin) }
    }
  }

  found.map(origin => Problem {
    sheet: :trips,
    origin,
    message: "this order is listed under two names, with the same times; check whose it was, and whether they're one member",
  })
}

spec fn are_listed(couriers: [Courier], listings: Map<(Times, Str), Listing>) -> Bool {
  every member, courier in couriers { are_listed_by(member, courier.trips, listings) }
}

spec fn are_listed_by(member: Int, trips: [Trip], listings: Map<(Times, Str), Listing>) -> Bool {
  every trip in trips {
    trip.order == ""
      or listings.get((times(trip), trip.order[..])) is some(listing) and listing.member == member
  }
}

// A trip with no `order` could be a copy of any trip that has its times.
fn repeated_trips(trips: [Trip]) -> List<Trip> {
  claim result.is_empty() == are_told_apart(trips)

  numbered = numbered_times(trips)
  var seen = Set<Times>(), found = List<Trip>()
  for at, trip in trips {
    invariant every key: Times {
      seen.has(key) == trips[..at].any(done => done.order == "" and times(done) == key)
    }

    invariant if found.is_empty() { are_told_apart(trips[..at]) }
    invariant if found.is_empty() {
      every done in trips[..at] { done.order != "" or not numbered.has(times(done)) }
    }

    invariant if are_told_apart(trips) { found.is_empty() }

    if not trip.order.is_empty() { continue }
    is_new = seen.add(times(trip))
    if not is_new or numbered.has(times(trip)) { found.push(trip) }
  }

  found
}

// A number may be used again once its trip is over, as short ones are from day to day.
fn repeated_orders(trips: [Trip]) -> List<Trip> {
  proved require every j in 0..trips.size {
    every i in 0..j { trips[i].accepted <= trips[j].accepted }
  }

  claim result.is_empty() == are_done_once(trips)

  var free_from = Map<(Platform, Text), Int>(), found = List<Trip>()
  for at, trip in trips {
    invariant every done in trips[..at] {
      done.order == ""
        or free_from.get((done.platform, done.order)) is some(minute)
          and done.accepted < minute
          and done.ended <= minute
    }

    invariant every key, minute in free_from {
      any done in trips[..at] {
        (done.platform, done.order) == key and minute <= max(done.accepted + 1, done.ended)
      }
    }

    if trip.order.is_empty() { continue }
    edit free = free_from.get_or_insert((trip.platform, trip.order), trip.accepted)
    if trip.accepted < free { found.push(trip) }
    free = max(free, max(trip.accepted + 1, trip.ended))
  }

  found
}

fn numbered_times(trips: [Trip]) -> Set<Times> {
  claim every trip in trips { trip.order == "" or result.has(times(trip)) }
  claim every each in result {
    any trip in trips { trip.order != "" and times(trip) == each }
  }

  var numbered = Set<Times>()
  for trip in trips {
    if not trip.order.is_empty() { numbered.add(times(trip)) }
  }

  numbered
}

fn times(trip: Trip) -> Times { (trip.platform, trip.accepted, trip.ended) }

fn repeated<T: Copy, K: Key + Copy + Owned>(items: [T], key: fn(T) -> K) -> List<T> {
  claim result.is_empty() == every j, later in items {
    every earlier in items[..j] { key(earlier) != key(later) }
  }

  var seen = Set<K>()
  items.filter(item => not seen.add(key(item)))
}

// Spreads bonuses over trips, and each trip's income over its time.
import ./money
import ./problems { Problem, refuse_if_any }
import ./records { Bonus, Trip }
import ./work { Piece }

// A trip that's delivered in the period's last minute counts, and one at its very end doesn't.
fn counts_toward(trip: Trip, bonus: Bonus) -> Bool {
  bonus.period.covers(trip.ended) and trip.platform == bonus.platform and trip.picked_up is not none
}

spec fn is_delivered_for(trip: Trip, bonus: Bonus) -> Bool {
  trip.picked_up is not none
    and trip.platform == bonus.platform
    and bonus.period.start <= trip.ended < bonus.period.end
}

spec fn deliveries(bonus: Bonus, trips: [Trip]) -> Int {
  trips.count(trip => is_delivered_for(trip, bonus))
}

pub spec fn are_earned(bonuses: [Bonus], trips: [Trip]) -> Bool {
  every bonus in bonuses { deliveries(bonus, trips) >= (bonus.target else 1) }
}

// The trip was delivered before others had met the bonus's target.
spec fn is_in_time(trip: Trip, bonus: Bonus, trips: [Trip]) -> Bool {
  target = bonus.target else return true
  delivered_before(trip.ended, bonus, trips) < target
}

spec fn delivered_before(minute: Int, bonus: Bonus, trips: [Trip]) -> Int {
  trips.count(trip => is_delivered_for(trip, bonus) and trip.ended < minute)
}

spec fn listed_before(minute: Int, positions: [Size], trips: [Trip]) -> Int {
  positions.count(at => at < trips.size and trips[at].ended < minute)
}

// Returns the positions of the trips that earned the bonus. Trips after the target didn't.
fn earners(bonus: Bonus, trips: [Trip]) -> List<Size> {
  claim every index in result { index < trips.size and counts_toward(trips[index], bonus) }
  claim if bonus.target is some(target) { result.size <= target }
  claim every index in result { is_in_time(trips[index], bonus, trips) }
  claim result.size == min(deliveries(bonus, trips), bonus.target else trips.size)

  var found = List<Size>()
  for index, trip in trips {
    invariant found.size == deliveries(bonus, trips[..index])
    invariant every at in found { at < index and counts_toward(trips[at], bonus) }
    invariant every trip_at in 0..trips.size {
      listed_before(trips[trip_at].ended, found, trips)
        == delivered_before(trips[trip_at].ended, bonus, trips[..index])
    }

    if counts_toward(trip, bonus) { found.push(index) }
  }

  spec unsorted = found
  found.sort_by(index => (trips[index].ended, trips[index].accepted))
  prove every rank, index in found {
    delivered_before(trips[index].ended, bonus, trips) <= rank
  } by {
    spec end = trips[index].ended
    prove listed_before(end, unsorted, trips) == delivered_before(end, bonus, trips)
    prove listed_before(end, found[rank..], trips) == 0
  }

  if bonus.target is some(target) and target < found.size { found.truncate(target) }
  found
}

// Returns each trip's share of the bonuses. A bonus that the trips can't account for means that
// some are missing, along with their pay and their time.
pub fn bonus_by_trip(bonuses: [Bonus], trips: [Trip]) -> List<Int> {
  claim if succeeds {
    result.size == trips.size and result.sum() == bonuses.sum(bonus => bonus.amount)
  }

  // A trip gets nothing from another platform or another day, if it was canceled, or if it came
  // after the target was met.
  claim if succeeds {
    every index, trip in trips {
      result[index] == 0 or any bonus in bonuses {
        is_delivered_for(trip, bonus) and is_in_time(trip, bonus, trips)
      }
    }
  }

  // They're refused just when one of them has too few deliveries.
  claim succeeds == are_earned(bonuses, trips)

  var shares = List.filled(trips.size, 0), problems = List<Problem>()
  for bonus in bonuses {
    earned = earners(bonus, trips)
    needed = bonus.target else 1
    if earned.size < needed {
      message = "the bonus needs {needed.with_noun("delivery", "deliveries")} in its period, and the records have {earned.size}"
      problems.push(Problem { sheet: :bonuses, origin: bonus.origin, message })
      continue
    }

    money.add_at(edit shares, earned, money.split_equally(bonus.amount, earned.size))
  }

  refuse_if_any(problems)
  shares
}

// Returns each piece's share of an amount that's given for each trip. It goes by the length of the
// trip's pieces that are `wanted`.
pub fn spread_over_trips(amounts: [Int], pieces: [Piece], wanted: fn(Piece) -> Bool) -> List<Int> {
  claim result.size == pieces.size and result.sum() == amounts.sum()
  claim if money.has_none_negative(amounts) { money.has_none_negative(result) }

  var by_trip = List.filled(amounts.size, List<Size>())
  for index, piece in pieces {
    if piece.stage.trip is some(trip) and wanted(piece) { by_trip[trip].push(index) }
  }

  var shares = List.filled(pieces.size, 0)
  for trip, amount in amounts {
    weights = by_trip[trip].map(index => pieces[index].period.size())
    money.add_at(edit shares, by_trip[trip], money.split(amount, weights))
  }

  shares
}

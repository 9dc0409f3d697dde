// Measures how far a courier rode carrying, empty and off duty, and shares a cost by that distance.
import ./income
import ./logbook { Logbook, in_order, ridden, ridden_in_breaks }
import ./money
import ./odometer
import ./records { Courier, Trip }
import ./work { Piece }

// In meters. `off_duty` is what was ridden between two readings with no work between them.
pub data Distance { carrying: Int = 0, empty: Int = 0, off_duty: Int = 0 }

pub type Riding {
  pub readonly distance: Distance,
  in_breaks: Int,      // The meters off duty that bear no cost.
  carried: List<Int>,  // The meters that each piece's order was carried.
}

// A cost of riding, such as fuel, once it has been shared out.
pub data RidingCost { by_piece: List<Int>, off_duty: Int }

// The records must have passed `odometer.check_readings`.
pub fn Riding.measure(courier: Courier, logbook: Logbook, pieces: [Piece]) -> Riding {
  proved require logbook.is_of(courier) and odometer.is_steady(logbook.readings)

  claim if succeeds { result.is_of(courier) }
  claim if succeeds {
    result.carried.size == pieces.size
      and result.distance.carrying == distance_carrying(pieces, result.carried)
  }

  carried = meters_carried(courier.trips, pieces)
  carrying = distance_carrying(pieces, carried)
  odometer.check_distance(courier, logbook, carrying)
  meters = logbook.meters
  Riding {
    distance: Distance { carrying, empty: meters.at_work - carrying, off_duty: meters.off_duty },
    in_breaks: meters.in_breaks,
    carried,
  }
}

// Each meter outside breaks bears the same share. With no such meters, it's all off duty. The
// pieces are those that were measured.
pub fn Riding.share(self, cost: Int, pieces: [Piece]) -> RidingCost {
  require @carried.size == pieces.size

  claim result.by_piece.size == pieces.size and result.by_piece.sum() + result.off_duty == cost
  claim if cost >= 0 {
    money.has_none_negative(result.by_piece) and result.off_duty >= 0
  }

  claim {
    off_duty = @distance.off_duty - @in_breaks
    meters = @distance.carrying + @distance.empty + off_duty
    if meters == 0 {
      result.off_duty == cost
    } else {
      money.is_share(result.off_duty, cost, off_duty, meters)
    }
  }

  weights = [@distance.carrying, @distance.empty, @distance.off_duty - @in_breaks]
  if weights.sum() == 0 {
    return RidingCost { by_piece: List.filled(pieces.size, 0), off_duty: cost }
  }

  parts = money.split(cost, weights)
  loaded = money.split(parts[0], @carried)
  empty = money.split(parts[1], empty_weights(pieces))
  RidingCost { by_piece: money.add_pairs(loaded, empty), off_duty: parts[2] }
}

fn meters_carried(trips: [Trip], pieces: [Piece]) -> List<Int> {
  claim result.size == pieces.size

  income.spread_over_trips(
    trips.map(trip => Int(trip.carried)),
    pieces,
    piece => piece.stage.activity is :carrying,
  )
}

// Orders that are carried together share the road, so each slot counts only its longest distance.
fn distance_carrying(pieces: [Piece], carried: [Int]) -> Int {
  var total = 0, longest = 0
  for index, piece in pieces {
    if index > 0 and piece.period != pieces[index - 1].period { total += replace(edit longest, 0) }
    longest = max(longest, carried[index])
  }

  total + longest
}

// Empty riding is done while fetching and waiting. If no such time is recorded, the trips bear it.
fn empty_weights(pieces: [Piece]) -> List<Int> {
  is_always_carrying = pieces.all(piece => piece.activity is :carrying)
  pieces.map(piece => if piece.activity is not :carrying or is_always_carrying {
    piece.seconds
  } else {
    0
  })
}

pub spec fn Riding.is_of(self, courier: Courier) -> Bool {
  @distance.carrying + @distance.empty == ridden(courier, true)
    and @distance.off_duty == ridden(courier, false)
    and @in_breaks == ridden_in_breaks(in_order(courier), courier)
}

// Says whether a courier was out working at any time between two minutes.
import ./records { Courier }

// Some work began at `start`. All that had begun by then was over at `until`.
pub data Outing { start: Int, until: Int }

pub fn outings_of(courier: Courier) -> List<Outing> {
  claim is_rising(result)
  claim every from: Int, to: Int {
    overlaps(result, from, to) == works_between(courier, from, to)
  }

  var outings = courier.online
      .filter(online => online.has_minutes())
      .map(online => Outing { start: online.start, until: online.end })
    + courier.trips.map(trip => Outing { start: trip.accepted, until: trip.parked() })

  outings.sort_by(outing => outing.start)
  for index in 1..outings.size {
    outings[index].until = max(outings[index].until, outings[index - 1].until)
  }

  outings
}

pub fn is_out_between(outings: [Outing], from: Int, to: Int) -> Bool {
  proved require is_rising(outings)

  claim result == overlaps(outings, from, to)

  next = outings.get(outings.partition_point(outing => outing.until <= from)) else return false
  next.start < to
}

// The terms that the claims above use.

pub spec fn are_outings_of(outings: [Outing], courier: Courier) -> Bool {
  is_rising(outings) and every from: Int, to: Int {
    overlaps(outings, from, to) == works_between(courier, from, to)
  }
}

// Work that's recorded as over by `from`, or as not begun before `to`, isn't between them. A trip
// that covered some distance did so after it was accepted.
pub spec fn works_between(courier: Courier, from: Int, to: Int) -> Bool {
  (any online in courier.online {
    online.start < online.end and online.start < to and from < online.end
  })
    or (any trip in courier.trips {
      trip.accepted < to and (from < trip.ended or from == trip.accepted and trip.carried > 0)
    })
}

spec fn overlaps(outings: [Outing], from: Int, to: Int) -> Bool {
  any outing in outings { outing.start < to and from < outing.until }
}

pub spec fn is_rising(outings: [Outing]) -> Bool {
  every j in 0..outings.size {
    every i in 0..j {
      outings[i].start <= outings[j].start and outings[i].until <= outings[j].until
    }
  }
}

// Tells from a courier's odometer readings which riding was for work, off duty or in a break, and
// which days were recorded.
import ./days { Days }
import ./minutes
import ./outings { Outing, are_outings_of, is_out_between, is_rising, outings_of, works_between }
import ./records { Courier, Reading }

// Riding off duty is a break if it's further than this, and takes in a whole day.
const break_meters = 200_000

// In meters. `off_duty` is what was ridden between two readings with no work between them, and
// `in_breaks` is the part of that which was in breaks.
pub data Ridden { at_work: Int = 0, off_duty: Int = 0, in_breaks: Int = 0 }

// It's worked out once for each courier, and before their readings are checked.
pub type Logbook {
  pub readonly readings: List<Reading>,  // In order of time.
  pub readonly meters: Ridden,
  pub readonly recorded_days: Days,
}

pub fn Logbook.of(courier: Courier) -> Logbook {
  claim result.is_of(courier)

  readings = courier.readings.sorted_by(reading => reading.time)
  prove identical(readings, in_order(courier))
  outings = outings_of(courier)
  meters = add_up(readings, outings, proof_only(courier))
  recorded = recorded_days(readings, outings, proof_only(courier))
  Logbook { readings, meters, recorded_days: recorded }
}

// Whether the day is from that of the first reading to that of the last.
pub fn Logbook.spans(self, day: Int) -> Bool {
  @readings.size > 0
    and minutes.day(@readings[0].time) <= day <= minutes.day(@readings[@readings.size - 1].time)
}

// Whether the day is one of a break's whole days.
pub fn Logbook.is_break_day(self, day: Int) -> Bool {
  claim every courier: Courier {
    if @is_of(courier) { result == is_on_break(1440 * day, @readings, courier) }
  }

  @spans(day) and not @recorded_days.has_all(day, day)
}

fn is_break(from: Reading, to: Reading, outings: [Outing]) -> Bool {
  proved require is_rising(outings)

  to.odometer - from.odometer > break_meters
    and minutes.day(from.time) + 1 < minutes.day(to.time)
    and not is_out_between(outings, from.time, to.time)
}

fn add_up(readings: [Reading], outings: [Outing], courier: ProofOnly<Courier>) -> Ridden {
  proved require are_outings_of(outings, courier)

  claim is_ridden_in(result, readings, courier)

  var total = Ridden {}
  for index, to in readings {
    invariant is_ridden_in(total, readings[..index], courier)

    from = readings.get(index - 1) else continue
    meters = to.odometer - from.odometer
    if is_out_between(outings, from.time, to.time) {
      total.at_work += meters
    } else {
      total.off_duty += meters
    }

    if is_break(from, to, outings) { total.in_breaks += meters }
  }

  total
}

// The days from that of the first reading to that of the last, without the breaks' whole days.
fn recorded_days(readings: [Reading], outings: [Outing], courier: ProofOnly<Courier>) -> Days {
  proved require is_in_order(readings) and are_outings_of(outings, courier)

  claim every day: Int { result.has(day) == is_recorded_in(day, readings, courier) }

  var recorded = Days.new()
  var from = readings.first() else return recorded
  for index in 1..readings.size {
    invariant from == readings[index - 1]
    invariant every day: Int {
      recorded.has(day)
        == (readings[0].time.floor_div(1440) <= day < from.time.floor_div(1440)
          and not is_on_break(1440 * day, readings[..index], courier))
    }

    to = readings[index]
    start = minutes.day(from.time)
    recorded.add(start, if is_break(from, to, outings) { start + 1 } else { minutes.day(to.time) })
    from = to
  }

  last = minutes.day(from.time)
  recorded.add(last, last + 1)
  recorded
}

// The terms that the claims use, here and in other modules.

pub spec fn Logbook.is_of(self, courier: Courier) -> Bool {
  identical(@readings, in_order(courier))
    and is_ridden_in(@meters, @readings, courier)
    and every day: Int { @recorded_days.has(day) == is_recorded(day, courier) }
}

pub spec fn in_order(courier: Courier) -> [Reading] {
  courier.readings.sorted_by(reading => reading.time)
}

spec fn is_in_order(readings: [Reading]) -> Bool {
  every j in 0..readings.size {
    every i in 0..j { readings[i].time <= readings[j].time }
  }
}

spec fn is_ridden_in(total: Ridden, readings: [Reading], courier: Courier) -> Bool {
  total.at_work == ridden_between(readings, courier, true)
    and total.off_duty == ridden_between(readings, courier, false)
    and total.in_breaks == ridden_in_breaks(readings, courier)
}

// The meters between each two readings that have work between them, or that have none.
pub spec fn ridden(courier: Courier, is_for_work: Bool) -> Int {
  ridden_between(in_order(courier), courier, is_for_work)
}

pub spec fn ridden_between(readings: [Reading], courier: Courier, is_for_work: Bool) -> Int {
  range_list(1, readings.size)
    .sum(
      index => if works_between(courier, readings[index - 1].time, readings[index].time)
          == is_for_work {
        readings[index].odometer - readings[index - 1].odometer
      } else {
        0
      }
    )
}

// The two readings are more than 200 km apart, with no work and at least one whole day between
// them.
pub spec fn has_break(courier: Courier, from: Reading, to: Reading) -> Bool {
  to.odometer - from.odometer > 200_000
    and not works_between(courier, from.time, to.time)
    and to.time.floor_div(1440) - from.time.floor_div(1440) >= 2
}

pub spec fn ridden_in_breaks(readings: [Reading], courier: Courier) -> Int {
  range_list(1, readings.size)
    .sum(index => if has_break(courier, readings[index - 1], readings[index]) {
      readings[index].odometer - readings[index - 1].odometer
    } else {
      0
    })
}

// The minute is on one of a break's whole days, which the days of its two readings are not.
pub spec fn is_on_break(minute: Int, readings: [Reading], courier: Courier) -> Bool {
  any index in 1..readings.size {
    has_break(courier, readings[index - 1], readings[index])
      and readings[index - 1].time.floor_div(1440) < minute.floor_div(1440)
      and minute.floor_div(1440) < readings[index].time.floor_div(1440)
  }
}

// The day is from that of the first reading to that of the last, and isn't a break's whole day.
pub spec fn is_recorded(day: Int, courier: Courier) -> Bool {
  is_recorded_in(day, in_order(courier), courier)
}

spec fn is_recorded_in(day: Int, readings: [Reading], courier: Courier) -> Bool {
  opaque

  readings.size > 0
    and readings[0].time.floor_div(1440) <= day <= readings[readings.size - 1].time.floor_div(1440)
    and not is_on_break(1440 * day, readings, courier)
}

// Merges one courier's overlapping periods into a single timeline.
import ./minutes { Minute, earliest, latest, next_hour }

// The minutes from `start` up to `end`, which isn't one of them.
pub data Period { start: Minute, end: Minute } where start < end

pub fn Period.size(self) -> Int { @end - @start }
pub fn Period.covers(self, minute: Int) -> Bool { @start <= minute < @end }

// A time in which nothing starts or stops. `active` has the positions of the periods that cover it.
pub data Slot { period: Period, active: List<Size> }

// Cuts the time that `periods` cover into slots. A slot never crosses the hour, so that it belongs
// to one part of the day.
pub fn merge(periods: [Period]) -> List<Slot> {
  proved require every j in 0..periods.size {
    every i in 0..j { periods[i].start <= periods[j].start }
  }

  // No minute is counted twice.
  claim every i in 0..result.size {
    every j in 0..i { result[j].period.end <= result[i].period.start }
  }

  // No minute is made up.
  claim every slot in result { is_right(slot, periods) }

  // No minute is lost.
  claim every minute: Int {
    if periods.any(period => period.covers(minute)) { is_counted(minute, result) }
  }

  var slots = List<Slot>(), active = List<Size>(), next: Size = 0
  var now = (periods.first() else return slots).start
  while next < periods.size or not active.is_empty() {
    invariant every index in active { index < next and periods[index].covers(now) }
    invariant every index in 0..next { active.has(index) or periods[index].end <= now }
    invariant every index in next..periods.size { now <= periods[index].start }
    invariant every slot in slots { slot.period.end <= now }
    invariant every period in periods {
      every minute in period.start..min(period.end, now) { is_counted(minute, slots) }
    }

    if next < periods.size and (active.is_empty() or periods[next].start == now) {
      now = periods[next].start
      active.push(next)
      next += 1
      continue
    }

    var end = next_hour(now)
    if next < periods.size { end = min(end, periods[next].start) }
    end = min(end, earliest_end(periods, active))
    slots.push(Slot { period: Period { start: now, end }, active })
    now = end
    active.retain(index => periods[index].end > now)
  }

  slots
}

fn earliest_end(periods: [Period], active: [Size]) -> Minute {
  claim every index in active { result <= periods[index].end }
  claim any index in active { result == periods[index].end }

  first = active.min_by(index => periods[index].end) else panic("some period is active")
  periods[first].end
}

// The slot lists some period, and lists just the ones that cover it. No other touches it.
pub spec fn is_right(slot: Slot, periods: [Period]) -> Bool {
  slot.active.size > 0
    and (every index in slot.active {
      index < periods.size
        and periods[index].start <= slot.period.start
        and slot.period.end <= periods[index].end
    })
    and (every index in 0..periods.size {
      slot.active.has(index)
        or periods[index].end <= slot.period.start
        or slot.period.end <= periods[index].start
    })
}

pub spec fn is_counted(minute: Int, slots: [Slot]) -> Bool {
  any slot in slots { slot.period.start <= minute < slot.period.end }
}

// The sizes of slots that don't overlap add up to the number of minutes in them.
pub proof fn sizes_count_minutes(slots: [Slot], until: Int) {
  require earliest <= until, every slot in slots { slot.period.end <= until }
  require every i in 0..slots.size {
    every j in 0..i { slots[j].period.end <= slots[i].period.start }
  }

  claim slots.sum(slot => 60 * (slot.period.end - slot.period.start))
    == 60 * range_list(earliest, until).count(minute => is_counted(minute, slots))

  if slots.size > 0 {
    last = slots[slots.size - 1].period
    before = slots[..slots.size - 1]
    sizes_count_minutes(before, last.start)
    range_list_join(earliest, last.start, until)
    range_list_join(last.start, last.end, until)
    prove range_list(last.start, last.end).count(minute => is_counted(minute, slots))
      == last.end - last.start
  }
}

// Divides a courier's working time into carrying, fetching and waiting, and gives each part to a
// platform and a district.
import ./minutes { earliest, latest }
import ./money
import ./records { Courier, District, Platform, Trip }
import ./timeline { Period, Slot }

// A minute that's several of these counts as the last.
pub type Activity = waiting | fetching | carrying

// A time online, or one stage of a trip. `trip` is a position in the courier's trips.
pub data Stage {
  period: Period,
  activity: Activity,
  platform: Platform,
  district: District,
  trip: Size?,
}

// One stage's share of a slot. The pieces of a slot have the same period and the same activity.
pub data Piece {
  period: Period,
  activity: Activity,
  seconds: Int,
  stage: Stage,
  district: District,
}

// The district of each trip that shares a wait.
type Districts = List<District>

// The claims about time count against this, which reads only the courier's records.
spec fn is_working(courier: Courier, minute: Int) -> Bool {
  (any online in courier.online { online.start <= minute < online.end })
    or (any trip in courier.trips {
      trip.accepted <= minute < trip.ended or minute == (trip.picked_up else trip.accepted)
    })
}

pub spec fn minutes_worked(courier: Courier) -> Int {
  range_list(earliest, latest).count(minute => is_working(courier, minute))
}

pub spec fn has_worked(courier: Courier) -> Bool {
  courier.trips.size > 0 or any online in courier.online { online.start < online.end }
}

// The pieces are in order of time, and cover just the minutes that were worked.
spec fn is_timeline_of(pieces: [Piece], courier: Courier) -> Bool {
  is_in_order(pieces)
    and every minute: Int { is_covered(minute, pieces) == is_working(courier, minute) }
}

spec fn is_in_order(pieces: [Piece]) -> Bool {
  every j in 0..pieces.size {
    every i in 0..j {
      pieces[i].period.start <= pieces[j].period.start
        and pieces[i].period.end <= pieces[j].period.end
    }
  }
}

spec fn is_covered(minute: Int, pieces: [Piece]) -> Bool {
  any piece in pieces { piece.period.start <= minute < piece.period.end }
}

pub fn divide(courier: Courier) -> List<Piece> {
  claim result.sum(piece => piece.seconds) == 60 * minutes_worked(courier)
  claim is_timeline_of(result, courier)
  claim (result.size > 0) == has_worked(courier)

  stages = stages_of(courier)
  slots = timeline.merge(stages.map(stage => stage.period))
  proof timeline.sizes_count_minutes(slots, latest)
  prove every minute: Int {
    timeline.is_counted(minute, slots) == is_staged(minute, stages)
  }

  pieces = share_slots(slots, stages, place_waits(slots, stages, courier.trips))
  prove if pieces.size > 0 { is_covered(pieces[0].period.start, pieces) }
  prove if courier.trips.size > 0 { is_working(courier, courier.trips[0].accepted) }
  prove every online in courier.online {
    if online.start < online.end { is_working(courier, online.start) }
  }

  pieces
}

spec fn is_staged(minute: Int, stages: [Stage]) -> Bool {
  any stage in stages { stage.period.start <= minute < stage.period.end }
}

// Returns them in order of their start.
fn stages_of(courier: Courier) -> List<Stage> {
  claim every minute: Int { is_staged(minute, result) == is_working(courier, minute) }

  var stages = courier.online.filter(online => online.has_minutes()).map(online => Stage {
    period: Period { start: online.start, end: online.end },
    activity: :waiting,
    platform: online.platform,
    district: online.district,
    trip: none,
  })

  for index, trip in courier.trips {
    whole = Stage {
      period: trip.period(),
      activity: :fetching,
      platform: trip.platform,
      district: trip.district,
      trip: index,
    }

    end = whole.period.end
    picked_up = trip.picked_up else end
    if trip.accepted < picked_up {
      stages.push(Stage { ..whole, period: Period { start: trip.accepted, end: picked_up } })
    }

    if picked_up < end {
      stages.push(Stage { ..whole, period: Period { start: picked_up, end }, activity: :carrying })
    }
  }

  stages.sort_by(stage => stage.period.start)
  stages
}

fn share_slots(slots: [Slot], stages: [Stage], places: [Districts]) -> List<Piece> {
  proved require every i in 0..slots.size {
    every j in 0..i { slots[j].period.end <= slots[i].period.start }
  }

  claim is_in_order(result)
  claim every minute: Int {
    is_covered(minute, result) == timeline.is_counted(minute, slots)
  }

  // However many apps share a minute, their shares add up to one minute.
  claim result.sum(piece => piece.seconds) == slots.sum(slot => 60 * slot.period.size())

  var pieces = List<Piece>()
  for at, slot in slots {
    invariant every piece in pieces {
      any done in slots[..at] { piece.period == done.period }
    }

    owned = share_slot(slot.period, slot.active.map(index => stages[index]))
    pieces.append(share_among(places[at], owned))
  }

  pieces
}

fn share_slot(period: Period, active: [Stage]) -> List<Piece> {
  claim result.sum(piece => piece.seconds) == 60 * period.size()
  claim result.size > 0 and every piece in result { piece.period == period }

  activity = activity_of(active)
  owners = owners_of(active)
  seconds = money.split_equally(60 * period.size(), owners.size)
  List.filled_by(owners.size, index => Piece {
    period,
    activity,
    seconds: seconds[index],
    stage: owners[index],
    district: owners[index].district,
  })
}

fn activity_of(active: [Stage]) -> Activity {
  if active.any(stage => stage.activity is :carrying) { return :carrying }
  if active.any(stage => stage.activity is :fetching) { :fetching } else { :waiting }
}

// Time belongs to the trips that are under way or, with none, to each app that's online.
fn owners_of(active: [Stage]) -> List<Stage> {
  trips = active.filter(stage => stage.trip is not none)
  if not trips.is_empty() { return trips }

  // If an app's periods overlap, the one that began last says best where the courier is.
  var apps = List<Stage>()
  for stage in reverse active {
    if not apps.any(app => app.platform == stage.platform) { apps.push(stage) }
  }

  apps
}

// Moves each piece to the districts, with an equal share for each of their trips. With none, the
// pieces stay where they are.
fn share_among(districts: [District], take pieces: List<Piece>) -> List<Piece> {
  claim result.sum(piece => piece.seconds) == (old pieces).sum(piece => piece.seconds)
  claim (result.size > 0) == ((old pieces).size > 0)
  claim every piece in result {
    any whole in old pieces { piece.period == whole.period }
  }

  if districts.is_empty() { return pieces }

  // Most waits have just one trip, and dividing them anyway is slow.
  if districts is [only] {
    return pieces.map(piece => Piece { ..piece, district: only })
  }

  groups = districts.group_by(district => district).entry_list()
  var shared = List<Piece>()
  for piece in pieces {
    seconds = money.split(piece.seconds, groups.map(group => Int(group.value.size)))
    shared.append(List.filled_by(groups.size, at => Piece {
      ..piece,
      seconds: seconds[at],
      district: groups[at].key,
    }))
  }

  shared
}

// Returns the districts that each slot is moved to, which are none unless it's a wait.
//
// A courier waits where the next orders are, and not where they went online hours ago. Without
// this, every other district would have trips with no waiting, and look better paid than it is. The
// wait that ends a spell of work goes with its last trips, and a spell with no trip stays where it
// is.
fn place_waits(slots: [Slot], stages: [Stage], trips: [Trip]) -> List<Districts> {
  var places = List.filled(slots.size, Districts()), spell_start: Size = 0
  for index in 1..=slots.size {
    if index == slots.size or slots[index].period.start > slots[index - 1].period.end {
      place_waits_in_spell(
        edit places[spell_start..index],
        slots[spell_start..index],
        stages,
        trips,
      )
      spell_start = index
    }
  }

  places
}

fn place_waits_in_spell(edit places: [Districts], spell: [Slot], stages: [Stage], trips: [Trip]) {
  last = spell.find_last_where(slot => not is_wait(slot, stages)) else return
  ending = last_districts(spell[..last + 1], stages, trips)
  for index in last + 1..spell.size { places[index] = ending }

  // The trips that are under way just after a wait were all accepted in the same minute.
  var next = last
  for index in reverse 0..last {
    if is_wait(spell[index], stages) {
      places[index] =
        spell[next].active.filter_map(at => stages[at].trip.map(trip => trips[trip].district))
    } else {
      next = index
    }
  }
}

fn is_wait(slot: Slot, stages: [Stage]) -> Bool { slot.active.all(at => stages[at].trip is none) }

// The last trips go by their recorded end. A last stage that's over at once counts a minute beyond
// that, so the trips that ended with it are in the slot before.
fn last_districts(slots: [Slot], stages: [Stage], trips: [Trip]) -> Districts {
  var late = slots.last_items(2).flat_map(slot => slot.active).filter_map(at => stages[at].trip)
  late.sort()
  late.dedup()
  end = late.map(at => trips[at].ended).max()
  late.filter(at => trips[at].ended == end).map(at => trips[at].district)
}

// Finds income whose working time is missing from the records, which would make an hour's pay look
// higher than it was.
import ./days { Days }
import ./logbook { Logbook, is_recorded }
import ./minutes
import ./problems { Problem }
import ./records { Bonus, Courier, Platform, Trip }
import ./timeline { Period }

pub fn find_missing_time(courier: Courier, logbook: Logbook) -> List<Problem> {
  proved require logbook.is_of(courier)

  claim result.is_empty() == is_complete(courier)

  trips_not_online(courier).map(trip => Problem {
    sheet: :trips,
    origin: trip.origin,
    message: "online.csv has no row for this courier and platform that starts or ends on the day that this trip was accepted",
  })
    + bonuses_past_diary(courier, logbook).map(bonus => Problem {
      sheet: :bonuses,
      origin: bonus.origin,
      message: "this bonus has no target, and its period goes outside the courier's recorded days; enter only the part that was earned on recorded days",
    })
}

fn trips_not_online(courier: Courier) -> List<Trip> {
  claim result.is_empty() == every trip in courier.trips { has_time_online(trip, courier) }

  online = days_online(courier)
  courier.trips.filter(trip => not online.has((trip.platform, minutes.day(trip.accepted))))
}

fn days_online(courier: Courier) -> Set<(Platform, Int)> {
  Set.of(
    courier.online.map(row => (row.platform, minutes.day(row.start)))
      + courier.online.map(row => (row.platform, minutes.day(row.end)))
  )
}

// A target says how many trips earned a bonus, so missing ones are noticed. With none, only its
// period does.
fn bonuses_past_diary(courier: Courier, logbook: Logbook) -> List<Bonus> {
  proved require logbook.is_of(courier)

  claim result.is_empty()
    == every bonus in courier.bonuses { bonus.target is not none or is_in_diary(bonus, courier) }

  recorded = logbook.recorded_days
  courier.bonuses.filter(bonus => bonus.target is none and not is_within(bonus.period, recorded))
}

fn is_within(period: Period, days: Days) -> Bool {
  claim result == every minute in period.start..period.end { days.has(minute.floor_div(1440)) }

  first = minutes.day(period.start)
  last = minutes.day(period.end - 1)
  prove every day in first..last + 1 {
    any minute in period.start..period.end { minute.floor_div(1440) == day }
  } by {
    prove max(period.start, 1440 * day).floor_div(1440) == day
  }

  days.has_all(first, last)
}

// The terms that the claims above use.

pub spec fn is_complete(courier: Courier) -> Bool {
  (every trip in courier.trips { has_time_online(trip, courier) })
    and (every bonus in courier.bonuses { bonus.target is not none or is_in_diary(bonus, courier) })
}

// A row of online.csv for the trip's platform starts or ends on the day that it was accepted.
spec fn has_time_online(trip: Trip, courier: Courier) -> Bool {
  day = trip.accepted.floor_div(1440)
  any row in courier.online {
    row.platform == trip.platform
      and (row.start.floor_div(1440) == day or row.end.floor_div(1440) == day)
  }
}

// Each minute of its period is on one of the courier's recorded days.
spec fn is_in_diary(bonus: Bonus, courier: Courier) -> Bool {
  every minute in bonus.period.start..bonus.period.end {
    is_recorded(minute.floor_div(1440), courier)
  }
}

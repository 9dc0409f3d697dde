// Finds income whose working time is missing from the records, which would make an hour's pay look
// higher than it was.
import ./records { Courier, Trip }

pub spec fn is_complete(courier: Courier) -> Bool {
  every trip in courier.trips { has_time_online(trip, courier) }
}

// A row of online.csv for the trip's platform starts or ends on the day that it was accepted.
spec fn has_time_online(trip: Trip, courier: Courier) -> Bool {
  day = trip.accepted.floor_div(1440)
  (any row in courier.online {
    row.platform == trip.platform
      and (row.period.start.floor_div(1440) == day or row.period.end.floor_div(1440) == day)
  })
    or (any row in courier.brief_online {
      row.platform == trip.platform and row.time.floor_div(1440) == day
    })
}

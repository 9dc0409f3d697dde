import ./samples { green, north, online, red, south, trip }

fn outline(courier: Courier) -> List<(Activity, Platform, Int)> {
  divide(courier).map(piece => (piece.activity, piece.stage.platform, piece.seconds))
}

expect divide(Courier {}).is_empty()

test "apps share a wait, and a trip has its time to itself" {
  courier = Courier {
    online: [online(red, 0, 30), online(green, 0, 30)],
    trips: [trip(green, 5, 10, 30)],
  }

  expect outline(courier) == [
    (:waiting, green, 150),
    (:waiting, red, 150),
    (:fetching, green, 300),
    (:carrying, green, 1200),
  ]
}

test "an app that's listed twice gets no larger share" {
  courier = Courier { online: [online(red, 0, 10), online(red, 0, 10), online(green, 0, 10)] }
  expect outline(courier) == [(:waiting, green, 300), (:waiting, red, 300)]
}

test "fetching one order while carrying another is carrying, and both trips share it" {
  courier = Courier { trips: [trip(red, 0, 0, 10), trip(green, 4, none, 10)] }
  expect outline(courier) == [(:carrying, red, 240), (:carrying, red, 180), (:carrying, green, 180)]
}

test "seven apps still share just one minute" {
  courier = Courier { online: List.filled_by(7, index => online(Platform(index), 0, 1)) }
  expect divide(courier).map(piece => piece.seconds) == [9, 9, 9, 9, 8, 8, 8]
}

test "a wait is in the district of its spell's next trip, or else its last" {
  elsewhere = District(2)
  courier = Courier {
    online: [online(red, 0, 50, elsewhere), online(red, 51, 60, elsewhere)],
    trips: [trip(red, 10, 10, 20, district: south), trip(red, 30, 30, 40, district: north)],
  }

  expect divide(courier).map(piece => piece.district)
    == [south, south, north, north, north, elsewhere]
}

fn waits(courier: Courier) -> List<(Platform, District, Int)> {
  divide(courier)
    .filter(piece => piece.activity is :waiting)
    .map(piece => (piece.stage.platform, piece.district, piece.seconds))
}

test "each app's part of a wait is shared by the trips that are accepted together, on any app" {
  courier = Courier {
    online: [online(red, 0, 12), online(green, 6, 12)],
    trips: [
      trip(red, 12, 12, 20),
      trip(green, 12, none, 12, district: south),
      trip(red, 12, 15, 30),
      trip(red, 13, 13, 40, district: south),
    ],
  }

  expect waits(courier) == [
    (red, north, 240),
    (red, south, 120),
    (green, north, 120),
    (green, south, 60),
    (red, north, 120),
    (red, south, 60),
  ]
}

test "the last trips go by their recorded end, though one that's over at once counts a minute" {
  var courier = Courier {
    online: [online(red, 20, 30)],
    trips: [trip(red, 0, 5, 19), trip(red, 10, 20, 20, district: south)],
  }

  expect waits(courier) == [(red, south, 540)]
  courier.trips[0].ended = 20
  expect waits(courier) == [(red, north, 270), (red, south, 270)]
  courier.trips[0].ended = 21
  expect waits(courier) == [(red, north, 540)]
}

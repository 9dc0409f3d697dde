import ./samples { green, online, outcome, purchase, reading, red, short_day, trip }

test "the night's riding is off duty when the readings are taken on the very minutes of work" {
  (goes_offline, goes_online, off_duty) = each((50, 1440, 20_000), (51, 1440, 0), (50, 1439, 0))
  courier = Courier {
    online: [online(red, 0, goes_offline), online(red, goes_online, 1500)],
    readings: [reading(0, 0), reading(50, 5000), reading(1440, 25_000), reading(1500, 30_000)],
    purchases: [purchase(0, 30_000)],
  }

  result = outcome(courier)
  expect result.distance == Distance { empty: 30_000 - off_duty, off_duty }
  expect result.off_duty == off_duty
}

test "orders that are carried together are ridden once" {
  trips = [trip(red, 0, 0, 20, carried: 6000), trip(green, 10, 10, 30, carried: 6000)]
  result = outcome(Courier { ..short_day(), online: [], trips })
  expect result.distance == Distance { carrying: 9000, empty: 0, off_duty: 1000 }
  expect result.by_piece == [2250, 2250, 2250, 2250]
}

test "a distance that doesn't divide evenly over its minutes loses no meter" {
  trips = [trip(red, 0, 0, 3, carried: 1000), trip(green, 1, 1, 2, carried: 100)]
  result = outcome(Courier { ..short_day(), online: [], trips })
  expect result.distance == Distance { carrying: 1000, empty: 8000, off_duty: 1000 }
}

test "with no time spent empty, the trips bear the empty riding" {
  trips = [trip(red, 0, 0, 20, carried: 6000)]
  expect outcome(Courier { ..short_day(), online: [], trips }).by_piece == [9000]
}

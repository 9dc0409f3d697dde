import ./samples { online, reading, red }

test "the recorded days take in days off, but not a break's whole days" {
  courier = Courier {
    online: [online(red, 9 * 1440, 9 * 1440 + 1)],
    readings: [
      reading(11 * 1440 + 1439, 701_000),  // Far, but with work in between.
      reading(-1, 0),
      reading(3 * 1440 + 1439, 200_000),  // Not far enough for a break.
      reading(7 * 1440, 401_000),
      reading(7 * 1440, 401_000),
    ],
  }

  recorded = Logbook.of(courier).recorded_days
  expect List.filled_by(20, at => at - 5).filter(day => recorded.count(day, day) == 1)
    == [-1, 0, 1, 2, 3, 7, 8, 9, 10, 11]
  expect recorded.count(-5, 20) == 10 and recorded.count(3, 7) == 2
  expect Logbook.of(Courier { readings: [reading(5, 0)] }).recorded_days.count(-5, 20) == 1
  expect Logbook.of(Courier {}).recorded_days.count(-5, 20) == 0
}

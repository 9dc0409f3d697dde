import server/scenarios
import ./diaries { Diary }
import ./main { on_machine }
import ./results { published }
import ./samples { online, reading, red }

test "the recorded days take in days off, but not a break's whole days" {
  courier = Courier {
    online: [online(red, 9 * 1440, 9 * 1440 + 1)],
    readings: [
      reading(11 * 1440 + 1439, 701_000),  // Far, but with work in between.
      reading(-1, 0),
      reading(3 * 1440 + 1439, 200_000),  // Not far enough for a break.
      reading(7 * 1440, 401_000),
      reading(7 * 1440, 401_000),
    ],
  }

  recorded = Logbook.of(courier).recorded_days
  expect List.filled_by(20, at => at - 5).filter(day => recorded.count(day, day) == 1)
    == [-1, 0, 1, 2, 3, 7, 8, 9, 10, 11]
  expect recorded.count(-5, 20) == 10 and recorded.count(3, 7) == 2
  expect Logbook.of(Courier { readings: [reading(5, 0)] }).recorded_days.count(-5, 20) == 1
  expect Logbook.of(Courier {}).recorded_days.count(-5, 20) == 0
}

test "a break takes more than 200 km and a whole day" with scenarios {
  var diary = Diary {}
  diary.add_morning("01-04", 1000, 1050, "Ani", "Cilandak")
  diary.add_morning("01-06", 1250, 1300, "Ani", "Cilandak")
  diary.add_morning("01-04", 1000, 1050, "Budi", "Menteng")
  diary.add_morning("01-06", 1251, 1301, "Budi", "Menteng")
  diary.add_morning("01-04", 1000, 1050, "Citra", "Tebet")
  diary.add_morning("01-05", 1350, 1400, "Citra", "Tebet")
  on_machine(() => {
    expect diary.report() == published([
      ",,,3,17000,18500,18688,20000,0,1500,50,25,25",
      ",Cilandak,,1,18500,18500,18500,20000,0,1500,50,25,25",
      ",Menteng,,1,15500,15500,15500,20000,0,4500,50,25,25",
      ",Tebet,,1,18875,18875,18875,20000,0,1125,50,25,25",
    ])
  })
}

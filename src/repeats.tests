// What counts as a repeat, within one member's records and between members.
import server/scenarios { CommandResult, run_command }
import ./diaries { Diary, on_two_apps }
import ./folders { clock }
import ./ledger { Tally }
import ./main { everyone, on_machine, with_members }
import ./problems { Sheet }
import ./results { published, refused }
import ./sheets { complaints, one_hour, pool_of, pool_with, totals, valid_file }

const under_two_names = "this order is listed under two names, with the same times; check whose it was, and whether they're one member"

test "money that's listed twice is refused, and time is merged" {
  sheet = each(Sheet.all)
  file = valid_file(sheet) + valid_file(sheet).lines()[1]
  if sheet is :online | :odometer {
    expect totals(sheet, file) == [one_hour]
  } else {
    expect complaints(pool_with(sheet, file)) is [only]
      and only.starts_with("{sheet.name}:3: ")
      and only.contains("listed twice")
  }
}

test "two bonuses or purchases that differ only in amount both count" {
  expect totals(:bonuses, valid_file(:bonuses) + valid_file(:bonuses).lines()[1] + "0")
    == [Tally { ..one_hour, bonus: 44_000 }]
  expect totals(:fuel, valid_file(:fuel) + valid_file(:fuel).lines()[1] + "0")
    == [Tally { ..one_hour, fuel: 33_000 }]
}

test "two costs that differ in any one column both count" {
  (from, to, other) = each(
    ("work", "motorcycle", 4000),
    (",,", ",Red,", 4000),
    ("01-01", "01-02", 4067),
    ("01-31", "01-30", 4067),
    ("62000", "31000", 3000),
  )
  file = valid_file(:costs).replace("Red", "")
  expect totals(:costs, file + file.lines()[1].replace(from, to)) == [Tally { ..one_hour, other }]
}

test "two orders with the same times are told apart by their numbers" {
  [headings, row] = valid_file(:trips).lines() else panic("the file has one row")
  expect totals(:trips, "{headings},order\n{row},A\n{row},B\n")
    == [Tally { ..one_hour, pay: 30_000 }]
}

test "a trip that's sent in with and without its number is refused" {
  [headings, row] = valid_file(:trips).lines() else panic("the file has one row")
  (orders, line) = each((["A", ""], 3), (["", "A"], 2))
  expect complaints(pool_with(:trips, "{headings},order\n{row},{orders[0]}\n{row},{orders[1]}\n"))
    == ["trips:{line}: this trip is listed twice; if there were two, give each its own `order`"]
}

test "an order that's sent in again is refused, though a time or its capitals were corrected" {
  [headings, row] = valid_file(:trips).lines() else panic("the file has one row")
  first = "{row},GF-7"
  (from, to) = each(
    ("07:50", "07:51"),
    ("07:50", "07:49"),
    ("07:10", "07:11"),
    ("GF", "gf"),
    ("GF", "\u{200e}GF"),
  )
  expect complaints(pool_with(:trips, "{headings},order\n{first}\n{first.replace(from, to)}\n"))
    == ["trips:3: this order is listed twice; if there were two, give each its own `order`"]
}

test "an order's number may be used again once that trip is over" {
  [headings, row] = valid_file(:trips).lines() else panic("the file has one row")
  next = "Ani,Red,Tebet,2027-01-04 07:50,2027-01-04 07:52,2027-01-04 08:00,9000,1"
  expect totals(:trips, "{headings},order\n{next},1\n{row},1\n").map(tally => tally.pay) == [24_000]
}

test "a second copy of a trip is refused, whatever it says of pay, distance, district or pickup" {
  (from, to) = each(("15000", "16000"), (",6", ",3"), ("Tebet", "Senen"), ("07:20", "07:25"))
  again = valid_file(:trips).lines()[1].replace(from, to)
  expect complaints(pool_with(:trips, valid_file(:trips) + again))
    == ["trips:3: this trip is listed twice; if there were two, give each its own `order`"]
}

test "a copy is found even if its delivery took under a minute" {
  again = "Ani,Red,Tebet,2027-01-04 07:10,2027-01-04 07:50,2027-01-04 07:50,15000,1"
  expect complaints(pool_with(:trips, valid_file(:trips) + again))
    == ["trips:3: this trip is listed twice; if there were two, give each its own `order`"]
}

type Third = Int where 0 <= it <= 2

// A trip, whose `order` may be empty. It's accepted in one of two minutes, and ends in one of two.
data DrawnTrip { member: Third, order: Third, is_red: Bool, starts_late: Bool, ends_late: Bool }

test "a trip is refused just when an earlier row has its platform, order and times" (
  drawn: List<DrawnTrip>,
) {
  // A member's own trips that overlap are tested above, so here each has an order just once.
  trips = drawn.group_by(trip => (trip.member, trip.is_red, trip.order)).map((_, same) => same[0])
  var rows = List<Text>(), expected = List<Int>()
  for at, trip in trips {
    order = [["", "K7", "K8"], ["", "k7", "k8"], ["", "K 7", "K 8"]][trip.member][trip.order]
    accepted = clock(if trip.starts_late { 11 } else { 10 })
    ended = clock(if trip.ends_late { 21 } else { 20 })

    // The unnumbered trips are on other platforms, since a member's might be copies of their own.
    platform =
      "{if trip.is_red { "Red" } else { "Green" }}{if trip.order == 0 { "Food" } else { "" }}"
    rows.push("M{trip.member},{platform},D{at},{accepted},,{ended},{at},,{order}")
    if trip.order > 0
        and trips[..at].any(earlier => DrawnTrip { ..earlier, member: trip.member } == trip) {
      expected.push(at + 2)
    }
  }

  members: List<Text> = ["M2", "M1", "M0"]
  platforms: List<Text> = ["Red", "Green", "RedFood", "GreenFood"]
  pool = pool_of([
    (:fuel, members.map(name => "{name},{clock(0)},0")),
    (:odometer, members.flat_map(name => ["{name},{clock(0)},0", "{name},{clock(60)},9"])),
    (
      :online,
      members.flat_map(name => platforms.map(app => "{name},{app},Tebet,{clock(0)},{clock(60)}")),
    ),
    (:trips, rows),
  ])
  expect complaints(pool).sorted()
    == expected.map(line => "trips:{line}: {under_two_names}").sorted()
}

test "a trip that's sent in again from another folder, with other pay, is refused" with scenarios {
  with_members(() => {
    Diary { ..on_two_apps("ANI", 99_000), bonuses: "", fuel: "" }.write("ANI")
    expect run_command("{everyone} ANI") == CommandResult {
      exit_code: 1,
      stderr: """
        ANI/trips.csv:2: this trip is listed twice; if there were two, give each its own `order`
        ANI/trips.csv:3: this trip is listed twice; if there were two, give each its own `order`
        earnings: no report, because of 2 problems in the records

        """,
    }
  })
}

test "a folder that's given twice is refused, with each repeated row" with scenarios {
  with_members(() => {
    expect run_command("{everyone} ani/") == CommandResult {
      exit_code: 1,
      stderr: """
        ani/trips.csv:2: this trip is listed twice; if there were two, give each its own `order`
        ani/trips.csv:3: this trip is listed twice; if there were two, give each its own `order`
        ani/bonuses.csv:2: this bonus is listed twice
        ani/fuel.csv:2: this purchase is listed twice
        earnings: no report, because of 4 problems in the records

        """,
    }
  })
}

test "a cost that's sent in again from another folder is refused" with scenarios {
  var ani = Diary { costs: "Ani,work,Kilat,2027-01-01,2027-01-31,62000\n" }
  var budi = Diary {
    costs: "Budi,work,Kilat,2027-01-01,2027-01-31,62000\nANI,Work,kilat,2027-01-01,2027-01-31,62000\n",
  }

  ani.add_morning("01-04", 1000, 1030)
  budi.add_morning("01-04", 1000, 1030, "Budi")
  on_machine(() => {
    ani.write("p")
    budi.write("q")
    expect run_command("p q --costs --min-couriers 1")
      == refused("q/costs.csv:3: this cost is listed twice")
  })
}

test "an order that two members list with the same times is refused in the later folder"
    with scenarios {
  on_machine(() => {
    for (folder, name) in [("p", "Ani"), ("q", "Budi")] {
      var diary = Diary { extra_column: "order" }
      diary.add_morning("01-04", 1000, 1030, name, extra_cell: "K77")
      diary.write(folder)
    }

    (first, later) = each(("p", "q"), ("q", "p"))
    expect run_command("{first} {later} --min-couriers 1")
      == refused("{later}/trips.csv:2: {under_two_names}")
  })
}

// Ani's time online ends on her trip's day, and her bonus with a target outlasts her diary.
test "members may use one order number on other platforms or at other times" with scenarios {
  var diary = Diary {
    trips: "Ani,Kilat,Tebet,2027-01-04 07:00,2027-01-04 07:30,2027-01-04 08:00,30000,20,7\n",
    online: "Ani,Kilat,Tebet,2027-01-03 23:30,2027-01-04 00:30\n",
    bonuses: """
      Ani,Kilat,2027-01-03 00:00,2027-01-05 00:00,,6000
      Ani,Kilat,2027-01-01 00:00,2027-02-01 00:00,1,4000
      """,
    odometer: "Ani,2027-01-03 23:30,1000\nAni,2027-01-04 08:00,1030\n",
    fuel: "Ani,2027-01-04 06:50,9000\n",
    extra_column: "order",
  }

  diary.add_morning("01-04", 1000, 1030, "Budi", platform: "Antar", extra_cell: "7")
  diary.add_morning("01-04", 1000, 1030, "Citra", extra_cell: "7")
  on_machine(() => {
    expect diary.report("--by platform --csv") == published([
      ",,,3,15500,15500,15500,20000,0,4500,50,25,25",
      "Antar,,,1,15500,15500,15500,20000,0,4500,50,25,25",
      "Kilat,,,2,15500,15500,15500,17500,2500,4500,38,25,38",
    ])
  })
}

import server/scenarios { CommandResult, run_command }
import ./diaries { Diary, on_two_apps }
import ./main { everyone, on_machine, with_members }
import ./problems { Refused }
import ./records { Origin, Reading, Rupiah }
import ./results { published, refused }
import ./samples { BreakMeters, cost, green, online, reading, red, short_day }
import ./sheets { complaints, pool_with, valid_file }
import ./work

fn shares(courier: Courier) -> Shares {
  pieces = work.divide(courier)
  logbook = Logbook.of(courier)
  divide(courier, logbook, Riding.measure(courier, logbook, pieces), pieces)
}

fn missing(courier: Courier) -> List<Problem> { find_missing_records(courier, Logbook.of(courier)) }

test "a week's diary bears 7/31 of a month's cost, to the nearest rupiah" {
  var week = Days.new()
  week.add(4, 11)
  expect recorded_share(cost(:motorcycle, 1, 31, 750_000), week) == 169_355
  expect recorded_share(cost(:motorcycle, 1, 31, 100_000), week) == 22_581
  expect recorded_share(cost(:motorcycle, 1, 31, 150_001), week) == 33_871
  expect recorded_share(cost(:motorcycle, 10, 11, 5), week) == 3
  expect recorded_share(cost(:motorcycle, 4, 10, 5), week) == 5
  expect recorded_share(each(cost(:motorcycle, 1, 3, 5), cost(:motorcycle, 11, 31, 5)), week) == 0
}

test "a motorcycle cost is divided by distance, and riding off duty bears its part" {
  expect shares(short_day([cost(:motorcycle, -1, 1, 30_000)]))
    == Shares { by_piece: [2000, 1000, 6000], not_taken: 21_000 }
}

test "with no kilometers outside breaks, no motorcycle cost is taken off" {
  courier = Courier {
    online: [online(red, 0, 50)],
    readings: [reading(0, 0), reading(50, 0), reading(5000, each(0, 300_000))],
    costs: [cost(:motorcycle, 0, 3, 8000)],
  }

  expect shares(courier) == Shares { by_piece: [0], not_taken: 8000 }
}

test "a work cost is spread over all working time, whatever its days" {
  var courier = short_day([cost(:work(none), 1, 2, 10_000)])
  courier.readings.push(reading(1440, 110_000))
  expect shares(courier) == Shares { by_piece: [2000, 1000, 2000], not_taken: 5000 }
}

test "only a platform's own time bears its costs, and a minute on two apps is half each" {
  courier = Courier {
    online: [online(red, 0, 30), online(green, 10, 40)],
    readings: [reading(0, 0), reading(40, 0)],
    costs: [cost(:work(red), 0, 0, 600), cost(:work(green), 0, 0, 30), cost(:work(red), 0, 1, 800)],
  }

  expect work.divide(courier).map(piece => piece.stage.platform) == [red, green, red, green]
  expect shares(courier) == Shares { by_piece: [500, 15, 500, 15], not_taken: 400 }
}

test "a cost is refused if its platform's app was on only during another's trip" {
  var courier = short_day([cost(:work(green), 5, 5, 0)])
  courier.online.push(online(green, 20, 50))
  expect shares(courier) fails Refused { problems: [_] }

  courier.online.push(online(green, 19, 20))
  expect shares(courier).not_taken == 0
}

test "a cost is refused if its platform's share of a minute is less than a second" {
  courier = Courier {
    online: List.filled_by(61, index => online(Platform(index), 0, 1)),
    readings: [reading(0, 0), reading(1, 0)],
    costs: List.filled_by(61, index => cost(:work(Platform(index)), 0, 0, 1000)),
  }

  expect shares(courier) fails Refused { problems: [_] }
}

test "nothing is taken off a member who never worked" {
  costs: List<Cost> = [cost(:work(none), 0, 0, 600), cost(:motorcycle, 0, 0, 30)]
  expect shares(Courier { ..short_day(costs), online: [], trips: [] })
    == Shares { by_piece: [], not_taken: 630 }
}

test "a member who worked needs a cost for a recorded day, or their earliest reading is named" {
  var courier =
    short_day([cost(:work(none), -9, -1, 5), cost(:motorcycle, 1, 3, 5), cost(:work(red), 5, 9, 5)])
  courier.trips[0].expenses = 2000
  courier.readings.insert(0, Reading {
    time: 4 * 1440,
    odometer: 400_000,
    origin: Origin { line: 2 },
  })

  courier.readings[2].origin.line = 3
  expect missing(courier) is [only] and only.sheet == :odometer and only.origin.line == 3
  expect missing(Courier { ..courier, trips: [] }) == missing(Courier { ..courier, online: [] })
  expect missing(Courier { ..courier, trips: [], online: [] }) == []
  expect missing(Courier { ..courier, trips: [], online: [online(red, 5, 5)] }) == []

  courier.costs.push(each(cost(:work(none), -9, 0, 0), cost(:motorcycle, 4, 4, 0)))
  expect missing(courier) == []
}

test "what's ridden in a break and paid for its whole days never changes the cost of work" (
  meters: BreakMeters,
  paid: Rupiah,
) {
  var courier = short_day([cost(:motorcycle, 0, 4, 25_000), cost(:motorcycle, 1, 3, paid)])
  courier.readings.push(reading(4 * 1440, 110_000 + meters))
  expect shares(courier) == Shares { by_piece: [2000, 1000, 6000], not_taken: 16_000 + paid }
}

test "each cost of someone with no reading is refused" {
  rows = "Anni,work,,2027-01-01,2027-01-31,0\nAnni,motorcycle,,2027-01-01,2027-01-31,5\n"
  expect complaints(pool_with(:costs, valid_file(:costs) + rows))
    == [3, 4].map(line => "costs:{line}: this courier has no odometer reading")
}

test "a trip's expenses are taken off with --costs, and an empty cell is 0" with scenarios {
  (cell, row) = each(
    ("2000", "1,14500,14500,14500,20000,0,4500,1000,50,25,25"),
    ("", "1,15500,15500,15500,20000,0,4500,0,50,25,25"),
  )
  var diary = Diary { costs: "Ani,work,,2027-01-01,2027-01-31,0\n", extra_column: "expenses" }
  diary.add_morning("01-04", 1000, 1030, extra_cell: cell)
  on_machine(() => {
    expect diary.report("--costs --by platform --csv")
      == published([",,,{row}", "Kilat,,,{row}"], with_costs: true)
  })
}

test "a day bears 1/31 of a month's costs, and the totals show the rest" with scenarios {
  diary = Diary {
    trips: "Ani,Kilat,Tebet,2027-01-04 08:00,2027-01-04 08:30,2027-01-04 09:30,40000,20,2000\n",
    online: "Ani,Kilat,Tebet,2027-01-04 08:00,2027-01-04 10:00\n",
    odometer: """
      Ani,2027-01-04 08:00,1000
      Ani,2027-01-04 10:00,1030
      Ani,2027-01-04 20:00,1040
      """,
    fuel: "Ani,2027-01-04 07:50,12000\n",
    costs: """
      Ani,motorcycle,,2027-01-01,2027-01-31,310000
      Ani,work,,2027-01-01,2027-01-31,62000
      """,
    extra_column: "expenses",
  }

  on_machine(() => {
    expect diary.report("--costs --by platform") == CommandResult {
      stdout: """
        Take-home pay per working hour, in rupiah, after fuel and other costs

                  Couriers    Low  Median   High     Pay  Bonus   Fuel  Other  Carry  Fetch  Wait
        All work         1  9,750   9,750  9,750  20,000      0  4,500  5,750    50%    25%   25%

        Platform  Couriers    Low  Median   High     Pay  Bonus   Fuel  Other  Carry  Fetch  Wait
        Kilat            1  9,750   9,750  9,750  20,000      0  4,500  5,750    50%    25%   25%

        Low and High are quartiles: the middle half of a group's couriers take home between them.
        Pay, Bonus, Fuel and Other are per hour. Carry, Fetch and Wait are shares of working time.
        Each of those seven is its own median, so they need not add up.
        A group is left out unless at least 1 courier each worked 60 minutes or more in it.

        Totals for 1 courier
        Working hours                     2.0
          carrying                        1.0
          fetching                        0.5
          waiting                         0.5
        Kilometers carrying              20.0
        Kilometers empty                 10.0
        Kilometers off duty              10.0
        Pay and bonuses                40,000
        Fuel for work                   9,000
        Other costs for work           11,500
        Take-home pay                  19,500
        Fuel off duty, not taken off    3,000
        Other costs, not taken off    362,500

        """,
    }
  })
}

test "a platform's subscription is borne by its own time, and phone data by all" with scenarios {
  diary = Diary {
    trips: """
      Ani,Kilat,Tebet,2027-01-04 08:00,2027-01-04 08:30,2027-01-04 09:30,40000,20
      Ani,Antar,Tebet,2027-01-04 11:00,2027-01-04 11:00,2027-01-04 12:00,30000,10
      """,
    online: """
      Ani,Kilat,Tebet,2027-01-04 08:00,2027-01-04 12:00
      Ani,Antar,Tebet,2027-01-04 10:00,2027-01-04 12:00
      """,
    odometer: """
      Ani,2027-01-04 08:00,1000
      Ani,2027-01-04 12:00,1042
      """,
    fuel: "Ani,2027-01-04 07:50,12600\n",
    costs: """
      Ani,work,Kilat,2027-01-04,2027-01-10,35000
      Ani,work,,2027-01-01,2027-01-31,124000
      """,
  }

  on_machine(() => {
    expect diary.report("--costs --by platform --csv") == published(
      [
        ",,,1,12100,12100,12100,17500,0,3150,2250,50,12,38",
        "Antar,,,1,16400,16400,16400,20000,0,2600,1000,67,0,33",
        "Kilat,,,1,9520,9520,9520,16000,0,3480,3000,40,20,40",
      ],
      with_costs: true,
    )
  })
}

test "costs count for days off but not for a break, and a cost of 0 will do" with scenarios {
  var diary = Diary {
    costs: """
      Ani,motorcycle,,2027-01-01,2027-01-31,310000
      Ani,work,,2027-01-01,2027-01-31,31000
      Ani,motorcycle,,2027-01-05,2027-01-09,90000
      Budi,motorcycle,,2027-01-01,2027-01-31,310000
      Budi,work,,2027-01-01,2027-01-31,31000
      Citra,work,,2027-01-01,2027-01-31,0
      Dewi,work,,2026-12-29,2027-01-04,14000
      Dewi,work,,2027-01-05,2027-01-11,14000
      Eko,motorcycle,,2027-01-04,2027-01-04,30000
      """,
  }

  diary.add_morning("01-04", 1000, 1030, "Ani", "Cilandak")
  diary.add_morning("01-10", 1630, 1660, "Ani", "Cilandak")
  diary.add_morning("01-04", 1000, 1030, "Budi", "Gambir", fuel: 30_000)
  diary.add_morning("01-10", 1170, 1200, "Budi", "Gambir", fuel: 30_000)
  diary.add_morning("01-04", 1000, 1030, "Citra", "Menteng")
  diary.add_morning("01-04", 1000, 1030, "Dewi", "Senen")
  diary.add_morning("01-04", 1000, 1030, "Eko", "Tebet")
  on_machine(() => {
    expect diary.report("--costs --by district --csv") == published(
      [
        ",,,5,8500,10000,14500,20000,0,4500,5500,50,25,25",
        ",Cilandak,,1,10000,10000,10000,20000,0,4500,5500,50,25,25",
        ",Gambir,,1,8500,8500,8500,20000,0,4500,7000,50,25,25",
        ",Menteng,,1,15500,15500,15500,20000,0,4500,0,50,25,25",
        ",Senen,,1,14500,14500,14500,20000,0,4500,1000,50,25,25",
        ",Tebet,,1,500,500,500,20000,0,4500,15000,50,25,25",
      ],
      with_costs: true,
    )
  })
}

test "a canceled trip's expenses go with its minutes, and take-home pay may be negative"
    with scenarios {
  diary = Diary {
    trips: """
      Ani,Kilat,Tebet,2027-01-04 09:00,2027-01-04 09:30,2027-01-04 10:30,40000,20,
      Ani,Kilat,Tebet,2027-01-04 10:50,,2027-01-04 11:10,2000,,2000
      """,
    online: "Ani,Kilat,Tebet,2027-01-04 09:00,2027-01-04 13:00\n",
    odometer: """
      Ani,2027-01-04 09:00,1000
      Ani,2027-01-04 13:00,1038
      """,
    fuel: "Ani,2027-01-04 07:50,11400\n",
    costs: """
      Ani,motorcycle,,2027-01-04,2027-01-04,19000
      Ani,work,,2027-01-04,2027-01-04,4000
      """,
    extra_column: "expenses",
  }

  on_machine(() => {
    expect diary.report("--costs --by time") == CommandResult {
      stdout: """
        Take-home pay per working hour, in rupiah, after fuel and other costs

                       Couriers     Low  Median    High     Pay  Bonus   Fuel  Other  Carry  Fetch  Wait
        All work              1   1,400   1,400   1,400  10,500      0  2,850  6,250    25%    21%   54%

        Time of day    Couriers     Low  Median    High     Pay  Bonus   Fuel  Other  Carry  Fetch  Wait
        Morning 06-11         1   8,600   8,600   8,600  20,500      0  3,900  8,000    50%    33%   17%
        Midday 11-15          1  -5,800  -5,800  -5,800     500      0  1,800  4,500     0%     8%   92%

        Low and High are quartiles: the middle half of a group's couriers take home between them.
        Pay, Bonus, Fuel and Other are per hour. Carry, Fetch and Wait are shares of working time.
        Each of those seven is its own median, so they need not add up.
        A group is left out unless at least 1 courier each worked 60 minutes or more in it.

        Totals for 1 courier
        Working hours                    4.0
          carrying                       1.0
          fetching                       0.8
          waiting                        2.2
        Kilometers carrying             20.0
        Kilometers empty                18.0
        Kilometers off duty              0.0
        Pay and bonuses               42,000
        Fuel for work                 11,400
        Other costs for work          25,000
        Take-home pay                  5,600
        Fuel off duty, not taken off       0
        Other costs, not taken off         0

        """,
    }
  })
}

test "without --costs, the records of other costs aren't read" with scenarios {
  var diary = Diary {
    costs: "Ani,motorcycle,,2027-01-01,2027-01-31,310000\nAni,tires,,soon,,a lot\n",
    extra_column: "expenses",
  }

  diary.add_morning("01-04", 1000, 1030, extra_cell: "parking")
  on_machine(() => {
    expect diary.report("--by platform --csv") == published([
      ",,,1,15500,15500,15500,20000,0,4500,50,25,25",
      "Kilat,,,1,15500,15500,15500,20000,0,4500,50,25,25",
    ])
    expect diary.report("--costs") == CommandResult {
      exit_code: 1,
      stderr: """
        p/trips.csv:2: expenses must be whole rupiah in digits alone, such as 12500, up to a billion
        p/costs.csv:3: kind must be motorcycle or work
        earnings: no report, because of 2 problems in the records

        """,
    }
  })
}

test "with --costs, every folder needs costs.csv" with scenarios {
  with_members(() => {
    Diary { ..on_two_apps("ani", 10_000), costs: "" }.write("ani")
    expect run_command("{everyone} --costs") == CommandResult {
      exit_code: 2,
      stderr: "earnings: budi/costs.csv: no such file or folder\n",
    }
  })
}

test "a cost for a platform that only someone else worked on is refused" with scenarios {
  var diary = Diary {
    costs: "Budi,work,Antar,2027-01-01,2027-01-31,62000\nAni,work,Antar,2027-01-01,2027-01-31,62000\n",
  }

  diary.add_morning("01-04", 1000, 1030)
  diary.add_morning("01-04", 1000, 1030, "Budi", platform: "Antar")
  on_machine(() => {
    expect diary.report("--costs")
      == refused("p/costs.csv:3: this courier has no working time on this platform")
  })
}

test "a member whose only cost is for last year is refused" with scenarios {
  var diary = Diary {
    costs: "Ani,work,,2027-01-01,2027-01-31,62000\nBudi,work,,2026-01-01,2026-01-31,62000\n",
  }

  diary.add_morning("01-04", 1000, 1030)
  diary.add_morning("01-04", 1000, 1030, "Budi")
  on_machine(() => {
    expect diary.report("--costs") == refused(
      "p/odometer.csv:4: this courier has no row in costs.csv for any of their recorded days; if there were no costs, add a cost of 0"
    )
  })
}

test "a cost in an earlier folder doesn't change how its platform is printed" with scenarios {
  var diary = Diary { costs: "" }
  diary.add_morning("01-04", 1000, 1030)
  on_machine(() => {
    diary.write("q")
    expect Diary { costs: "ani,work,KI LAT,2027-01-04,2027-01-04,2000\n" }.report(
      "q --costs --by platform --csv"
    )
      == published(
        [
          ",,,1,14500,14500,14500,20000,0,4500,1000,50,25,25",
          "Kilat,,,1,14500,14500,14500,20000,0,4500,1000,50,25,25",
        ],
        with_costs: true,
      )
  })
}

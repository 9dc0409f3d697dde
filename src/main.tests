// These tests run the real main on a simulated machine.
import csv
import server/scenarios { CommandResult, run_command }
import ./diaries { Diary, on_two_apps }
import ./drawn { Bill, Day }
import ./folders { Folder }
import ./ledger { Ledger }
import ./plain_report { Split }
import ./records { Rupiah }
import ./results { published, refused, too_few, total }
import ./samples

pub fn on_machine(scene: fn()) { scenarios.run(main, autostart: false, scene) }

pub const everyone = "ani budi citra dewi eko"

// Each of `everyone` has a folder under their own name.
pub fn with_members(scene: fn()) {
  on_machine(() => {
    for index, name in everyone.words().list() {
      on_two_apps(name, 10_000 + 2000 * index).write(name)
    }

    scene()
  })
}

test "every one of many folders is read, and is in the totals" with scenarios {
  with_members(() => {
    folder_names = List.filled_by(60, number => "m{number}")
    for name in folder_names { on_two_apps(name, 10_000).write(name) }
    report = run_command("{folder_names.join(" ")} --min-couriers 60").stdout
    expect report.ends_with("""
      Totals for 60 couriers
      Working hours                     120.0
        carrying                         60.0
        fetching                         20.0
        waiting                          40.0
      Kilometers carrying               600.0
      Kilometers empty                  720.0
      Kilometers off duty               480.0
      Pay and bonuses               2,100,000
      Fuel for work                   396,000
      Take-home pay                 1,704,000
      Fuel off duty, not taken off    144,000

      """)
  })
}

test "one member's bad records stop everyone's report" with scenarios {
  with_members(() => {
    Diary { ..on_two_apps("fitri", 10_000), fuel: each("", "fitri,,9000\n") }.write("fitri")
    result = run_command("{everyone} fitri")
    expect result.exit_code == 1 and result.stdout == ""
    expect result.stderr.ends_with("no report, because of 1 problem in the records\n")
  })
}

test "a missing file or a wrong option exits with 2" with scenarios {
  with_members(() => {
    expect run_command("x")
      == CommandResult { exit_code: 2, stderr: "earnings: x/trips.csv: no such file or folder\n" }
    expect run_command(each("", "ani --min-couriers 0", "ani --min-minutes 0")).exit_code == 2
  })
}

test "a trip's expenses are taken off with --costs, and an empty cell is 0" with scenarios {
  (cell, row) = each(
    ("2000", "1,14500,14500,14500,20000,0,4500,1000,50,25,25"),
    ("", "1,15500,15500,15500,20000,0,4500,0,50,25,25"),
  )
  var diary = Diary { costs: "Ani,work,,2027-01-01,2027-01-31,0\n", extra_column: "expenses" }
  diary.add_morning("01-04", 1000, 1030, extra_cell: cell)
  on_machine(() => {
    expect diary.report("--costs --by platform --csv")
      == published([",,,{row}", "Kilat,,,{row}"], with_costs: true)
  })
}

test "a day bears 1/31 of a month's costs, and the totals show the rest" with scenarios {
  diary = Diary {
    trips: "Ani,Kilat,Tebet,2027-01-04 08:00,2027-01-04 08:30,2027-01-04 09:30,40000,20,2000\n",
    online: "Ani,Kilat,Tebet,2027-01-04 08:00,2027-01-04 10:00\n",
    odometer: """
      Ani,2027-01-04 08:00,1000
      Ani,2027-01-04 10:00,1030
      Ani,2027-01-04 20:00,1040
      """,
    fuel: "Ani,2027-01-04 07:50,12000\n",
    costs: """
      Ani,motorcycle,,2027-01-01,2027-01-31,310000
      Ani,work,,2027-01-01,2027-01-31,62000
      """,
    extra_column: "expenses",
  }

  on_machine(() => {
    expect diary.report("--costs --by platform") == CommandResult {
      stdout: """
        Take-home pay per working hour, in rupiah, after fuel and other costs

                  Couriers    Low  Median   High     Pay  Bonus   Fuel  Other  Carry  Fetch  Wait
        All work         1  9,750   9,750  9,750  20,000      0  4,500  5,750    50%    25%   25%

        Platform  Couriers    Low  Median   High     Pay  Bonus   Fuel  Other  Carry  Fetch  Wait
        Kilat            1  9,750   9,750  9,750  20,000      0  4,500  5,750    50%    25%   25%

        Low and High are quartiles: the middle half of a group's couriers take home between them.
        Pay, Bonus, Fuel and Other are per hour. Carry, Fetch and Wait are shares of working time.
        Each of those seven is its own median, so they need not add up.
        A group is left out unless at least 1 courier each worked 60 minutes or more in it.

        Totals for 1 courier
        Working hours                     2.0
          carrying                        1.0
          fetching                        0.5
          waiting                         0.5
        Kilometers carrying              20.0
        Kilometers empty                 10.0
        Kilometers off duty              10.0
        Pay and bonuses                40,000
        Fuel for work                   9,000
        Other costs for work           11,500
        Take-home pay                  19,500
        Fuel off duty, not taken off    3,000
        Other costs, not taken off    362,500

        """,
    }
  })
}

test "a platform's subscription is borne by its own time, and phone data by all" with scenarios {
  diary = Diary {
    trips: """
      Ani,Kilat,Tebet,2027-01-04 08:00,2027-01-04 08:30,2027-01-04 09:30,40000,20
      Ani,Antar,Tebet,2027-01-04 11:00,2027-01-04 11:00,2027-01-04 12:00,30000,10
      """,
    online: """
      Ani,Kilat,Tebet,2027-01-04 08:00,2027-01-04 12:00
      Ani,Antar,Tebet,2027-01-04 10:00,2027-01-04 12:00
      """,
    odometer: """
      Ani,2027-01-04 08:00,1000
      Ani,2027-01-04 12:00,1042
      """,
    fuel: "Ani,2027-01-04 07:50,12600\n",
    costs: """
      Ani,work,Kilat,2027-01-04,2027-01-10,35000
      Ani,work,,2027-01-01,2027-01-31,124000
      """,
  }

  on_machine(() => {
    expect diary.report("--costs --by platform --csv") == published(
      [
        ",,,1,12100,12100,12100,17500,0,3150,2250,50,12,38",
        "Antar,,,1,16400,16400,16400,20000,0,2600,1000,67,0,33",
        "Kilat,,,1,9520,9520,9520,16000,0,3480,3000,40,20,40",
      ],
      with_costs: true,
    )
  })
}

test "costs count for days off but not for a break, and a cost of 0 will do" with scenarios {
  var diary = Diary {
    costs: """
      Ani,motorcycle,,2027-01-01,2027-01-31,310000
      Ani,work,,2027-01-01,2027-01-31,31000
      Ani,motorcycle,,2027-01-05,2027-01-09,90000
      Budi,motorcycle,,2027-01-01,2027-01-31,310000
      Budi,work,,2027-01-01,2027-01-31,31000
      Citra,work,,2027-01-01,2027-01-31,0
      Dewi,work,,2026-12-29,2027-01-04,14000
      Dewi,work,,2027-01-05,2027-01-11,14000
      Eko,motorcycle,,2027-01-04,2027-01-04,30000
      """,
  }

  diary.add_morning("01-04", 1000, 1030, "Ani", "Cilandak")
  diary.add_morning("01-10", 1630, 1660, "Ani", "Cilandak")
  diary.add_morning("01-04", 1000, 1030, "Budi", "Gambir", fuel: 30_000)
  diary.add_morning("01-10", 1170, 1200, "Budi", "Gambir", fuel: 30_000)
  diary.add_morning("01-04", 1000, 1030, "Citra", "Menteng")
  diary.add_morning("01-04", 1000, 1030, "Dewi", "Senen")
  diary.add_morning("01-04", 1000, 1030, "Eko", "Tebet")
  on_machine(() => {
    expect diary.report("--costs --by district --csv") == published(
      [
        ",,,5,8500,10000,14500,20000,0,4500,5500,50,25,25",
        ",Cilandak,,1,10000,10000,10000,20000,0,4500,5500,50,25,25",
        ",Gambir,,1,8500,8500,8500,20000,0,4500,7000,50,25,25",
        ",Menteng,,1,15500,15500,15500,20000,0,4500,0,50,25,25",
        ",Senen,,1,14500,14500,14500,20000,0,4500,1000,50,25,25",
        ",Tebet,,1,500,500,500,20000,0,4500,15000,50,25,25",
      ],
      with_costs: true,
    )
  })
}

test "a canceled trip's expenses go with its minutes, and take-home pay may be negative"
    with scenarios {
  diary = Diary {
    trips: """
      Ani,Kilat,Tebet,2027-01-04 09:00,2027-01-04 09:30,2027-01-04 10:30,40000,20,
      Ani,Kilat,Tebet,2027-01-04 10:50,,2027-01-04 11:10,2000,,2000
      """,
    online: "Ani,Kilat,Tebet,2027-01-04 09:00,2027-01-04 13:00\n",
    odometer: """
      Ani,2027-01-04 09:00,1000
      Ani,2027-01-04 13:00,1038
      """,
    fuel: "Ani,2027-01-04 07:50,11400\n",
    costs: """
      Ani,motorcycle,,2027-01-04,2027-01-04,19000
      Ani,work,,2027-01-04,2027-01-04,4000
      """,
    extra_column: "expenses",
  }

  on_machine(() => {
    expect diary.report("--costs --by time") == CommandResult {
      stdout: """
        Take-home pay per working hour, in rupiah, after fuel and other costs

                       Couriers     Low  Median    High     Pay  Bonus   Fuel  Other  Carry  Fetch  Wait
        All work              1   1,400   1,400   1,400  10,500      0  2,850  6,250    25%    21%   54%

        Time of day    Couriers     Low  Median    High     Pay  Bonus   Fuel  Other  Carry  Fetch  Wait
        Morning 06-11         1   8,600   8,600   8,600  20,500      0  3,900  8,000    50%    33%   17%
        Midday 11-15          1  -5,800  -5,800  -5,800     500      0  1,800  4,500     0%     8%   92%

        Low and High are quartiles: the middle half of a group's couriers take home between them.
        Pay, Bonus, Fuel and Other are per hour. Carry, Fetch and Wait are shares of working time.
        Each of those seven is its own median, so they need not add up.
        A group is left out unless at least 1 courier each worked 60 minutes or more in it.

        Totals for 1 courier
        Working hours                    4.0
          carrying                       1.0
          fetching                       0.8
          waiting                        2.2
        Kilometers carrying             20.0
        Kilometers empty                18.0
        Kilometers off duty              0.0
        Pay and bonuses               42,000
        Fuel for work                 11,400
        Other costs for work          25,000
        Take-home pay                  5,600
        Fuel off duty, not taken off       0
        Other costs, not taken off         0

        """,
    }
  })
}

test "without --costs, the records of other costs aren't read" with scenarios {
  var diary = Diary {
    costs: "Ani,motorcycle,,2027-01-01,2027-01-31,310000\nAni,tires,,soon,,a lot\n",
    extra_column: "expenses",
  }

  diary.add_morning("01-04", 1000, 1030, extra_cell: "parking")
  on_machine(() => {
    expect diary.report("--by platform --csv") == published([
      ",,,1,15500,15500,15500,20000,0,4500,50,25,25",
      "Kilat,,,1,15500,15500,15500,20000,0,4500,50,25,25",
    ])
    expect diary.report("--costs") == CommandResult {
      exit_code: 1,
      stderr: """
        p/trips.csv:2: expenses must be whole rupiah in digits alone, such as 12500, up to a billion
        p/costs.csv:3: kind must be motorcycle or work
        earnings: no report, because of 2 problems in the records

        """,
    }
  })
}

test "with --costs, every folder needs costs.csv" with scenarios {
  with_members(() => {
    Diary { ..on_two_apps("ani", 10_000), costs: "" }.write("ani")
    expect run_command("{everyone} --costs") == CommandResult {
      exit_code: 2,
      stderr: "earnings: budi/costs.csv: no such file or folder\n",
    }
  })
}

test "a cost for a platform that only someone else worked on is refused" with scenarios {
  var diary = Diary {
    costs: "Budi,work,Antar,2027-01-01,2027-01-31,62000\nAni,work,Antar,2027-01-01,2027-01-31,62000\n",
  }

  diary.add_morning("01-04", 1000, 1030)
  diary.add_morning("01-04", 1000, 1030, "Budi", platform: "Antar")
  on_machine(() => {
    expect diary.report("--costs")
      == refused("p/costs.csv:3: this courier has no working time on this platform")
  })
}

test "a member whose only cost is for last year is refused" with scenarios {
  var diary = Diary {
    costs: "Ani,work,,2027-01-01,2027-01-31,62000\nBudi,work,,2026-01-01,2026-01-31,62000\n",
  }

  diary.add_morning("01-04", 1000, 1030)
  diary.add_morning("01-04", 1000, 1030, "Budi")
  on_machine(() => {
    expect diary.report("--costs") == refused(
      "p/odometer.csv:4: this courier has no row in costs.csv for any of their recorded days; if there were no costs, add a cost of 0"
    )
  })
}

test "a cost in an earlier folder doesn't change how its platform is printed" with scenarios {
  var diary = Diary { costs: "" }
  diary.add_morning("01-04", 1000, 1030)
  on_machine(() => {
    diary.write("q")
    expect Diary { costs: "ani,work,KI LAT,2027-01-04,2027-01-04,2000\n" }.report(
      "q --costs --by platform --csv"
    )
      == published(
        [
          ",,,1,14500,14500,14500,20000,0,4500,1000,50,25,25",
          "Kilat,,,1,14500,14500,14500,20000,0,4500,1000,50,25,25",
        ],
        with_costs: true,
      )
  })
}

type Minimum = Int where 1 <= it <= 10
type Minutes = Int where 1 <= it <= 60

// The members' rates for all work, and a rupiah above each, where those may be a floor.
fn floors_at_rates(ledgers: [Ledger]) -> List<Rupiah> {
  ledgers
    .filter(ledger => not ledger.cells.is_empty())
    .map(ledger => plain_report.take_home_rate(ledger.cells.values()))
    .flat_map(rate => [rate, rate + 1].filter_map(floor => Rupiah.of(floor)))
}

// The words of each line of a report, less the floor's two columns and its line of the legend.
fn words_apart_from_floor(report: Str) -> List<List<Text>> {
  has_floor = report.contains("\nBelow is ")
  later_columns = if report.contains("Other") { 7 } else { 6 }
  report.lines().filter(line => not line.starts_with("Below is ")).map(line => {
    var words = line.words().map(word => "{word}")
    if has_floor and (line.ends_with("%") or line.ends_with(" Wait")) {
      words.remove_range(words.size - later_columns - 2, words.size - later_columns)
    }

    words
  })
}

// ledger.tests checks each courier's ledger. This checks the way from the files to the ledgers, and
// from those to what's printed.
test "the report agrees with a plain version, for members whose rows are in several folders" (
  days: [Day; 9],
  bills: [List<Bill>; 9],
  with_costs: Bool,
  starts: [Folder; 9],
  split: Split,
  minimum: Minimum,
  minutes: Minutes,
  any_floor: Rupiah,
) with scenarios {
  couriers = List.filled_by(9, at => drawn.with_bills(drawn.courier(days[at]), bills[at]))
  workers = couriers.filter(courier => courier.trips.size + courier.online.size > 0)
  ledgers = couriers.map(courier => samples.ledger_of(drawn.sorted(courier), with_costs))
  var command = "{folders.all} --min-couriers {minimum} --min-minutes {minutes}"
  if with_costs { command.add(" --costs") }
  if split.platform { command.add(" --by platform") }
  if split.district { command.add(" --by district") }
  if split.time { command.add(" --by time") }
  splits: List<Split> = if split == Split {} {
    [Split {}, Split { platform: true }, Split { district: true }, Split { time: true }]
  } else {
    [Split {}, split]
  }

  expected = splits.flat_map(each => plain_report.rows(ledgers, each, minimum, minutes, with_costs))
  on_machine(() => {
    folders.write(couriers, starts)
    (as_csv, as_text) = (run_command("{command} --csv"), run_command(command))
    if expected.is_empty() {
      expect as_csv == as_text and as_text == too_few(minimum)
      return
    }

    expect csv.rows(as_csv.stdout, ',')[1..] == expected
    report = as_text.stdout
    expect report.lines().count(line => line.ends_with("%")) == expected.size
    expect report.contains("at least {minimum} courier") and report.contains("worked {minutes} min")
    expect report.contains("Totals for {workers.size} courier")
    expect total(report, "Pay and bonuses") == workers.sum(
      courier => courier.trips.sum(trip => Int(trip.pay))
        + courier.bonuses.sum(bonus => Int(bonus.amount))
    )

    off_duty = ledgers.sum(ledger => ledger.off_duty_fuel)
    expect total(report, "Fuel off duty") == off_duty
    expect total(report, "Fuel for work") == couriers.size * drawn.fuel_cost - off_duty
    if with_costs {
      not_taken = ledgers.sum(ledger => ledger.other_not_taken)
      expect total(report, "Other costs, not taken off") == not_taken
      expect total(report, "Other costs for work")
        == couriers.sum(
          courier => courier.costs.sum(cost => Int(cost.amount))
            + courier.trips.sum(trip => Int(trip.expenses))
        ) - not_taken
    }

    expect not report.lower_ascii().contains("member")

    expect words_apart_from_floor(run_command("{command} --floor {any_floor}").stdout)
      == words_apart_from_floor(report)
    for floor in [any_floor] + floors_at_rates(ledgers) {
      expect csv.rows(run_command("{command} --floor {floor} --csv").stdout, ',')[1..]
        == splits.flat_map(
          each => plain_report.rows(ledgers, each, minimum, minutes, with_costs, floor)
        )
    }
  })
}

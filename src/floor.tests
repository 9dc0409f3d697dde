// What the command prints with --floor.
import csv
import server/scenarios { CommandResult, run_command }
import ./diaries { courier_names, mornings_paying }
import ./main { everyone, on_machine, with_members }
import ./results { published }

test "a floor is a whole number from 0 to a billion" with scenarios {
  with_members(() => {
    expect run_command("{everyone} --floor {each("0", "1000000000")}").exit_code == 0
    for value in [
      "16.000", "16,000", "-1", "1000000001", "99999999999999999999", "Rp1", "1e3", "",
    ] {
      result = run_command("{everyone} --floor {value}")
      expect result.exit_code == 2 and result.stdout == "" and result.stderr.contains("--floor")
    }
  })
}

test "Below comes right after High, and goes by each courier's rate in the group" with scenarios {
  with_members(() => {
    rows = csv.rows(run_command("{everyone} --by district --csv --floor 16200").stdout, ',')
    expect rows.map(row => row[6..8].join(" "))
      == ["take_home_high below_floor", "17200 2", "21400 0", "13000 5"]
  })
}

// The five take home 14,200 to 18,200 in all, 21,400 in Menteng and 7,000 to 15,000 in Tebet.
test "Short is given only where the minimum number of couriers are below" with scenarios {
  with_members(() => {
    (options, expected) = each(
      ("--floor 14201", "1 - / 0 - / 4 -"),
      ("--floor 18200", "4 - / 0 - / 5 7,200"),
      ("--floor 18200 --min-couriers 4", "4 2,500 / 0 - / 5 7,200"),
    )
    command = "{everyone} --by district {options}"
    lines = run_command(command).stdout.lines().filter(line => line.ends_with("%"))
    expect lines.map(line => line.words().list().last_items(8)[..2].join(" ")).join(" / ")
      == expected
    rows = csv.rows(run_command("{command} --csv").stdout, ',')
    expect rows[1..].map(row => row[7..9].join(" ")).join(" / ")
      == expected.replace("-", "").replace(",", "")
  })
}

test "every table shows who is below the floor, and a rate that equals it isn't below"
    with scenarios {
  on_machine(() => {
    mornings_paying([33_000, 35_000, 37_000, 39_000, 40_000, 45_000]).write("p")
    expect run_command("p --floor 16000") == CommandResult {
      stdout: """
        Take-home pay per working hour, in rupiah, after fuel

                       Couriers     Low  Median    High  Below  Short     Pay  Bonus   Fuel  Carry  Fetch  Wait
        All work              6  13,250  14,500  15,375      5  2,000  19,000      0  4,500    50%    25%   25%

        Platform       Couriers     Low  Median    High  Below  Short     Pay  Bonus   Fuel  Carry  Fetch  Wait
        Kilat                 6  13,250  14,500  15,375      5  2,000  19,000      0  4,500    50%    25%   25%

        District       Couriers     Low  Median    High  Below  Short     Pay  Bonus   Fuel  Carry  Fetch  Wait
        Tebet                 6  13,250  14,500  15,375      5  2,000  19,000      0  4,500    50%    25%   25%

        Time of day    Couriers     Low  Median    High  Below  Short     Pay  Bonus   Fuel  Carry  Fetch  Wait
        Morning 06-11         6  13,250  14,500  15,375      5  2,000  19,000      0  4,500    50%    25%   25%

        Low and High are quartiles: the middle half of a group's couriers take home between them.
        Below is how many take home less than 16,000 an hour. Short is their median shortfall.
        Pay, Bonus and Fuel are per hour. Carry, Fetch and Wait are shares of working time.
        Each of those six is its own median, so they need not add up.
        A group is left out unless at least 5 couriers each worked 60 minutes or more in it.
        It's also left out if some couriers, but fewer than 5, worked outside it.

        Totals for 6 couriers
        Working hours                    12.0
          carrying                        6.0
          fetching                        3.0
          waiting                         3.0
        Kilometers carrying             120.0
        Kilometers empty                 60.0
        Kilometers off duty               0.0
        Pay and bonuses               229,000
        Fuel for work                  54,000
        Take-home pay                 175,000
        Fuel off duty, not taken off        0

        """,
    }

    expect run_command("p --by platform --csv --floor 12000") == published(
      [
        ",,,6,13250,14500,15375,0,,19000,0,4500,50,25,25",
        "Kilat,,,6,13250,14500,15375,0,,19000,0,4500,50,25,25",
      ],
      with_floor: true,
    )
  })
}

test "a courier may be below the floor on one platform and not on another" with scenarios {
  var diary = mornings_paying([43_000, 41_000, 53_000], "Antar")
  for at, pay in [33_000, 39_000, 37_000] {
    diary.add_morning("01-05", 1030, 1060, courier_names[at], pay: pay)
  }

  on_machine(() => {
    diary.write("p")
    expect run_command("p --by platform --min-couriers 2 --floor 16000") == CommandResult {
      stdout: """
        Take-home pay per working hour, in rupiah, after fuel

                  Couriers     Low  Median    High  Below  Short     Pay  Bonus   Fuel  Carry  Fetch  Wait
        All work         3  15,000  15,500  16,750      2  1,000  20,000      0  4,500    50%    25%   25%

        Platform  Couriers     Low  Median    High  Below  Short     Pay  Bonus   Fuel  Carry  Fetch  Wait
        Antar            3  16,500  17,000  19,500      0      -  21,500      0  4,500    50%    25%   25%
        Kilat            3  13,000  14,000  14,500      3  2,000  18,500      0  4,500    50%    25%   25%

        Low and High are quartiles: the middle half of a group's couriers take home between them.
        Below is how many take home less than 16,000 an hour. Short is their median shortfall.
        Pay, Bonus and Fuel are per hour. Carry, Fetch and Wait are shares of working time.
        Each of those six is its own median, so they need not add up.
        A group is left out unless at least 2 couriers each worked 60 minutes or more in it.
        It's also left out if some couriers, but fewer than 2, worked outside it.

        Totals for 3 couriers
        Working hours                    12.0
          carrying                        6.0
          fetching                        3.0
          waiting                         3.0
        Kilometers carrying             120.0
        Kilometers empty                 60.0
        Kilometers off duty               0.0
        Pay and bonuses               246,000
        Fuel for work                  54,000
        Take-home pay                 192,000
        Fuel off duty, not taken off        0

        """,
    }
  })
}

test "a median shortfall of 1,500.5 goes to the even rupiah" with scenarios {
  on_machine(() => {
    mornings_paying([37_000, 39_002, 41_002]).write("p")
    expect run_command("p --by district --csv --min-couriers 2 --floor 16001") == published(
      [
        ",,,3,14500,15001,15501,2,1500,19501,0,4500,50,25,25",
        ",Tebet,,3,14500,15001,15501,2,1500,19501,0,4500,50,25,25",
      ],
      with_floor: true,
    )
  })
}

test "Below leaves out a rate that rounds up to the floor, and someone who worked too little"
    with scenarios {
  var diary = mornings_paying([37_000, 39_000, 40_999])
  diary.online.add("Dewi,Kilat,Tebet,2027-01-04 08:00,2027-01-04 08:30\n")
  diary.odometer.add("Dewi,2027-01-04 08:00,500\nDewi,2027-01-04 08:30,505\n")
  diary.fuel.add("Dewi,2027-01-04 07:50,1500\n")
  on_machine(() => {
    diary.write("p")
    expect run_command("p --by time --csv --min-couriers 2 --floor 16000") == published(
      [
        ",,,3,14500,15000,15500,2,1500,19500,0,4500,50,25,25",
        ",,Morning 06-11,3,14500,15000,15500,2,1500,19500,0,4500,50,25,25",
      ],
      with_floor: true,
    )
  })
}

test "with --costs, the floor is compared with what's left after them" with scenarios {
  var diary = mornings_paying([40_000, 44_000])
  diary.costs =
    "Ani,motorcycle,,2027-01-01,2027-01-31,310000\nBudi,work,,2027-01-01,2027-01-31,186000\n"
  on_machine(() => {
    diary.write("p")
    expect run_command("p --costs --by platform --csv --min-couriers 2 --floor 15000") == published(
      [
        ",,,2,11500,12500,13500,2,2500,21000,0,4500,4000,50,25,25",
        "Kilat,,,2,11500,12500,13500,2,2500,21000,0,4500,4000,50,25,25",
      ],
      with_costs: true,
      with_floor: true,
    )
  })
}

test "a loss is below a floor of 0" with scenarios {
  var diary = mornings_paying([40_000])
  diary.costs = "Ani,motorcycle,,2027-01-04,2027-01-04,35000\n"
  on_machine(() => {
    expect diary.report("--costs --by platform --floor 0") == CommandResult {
      stdout: """
        Take-home pay per working hour, in rupiah, after fuel and other costs

                  Couriers     Low  Median    High  Below  Short     Pay  Bonus   Fuel   Other  Carry  Fetch  Wait
        All work         1  -2,000  -2,000  -2,000      1  2,000  20,000      0  4,500  17,500    50%    25%   25%

        Platform  Couriers     Low  Median    High  Below  Short     Pay  Bonus   Fuel   Other  Carry  Fetch  Wait
        Kilat            1  -2,000  -2,000  -2,000      1  2,000  20,000      0  4,500  17,500    50%    25%   25%

        Low and High are quartiles: the middle half of a group's couriers take home between them.
        Below is how many take home less than 0 an hour. Short is their median shortfall.
        Pay, Bonus, Fuel and Other are per hour. Carry, Fetch and Wait are shares of working time.
        Each of those seven is its own median, so they need not add up.
        A group is left out unless at least 1 courier each worked 60 minutes or more in it.

        Totals for 1 courier
        Working hours                    2.0
          carrying                       1.0
          fetching                       0.5
          waiting                        0.5
        Kilometers carrying             20.0
        Kilometers empty                10.0
        Kilometers off duty              0.0
        Pay and bonuses               40,000
        Fuel for work                  9,000
        Other costs for work          35,000
        Take-home pay                 -4,000
        Fuel off duty, not taken off       0
        Other costs, not taken off         0

        """,
    }
  })
}

// The layout of the text and the CSV.
import csv
import server/scenarios { CommandResult, run_command }
import ./diaries { on_two_apps }
import ./main { everyone, with_members }

test "the report for five couriers, as worked out by hand" with scenarios {
  with_members(() => {
    expect run_command(everyone) == CommandResult {
      stdout: """
        Take-home pay per working hour, in rupiah, after fuel

                       Couriers     Low  Median    High     Pay  Bonus   Fuel  Carry  Fetch  Wait
        All work              5  15,200  16,200  17,200  17,000  2,500  3,300    50%    17%   33%

        Platform       Couriers     Low  Median    High     Pay  Bonus   Fuel  Carry  Fetch  Wait
        Red                   5  17,829  17,829  17,829  17,143  4,286  3,600    43%    14%   43%

        District       Couriers     Low  Median    High     Pay  Bonus   Fuel  Carry  Fetch  Wait
        Menteng               5  21,400  21,400  21,400  20,000  5,000  3,600    50%    17%   33%
        Tebet                 5   9,000  11,000  13,000  14,000      0  3,000    50%    17%   33%

        Time of day    Couriers     Low  Median    High     Pay  Bonus   Fuel  Carry  Fetch  Wait
        Morning 06-11         5   9,000  11,000  13,000  14,000      0  3,000    50%    17%   33%
        Midday 11-15          5  21,400  21,400  21,400  20,000  5,000  3,600    50%    17%   33%

        Low and High are quartiles: the middle half of a group's couriers take home between them.
        Pay, Bonus and Fuel are per hour. Carry, Fetch and Wait are shares of working time.
        Each of those six is its own median, so they need not add up.
        A group is left out unless at least 5 couriers each worked 60 minutes or more in it.
        It's also left out if some couriers, but fewer than 5, worked outside it.

        Totals for 5 couriers
        Working hours                    10.0
          carrying                        5.0
          fetching                        1.7
          waiting                         3.3
        Kilometers carrying              50.0
        Kilometers empty                 60.0
        Kilometers off duty              40.0
        Pay and bonuses               195,000
        Fuel for work                  33,000
        Take-home pay                 162,000
        Fuel off duty, not taken off   12,000

        """,
    }

    expect run_command("eko dewi citra budi ani") == run_command(everyone)
    expect run_command("{everyone} --min-minutes 50").stdout.contains("Green")
  })
}

test "a table with no group to publish says only that" with scenarios {
  with_members(() => {
    lines = run_command("{everyone} --by platform --min-minutes 120").stdout
      .lines()
      .map(line => line.words().list().join(" "))
    expect lines[5].starts_with("Platform ") and lines[6..8] == ["(none can be published)", ""]
  })
}

test "--by combines groups, and --csv prints them for a spreadsheet" with scenarios {
  with_members(() => {
    expect run_command("{everyone} --by time --by platform --by time --min-minutes 30 --csv")
      == CommandResult {
        stdout: """
          platform,district,time_of_day,couriers,take_home_low,take_home_median,take_home_high,pay,bonus,fuel,carrying_percent,fetching_percent,waiting_percent
          ,,,5,15200,16200,17200,17000,2500,3300,50,17,33
          Green,,Morning 06-11,5,11520,13920,16320,16800,0,2880,60,20,20
          Red,,Midday 11-15,5,21400,21400,21400,20000,5000,3600,50,17,33

          """,
      }

    expect run_command("{everyone} --by platform --by district").stdout.contains("\nRed / Menteng ")
  })
}

test "in a spreadsheet, a name can't run as a formula and a loss is still a number" with scenarios {
  with_members(() => {
    on_two_apps("ani", 0, second_district: "=1+1").write("ani")
    output = run_command("ani --min-couriers 1 --by district --csv").stdout
    expect csv.rows(output, ',')[2..].map(row => "{row[1]} {row[5]}")
      == ["'=1+1 21400", "Tebet -3000"]
  })
}

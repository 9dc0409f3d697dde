// Tests of the command as a whole. `on_machine` runs the real main on a simulated machine.
//
// A rule's tests are with its module, such as repeats.tests. The rules that span modules have
// minimum.tests, floor.tests and ties.tests. The helpers that tests share are in diaries.tests,
// results.tests, sheets.tests, samples.tests, drawn.tests, folders.tests and plain_report.tests.
import csv
import server/scenarios { CommandResult, run_command }
import ./diaries { Diary, on_two_apps }
import ./drawn { Bill, Day }
import ./folders { Folder }
import ./ledger { Ledger }
import ./plain_report { Split }
import ./records { Rupiah }
import ./results { too_few, total }
import ./samples

pub fn on_machine(scene: fn()) { scenarios.run(main, autostart: false, scene) }

pub const everyone = "ani budi citra dewi eko"

// Each of `everyone` has a folder under their own name.
pub fn with_members(scene: fn()) {
  on_machine(() => {
    for index, name in everyone.words().list() {
      on_two_apps(name, 10_000 + 2000 * index).write(name)
    }

    scene()
  })
}

type Minimum = Int where 1 <= it <= 10
type Minutes = Int where 1 <= it <= 60

// The members' rates for all work, and a rupiah above each, where those may be a floor.
fn floors_at_rates(ledgers: [Ledger]) -> List<Rupiah> {
  ledgers
    .filter(ledger => not ledger.cells.is_empty())
    .map(ledger => plain_report.take_home_rate(ledger.cells.values()))
    .flat_map(rate => [rate, rate + 1].filter_map(floor => Rupiah.of(floor)))
}

// The words of each line of a report, less the floor's two columns and its line of the legend.
fn words_apart_from_floor(report: Str) -> List<List<Text>> {
  has_floor = report.contains("\nBelow is ")
  later_columns = if report.contains("Other") { 7 } else { 6 }
  report.lines().filter(line => not line.starts_with("Below is ")).map(line => {
    var words = line.words().map(word => "{word}")
    if has_floor and (line.ends_with("%") or line.ends_with(" Wait")) {
      words.remove_range(words.size - later_columns - 2, words.size - later_columns)
    }

    words
  })
}

test "every one of many folders is read, and is in the totals" with scenarios {
  with_members(() => {
    folder_names = List.filled_by(60, number => "m{number}")
    for name in folder_names { on_two_apps(name, 10_000).write(name) }
    report = run_command("{folder_names.join(" ")} --min-couriers 60").stdout
    expect report.ends_with("""
      Totals for 60 couriers
      Working hours                     120.0
        carrying                         60.0
        fetching                         20.0
        waiting                          40.0
      Kilometers carrying               600.0
      Kilometers empty                  720.0
      Kilometers off duty               480.0
      Pay and bonuses               2,100,000
      Fuel for work                   396,000
      Take-home pay                 1,704,000
      Fuel off duty, not taken off    144,000

      """)
  })
}

test "one member's bad records stop everyone's report" with scenarios {
  with_members(() => {
    Diary { ..on_two_apps("fitri", 10_000), fuel: each("", "fitri,,9000\n") }.write("fitri")
    result = run_command("{everyone} fitri")
    expect result.exit_code == 1 and result.stdout == ""
    expect result.stderr.ends_with("no report, because of 1 problem in the records\n")
  })
}

test "a missing file or a wrong option exits with 2" with scenarios {
  with_members(() => {
    expect run_command("x")
      == CommandResult { exit_code: 2, stderr: "earnings: x/trips.csv: no such file or folder\n" }
    expect run_command(each("", "ani --min-couriers 0", "ani --min-minutes 0")).exit_code == 2
  })
}

// ledger.tests checks each courier's ledger. This checks the way from the files to the ledgers, and
// from those to what's printed.
test "the report agrees with a plain version, for members whose rows are in several folders" (
  days: [Day; 9],
  bills: [List<Bill>; 9],
  with_costs: Bool,
  starts: [Folder; 9],
  split: Split,
  minimum: Minimum,
  minutes: Minutes,
  any_floor: Rupiah,
) with scenarios {
  couriers = List.filled_by(9, at => drawn.with_bills(drawn.courier(days[at]), bills[at]))
  workers = couriers.filter(courier => courier.trips.size + courier.online.size > 0)
  ledgers = couriers.map(courier => samples.ledger_of(drawn.sorted(courier), with_costs))
  var command = "{folders.all} --min-couriers {minimum} --min-minutes {minutes}"
  if with_costs { command.add(" --costs") }
  if split.platform { command.add(" --by platform") }
  if split.district { command.add(" --by district") }
  if split.time { command.add(" --by time") }
  splits: List<Split> = if split == Split {} {
    [Split {}, Split { platform: true }, Split { district: true }, Split { time: true }]
  } else {
    [Split {}, split]
  }

  expected = splits.flat_map(each => plain_report.rows(ledgers, each, minimum, minutes, with_costs))
  on_machine(() => {
    folders.write(couriers, starts)
    (as_csv, as_text) = (run_command("{command} --csv"), run_command(command))
    if expected.is_empty() {
      expect as_csv == as_text and as_text == too_few(minimum)
      return
    }

    expect csv.rows(as_csv.stdout, ',')[1..] == expected
    report = as_text.stdout
    expect report.lines().count(line => line.ends_with("%")) == expected.size
    expect report.contains("at least {minimum} courier") and report.contains("worked {minutes} min")
    expect report.contains("Totals for {workers.size} courier")
    expect total(report, "Pay and bonuses") == workers.sum(
      courier => courier.trips.sum(trip => Int(trip.pay))
        + courier.bonuses.sum(bonus => Int(bonus.amount))
    )

    off_duty = ledgers.sum(ledger => ledger.off_duty_fuel)
    expect total(report, "Fuel off duty") == off_duty
    expect total(report, "Fuel for work") == couriers.size * drawn.fuel_cost - off_duty
    if with_costs {
      not_taken = ledgers.sum(ledger => ledger.other_not_taken)
      expect total(report, "Other costs, not taken off") == not_taken
      expect total(report, "Other costs for work")
        == couriers.sum(
          courier => courier.costs.sum(cost => Int(cost.amount))
            + courier.trips.sum(trip => Int(trip.expenses))
        ) - not_taken
    }

    expect not report.lower_ascii().contains("member")

    expect words_apart_from_floor(run_command("{command} --floor {any_floor}").stdout)
      == words_apart_from_floor(report)
    for floor in [any_floor] + floors_at_rates(ledgers) {
      expect csv.rows(run_command("{command} --floor {floor} --csv").stdout, ',')[1..]
        == splits.flat_map(
          each => plain_report.rows(ledgers, each, minimum, minutes, with_costs, floor)
        )
    }
  })
}

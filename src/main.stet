// earnings FOLDER...
//
// Reads couriers' records and prints their take-home pay per working hour. Only this module reads
// or writes anything.
import cli
import io
import system
import ./figures { CourierCount, Dimension, Group, MinuteCount, Policy }
import ./pool { Pool }
import ./problems { Problem, Refused, Sheet }
import ./records { Rupiah }
import ./report { Report, Table }

// Pools couriers' records into take-home pay per working hour. Each FOLDER holds trips.csv,
// online.csv, bonuses.csv, odometer.csv and fuel.csv, and with --costs also costs.csv.
data Options {
  folders: Folders,
  by: List<Dimension>,             // print one table, split by this; repeat it to combine several
  costs: Bool,                     // also take off the costs that aren't fuel
  csv: Bool,                       // print the tables as CSV, for a spreadsheet
  floor: Rupiah?,                  // show how many fall short of this much an hour
  min_couriers: CourierCount = 5,  // publish a group only if it has N couriers
  min_minutes: MinuteCount = 60,   // count a courier in a group after N minutes of work there
}

type Folders = List<cli.File> where it.size > 0

Options is cli.Cli { folders as "FOLDER", by as "--by", floor as "--floor RUPIAH" }

type TooFewCouriers {}

fn read_pool(folders: [cli.File], with_costs: Bool) -> Pool {
  var records = Pool.new(with_costs)
  read_sheets(edit records, folders, Sheet.all.filter(sheet => sheet is not :costs))

  // These come last, so that --costs doesn't change which spelling of a platform is the first.
  if with_costs { read_sheets(edit records, folders, [:costs]) }
  records
}

fn read_sheets(edit records: Pool, folders: [cli.File], sheets: [Sheet]) {
  for index, folder in folders {
    for sheet in sheets {
      records.add_file(sheet, index, io.read("{folder.path()}/{sheet.file_name}"))
    }
  }
}

// Returns what each table is split by. The first has all work in one row.
fn groupings(chosen: [Dimension]) -> List<List<Dimension>> {
  if chosen.is_empty() { return [[], [:platform], [:district], [:time]] }
  [[], Dimension.all.filter(dimension => chosen.has(dimension))]
}

fn make_report(options: Options) -> Report {
  claim if succeeds { keeps_minimum(result, options) }

  // A row is drawn from all of the pool's couriers who worked long enough in its group.
  claim if succeeds {
    last Pool.ledgers returned ledgers
      and figures.couriers_in(ledgers, Group {}, options.min_minutes) >= options.min_couriers
      and every each in result.tables {
        every row in each.rows {
          row.couriers == figures.couriers_in(ledgers, row.group, options.min_minutes)
            and figures.is_range_of(
              row.take_home,
              figures.rates_in(ledgers, row.group, options.min_minutes),
            )
        }
      }
  }

  // No row can be compared with all work to find what just a few couriers earned.
  claim if succeeds {
    last Pool.ledgers returned ledgers and every each in result.tables {
      every row in each.rows {
        figures.hides_those_outside(row.group, ledgers, result.policy)
      }
    }
  }

  // Below and Short go by the same couriers' rates, and by the floor that the report names.
  claim if succeeds {
    last Pool.ledgers returned ledgers
      and result.floor == options.floor
      and every each in result.tables {
        every row in each.rows {
          figures.is_below_floor_of(
            row.below_floor,
            figures.rates_in(ledgers, row.group, options.min_minutes),
            options.floor,
            options.min_couriers,
          )
        }
      }
  }

  // Nothing that may be published is left out.
  claim if succeeds {
    last Pool.ledgers returned ledgers
      and figures.are_totals_of(result.totals, ledgers)
      and every each in result.tables {
        figures.has_every_group(each.rows, ledgers, each.by, result.policy)
      }
  }

  var records = read_pool(options.folders, options.costs)
  ledgers = records.ledgers()
  policy = Policy { min_couriers: options.min_couriers, min_minutes: options.min_minutes }
  totals = figures.totals(ledgers, policy) else fail TooFewCouriers {}
  Report {
    policy,
    with_costs: options.costs,
    floor: options.floor,
    totals,
    tables: groupings(options.by)
      .map(by => Table { by, rows: figures.rows(ledgers, by, policy, options.floor) }),
    platforms: records.platforms.spellings,
    districts: records.districts.spellings,
  }
}

// Every figure has as many couriers behind it as were asked for, and the report says how many that
// is.
spec fn keeps_minimum(report: Report, options: Options) -> Bool {
  report.policy.min_couriers == options.min_couriers
    and report.policy.min_minutes == options.min_minutes
    and report.totals.couriers >= options.min_couriers
    and every each in report.tables {
      every row in each.rows {
        row.couriers >= options.min_couriers
          and if row.below_floor is some(below) and below.median_shortfall is not none {
            below.couriers >= options.min_couriers
          }
      }
    }
}

fn render(report: Report, options: Options) -> Text {
  if options.csv { report.csv() } else { report.text() }
}

fn print_report(report: Report, options: Options) fails io.Error {
  claim if succeeds { io.printed() == render(report, options).bytes }

  output = render(report, options)
  io.with_stdout(print => print(output))
}

// Apart from --help, nothing is printed but a report that keeps the command line's minimum.
claim never uses Stdout except [print_report, cli.read, cli.report]

claim before print_report(report, _) {
  last cli.read<Options>(_, _, _, _, _) returned options and keeps_minimum(report, options)
}

claim before print_report(report, _) { last make_report returned made and identical(made, report) }

fn report_problems(problems: [Problem], folders: [cli.File]) -> u8 {
  for problem in problems.sorted_by(
    each => (each.origin.folder, Int(each.sheet), each.origin.line)
  ) {
    file = "{folders[problem.origin.folder].text().trim_suffix("/")}/{problem.sheet.file_name}"
    io.print_error("{file}:{problem.origin.line}: {problem.message}")
  }

  stop(1, "no report, because of {problems.size.with_noun("problem", "problems")} in the records")
}

fn stop(exit_code: u8, message: Str) -> u8 {
  io.report(exit_code, "earnings: {system.unquoted_line(message)}")
}

fn main() -> u8 {
  options = cli.read<Options>("earnings") catch e { return cli.report(e) }
  result = make_report(options) catch failure {
    return match failure {
      Refused(refused) => report_problems(refused.problems, options.folders)
      TooFewCouriers(_) => stop(
        1,
        "no report, because too few couriers worked long enough (the minimum is {options.min_couriers})",
      )
      io.Error(error) => stop(2, error.unquoted())
    }
  }

  print_report(result, options) catch e { return stop(3, "the output is incomplete: {e}") }

  0
}

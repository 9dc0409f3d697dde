// What tests expect the command to print.
import server/scenarios { CommandResult }

// A report in CSV.
pub fn published(rows: [Str], with_costs: Bool = false, with_floor: Bool = false) -> CommandResult {
  floor = if with_floor { "below_floor,median_shortfall," } else { "" }
  other = if with_costs { "other," } else { "" }
  header = "platform,district,time_of_day,couriers,take_home_low,take_home_median,take_home_high,"
    + "{floor}pay,bonus,fuel,{other}carrying_percent,fetching_percent,waiting_percent"
  CommandResult { stdout: "{header}\n{rows.join("\n")}\n" }
}

pub fn refused(problem: Str) -> CommandResult {
  CommandResult {
    exit_code: 1,
    stderr: "{problem}\nearnings: no report, because of 1 problem in the records\n",
  }
}

pub fn too_few(minimum: Int) -> CommandResult {
  CommandResult {
    exit_code: 1,
    stderr: "earnings: no report, because too few couriers worked long enough (the minimum is {minimum})\n",
  }
}

// The number that ends the line of the totals which has this title.
pub fn total(report: Str, title: Str) -> Int? {
  line = try report.lines().first_where(each => each.starts_with(title))
  line.cut_last(' ').1?.replace(",", "").to_int()
}

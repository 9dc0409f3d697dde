// Writes out the figures. It's given only what may be published, and no courier's own records.
import csv
import printf
import unicode { Align }
import ./figures { Dimension, Group, Policy, Row, Totals }
import ./records { Rupiah }

pub data Table { by: List<Dimension>, rows: List<Row> }

pub data Report {
  policy: Policy,
  with_costs: Bool,
  floor: Rupiah?,
  totals: Totals,
  tables: List<Table>,
  platforms: List<Text>,
  districts: List<Text>,
}

fn Report.headings(self) -> List<Text> {
  floor = if @floor is none { "" } else { "Below Short" }
  costs = if @with_costs { "Fuel Other" } else { "Fuel" }
  "Couriers Low Median High {floor} Pay Bonus {costs} Carry Fetch Wait".words()
    .map(name => "{name}")
}

fn Report.csv_header(self) -> Text {
  floor = if @floor is none { "" } else { "below_floor median_shortfall" }
  costs = if @with_costs { "fuel other" } else { "fuel" }
  "platform district time_of_day couriers take_home_low take_home_median take_home_high "
    + "{floor} pay bonus {costs} carrying_percent fetching_percent waiting_percent"
}

pub fn Report.text(self) -> Text {
  costs = if @with_costs { "fuel and other costs" } else { "fuel" }
  [
    "Take-home pay per working hour, in rupiah, after {costs}\n",
    @tables_text(),
    legend(@policy, @with_costs, @floor),
    totals_text(@totals, @with_costs),
  ].join("\n")
}

fn Report.tables_text(self) -> Text {
  headings = @headings()
  var lines = List<List<Text>>(), notes = List<Size>()
  for each in @tables {
    title = each.by.map(dimension => dimension.heading).join(" / ")
    if not lines.is_empty() { lines.push([]) }
    lines.push([title] + headings)
    if each.rows.is_empty() {
      notes.push(lines.size)
      lines.push([])
    }

    for row in @in_order(each.rows) { lines.push([@label(row.group)] + @figures_of(row)) }
  }

  alignments = [Align.left] + List.filled(headings.size, Align.right)
  var aligned = unicode.format_table(lines, alignments).split('\n').map(line => "{line}")

  // The notes go in last, so that they don't widen the first column.
  for at in notes { aligned[at] = "(none can be published)" }
  aligned.join("\n")
}

// All of the tables as one. A group's column is empty where it takes in every value.
pub fn Report.csv(self) -> Text {
  var writer = csv.Writer.for_people(',', line_ending: :lf)
  writer.write_row(@csv_header().words().map(name => "{name}"))
  for each in @tables {
    for row in @in_order(each.rows) {
      for name in @names(row.group) {
        writer.write_cell(printf.replace_control_chars(name else ""))
      }

      for amount in @amounts(row) { writer.write_cell(amount.map(figure => "{figure}") else "") }
      for share in percentages(row) { writer.write_cell("{share}") }
      writer.end_row()
    }
  }

  writer.take_text()
}

// An amount is none where there's no figure to give.
fn Report.amounts(self, row: Row) -> List<Int?> {
  range = row.take_home
  costs: List<Int?> = if @with_costs { [row.fuel, row.other] } else { [row.fuel] }
  floor: List<Int?> = if row.below_floor is some(below) {
    [below.couriers, below.median_shortfall]
  } else {
    []
  }

  [row.couriers, range.low, range.median, range.high] + floor + [row.pay, row.bonus] + costs
}

fn percentages(row: Row) -> List<Int> { [row.carrying, row.fetching, row.waiting] }

fn Report.figures_of(self, row: Row) -> List<Text> {
  @amounts(row).map(amount => amount?.with_commas() else "-")
    + percentages(row).map(share => "{share}%")
}

fn Report.platform(self, group: Group) -> Str? { @platforms[Int(try group.platform)] }
fn Report.district(self, group: Group) -> Str? { @districts[Int(try group.district)] }

fn Report.names(self, group: Group) -> List<Str?> {
  [@platform(group), @district(group), group.day_part?.label]
}

fn Report.label(self, group: Group) -> Text {
  names = @names(group).filter_map(name => name)
  if names.is_empty() { "All work" } else { names.join(" / ") }
}

fn Report.in_order(self, rows: [Row]) -> List<Row> {
  rows.sorted_by(
    row => (
      unicode.name_key(@platform(row.group) else ""),
      unicode.name_key(@district(row.group) else ""),
      row.group.day_part.map(part => Int(part)) else 0,
    )
  )
}

fn legend(policy: Policy, with_costs: Bool, floor: Rupiah?) -> Text {
  (hourly, count) = if with_costs {
    ("Pay, Bonus, Fuel and Other", "seven")
  } else {
    ("Pay, Bonus and Fuel", "six")
  }

  floor_line = floor.map(
    amount => "Below is how many take home less than {amount.with_commas()} an hour. Short is their median shortfall.\n"
  )
  outside_line = if policy.min_couriers > 1 {
    "It's also left out if some couriers, but fewer than {policy.min_couriers.with_commas()}, worked outside it.\n"
  } else {
    ""
  }

  couriers = policy.min_couriers.with_noun("courier", "couriers")
  """
    Low and High are quartiles: the middle half of a group's couriers take home between them.
    {floor_line else ""}{hourly} are per hour. Carry, Fetch and Wait are shares of working time.
    Each of those {count} is its own median, so they need not add up.
    A group is left out unless at least {couriers} each worked {policy.min_minutes.with_noun("minute", "minutes")} or more in it.
    {outside_line}
    """
}

fn totals_text(totals: Totals, with_costs: Bool) -> Text {
  tally = totals.tally
  var lines: List<List<Text>> = [
    ["Working hours", hours(tally.seconds())],
    ["  carrying", hours(tally.carrying)],
    ["  fetching", hours(tally.fetching)],
    ["  waiting", hours(tally.waiting)],
    ["Kilometers carrying", kilometers(totals.distance.carrying)],
    ["Kilometers empty", kilometers(totals.distance.empty)],
    ["Kilometers off duty", kilometers(totals.distance.off_duty)],
    ["Pay and bonuses", (tally.pay + tally.bonus).with_commas()],
    ["Fuel for work", tally.fuel.with_commas()],
  ]

  if with_costs {
    lines.push(["Other costs for work", tally.other.with_commas()])
  }

  lines.push(["Take-home pay", tally.take_home().with_commas()])
  lines.push(["Fuel off duty, not taken off", totals.off_duty_fuel.with_commas()])
  if with_costs {
    lines.push(["Other costs, not taken off", totals.other_not_taken.with_commas()])
  }

  "Totals for {totals.couriers.with_noun("courier", "couriers")}\n"
    + unicode.format_table(lines, [:left, :right])
}

fn hours(seconds: Int) -> Text { to_tenths(seconds, 3600) }
fn kilometers(meters: Int) -> Text { to_tenths(meters, 1000) }

fn to_tenths(amount: Int, unit: Int) -> Text {
  tenths = amount.mul_div(10, unit, :half_even) else panic("a unit is more than ten")
  "{(tenths / 10).with_commas()}.{tenths % 10}"
}

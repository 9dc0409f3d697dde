// Writes out the figures. It's given only what may be published, and no courier's own records.
import csv
import printf
import unicode { Align }
import ./figures { Dimension, Group, Policy, Row, Totals }
import ./records { Rupiah }

pub data Table { by: List<Dimension>, rows: List<Row> }

pub data Report {
  policy: Policy,
  with_costs: Bool,
  floor: Rupiah?,
  totals: Totals,
  tables: List<Table>,
  platforms: List<Text>,
  districts: List<Text>,
}

// What a column's figures are. The legend explains the medians.
type Kind = plain | median_per_hour | median_percent

// The columns after a group's name, in the order that they're printed.
table Column | heading: Str | csv_heading: Str   | kind: Kind {
  couriers   | "Couriers"   | "couriers"         | :plain
  low        | "Low"        | "take_home_low"    | :plain
  median     | "Median"     | "take_home_median" | :plain
  high       | "High"       | "take_home_high"   | :plain
  below      | "Below"      | "below_floor"      | :plain
  short      | "Short"      | "median_shortfall" | :plain
  pay        | "Pay"        | "pay"              | :median_per_hour
  bonus      | "Bonus"      | "bonus"            | :median_per_hour
  fuel       | "Fuel"       | "fuel"             | :median_per_hour
  other      | "Other"      | "other"            | :median_per_hour
  carry      | "Carry"      | "carrying_percent" | :median_percent
  fetch      | "Fetch"      | "fetching_percent" | :median_percent
  wait       | "Wait"       | "waiting_percent"  | :median_percent
}

// Returns none where there's no figure to give.
fn Column.figure(self, row: Row) -> Int? {
  match self {
    :couriers => row.couriers
    :low => row.take_home.low
    :median => row.take_home.median
    :high => row.take_home.high
    :below => (try row.below_floor).couriers
    :short => (try row.below_floor).median_shortfall
    :pay => row.pay
    :bonus => row.bonus
    :fuel => row.fuel
    :other => row.other
    :carry => row.carrying
    :fetch => row.fetching
    :wait => row.waiting
  }
}

fn Column.cell(self, row: Row) -> Text {
  figure = @figure(row) else return "-"
  if @kind is :median_percent { "{figure}%" } else { figure.with_commas() }
}

fn Report.columns(self) -> List<Column> {
  Column.all.filter(column => match column {
    :below | :short => @floor is not none
    :other => @with_costs
    else => true
  })
}

pub fn Report.text(self) -> Text {
  costs = if @with_costs { "fuel and other costs" } else { "fuel" }
  [
    "Take-home pay per working hour, in rupiah, after {costs}\n",
    @tables_text(),
    legend(@columns(), @policy, @floor),
    totals_text(@totals, @with_costs),
  ].join("\n")
}

// The tables are aligned as one, so that their columns line up. An empty table's note is no part of
// that, since it would widen the first column.
fn Report.tables_text(self) -> Text {
  columns = @columns()
  alignments = [Align.left] + List.filled(columns.size, Align.right)
  aligned = unicode.format_table(@tables.flat_map(each => @cells(each, columns)), alignments)
  var lines = aligned.split('\n'), texts = List<Text>()
  for each in @tables {
    var text = ""
    for _ in 0..1 + each.rows.size {
      text.add("{lines.next() else panic("the headings and each row have a line")}\n")
    }

    if each.rows.is_empty() { text.add("(none can be published)\n") }
    texts.push(text)
  }

  texts.join("\n")
}

// A line of headings, and then a line for each row.
fn Report.cells(self, shown: Table, columns: [Column]) -> List<List<Text>> {
  title = shown.by.map(dimension => dimension.heading).join(" / ")
  [[title] + columns.map(column => "{column.heading}")] + @in_order(shown.rows)
    .map(row => [@label(row.group)] + columns.map(column => column.cell(row)))
}

// All of the tables as one. A group's column is empty where it takes in every value.
pub fn Report.csv(self) -> Text {
  var writer = csv.Writer.for_people(',', line_ending: :lf)
  columns = @columns()
  for name in ["platform", "district", "time_of_day"] { writer.write_cell(name) }
  for column in columns { writer.write_cell(column.csv_heading) }
  writer.end_row()
  for each in @tables {
    for row in @in_order(each.rows) {
      for name in @names(row.group) {
        writer.write_cell(printf.replace_control_chars(name else ""))
      }

      for column in columns {
        writer.write_cell(column.figure(row).map(figure => "{figure}") else "")
      }

      writer.end_row()
    }
  }

  writer.take_text()
}

fn Report.platform(self, group: Group) -> Str? { @platforms[Int(try group.platform)] }
fn Report.district(self, group: Group) -> Str? { @districts[Int(try group.district)] }

fn Report.names(self, group: Group) -> List<Str?> {
  [@platform(group), @district(group), group.day_part?.label]
}

fn Report.label(self, group: Group) -> Text {
  names = @names(group).filter_map(name => name)
  if names.is_empty() { "All work" } else { names.join(" / ") }
}

fn Report.in_order(self, rows: [Row]) -> List<Row> {
  rows.sorted_by(
    row => (
      unicode.name_key(@platform(row.group) else ""),
      unicode.name_key(@district(row.group) else ""),
      row.group.day_part.map(part => Int(part)) else 0,
    )
  )
}

fn legend(columns: [Column], policy: Policy, floor: Rupiah?) -> Text {
  hourly = columns.filter(column => column.kind is :median_per_hour)
  shares = columns.filter(column => column.kind is :median_percent)
  floor_line = floor.map(
    amount => "Below is how many take home less than {amount.with_commas()} an hour. Short is their median shortfall.\n"
  )
  outside_line = if policy.min_couriers > 1 {
    "It's also left out if some couriers, but fewer than {policy.min_couriers.with_commas()}, worked outside it.\n"
  } else {
    ""
  }

  couriers = policy.min_couriers.with_noun("courier", "couriers")
  """
    Low and High are quartiles: the middle half of a group's couriers take home between them.
    {floor_line else ""}{listed(hourly)} are per hour. {listed(shares)} are shares of working time.
    Each of those {in_words(hourly.size + shares.size)} is its own median, so they need not add up.
    A group is left out unless at least {couriers} each worked {policy.min_minutes.with_noun("minute", "minutes")} or more in it.
    {outside_line}
    """
}

// Returns two or more headings as a list, such as "Pay, Bonus and Fuel".
fn listed(columns: [Column]) -> Text {
  headings = columns.map(column => column.heading)
  last = headings.size - 1
  "{headings[..last].join(", ")} and {headings[last]}"
}

// Numbers from ten up are written in digits.
fn in_words(count: Size) -> Text {
  words = ["zero", "one", "two", "three", "four", "five", "six", "seven", "eight", "nine"]
  if count < words.size { words[count] } else { "{count}" }
}

fn totals_text(totals: Totals, with_costs: Bool) -> Text {
  tally = totals.tally
  var lines: List<List<Text>> = [
    ["Working hours", hours(tally.seconds())],
    ["  carrying", hours(tally.carrying)],
    ["  fetching", hours(tally.fetching)],
    ["  waiting", hours(tally.waiting)],
    ["Kilometers carrying", kilometers(totals.distance.carrying)],
    ["Kilometers empty", kilometers(totals.distance.empty)],
    ["Kilometers off duty", kilometers(totals.distance.off_duty)],
    ["Pay and bonuses", (tally.pay + tally.bonus).with_commas()],
    ["Fuel for work", tally.fuel.with_commas()],
  ]

  if with_costs {
    lines.push(["Other costs for work", tally.other.with_commas()])
  }

  lines.push(["Take-home pay", tally.take_home().with_commas()])
  lines.push(["Fuel off duty, not taken off", totals.off_duty_fuel.with_commas()])
  if with_costs {
    lines.push(["Other costs, not taken off", totals.other_not_taken.with_commas()])
  }

  "Totals for {totals.couriers.with_noun("courier", "couriers")}\n"
    + unicode.format_table(lines, [:left, :right])
}

fn hours(seconds: Int) -> Text { to_tenths(seconds, 3600) }
fn kilometers(meters: Int) -> Text { to_tenths(meters, 1000) }

fn to_tenths(amount: Int, unit: Int) -> Text {
  tenths = amount.mul_div(10, unit, :half_even) else panic("a unit is more than ten")
  "{(tenths / 10).with_commas()}.{tenths % 10}"
}

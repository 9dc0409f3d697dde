// A slow, plain version of the published rows. It shares no code with figures or report.
import ./folders { districts, platforms }
import ./ledger { Cell, Ledger, Tally }

pub data Split { platform: Bool = false, district: Bool = false, time: Bool = false }

// Returns the cells of each row that --csv prints for this split, in order.
pub fn rows(
  ledgers: [Ledger],
  split: Split,
  couriers: Int,
  minutes: Int,
  with_costs: Bool,
  floor: Int? = none,
) -> List<List<Text>> {
  labels = Set.of(ledgers.flat_map(ledger => ledger.cells.keys().map(cell => label(cell, split))))
  var table_rows = List<List<Text>>()
  for wanted in labels.keys().sorted_by(names => (names[0], names[1], names[2].last_bytes(5))) {
    sample = ledgers
      .map(ledger => ledger.cells.filter_map((cell, tally) => if label(cell, split) == wanted {
        some(tally)
      } else {
        none
      }))
      .filter(tallies => seconds(tallies) >= 60 * minutes)
    outside = ledgers.count(
      ledger => seconds(ledger.cells.values()) >= 60 * minutes
        and ledger.cells.any((cell, tally) => label(cell, split) != wanted and seconds([tally]) > 0)
    )
    if sample.size >= couriers and not (0 < outside < couriers) {
      cells = figures(sample, with_costs).map(each => "{each}")
      below = floor.map(amount => floor_cells(sample, amount, couriers)) else []
      table_rows.push(wanted + cells[..4] + below + cells[4..])
    }
  }

  table_rows
}

fn label(cell: Cell, split: Split) -> List<Text> {
  [
    if split.platform { platforms[Int(cell.platform)] } else { "" },
    if split.district { districts[Int(cell.district)] } else { "" },
    if split.time { "{cell.day_part.label}" } else { "" },
  ]
}

fn seconds(tallies: [Tally]) -> Int {
  tallies.sum(tally => tally.carrying + tally.fetching + tally.waiting)
}

fn figures(sample: [List<Tally>], with_costs: Bool) -> List<Int> {
  var all: List<Int> = [
    sample.size,
    quantile(sample, 0.25, tally => 3600 * (tally.pay + tally.bonus - tally.fuel - tally.other)),
    quantile(sample, 0.5, tally => 3600 * (tally.pay + tally.bonus - tally.fuel - tally.other)),
    quantile(sample, 0.75, tally => 3600 * (tally.pay + tally.bonus - tally.fuel - tally.other)),
    quantile(sample, 0.5, tally => 3600 * tally.pay),
    quantile(sample, 0.5, tally => 3600 * tally.bonus),
    quantile(sample, 0.5, tally => 3600 * tally.fuel),
    quantile(sample, 0.5, tally => 100 * tally.carrying),
    quantile(sample, 0.5, tally => 100 * tally.fetching),
    quantile(sample, 0.5, tally => 100 * tally.waiting),
  ]

  if with_costs {
    all.insert(7, quantile(sample, 0.5, tally => 3600 * tally.other))
  }

  all
}

pub fn take_home_rate(tallies: [Tally]) -> Int {
  take_home = tallies.sum(tally => tally.pay + tally.bonus - tally.fuel - tally.other)
  nearest(F64(3600 * take_home) / F64(seconds(tallies)))
}

// Below and Short.
fn floor_cells(sample: [List<Tally>], floor: Int, minimum: Int) -> List<Text> {
  shortfalls =
    sample.map(tallies => floor - take_home_rate(tallies)).filter(short => short > 0).sorted()
  count = shortfalls.size
  if count < minimum { return ["{count}", ""] }
  ["{count}", "{nearest(F64(shortfalls[(count - 1) / 2] + shortfalls[count / 2]) / 2.0)}"]
}

fn quantile(sample: [List<Tally>], fraction: F64, amount: fn(Tally) -> Int) -> Int {
  rates = sample.map(tallies => nearest(F64(tallies.sum(amount)) / F64(seconds(tallies)))).sorted()
  rank = fraction * F64(rates.size - 1)
  below = F64(rates[whole(rank.floor())])
  above = F64(rates[whole(rank.ceil())])
  nearest(below + (above - below) * (rank - rank.floor()))
}

// A half goes to the even number.
fn nearest(value: F64) -> Int {
  below = whole(value.floor())
  rest = value - value.floor()
  if rest > 0.5 or rest == 0.5 and below % 2 != 0 { below + 1 } else { below }
}

fn whole(value: F64) -> Int { value.to_int() else panic("a rate fits") }

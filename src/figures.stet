// Pools the couriers' ledgers into the figures that may be published.
import ./fuel { Distance }
import ./ledger { Cell, Ledger, Tally }
import ./minutes { DayPart }
import ./records { District, Platform }

pub type CourierCount = Int where it >= 1
pub type MinuteCount = Int where 1 <= it <= 1_000_000_000

// A courier counts in a group after `min_minutes` of work there, since a few minutes give a wild
// hourly rate. A group is published if `min_couriers` count in it.
pub data Policy { min_couriers: CourierCount, min_minutes: MinuteCount }

pub table Dimension | heading: Str {
  platform          | "Platform"
  district          | "District"
  time              | "Time of day"
}

// A field is none if the group takes in all of its values.
pub data Group { platform: Platform? = none, district: District? = none, day_part: DayPart? = none }

fn group_of(cell: Cell, by: [Dimension]) -> Group {
  Group {
    platform: if by.has(:platform) { cell.platform } else { none },
    district: if by.has(:district) { cell.district } else { none },
    day_part: if by.has(:time) { cell.day_part } else { none },
  }
}

pub data Quartiles { low: Int, median: Int, high: Int }

// Every figure in a row is a quartile, and none is a sum or a mean. Otherwise a reader could take
// the published groups from the whole, and be left with the few couriers of a withheld one.
pub type Row {
  pub readonly group: Group,
  pub readonly couriers: Size,
  pub readonly take_home: Quartiles,  // Rupiah an hour.
  pub readonly pay: Int,              // These three are medians, in rupiah an hour.
  pub readonly bonus: Int,
  pub readonly fuel: Int,
  pub readonly carrying: Int,  // These three are medians, in percent of working time.
  pub readonly fetching: Int,
  pub readonly waiting: Int,
}

// Returns a row for each group that may be published. There's one ledger for each courier.
pub fn rows(ledgers: [Ledger], by: [Dimension], policy: Policy) -> List<Row> {
  // No row is drawn from too few couriers.
  claim every row in result { policy.min_couriers <= row.couriers <= ledgers.size }
  claim every row in result {
    ledgers.count(ledger => has_worked_in(ledger, row.group)) >= policy.min_couriers
  }

  couriers = ledgers.map(ledger => tally_groups(ledger, by))
  var groups = Set<Group>()
  for tallies in couriers { groups.extend(tallies.keys()) }
  groups.keys().filter_map(group => row_for(group, couriers, policy))
}

spec fn has_worked_in(ledger: Ledger, group: Group) -> Bool {
  any cell in ledger.cells.keys() {
    (group.platform is none or group.platform == cell.platform)
      and (group.district is none or group.district == cell.district)
      and (group.day_part is none or group.day_part == cell.day_part)
  }
}

fn tally_groups(ledger: Ledger, by: [Dimension]) -> Map<Group, Tally> {
  claim every group, _ in result { has_worked_in(ledger, group) }

  var tallies = Map<Group, Tally>()
  for cell, tally in ledger.cells {
    tallies.get_or_insert(group_of(cell, by), Tally {}).add(tally)
  }

  tallies
}

fn row_for(group: Group, couriers: [Map<Group, Tally>], policy: Policy) -> Row? {
  // A group is published just when enough couriers have worked long enough in it.
  spec counted = couriers.count(
    tallies => tallies.get(group) is some(tally)
      and tally.carrying + tally.fetching + tally.waiting >= 60 * policy.min_minutes
  )
  claim (result is not none) == (counted >= policy.min_couriers)
  claim if result is some(row) { row.group == group and row.couriers == counted }

  sample = couriers.filter_map(tallies => counted_tally(tallies, group, policy))
  if sample.size < policy.min_couriers { return none }
  summarize(group, sample)
}

fn counted_tally(tallies: Map<Group, Tally>, group: Group, policy: Policy) -> Tally? {
  tally = try tallies.get(group)
  if tally.seconds() >= 60 * policy.min_minutes { tally } else { none }
}

fn summarize(group: Group, sample: [Tally]) -> Row {
  claim result.group == group and result.couriers == sample.size

  hour = 3600
  Row {
    group,
    couriers: sample.size,
    take_home: rates(sample, hour, tally => tally.take_home()),
    pay: rates(sample, hour, tally => tally.pay).median,
    bonus: rates(sample, hour, tally => tally.bonus).median,
    fuel: rates(sample, hour, tally => tally.fuel).median,
    carrying: rates(sample, 100, tally => tally.carrying).median,
    fetching: rates(sample, 100, tally => tally.fetching).median,
    waiting: rates(sample, 100, tally => tally.waiting).median,
  }
}

// The quartiles of each courier's `amount` for every `seconds` that they worked.
fn rates(sample: [Tally], seconds: Int, amount: fn(Tally) -> Int) -> Quartiles {
  quartiles(
    sample.map(
      tally => amount(tally).mul_div(seconds, tally.seconds(), :half_even)
        else panic("a courier who counts has worked")
    )
  )
}

// Interpolates as a spreadsheet's QUARTILE does, so that anyone can check it.
fn quartiles(take values: List<Int>) -> Quartiles {
  require values.size > 0

  claim result.low <= result.median <= result.high

  values.sort()
  Quartiles { low: quartile(values, 1), median: quartile(values, 2), high: quartile(values, 3) }
}

fn quartile(sorted: [Int], quarter: Int) -> Int {
  position = (sorted.size - 1) * quarter
  below = sorted[position / 4]
  above = sorted[position.ceil_div(4)]
  (4 * below + (above - below) * (position % 4)).mul_div(1, 4, :half_even)
    else panic("a quarter fits")
}

// The only sums that are published, which are over every courier.
pub type Totals {
  pub readonly couriers: Size,
  pub readonly tally: Tally,
  pub readonly distance: Distance,
  pub readonly private_fuel: Int,
}

pub fn totals(ledgers: [Ledger], policy: Policy) -> Totals? {
  claim if result is some(all) {
    all.couriers == ledgers.size
      and ledgers.count(ledger => has_worked_in(ledger, Group {})) >= policy.min_couriers
  }

  claim if result is some(all) {
    all.tally.pay == ledgers.sum(ledger => ledger.cells.values().sum(tally => tally.pay))
      and all.tally.bonus == ledgers.sum(ledger => ledger.cells.values().sum(tally => tally.bonus))
      and all.tally.fuel == ledgers.sum(ledger => ledger.cells.values().sum(tally => tally.fuel))
      and all.private_fuel == ledgers.sum(ledger => ledger.private_fuel)
  }

  if rows(ledgers, [], policy).is_empty() { return none }
  Totals {
    couriers: ledgers.size,
    tally: Tally.total(ledgers.map(ledger => Tally.total(ledger.cells.values()))),
    distance: Distance {
      carrying: ledgers.sum(ledger => ledger.distance.carrying),
      empty: ledgers.sum(ledger => ledger.distance.empty),
      private: ledgers.sum(ledger => ledger.distance.private),
    },
    private_fuel: ledgers.sum(ledger => ledger.private_fuel),
  }
}

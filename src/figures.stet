// Pools the couriers' ledgers into the figures that may be published.
import ./riding { Distance }
import ./ledger { Cell, Ledger, Tally }
import ./minutes { DayPart }
import ./records { District, Platform, Rupiah }

pub type CourierCount = Int where it >= 1
pub type MinuteCount = Int where 1 <= it <= 1_000_000_000

// A courier counts in a group after `min_minutes` of work there, since a few minutes give a wild
// hourly rate.
pub data Policy { min_couriers: CourierCount, min_minutes: MinuteCount }

// The rule for publishing a group. `inside` is how many couriers count in it, and `outside` is how
// many of those who count in all work have worked outside it. If those are just a few, the two rows
// together could give away what they earned.
fn Policy.may_publish(self, inside: Int, outside: Int) -> Bool {
  inside >= @min_couriers and (outside == 0 or outside >= @min_couriers)
}

pub table Dimension | heading: Str {
  platform          | "Platform"
  district          | "District"
  time              | "Time of day"
}

// A field is none if the group takes in all of its values.
pub data Group { platform: Platform? = none, district: District? = none, day_part: DayPart? = none }

fn group_of(cell: Cell, by: [Dimension]) -> Group {
  claim every group: Group {
    (group == result) == (is_split_by(group, by) and is_in(cell, group))
  }

  Group {
    platform: if by.has(:platform) { cell.platform } else { none },
    district: if by.has(:district) { cell.district } else { none },
    day_part: if by.has(:time) { cell.day_part } else { none },
  }
}

pub data Quartiles { low: Int, median: Int, high: Int }

// Those of a group's couriers who take home less than the floor.
pub data BelowFloor {
  couriers: Size,
  median_shortfall: Int?,  // Rupiah an hour. This is none if they're too few to publish.
}

// Every amount in a row is a quartile, and none is a sum or a mean. Otherwise a reader could take
// the published groups from the whole, and be left with the few couriers of a withheld one.
pub type Row {
  pub readonly group: Group,
  pub readonly couriers: Size,
  pub readonly take_home: Quartiles,      // Rupiah an hour.
  pub readonly below_floor: BelowFloor?,  // This is none if no floor was given.
  pub readonly pay: Int,                  // These four are medians, in rupiah an hour.
  pub readonly bonus: Int,
  pub readonly fuel: Int,
  pub readonly other: Int,
  pub readonly carrying: Int,  // These three are medians, in percent of working time.
  pub readonly fetching: Int,
  pub readonly waiting: Int,
}

// Returns a row for each group that may be published. There's one ledger for each courier.
pub fn rows(
  ledgers: [Ledger],
  by: [Dimension],
  policy: Policy,
  floor: Rupiah? = none,
) -> List<Row> {
  // No row is drawn from too few couriers.
  claim every row in result { policy.min_couriers <= row.couriers <= ledgers.size }

  // No row differs from all work by the work of just a few couriers.
  claim every row in result { hides_those_outside(row.group, ledgers, policy) }

  // A row's couriers are just those who worked long enough in its group.
  claim every row in result {
    is_split_by(row.group, by)
      and row.couriers == couriers_in(ledgers, row.group, policy.min_minutes)
  }

  // A row's range is drawn from every one of them.
  claim every row in result {
    is_range_of(row.take_home, rates_in(ledgers, row.group, policy.min_minutes))
  }

  // So are the figures for the floor, if there is one.
  claim every row in result {
    is_below_floor_of(
      row.below_floor,
      rates_in(ledgers, row.group, policy.min_minutes),
      floor,
      policy.min_couriers,
    )
  }

  // The floor has no say in what a row is drawn from.
  claim if samples_by(ledgers, by, policy) returns all {
    every row in result {
      all.has(row.group) and summarize(row.group, all[row.group], policy, floor) == row
    }
  }

  // No group is withheld that has enough of them, and hides those outside it.
  claim has_every_group(result, ledgers, by, policy)

  samples = samples_by(ledgers, by, policy)
  headcount = Headcount.of(ledgers, by, policy)
  groups = samples.keys()
    .filter(group => policy.may_publish(samples[group].size, headcount.outside(group)))
  published = groups.map(group => summarize(group, samples[group], policy, floor))
  prove every group in groups {
    any row in published { row.group == group }
  }

  published
}

// How many couriers count in all work, and how many of them did all of it in each group of a split.
data Headcount { everyone: Int = 0, wholly_inside: Map<Group, Int> = Map() }

fn Headcount.of(ledgers: [Ledger], by: [Dimension], policy: Policy) -> Headcount {
  claim every group: Group {
    if is_split_by(group, by) {
      result.everyone - (result.wholly_inside.get(group) else 0)
        == couriers_outside(ledgers, group, policy.min_minutes)
    }
  }

  var headcount = Headcount {}
  for at, ledger in ledgers {
    invariant every group: Group {
      if is_split_by(group, by) {
        headcount.everyone - (headcount.wholly_inside.get(group) else 0)
          == couriers_outside(ledgers[..at], group, policy.min_minutes)
      }
    }

    if not counts_in_all_work(ledger, policy) { continue }
    headcount.everyone += 1
    if only_group(ledger, by) is some(group) {
      headcount.wholly_inside.get_or_insert(group, 0) += 1
    }
  }

  headcount
}

fn Headcount.outside(self, group: Group) -> Int { @everyone - (@wholly_inside.get(group) else 0) }

fn counts_in_all_work(ledger: Ledger, policy: Policy) -> Bool {
  claim result == (seconds_in(ledger.cells.entry_list(), Group {}) >= 60 * policy.min_minutes)

  ledger.cells.entry_list().sum(cell => cell.value.seconds()) >= 60 * policy.min_minutes
}

// Returns the group of this split that has all of the courier's work, if there is one. A share of a
// minute can round to no seconds, and is then work only if it has some money.
fn only_group(ledger: Ledger, by: [Dimension]) -> Group? {
  proved require seconds_in(ledger.cells.entry_list(), Group {}) > 0

  claim every group: Group {
    if is_split_by(group, by) { (result == group) == not has_work_outside(ledger, group) }
  }

  worked = ledger.cells.entry_list().filter(cell => cell.value != Tally {})
  first = group_of(worked[0].key, by)
  if worked.all(cell => group_of(cell.key, by) == first) { first } else { none }
}

// Returns, for each group of this split, the tallies of the couriers who count in it.
fn samples_by(ledgers: [Ledger], by: [Dimension], policy: Policy) -> Map<Group, List<Tally>> {
  claim every group in result.keys() {
    is_split_by(group, by) and every tally in result[group] { seconds_of(tally) > 0 }
  }

  claim every group in result.keys() {
    result[group].size == couriers_in(ledgers, group, policy.min_minutes)
      and result[group].map(tally => rate_of(tally)) == rates_in(ledgers, group, policy.min_minutes)
  }

  claim every group: Group {
    if is_split_by(group, by) and couriers_in(ledgers, group, policy.min_minutes) > 0 {
      result.has(group)
    }
  }

  couriers = ledgers.map(ledger => tally_groups(ledger, by))
  samples = samples_of(couriers, policy)
  prove every group: Group {
    if is_split_by(group, by) {
      couriers_in(ledgers, group, policy.min_minutes) == sample_in(couriers, group, policy).size
        and rates_in(ledgers, group, policy.min_minutes)
          == sample_in(couriers, group, policy).map(tally => rate_of(tally))
    }
  } by {
    rates_agree(ledgers, couriers, group, policy)
  }

  samples
}

// Returns, for each group, the tallies of the couriers who worked long enough in it. It goes by
// courier, since each has worked in few of the groups.
fn samples_of(couriers: [Map<Group, Tally>], policy: Policy) -> Map<Group, List<Tally>> {
  claim every group: Group {
    (result.get(group) else []) == sample_in(couriers, group, policy)
  }

  claim every group, sample in result {
    couriers.any(tallies => tallies.has(group)) and every tally in sample { seconds_of(tally) > 0 }
  }

  var samples = Map<Group, List<Tally>>()
  for index, tallies in couriers {
    invariant every group: Group {
      (samples.get(group) else []) == sample_in(couriers[..index], group, policy)
    }

    add_to_samples(edit samples, tallies, policy)
  }

  samples
}

fn add_to_samples(
  edit samples: Map<Group, List<Tally>>,
  tallies: Map<Group, Tally>,
  policy: Policy,
) {
  claim every group: Group {
    tally = tallies.get(group) else Tally {}
    if seconds_of(tally) >= 60 * policy.min_minutes {
      samples.get(group) == ((old samples).get(group) else []) + [tally]
    } else {
      samples.get(group) == (old samples).get(group)
    }
  }

  for group, tally in tallies {
    if tally.seconds() >= 60 * policy.min_minutes { samples.get_or_insert(group, []).push(tally) }
  }
}

fn tally_groups(ledger: Ledger, by: [Dimension]) -> Map<Group, Tally> {
  claim every group, _ in result { is_split_by(group, by) }
  claim every group: Group {
    if is_split_by(group, by) {
      is_sum(result.get(group) else Tally {}, ledger.cells.entry_list(), group)
    }
  }

  cells = ledger.cells.entry_list()
  var tallies = Map<Group, Tally>()
  for index, cell in cells {
    invariant every group: Group {
      if is_split_by(group, by) {
        is_sum(tallies.get(group) else Tally {}, cells[..index], group)
      }
    }

    tallies.get_or_insert(group_of(cell.key, by), Tally {}).add(cell.value)
  }

  tallies
}

// A floor neither publishes nor withholds a group.
pub proof fn floor_changes_no_group(
  ledgers: [Ledger],
  by: [Dimension],
  policy: Policy,
  floor: Rupiah,
) {
  claim if rows(ledgers, by, policy, floor) returns floored
      and rows(ledgers, by, policy, none) returns plain {
    every group: Group {
      (any row in floored { row.group == group }) == (any row in plain { row.group == group })
    }
  }
}

// Nor does it change any of a group's other figures.
pub proof fn floor_changes_nothing_else(
  group: Group,
  sample: [Tally],
  policy: Policy,
  floor: Rupiah,
) {
  require every tally in sample { seconds_of(tally) > 0 }

  claim if summarize(group, sample, policy, floor) returns floored
      and summarize(group, sample, policy, none) returns plain {
    Row { ..floored, below_floor: none } == plain
  }
}

fn summarize(group: Group, sample: [Tally], policy: Policy, floor: Rupiah?) -> Row {
  proved require every tally in sample { seconds_of(tally) > 0 }

  claim result.group == group and result.couriers == sample.size
  claim is_range_of(result.take_home, sample.map(tally => rate_of(tally)))
  claim is_below_floor_of(
    result.below_floor,
    sample.map(tally => rate_of(tally)),
    floor,
    policy.min_couriers,
  )

  hour = 3600
  take_home = sample.map(tally => rate(tally.take_home(), hour, tally.seconds()))
  Row {
    group,
    couriers: sample.size,
    take_home: quartiles(take_home),
    below_floor: floor.map(amount => below_floor(take_home, amount, policy)),
    pay: rates(sample, hour, tally => tally.pay).median,
    bonus: rates(sample, hour, tally => tally.bonus).median,
    fuel: rates(sample, hour, tally => tally.fuel).median,
    other: rates(sample, hour, tally => tally.other).median,
    carrying: rates(sample, 100, tally => tally.carrying).median,
    fetching: rates(sample, 100, tally => tally.fetching).median,
    waiting: rates(sample, 100, tally => tally.waiting).median,
  }
}

// The median is drawn from only those who are below, so they have to meet the minimum themselves.
fn below_floor(take_home: [Int], floor: Rupiah, policy: Policy) -> BelowFloor {
  claim is_below_floor_of(result, take_home, floor, policy.min_couriers)

  // No shortfall is drawn from too few couriers, and none is 0 or less.
  claim if result.median_shortfall is some(short) {
    result.couriers >= policy.min_couriers and short > 0
  }

  shortfalls = take_home.filter(hourly => hourly < floor).map(hourly => floor - hourly)
  is_enough = shortfalls.size >= policy.min_couriers
  BelowFloor {
    couriers: shortfalls.size,
    median_shortfall: if is_enough { quartiles(shortfalls).median } else { none },
  }
}

// The quartiles of each courier's `amount` for every `seconds` that they worked.
fn rates(sample: [Tally], seconds: Int, amount: fn(Tally) -> Int) -> Quartiles {
  quartiles(sample.map(tally => rate(amount(tally), seconds, tally.seconds())))
}

fn rate(amount: Int, seconds: Int, worked: Int) -> Int {
  claim if worked > 0 { result == nearest(seconds * amount, worked) }

  amount.mul_div(seconds, worked, :half_even) else panic("a courier who counts has worked")
}

// Interpolates as a spreadsheet's QUARTILE does, so that anyone can check it.
fn quartiles(take values: List<Int>) -> Quartiles {
  require values.size > 0

  claim result.low <= result.median <= result.high
  claim is_range_of(result, old values)

  values.sort()
  Quartiles { low: quartile(values, 1), median: quartile(values, 2), high: quartile(values, 3) }
}

fn quartile(sorted: [Int], quarter: Int) -> Int {
  proved require 1 <= quarter <= 3
  proved require every j in 0..sorted.size {
    every i in 0..j { sorted[i] <= sorted[j] }
  }

  claim is_quartile(result, quarter, sorted)

  position = (sorted.size - 1) * quarter
  below = sorted[position / 4]
  above = sorted[position.ceil_div(4)]
  figure = (4 * below + (above - below) * (position % 4)).mul_div(1, 4, :half_even)
    else panic("a quarter fits")
  prove below <= figure <= above
  prove sorted[position.ceil_div(4)..].count(value => value >= figure)
    == sorted.size - position.ceil_div(4)
  figure
}

// The only sums that are published, which are over every member.
pub type Totals {
  pub readonly couriers: Size,  // Those who worked.
  pub readonly tally: Tally,
  pub readonly distance: Distance,
  pub readonly off_duty_fuel: Int,
  pub readonly other_not_taken: Int,
}

pub fn totals(ledgers: [Ledger], policy: Policy) -> Totals? {
  claim (result is not none)
    == (couriers_in(ledgers, Group {}, policy.min_minutes) >= policy.min_couriers)
  claim if result is some(all) {
    all.couriers == ledgers.count(ledger => ledger.cells.size > 0)
      and all.couriers >= policy.min_couriers
  }

  claim if result is some(all) { are_totals_of(all, ledgers) }

  in_all_work = ledgers.count(ledger => counts_in_all_work(ledger, policy))
  if not policy.may_publish(in_all_work, outside: 0) { return none }
  Totals {
    couriers: ledgers.count(ledger => not ledger.cells.is_empty()),
    tally: grand_total(ledgers),
    distance: Distance {
      carrying: ledgers.sum(ledger => ledger.distance.carrying),
      empty: ledgers.sum(ledger => ledger.distance.empty),
      off_duty: ledgers.sum(ledger => ledger.distance.off_duty),
    },
    off_duty_fuel: ledgers.sum(ledger => ledger.off_duty_fuel),
    other_not_taken: ledgers.sum(ledger => ledger.other_not_taken),
  }
}

fn grand_total(ledgers: [Ledger]) -> Tally {
  claim result.carrying == ledgers.sum(ledger => ledger.cells.values().sum(tally => tally.carrying))
  claim result.fetching == ledgers.sum(ledger => ledger.cells.values().sum(tally => tally.fetching))
  claim result.waiting == ledgers.sum(ledger => ledger.cells.values().sum(tally => tally.waiting))
  claim result.pay == ledgers.sum(ledger => ledger.cells.values().sum(tally => tally.pay))
  claim result.bonus == ledgers.sum(ledger => ledger.cells.values().sum(tally => tally.bonus))
  claim result.fuel == ledgers.sum(ledger => ledger.cells.values().sum(tally => tally.fuel))
  claim result.other == ledgers.sum(ledger => ledger.cells.values().sum(tally => tally.other))

  Tally.total(ledgers.map(ledger => Tally.total(ledger.cells.values())))
}

// The terms that the claims above use. They share no code with what they check.

pub spec fn has_every_group(
  listed: [Row],
  ledgers: [Ledger],
  by: [Dimension],
  policy: Policy,
) -> Bool {
  every group: Group {
    if is_split_by(group, by)
        and couriers_in(ledgers, group, policy.min_minutes) >= policy.min_couriers
        and hides_those_outside(group, ledgers, policy) {
      any row in listed { row.group == group }
    }
  }
}

// Of the couriers who count in all work, either none or the minimum have work outside the group.
pub spec fn hides_those_outside(group: Group, ledgers: [Ledger], policy: Policy) -> Bool {
  outside = couriers_outside(ledgers, group, policy.min_minutes)
  outside == 0 or outside >= policy.min_couriers
}

spec fn couriers_outside(ledgers: [Ledger], group: Group, minutes: Int) -> Int {
  ledgers.count(
    ledger => seconds_in(ledger.cells.entry_list(), Group {}) >= 60 * minutes
      and has_work_outside(ledger, group)
  )
}

spec fn has_work_outside(ledger: Ledger, group: Group) -> Bool {
  any cell in ledger.cells.entry_list() { cell.value != Tally {} and not is_in(cell.key, group) }
}

spec fn is_in(cell: Cell, group: Group) -> Bool {
  (group.platform is none or group.platform == cell.platform)
    and (group.district is none or group.district == cell.district)
    and (group.day_part is none or group.day_part == cell.day_part)
}

spec fn is_split_by(group: Group, by: [Dimension]) -> Bool {
  (group.platform is not none) == by.has(:platform)
    and (group.district is not none) == by.has(:district)
    and (group.day_part is not none) == by.has(:time)
}

spec fn seconds_in(cells: [MapEntry<Cell, Tally>], group: Group) -> Int {
  cells.sum(cell => if is_in(cell.key, group) { seconds_of(cell.value) } else { 0 })
}

spec fn seconds_of(tally: Tally) -> Int { tally.carrying + tally.fetching + tally.waiting }

// The number of couriers who each worked at least `minutes` in the group.
pub spec fn couriers_in(ledgers: [Ledger], group: Group, minutes: Int) -> Int {
  ledgers.count(ledger => seconds_in(ledger.cells.entry_list(), group) >= 60 * minutes)
}

// The hourly take-home pay in the group of each of those couriers.
pub spec fn rates_in(ledgers: [Ledger], group: Group, minutes: Int) -> [Int] {
  ledgers
    .filter(ledger => seconds_in(ledger.cells.entry_list(), group) >= 60 * minutes)
    .map(
      ledger => nearest(
        3600 * take_home_in(ledger.cells.entry_list(), group),
        seconds_in(ledger.cells.entry_list(), group),
      )
    )
}

spec fn take_home_in(cells: [MapEntry<Cell, Tally>], group: Group) -> Int {
  cells.sum(cell => if is_in(cell.key, group) { take_home_of(cell.value) } else { 0 })
}

spec fn take_home_of(tally: Tally) -> Int { tally.pay + tally.bonus - tally.fuel - tally.other }
spec fn rate_of(tally: Tally) -> Int { nearest(3600 * take_home_of(tally), seconds_of(tally)) }

// The whole number that's nearest to the quotient. A half goes to the even one.
spec fn nearest(amount: Int, divisor: Int) -> Int {
  opaque

  if divisor <= 0 { return 0 }
  below = amount.floor_div(divisor)
  twice_rest = 2 * (amount - below * divisor)
  if twice_rest > divisor or twice_rest == divisor and below % 2 != 0 { below + 1 } else { below }
}

pub spec fn is_range_of(range: Quartiles, values: [Int]) -> Bool {
  is_quartile(range.low, 1, values)
    and is_quartile(range.median, 2, values)
    and is_quartile(range.high, 3, values)
}

// It lies between the two values that rank on each side of that many quarters of the way up.
spec fn is_quartile(figure: Int, quarter: Int, values: [Int]) -> Bool {
  4 * values.count(value => value <= figure) > quarter * (values.size - 1)
    and 4 * values.count(value => value >= figure) > (4 - quarter) * (values.size - 1)
}

// It counts just the rates that are less than the floor, and has their median shortfall just when
// they're `minimum` or more.
pub spec fn is_below_floor_of(
  figures: BelowFloor?,
  values: [Int],
  floor: Rupiah?,
  minimum: Int,
) -> Bool {
  amount = floor else return figures is none
  below = figures else return false
  below.couriers == values.count(value => value < amount) and match below.median_shortfall {
    none => below.couriers < minimum
    some(short) =>
      below.couriers >= minimum and is_quartile(short, 2, shortfalls_of(values, amount))
  }
}

spec fn shortfalls_of(values: [Int], floor: Int) -> [Int] {
  values.filter(value => value < floor).map(value => floor - value)
}

// Adding up across couriers loses no second and no rupiah.
pub spec fn are_totals_of(all: Totals, ledgers: [Ledger]) -> Bool {
  all.tally.carrying == ledgers.sum(ledger => ledger.cells.values().sum(tally => tally.carrying))
    and all.tally.fetching
      == ledgers.sum(ledger => ledger.cells.values().sum(tally => tally.fetching))
    and all.tally.waiting
      == ledgers.sum(ledger => ledger.cells.values().sum(tally => tally.waiting))
    and all.tally.pay == ledgers.sum(ledger => ledger.cells.values().sum(tally => tally.pay))
    and all.tally.bonus == ledgers.sum(ledger => ledger.cells.values().sum(tally => tally.bonus))
    and all.tally.fuel == ledgers.sum(ledger => ledger.cells.values().sum(tally => tally.fuel))
    and all.tally.other == ledgers.sum(ledger => ledger.cells.values().sum(tally => tally.other))
    and all.off_duty_fuel == ledgers.sum(ledger => ledger.off_duty_fuel)
    and all.other_not_taken == ledgers.sum(ledger => ledger.other_not_taken)
}

// These tie the terms to the tallies that the code works with.

spec fn sample_in(couriers: [Map<Group, Tally>], group: Group, policy: Policy) -> [Tally] {
  couriers
    .filter(tallies => seconds_of(tallies.get(group) else Tally {}) >= 60 * policy.min_minutes)
    .map(tallies => tallies.get(group) else Tally {})
}

proof fn rates_agree(
  ledgers: [Ledger],
  couriers: [Map<Group, Tally>],
  group: Group,
  policy: Policy,
) {
  require ledgers.size == couriers.size
  require every index, ledger in ledgers {
    is_sum(couriers[index].get(group) else Tally {}, ledger.cells.entry_list(), group)
  }

  claim rates_in(ledgers, group, policy.min_minutes)
    == sample_in(couriers, group, policy).map(tally => rate_of(tally))

  if ledgers.size > 0 {
    rates_agree(ledgers[..ledgers.size - 1], couriers[..couriers.size - 1], group, policy)
  }
}

spec fn is_sum(tally: Tally, cells: [MapEntry<Cell, Tally>], group: Group) -> Bool {
  seconds_of(tally) == seconds_in(cells, group)
    and take_home_of(tally) == take_home_in(cells, group)
}

// Reads members' CSV files into one pool of records.
import csv
import ./cells { BadRow }
import ./coverage
import ./ledger { Ledger, accounts_for, accounts_for_costs, is_consistent }
import ./logbook { Logbook }
import ./minutes { Minute }
import ./names { Names }
import ./other_costs
import ./problems { Problem, Refused, Sheet, refuse_if_any }
import ./records {
  Bonus, Cost, CostKind, Courier, District, Online, Origin, Platform, Purchase, Reading, Trip,
  longest_work,
}
import ./repeats
import ./timeline { Period }
import ./work

pub type Pool {
  pub readonly platforms: Names,
  pub readonly districts: Names,
  with_costs: Bool,  // Whether costs other than fuel are read and taken off.
  members: Names,    // Private, so that no report can name one.
  couriers: List<Courier> = [],
  problems: List<Problem> = [],
}
  // Each member has one set of records, however many folders and spellings they came in.
  claim @couriers.size == @members.keys.size

pub fn Pool.new(with_costs: Bool = false) -> Pool {
  Pool { platforms: Names.new(), districts: Names.new(), with_costs, members: Names.new() }
}

table required_columns(sheet: Sheet) -> Str {
  :trips    => "courier platform district accepted picked_up ended pay km"
  :online   => "courier platform district start end"
  :bonuses  => "courier platform start end target amount"
  :odometer => "courier time km"
  :fuel     => "courier time cost"
  :costs    => "courier kind platform first_day last_day cost"
}

// Whatever is wrong with the file is kept for `ledgers` to report.
pub fn Pool.add_file(edit self, sheet: Sheet, folder: Size, contents: [u8]) {
  @add_rows(sheet, folder, contents) catch failure {
    (line, message) = match failure {
      csv.ParseError(error) => (Int(error.line), "{error.kind.message()}")
      BadRow(header) => (1, header.message)
    }

    @problems.push(Problem { sheet, origin: Origin { folder, line }, message })
  }
}

fn Pool.add_rows(edit self, sheet: Sheet, folder: Size, contents: [u8]) {
  text = contents.utf8() else fail BadRow { message: "the file isn't UTF-8; save it as CSV UTF-8" }
  separator = csv.guess_separator(text)
  var row = csv.named_reader(text, separator)
  cells.check_quotes(row.names, separator, sheet)
  row.rename_columns(name => names.key(name))
  missing = required_columns(sheet).words().filter(column => not row.names.has(column))
  if not missing.is_empty() {
    fail BadRow { message: "the header lacks {missing.join(", ")}" }
  }

  while row.next() {
    if row.row.all(cell => cell.is_blank()) { continue }
    origin = Origin { folder, line: row.line }
    {
      cells.check_quotes(row.row, separator, sheet)
      @add_row(sheet, row, origin)
    } catch bad {
      @problems.push(Problem { sheet, origin, message: bad.message })
    }
  }
}

fn Pool.add_row(edit self, sheet: Sheet, row: csv.Reader, origin: Origin) {
  // A row changes no one's records but those of the member whom it names.
  claim @couriers.size >= (old @couriers).size
  claim every index, courier in @couriers {
    courier == ((old @couriers).get(index) else Courier {})
      or @members.keys[index] == names.key(cells.text(row, "courier"))
  }

  member = @members.number(cells.name(row, "courier"))
  if member == @couriers.size { @couriers.push(Courier {}) }
  match sheet {
    :trips => {
      var trip = read_trip(row, @platform(row), @district(row), origin)
      if @with_costs { trip.expenses = cells.rupiah_or_zero(row, "expenses") }
      @couriers[member].trips.push(trip)
    }
    :online => {
      online = read_online(row, @platform(row), @district(row), origin)
      @couriers[member].online.push(online)
    }
    :bonuses => {
      bonus = read_bonus(row, @platform(row), origin)
      @couriers[member].bonuses.push(bonus)
    }
    :odometer => @couriers[member].readings.push(read_reading(row, origin))
    :fuel => @couriers[member].purchases.push(read_purchase(row, origin))
    :costs => {
      is_named = not names.is_missing(cells.text(row, "platform"))
      cost = read_cost(row, if is_named { @platform(row) } else { none }, origin)
      @couriers[member].costs.push(cost)
    }
  }
}

fn Pool.platform(edit self, row: csv.Reader) -> Platform {
  Platform(@platforms.number(cells.name(row, "platform")))
}

fn Pool.district(edit self, row: csv.Reader) -> District {
  District(@districts.number(cells.name(row, "district")))
}

fn read_trip(row: csv.Reader, platform: Platform, district: District, origin: Origin) -> Trip {
  is_canceled = cells.text(row, "picked_up").is_empty()
  accepted = cells.minute(row, "accepted")
  last_stage = if is_canceled { accepted } else { cells.minute(row, "picked_up") }
  ended = cells.minute(row, "ended")
  if not (accepted <= last_stage <= ended) {
    fail BadRow { message: "accepted, picked_up and ended must be in that order" }
  }

  if ended - accepted > longest_work {
    fail BadRow {
      message: "this trip lasts more than 24 hours; check the dates of accepted and ended",
    }
  }

  carried = if is_canceled and cells.text(row, "km").is_empty() {
    0
  } else {
    cells.kilometers(row, "km")
  }

  if is_canceled and carried > 0 {
    fail BadRow { message: "a trip with no picked_up was canceled, so its km must be empty or 0" }
  }

  Trip {
    platform,
    district,
    accepted,
    picked_up: if is_canceled { none } else { last_stage },
    ended,
    pay: cells.rupiah(row, "pay"),
    carried,
    order: names.key(cells.text(row, "order")),
    origin,
  }
}

fn read_online(row: csv.Reader, platform: Platform, district: District, origin: Origin) -> Online {
  (start, end) = read_start_and_end(row)
  if end - start > longest_work {
    fail BadRow {
      message: "this time online lasts more than 24 hours; check the dates of start and end",
    }
  }

  Online { platform, district, start, end, origin }
}

fn read_bonus(row: csv.Reader, platform: Platform, origin: Origin) -> Bonus {
  (start, end) = read_start_and_end(row)
  if start == end { fail BadRow { message: "end must be after start" } }
  Bonus {
    platform,
    period: Period { start, end },
    target: cells.target(row, "target"),
    amount: cells.rupiah(row, "amount"),
    origin,
  }
}

fn read_reading(row: csv.Reader, origin: Origin) -> Reading {
  Reading { time: cells.minute(row, "time"), odometer: cells.kilometers(row, "km"), origin }
}

fn read_purchase(row: csv.Reader, origin: Origin) -> Purchase {
  Purchase { time: cells.minute(row, "time"), cost: cells.rupiah(row, "cost"), origin }
}

fn read_cost(row: csv.Reader, platform: Platform?, origin: Origin) -> Cost {
  kind: CostKind = match cells.text(row, "kind").lower_ascii() {
    "work" => :work(platform)
    "motorcycle" if platform is none => :motorcycle
    "motorcycle" => fail BadRow { message: "a motorcycle cost's platform must be empty" }
    else => fail BadRow { message: "kind must be motorcycle or work" }
  }

  first_day = cells.day(row, "first_day")
  last_day = cells.day(row, "last_day")
  if last_day < first_day { fail BadRow { message: "last_day is before first_day" } }
  Cost { kind, first_day, last_day, amount: cells.rupiah(row, "cost"), origin }
}

fn read_start_and_end(row: csv.Reader) -> (Minute, Minute) {
  start = cells.minute(row, "start")
  end = cells.minute(row, "end")
  if end < start { fail BadRow { message: "end is before start" } }
  (start, end)
}

// Returns a ledger for each member, unless anything is wrong with anyone's records. It sorts the
// rows first, so that the order in which they were added settles no tie.
pub fn Pool.ledgers(edit self) -> List<Ledger> {
  // Only the order of the rows changes.
  claim @problems == old @problems and @with_costs == old @with_costs
  claim if succeeds { have_same_rows(@couriers, old @couriers) }

  // Every member has one ledger, with all of their time and money.
  claim if succeeds { are_ledgers_of(result, @couriers, @with_costs) }

  // Nothing is reported if a row couldn't be read, or if anyone's records repeat or disagree.
  claim if succeeds {
    @problems.is_empty()
      and every courier in @couriers { repeats.has_none(courier) and is_consistent(courier) }
  }

  // Nor is it if one order would be paid to two members.
  claim if succeeds { repeats.share_no_order(@couriers) }

  // Nor is it if someone's pay comes without the time that it took to earn.
  claim if succeeds {
    every courier in @couriers { coverage.is_complete(courier) }
  }

  // Nor is it if a cost has no readings to go by, or if someone who worked has no costs.
  claim if succeeds and @with_costs {
    every courier in @couriers { other_costs.is_complete(courier) }
  }

  // A row that couldn't be read would make the others look wrong, so those are reported alone.
  refuse_if_any(@problems)
  @sort_rows()
  shared_orders = repeats.find_shared_orders(@couriers)
  var ledgers = List<Ledger>(), problems = List<Problem>()
  for at, courier in @couriers {
    invariant if problems.is_empty() { are_ledgers_of(ledgers, @couriers[..at], @with_costs) }
    invariant if problems.is_empty() {
      every done in @couriers[..at] { repeats.has_none(done) and is_consistent(done) }
    }

    logbook = Logbook.of(courier)
    problems.append(repeats.find(courier))
    problems.append(coverage.find_missing_time(courier, logbook))
    if @with_costs {
      problems.append(other_costs.find_missing_records(courier, logbook))
    }

    ledger = Ledger.of(courier, logbook, @with_costs) catch refused {
      problems.extend(refused.problems)
      continue
    }

    ledgers.push(ledger)
  }

  refuse_if_any(problems + shared_orders)
  ledgers
}

// Puts the trips and the times online in an order that goes only by what their rows say. Every tie,
// such as for an odd rupiah, is later settled by that order. No other file's order affects a
// figure.
fn Pool.sort_rows(edit self) {
  claim @problems == old @problems and have_same_rows(@couriers, old @couriers)

  // A name's number and its spelling depend on which row came first, and its key doesn't.
  platforms = @platforms.keys
  districts = @districts.keys
  for edit courier in @couriers {
    // Two of a member's trips that agree in all of these are refused as a repeat.
    courier.trips.sort_by(
      trip => (trip.accepted, trip.ended, platforms[Int(trip.platform)][..], trip.order[..])
    )
    courier.online.sort_by(
      row => (
        row.start,
        row.end,
        platforms[Int(row.platform)][..],
        districts[Int(row.district)][..],
      )
    )
  }
}

// No row is lost, changed or given to another member.
spec fn have_same_rows(after: [Courier], before: [Courier]) -> Bool {
  after.size == before.size and every index, earlier in before {
    is_permutation(after[index].trips, earlier.trips)
      and is_permutation(after[index].online, earlier.online)
      and Courier { ..after[index], trips: earlier.trips, online: earlier.online } == earlier
  }
}

spec fn are_ledgers_of(ledgers: [Ledger], couriers: [Courier], with_costs: Bool) -> Bool {
  ledgers.size == couriers.size and every index, each in ledgers {
    accounts_for(each, couriers[index])
      and accounts_for_costs(each, couriers[index], with_costs)
      and (each.cells.size > 0) == work.has_worked(couriers[index])
  }
}

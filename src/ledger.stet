// One courier's time and money, for each platform, district and part of the day.
import ./fuel
import ./income
import ./logbook { Logbook, in_order }
import ./minutes { DayPart }
import ./money
import ./odometer
import ./other_costs { Shares }
import ./records { Courier, District, Platform }
import ./riding { Distance, Riding }
import ./work { Piece }

pub data Cell { platform: Platform, district: District, day_part: DayPart }

// The first three are seconds, and the rest are rupiah.
pub data Tally {
  carrying: Int = 0,
  fetching: Int = 0,
  waiting: Int = 0,
  pay: Int = 0,
  bonus: Int = 0,
  fuel: Int = 0,
  other: Int = 0,  // The costs that aren't fuel.
}

pub fn Tally.seconds(self) -> Int { @carrying + @fetching + @waiting }
pub fn Tally.take_home(self) -> Int { @pay + @bonus - @fuel - @other }

pub fn Tally.add(edit self, more: Tally) {
  @carrying += more.carrying
  @fetching += more.fetching
  @waiting += more.waiting
  @pay += more.pay
  @bonus += more.bonus
  @fuel += more.fuel
  @other += more.other
}

pub fn Tally.total(tallies: [Tally]) -> Tally {
  claim result.carrying == tallies.sum(tally => tally.carrying)
  claim result.fetching == tallies.sum(tally => tally.fetching)
  claim result.waiting == tallies.sum(tally => tally.waiting)
  claim result.pay == tallies.sum(tally => tally.pay)
  claim result.bonus == tallies.sum(tally => tally.bonus)
  claim result.fuel == tallies.sum(tally => tally.fuel)
  claim result.other == tallies.sum(tally => tally.other)

  var total = Tally {}
  for tally in tallies { total.add(tally) }
  total
}

pub data Ledger {
  cells: Map<Cell, Tally>,
  distance: Distance = Distance {},
  off_duty_fuel: Int = 0,
  other_not_taken: Int = 0,  // The other costs that no working time bears.
}

pub spec fn accounts_for(ledger: Ledger, courier: Courier) -> Bool {
  tallies = ledger.cells.values()

  // Each minute online or on a trip counts once, and no other minute counts.
  has_time = tallies.sum(tally => tally.carrying + tally.fetching + tally.waiting)
    == 60 * work.minutes_worked(courier)

  // Every rupiah that was recorded is in the ledger.
  has_money = tallies.sum(tally => tally.pay) == courier.trips.sum(trip => trip.pay)
    and tallies.sum(tally => tally.bonus) == courier.bonuses.sum(bonus => bonus.amount)
    and tallies.sum(tally => tally.fuel) + ledger.off_duty_fuel
      == courier.purchases.sum(purchase => purchase.cost)

  has_time and has_money and fuel.is_divided_by_duty(courier, ledger.distance, ledger.off_duty_fuel)
}

// Every rupiah of the other costs is either taken off once or counted as not taken off, and
// those that name a platform stay on it.
pub spec fn accounts_for_costs(ledger: Ledger, courier: Courier, with_costs: Bool) -> Bool {
  taken_off = ledger.cells.values().sum(tally => tally.other)
  if with_costs {
    taken_off + ledger.other_not_taken == other_costs.paid(courier) and every platform: Platform {
      other_costs.is_own_burden(other_on(platform, ledger), platform, courier)
    }
  } else {
    taken_off == 0 and ledger.other_not_taken == 0
  }
}

spec fn other_on(platform: Platform, ledger: Ledger) -> Int {
  ledger.cells.entry_list()
    .sum(cell => if cell.key.platform == platform { cell.value.other } else { 0 })
}

pub spec fn is_consistent(courier: Courier) -> Bool {
  odometer.is_steady(in_order(courier))
    and (every trip in courier.trips { odometer.is_on_odometer(trip, courier.readings) })
    and income.are_earned(courier.bonuses, courier.trips)
}

pub fn Ledger.of(courier: Courier, logbook: Logbook, with_costs: Bool) -> Ledger {
  proved require logbook.is_of(courier)

  claim if succeeds { is_consistent(courier) }
  claim if succeeds { accounts_for(result, courier) }
  claim if succeeds { accounts_for_costs(result, courier, with_costs) }
  claim if succeeds { (result.cells.size > 0) == work.has_worked(courier) }

  odometer.check_readings(courier, logbook)
  bonus_by_trip = income.bonus_by_trip(courier.bonuses, courier.trips)
  pieces = work.divide(courier)
  pay = income.spread_over_trips(courier.trips.map(trip => Int(trip.pay)), pieces, _ => true)
  bonus = income.spread_over_trips(bonus_by_trip, pieces, _ => true)
  riding = Riding.measure(courier, logbook, pieces)
  burned = fuel.divide(courier, logbook, riding, pieces)
  var ledger = Ledger {
    cells: add_up(pieces, pay, bonus, burned.by_piece),
    distance: riding.distance,
    off_duty_fuel: burned.off_duty,
  }

  if with_costs {
    ledger.take_off(other_costs.divide(courier, logbook, riding, pieces), pieces)
  }

  ledger
}

fn Ledger.take_off(edit self, shares: Shares, pieces: [Piece]) {
  require shares.by_piece.size == pieces.size

  claim @cells.values().sum(tally => tally.other)
    == (old @cells).values().sum(tally => tally.other) + shares.by_piece.sum()
  claim @other_not_taken == old @other_not_taken + shares.not_taken
  claim if money.has_none_negative(shares.by_piece) { only_adds_costs(self, old self) }
  claim every platform: Platform {
    other_on(platform, self)
      == other_on(platform, old self) + other_costs.borne_by(platform, pieces, shares.by_piece)
  }

  for index, piece in pieces {
    invariant every platform: Platform {
      other_on(platform, self)
        == other_on(platform, old self)
          + other_costs.borne_by(platform, pieces[..index], shares.by_piece[..index])
    }

    @cells[cell_of(piece)].other += shares.by_piece[index]
  }

  @other_not_taken += shares.not_taken
}

fn add_up(pieces: [Piece], pay: [Int], bonus: [Int], cost: [Int]) -> Map<Cell, Tally> {
  require pay.size == pieces.size, bonus.size == pieces.size, cost.size == pieces.size

  // Each second is just one of carrying, fetching and waiting.
  claim result.values().sum(tally => tally.carrying + tally.fetching + tally.waiting)
    == pieces.sum(piece => piece.seconds)
  claim result.values().sum(tally => tally.pay) == pay.sum()
  claim result.values().sum(tally => tally.bonus) == bonus.sum()
  claim result.values().sum(tally => tally.fuel) == cost.sum()
  claim result.values().sum(tally => tally.other) == 0
  claim every _, tally in result { tally.other == 0 }
  claim (result.size > 0) == (pieces.size > 0)

  var cells = Map<Cell, Tally>()
  for index, piece in pieces {
    invariant cells.values().sum(each => each.pay) == pay[..index].sum()
    invariant cells.values().sum(each => each.bonus) == bonus[..index].sum()
    invariant cells.values().sum(each => each.fuel) == cost[..index].sum()
    invariant cells.values().sum(each => each.carrying + each.fetching + each.waiting)
      == pieces[..index].sum(each => each.seconds)

    tally = Tally { ..time_of(piece), pay: pay[index], bonus: bonus[index], fuel: cost[index] }
    cells.get_or_insert(cell_of(piece), Tally {}).add(tally)
  }

  cells
}

fn cell_of(piece: Piece) -> Cell {
  Cell {
    platform: piece.stage.platform,
    district: piece.district,
    day_part: minutes.day_part(piece.period.start),
  }
}

fn time_of(piece: Piece) -> Tally {
  match piece.activity {
    :carrying => Tally { carrying: piece.seconds }
    :fetching => Tally { fetching: piece.seconds }
    :waiting => Tally { waiting: piece.seconds }
  }
}

// Taking off the other costs changes no time, distance, pay, bonus or fuel, and raises take-home
// pay in no cell, so in no group of cells either.
pub proof fn costs_change_nothing_else(courier: Courier, logbook: Logbook) {
  require logbook.is_of(courier)

  claim if Ledger.of(courier, logbook, true) succeeds {
    Ledger.of(courier, logbook, false) succeeds
      and only_adds_costs(Ledger.of(courier, logbook, true), Ledger.of(courier, logbook, false))
  }
}

spec fn only_adds_costs(after: Ledger, before: Ledger) -> Bool {
  after.distance == before.distance
    and after.off_duty_fuel == before.off_duty_fuel
    and (every cell: Cell { after.cells.has(cell) == before.cells.has(cell) })
    and every cell, tally in before.cells {
      after.cells.get(cell) is some(now)
        and Tally { ..now, other: tally.other } == tally
        and now.other >= tally.other
    }
}

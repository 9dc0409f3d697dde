// Divides the costs that aren't fuel over a courier's working time.
import ./days { Days }
import ./income
import ./logbook { Logbook, is_recorded }
import ./money
import ./problems { Problem, refuse_if_any }
import ./records { Cost, CostKind, Courier, Platform }
import ./riding { Riding }
import ./work { Piece }

pub data Shares { by_piece: List<Int>, not_taken: Int }

// Finds costs with no recorded days to go by, and a courier whose costs are missing, who would look
// better off than the rest.
pub fn find_missing_records(courier: Courier, logbook: Logbook) -> List<Problem> {
  proved require logbook.is_of(courier)

  claim result.is_empty() == is_complete(courier)

  first = logbook.readings.first() else return courier.costs.map(cost => Problem {
    sheet: :costs,
    origin: cost.origin,
    message: "this courier has no odometer reading",
  })

  if courier.trips.is_empty() and not courier.online.any(online => online.has_minutes()) {
    return []
  }

  recorded = logbook.recorded_days
  if courier.costs.any(cost => recorded.count(cost.first_day, cost.last_day) > 0) { return [] }
  message = "this courier has no row in costs.csv for any of their recorded days; if there were no costs, add a cost of 0"
  [Problem { sheet: :odometer, origin: first.origin, message }]
}

pub fn divide(courier: Courier, logbook: Logbook, riding: Riding, pieces: [Piece]) -> Shares {
  proved require logbook.is_of(courier)

  claim if succeeds {
    result.by_piece.size == pieces.size
      and result.by_piece.sum() + result.not_taken == paid(courier)
  }

  claim if succeeds {
    money.has_none_negative(result.by_piece) and result.not_taken >= 0
  }

  claim if succeeds {
    every platform: Platform {
      is_own_burden(borne_by(platform, pieces, result.by_piece), platform, courier)
    }
  }

  refuse_if_any(on_unworked_platforms(courier.costs, pieces))
  due = add_up(courier, logbook)
  expenses = courier.trips.map(trip => Int(trip.expenses))
  by_trip = income.spread_over_trips(expenses, pieces, _ => true)
  by_distance = riding.share(due.motorcycle, pieces)
  (by_time, unworked) = spread_over_time(due.all_work, pieces)
  by_platform = spread_over_platforms(due.by_platform, pieces)
  unnamed = money.add_pairs(money.add_pairs(by_trip, by_distance.by_piece), by_time)
  by_piece = money.add_pairs(unnamed, by_platform)
  prove every platform: Platform {
    0
      <= borne_by(platform, pieces, by_piece) - borne_by(platform, pieces, by_platform)
      <= unnamed.sum()
  } by {
    bears_part(platform, pieces, by_piece, by_platform)
  }

  Shares { by_piece, not_taken: due.unrecorded + by_distance.off_duty + unworked }
}

// An app that was on only during other platforms' trips has no working time.
fn on_unworked_platforms(costs: [Cost], pieces: [Piece]) -> List<Problem> {
  var worked = Set<Platform>()
  for piece in pieces {
    if piece.seconds > 0 { worked.add(piece.stage.platform) }
  }

  costs
    .filter(cost => cost.kind is :work(some(platform)) and not worked.has(platform))
    .map(cost => Problem {
      sheet: :costs,
      origin: cost.origin,
      message: "this courier has no working time on this platform",
    })
}

type Amount = Int where it >= 0

// The costs' shares for the recorded days, by what bears them, and what's left for other days.
data Due {
  motorcycle: Amount = 0,
  all_work: Amount = 0,
  by_platform: Map<Platform, Amount> = Map(),
  unrecorded: Amount = 0,
}

fn add_up(courier: Courier, logbook: Logbook) -> Due {
  proved require logbook.is_of(courier)

  claim result.motorcycle + result.all_work + result.by_platform.values().sum() + result.unrecorded
    == courier.costs.sum(cost => cost.amount)
  claim is_due(result, courier.costs, courier)

  costs = courier.costs
  recorded = logbook.recorded_days
  var due = Due {}
  for at, cost in costs {
    invariant due.motorcycle + due.all_work + due.by_platform.values().sum() + due.unrecorded
      == costs[..at].sum(each => each.amount)
    invariant is_due(due, costs[..at], courier)

    share = recorded_share(cost, recorded)
    prove range_list(cost.first_day, cost.last_day + 1).count(day => recorded.has(day))
      == recorded_days_of(cost, courier)
    prove share == share_of(cost, courier)
    due.unrecorded += cost.amount - share
    match cost.kind {
      :motorcycle => due.motorcycle += share
      :work(none) => due.all_work += share
      :work(some(platform)) => due.by_platform.get_or_insert(platform, 0) += share
    }
  }

  due
}

fn recorded_share(cost: Cost, recorded: Days) -> Int {
  claim 0 <= result <= cost.amount
  claim result == part_of(
    cost.amount,
    range_list(cost.first_day, cost.last_day + 1).count(day => recorded.has(day)),
    cost.last_day - cost.first_day + 1,
  )

  days = cost.last_day - cost.first_day + 1
  counted = recorded.count(cost.first_day, cost.last_day)
  prorate(cost.amount, counted, days)
}

fn prorate(amount: Amount, days: Int, all_days: Int) -> Int {
  proved require 0 <= days <= all_days and all_days > 0

  claim result == part_of(amount, days, all_days) and 0 <= result <= amount

  amount.mul_div(days, all_days, :half_up) else panic("a share is no more than the cost")
}

// Returns each piece's share, and what's left, which is all of it if the courier never worked.
fn spread_over_time(amount: Amount, pieces: [Piece]) -> (List<Int>, Int) {
  claim result.0.size == pieces.size and result.0.sum() + result.1 == amount
  claim money.has_none_negative(result.0) and result.1 >= 0

  if pieces.is_empty() { return ([], amount) }
  (money.split(amount, pieces.map(piece => piece.seconds)), 0)
}

// Returns each piece's share of its own platform's amount. Each platform must have working time.
fn spread_over_platforms(amounts: Map<Platform, Amount>, pieces: [Piece]) -> List<Int> {
  claim result.size == pieces.size and result.sum() == amounts.values().sum()
  claim money.has_none_negative(result)
  claim every platform: Platform {
    borne_by(platform, pieces, result) == (amounts.get(platform) else 0)
  }

  var positions = Map<Platform, List<Size>>()
  for index, piece in pieces {
    positions.get_or_insert(piece.stage.platform, []).push(index)
  }

  var shares = List.filled(pieces.size, 0)
  for platform, amount in amounts {
    invariant every each: Platform {
      borne_by(each, pieces, shares) == if _rest.has(each) { 0 } else { amounts.get(each) else 0 }
    }

    own = positions[platform]
    prove every index in own {
      index < pieces.size and pieces[index].stage.platform == platform
    }

    spec before = shares
    money.add_at(edit shares, own, money.split(amount, own.map(index => pieces[index].seconds)))
    proof adds_to_one_platform(platform, pieces, before, shares)
  }

  shares
}

// The terms that the claims above use.

pub spec fn paid(courier: Courier) -> Int {
  courier.costs.sum(cost => cost.amount) + courier.trips.sum(trip => trip.expenses)
}

spec fn recorded_days_of(cost: Cost, courier: Courier) -> Int {
  range_list(cost.first_day, cost.last_day + 1).count(day => is_recorded(day, courier))
}

// Each cost has readings to go by, and a courier who worked has a cost for some recorded day.
pub spec fn is_complete(courier: Courier) -> Bool {
  if courier.readings.size == 0 { return courier.costs.size == 0 }
  not work.has_worked(courier) or any cost in courier.costs { recorded_days_of(cost, courier) > 0 }
}

// The cost's share for the courier's recorded days.
spec fn share_of(cost: Cost, courier: Courier) -> Int {
  opaque

  part_of(cost.amount, recorded_days_of(cost, courier), cost.last_day - cost.first_day + 1)
}

// To the nearest rupiah. A half goes up.
spec fn part_of(amount: Int, days: Int, all_days: Int) -> Int {
  if all_days <= 0 { 0 } else { (2 * amount * days + all_days).floor_div(2 * all_days) }
}

spec fn due_for(kind: CostKind, costs: [Cost], courier: Courier) -> Int {
  costs.sum(cost => if cost.kind == kind { share_of(cost, courier) } else { 0 })
}

spec fn is_due(due: Due, costs: [Cost], courier: Courier) -> Bool {
  due.motorcycle == due_for(:motorcycle, costs, courier)
    and due.all_work == due_for(:work(none), costs, courier)
    and every platform: Platform {
      (due.by_platform.get(platform) else 0) == due_for(:work(platform), costs, courier)
    }
}

// A platform's time bears all that's due for the costs that name it, and beyond that no more than
// is due for those that name none.
pub spec fn is_own_burden(amount: Int, platform: Platform, courier: Courier) -> Bool {
  own = due_for(:work(platform), courier.costs, courier)
  unnamed = due_for(:work(none), courier.costs, courier)
    + due_for(:motorcycle, courier.costs, courier)
    + courier.trips.sum(trip => trip.expenses)
  own <= amount <= own + unnamed
}

// The sum of the shares of the platform's pieces.
pub spec fn borne_by(platform: Platform, pieces: [Piece], shares: [Int]) -> Int {
  range_list(0, min(pieces.size, shares.size))
    .sum(index => if pieces[index].stage.platform == platform { shares[index] } else { 0 })
}

proof fn adds_to_one_platform(platform: Platform, pieces: [Piece], before: [Int], after: [Int]) {
  require before.size == pieces.size, after.size == pieces.size
  require every index, piece in pieces {
    piece.stage.platform == platform or after[index] == before[index]
  }

  claim every each: Platform {
    borne_by(each, pieces, after) - borne_by(each, pieces, before)
      == if each == platform { after.sum() - before.sum() } else { 0 }
  }

  if pieces.size > 0 {
    last = pieces.size - 1
    adds_to_one_platform(platform, pieces[..last], before[..last], after[..last])
  }
}

proof fn bears_part(platform: Platform, pieces: [Piece], sums: [Int], own: [Int]) {
  require sums.size == pieces.size, own.size == pieces.size
  require every index in 0..pieces.size { own[index] <= sums[index] }

  claim 0
    <= borne_by(platform, pieces, sums) - borne_by(platform, pieces, own)
    <= sums.sum() - own.sum()

  if pieces.size > 0 {
    last = pieces.size - 1
    bears_part(platform, pieces[..last], sums[..last], own[..last])
  }
}

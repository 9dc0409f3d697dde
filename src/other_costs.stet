// Divides the costs that aren't fuel over a courier's working time.
import ./days { Days }
import ./fuel { Distance }
import ./income
import ./money
import ./problems { Problem, refuse_if_any }
import ./records { Cost, Courier, Platform }
import ./work { Piece }

pub data Shares { by_piece: List<Int>, not_taken: Int }

pub spec fn paid(courier: Courier) -> Int {
  courier.costs.sum(cost => cost.amount) + courier.trips.sum(trip => trip.expenses)
}

spec fn recorded_days_of(cost: Cost, courier: Courier) -> Int {
  range_list(cost.first_day, cost.last_day + 1).count(day => fuel.is_recorded(day, courier))
}

// Each cost has readings to go by, and a courier who worked has a cost for some recorded day.
pub spec fn has_no_gaps(courier: Courier) -> Bool {
  if courier.readings.size == 0 { return courier.costs.size == 0 }
  not work.has_worked(courier) or any cost in courier.costs { recorded_days_of(cost, courier) > 0 }
}

// Finds costs with no recorded days to go by, and a courier whose costs are missing, who would look
// better off than the rest.
pub fn find_gaps(courier: Courier) -> List<Problem> {
  claim result.is_empty() == has_no_gaps(courier)

  first = courier.readings.min_by(reading => reading.time)
    else return courier.costs.map(cost => Problem {
      sheet: :costs,
      origin: cost.origin,
      message: "this courier has no odometer reading",
    })

  if courier.trips.is_empty() and courier.online.is_empty() { return [] }
  recorded = fuel.recorded_days(courier)
  prove every cost in courier.costs {
    range_list(cost.first_day, cost.last_day + 1).count(day => recorded.has(day))
      == recorded_days_of(cost, courier)
  }

  if courier.costs.any(cost => recorded.count(cost.first_day, cost.last_day) > 0) { return [] }
  message = "this courier has no row in costs.csv for any of their recorded days; if there were no costs, add a cost of 0"
  [Problem { sheet: :odometer, origin: first.origin, message }]
}

// `distance` is what `fuel.divide` found.
pub fn divide(courier: Courier, pieces: [Piece], distance: Distance) -> Shares {
  claim if succeeds {
    result.by_piece.size == pieces.size
      and result.by_piece.sum() + result.not_taken == paid(courier)
  }

  claim if succeeds {
    money.has_none_negative(result.by_piece) and result.not_taken >= 0
  }

  refuse_if_any(on_unworked_platforms(courier.costs, pieces))
  due = add_up(courier.costs, fuel.recorded_days(courier))
  expenses = courier.trips.map(trip => Int(trip.expenses))
  by_trip = income.spread_over_trips(expenses, pieces, _ => true)
  (by_distance, off_duty) = fuel.share_as_fuel(due.motorcycle, courier, pieces, distance)
  (by_time, unworked) = spread_over_time(due.all_work, pieces)
  by_platform = spread_over_platforms(due.by_platform, pieces)
  Shares {
    by_piece: money.add_pairs(
      money.add_pairs(by_trip, by_distance),
      money.add_pairs(by_time, by_platform),
    ),
    not_taken: due.unrecorded + off_duty + unworked,
  }
}

// An app that was on only during other platforms' trips has no working time.
fn on_unworked_platforms(costs: [Cost], pieces: [Piece]) -> List<Problem> {
  var worked = Set<Platform>()
  for piece in pieces {
    if piece.seconds > 0 { worked.add(piece.stage.platform) }
  }

  costs
    .filter(cost => cost.kind is :work(some(platform)) and not worked.has(platform))
    .map(cost => Problem {
      sheet: :costs,
      origin: cost.origin,
      message: "this courier has no working time on this platform",
    })
}

type Amount = Int where it >= 0

// The costs' shares for the recorded days, by what bears them, and what's left for other days.
data Due {
  motorcycle: Amount = 0,
  all_work: Amount = 0,
  by_platform: Map<Platform, Amount> = Map(),
  unrecorded: Amount = 0,
}

fn add_up(costs: [Cost], recorded: Days) -> Due {
  claim result.motorcycle + result.all_work + result.by_platform.values().sum() + result.unrecorded
    == costs.sum(cost => cost.amount)

  var due = Due {}
  for at, cost in costs {
    invariant due.motorcycle + due.all_work + due.by_platform.values().sum() + due.unrecorded
      == costs[..at].sum(each => each.amount)

    share = recorded_share(cost, recorded)
    due.unrecorded += cost.amount - share
    match cost.kind {
      :motorcycle => due.motorcycle += share
      :work(none) => due.all_work += share
      :work(some(platform)) => due.by_platform.get_or_insert(platform, 0) += share
    }
  }

  due
}

fn recorded_share(cost: Cost, recorded: Days) -> Int {
  claim 0 <= result <= cost.amount

  days = cost.last_day - cost.first_day + 1
  counted = recorded.count(cost.first_day, cost.last_day)
  Int(cost.amount).mul_div(counted, days, :half_up) else panic("a share is no more than the cost")
}

// Returns each piece's share, and what's left, which is all of it if the courier never worked.
fn spread_over_time(amount: Amount, pieces: [Piece]) -> (List<Int>, Int) {
  claim result.0.size == pieces.size and result.0.sum() + result.1 == amount
  claim money.has_none_negative(result.0) and result.1 >= 0

  if pieces.is_empty() { return ([], amount) }
  (money.split(amount, pieces.map(piece => piece.seconds)), 0)
}

// Returns each piece's share of its own platform's amount. Each platform must have working time.
fn spread_over_platforms(amounts: Map<Platform, Amount>, pieces: [Piece]) -> List<Int> {
  claim result.size == pieces.size and result.sum() == amounts.values().sum()
  claim money.has_none_negative(result)

  var positions = Map<Platform, List<Size>>()
  for index, piece in pieces {
    positions.get_or_insert(piece.stage.platform, []).push(index)
  }

  var shares = List.filled(pieces.size, 0)
  for platform, amount in amounts {
    own = positions[platform]
    money.add_at(edit shares, own, money.split(amount, own.map(index => pieces[index].seconds)))
  }

  shares
}

// Divides the costs that aren't fuel over a courier's working time.
import ./days { Days }
import ./fuel { Distance }
import ./income
import ./money
import ./records { Cost, Courier }
import ./work { Piece }

pub data Shares { by_piece: List<Int>, not_taken: Int }

// `distance` is what `fuel.divide` found.
pub fn divide(courier: Courier, pieces: [Piece], distance: Distance) -> Shares {
  due = add_up(courier.costs, fuel.recorded_days(courier))
  expenses = courier.trips.map(trip => Int(trip.expenses))
  by_trip = income.spread_over_trips(expenses, pieces, _ => true)
  (by_distance, off_duty) = fuel.share_as_fuel(due.motorcycle, courier, pieces, distance)
  Shares { by_piece: money.add_pairs(by_trip, by_distance), not_taken: due.unrecorded + off_duty }
}

// The costs' shares for the recorded days, by what bears them, and what's left for other days.
data Due { motorcycle: Int = 0, unrecorded: Int = 0 }

fn add_up(costs: [Cost], recorded: Days) -> Due {
  var due = Due {}
  for cost in costs {
    share = recorded_share(cost, recorded)
    due.unrecorded += cost.amount - share
    match cost.kind {
      :motorcycle => due.motorcycle += share
      :work(_) => due.unrecorded += share
    }
  }

  due
}

fn recorded_share(cost: Cost, recorded: Days) -> Int {
  days = cost.last_day - cost.first_day + 1
  counted = recorded.count(cost.first_day, cost.last_day)
  money.split(cost.amount, [counted, days - counted])[0]
}

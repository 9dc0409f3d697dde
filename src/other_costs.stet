// Divides the costs that aren't fuel over a courier's working time.
import ./income
import ./records { Courier }
import ./work { Piece }

pub data Shares { by_piece: List<Int>, not_taken: Int }

pub fn divide(courier: Courier, pieces: [Piece]) -> Shares {
  expenses = courier.trips.map(trip => Int(trip.expenses))
  Shares { by_piece: income.spread_over_trips(expenses, pieces, _ => true), not_taken: 0 }
}

// What can be wrong with the records, and where.
import ./records { Origin }

pub table Sheet | file_name: Str {
  trips         | "trips.csv"
  online        | "online.csv"
  bonuses       | "bonuses.csv"
  odometer      | "odometer.csv"
  fuel          | "fuel.csv"
  costs         | "costs.csv"
}

pub data Problem { sheet: Sheet, origin: Origin, message: Text }

// The failure of anything that refuses records. It lists all that was found, to be mended at once.
pub data Refused { problems: List<Problem> } where problems.size > 0

pub fn refuse_if_any(take problems: List<Problem>) {
  if not problems.is_empty() { fail Refused { problems } }
}

// The files' headers, a small valid file of each kind, and what a pool makes of a changed one.
import ./ledger { Tally }
import ./pool { Pool }
import ./problems { Sheet }

table columns(sheet: Sheet) -> Str {
  :trips    => "courier,platform,district,accepted,picked_up,ended,pay,km"
  :online   => "courier,platform,district,start,end"
  :bonuses  => "courier,platform,start,end,target,amount"
  :odometer => "courier,time,km"
  :fuel     => "courier,time,cost"
  :costs    => "courier,kind,platform,first_day,last_day,cost"
}

// The first line of a file. Only trips.csv has optional columns.
pub fn header(sheet: Sheet, optional: [Str] = []) -> Text {
  if sheet is :trips {
    ([columns(sheet)] + optional).join(",") + "\n"
  } else {
    "{columns(sheet)}\n"
  }
}

table valid_rows(sheet: Sheet) -> Str {
  :trips    => "Ani,Red,Tebet,2027-01-04 07:10,2027-01-04 07:20,2027-01-04 07:50,15000,6\n"
  :online   => "Ani,Red,Tebet,2027-01-04 07:00,2027-01-04 08:00\n"
  :bonuses  => "Ani,Red,2027-01-04 00:00,2027-01-05 00:00,1,4000\n"
  :odometer => "Ani,2027-01-04 07:00,100\nAni,2027-01-04 08:00,110\n"
  :fuel     => "Ani,2027-01-04 06:50,3000\n"
  :costs    => "Ani,work,Red,2027-01-01,2027-01-31,62000\n"
}

pub fn valid_file(sheet: Sheet) -> Text { header(sheet) + valid_rows(sheet) }

// What the valid files come to.
pub const one_hour = Tally {
  carrying: 1800,
  fetching: 600,
  waiting: 1200,
  pay: 15_000,
  bonus: 4000,
  fuel: 3000,
}

// Other costs are taken off only if theirs is the file that's changed.
pub fn pool_with(changed: Sheet, contents: [u8]) -> Pool {
  var pool = Pool.new(with_costs: changed is :costs)
  for sheet in Sheet.all {
    pool.add_file(sheet, 0, if sheet == changed { contents } else { valid_file(sheet).bytes })
  }

  pool
}

pub fn totals(sheet: Sheet, contents: Str) -> List<Tally> {
  pool_with(sheet, contents).ledgers().map(ledger => Tally.total(ledger.cells.values()))
}

// A pool of just these rows. Each trip ends with its `order`.
pub fn pool_of(files: [(Sheet, List<Text>)]) -> Pool {
  var pool = Pool.new()
  for (sheet, rows) in files {
    pool.add_file(sheet, 0, header(sheet, ["order"]) + rows.join("\n"))
  }

  pool
}

// Each of the pool's problems, as in "trips:2: courier is empty".
pub fn complaints(take pool: Pool) -> List<Text> {
  _ = pool.ledgers() catch refused {
    return refused.problems.map(
      problem => "{problem.sheet.name}:{problem.origin.line}: {problem.message}"
    )
  }

  []
}

// Reads the values in a row of a CSV file.
import csv
import unicode
import ./minutes { Day, Minute }
import ./names
import ./problems { Sheet }
import ./records { Meters, Rupiah, Target }

// It never quotes a cell, which might be a member's name.
pub data BadRow { message: Text }

pub fn text(row: csv.Reader, column: Str) -> Str { unicode.trim(row.get(column) else "") }

pub fn name(row: csv.Reader, column: Str) -> Str {
  cell = text(row, column)
  if names.is_missing(cell) { fail BadRow { message: "{column} is empty" } }
  cell
}

pub fn minute(row: csv.Reader, column: Str) -> Minute {
  minutes.parse(text(row, column)) else fail misfit(column, "a time such as 2027-01-04 07:30")
}

pub fn day(row: csv.Reader, column: Str) -> Day {
  minutes.parse_day(text(row, column)) else fail misfit(column, "a day such as 2027-01-04")
}

pub fn rupiah(row: csv.Reader, column: Str) -> Rupiah {
  parse_rupiah(text(row, column))
    else fail misfit(column, "whole rupiah in digits alone, such as 12500, up to a billion")
}

pub fn rupiah_or_zero(row: csv.Reader, column: Str) -> Rupiah {
  if text(row, column).is_empty() { 0 } else { rupiah(row, column) }
}

pub fn kilometers(row: csv.Reader, column: Str) -> Meters {
  parse_kilometers(text(row, column))
    else fail misfit(column, "kilometers with at most 2 decimals, such as 4.5, up to 10 million")
}

pub fn target(row: csv.Reader, column: Str) -> Target? {
  cell = text(row, column)
  if cell.is_empty() { return none }
  parse_target(cell) else fail misfit(column, "empty, or a number of trips from 1 up")
}

// Two stray quotation marks, such as ditto marks, make one cell of the rows between them. A note
// may have several lines too, but only a row has a time that stands alone between separators. A
// row of costs.csv has days in place of times.
pub fn check_quotes(row: [Text], separator: csv.Separator, sheet: Sheet) {
  if row.any(
    cell => cell.has('\n') and cell.lines().any(line => has_time(line, separator, sheet))
  ) {
    fail BadRow { message: "a quotation mark joins this row to a later one" }
  }
}

fn has_time(line: Str, separator: csv.Separator, sheet: Sheet) -> Bool {
  line.split(separator).any(part => {
    cell = unicode.trim(part)
    minutes.parse(cell) is not none or sheet is :costs and minutes.parse_day(cell) is not none
  })
}

fn misfit(column: Str, wanted: Str) -> BadRow { BadRow { message: "{column} must be {wanted}" } }

fn parse_rupiah(cell: Str) -> Rupiah? { Rupiah.of(try cell.parse_digits(10)) }
fn parse_target(cell: Str) -> Target? { Target.of(try cell.parse_digits(10)) }

// The decimal mark is a point or a comma. Three decimals are refused, since 12.345 is twelve
// thousand in Indonesian.
fn parse_kilometers(cell: Str) -> Meters? {
  (whole, decimals) = if cell.has(',') { cell.cut(',') } else { cell.cut('.') }
  fraction = decimals else "0"
  if fraction.size is not 1 | 2 { return none }
  km = try u32.of(try whole.parse_digits(10))
  Meters.of(Int(km) * 1000 + Int(try fraction.pad_end(3, '0').parse_digits(10)))
}

expect parse_rupiah("12500") == 12_500 and parse_rupiah("1000000000") == 1_000_000_000

expect parse_rupiah(each("", "12.500", "12,5", "-1", "Rp1", "1000000001", "99999999999999999999"))
  is none

expect parse_kilometers(each("4.5", "4,5", "04.50")) == 4500
expect parse_kilometers("12") == 12_000 and parse_kilometers("0.05") == 50

expect parse_kilometers(
  each("", ".5", "4.", "12.345", "1.2.3", "1,2.3", "-1", "1e3", "10000000.01")
) is none

// Reading the files.
import server/scenarios
import ./diaries { Diary }
import ./ledger { Tally }
import ./main { on_machine }
import ./results { refused }
import ./riding { Distance }
import ./sheets { complaints, header, one_hour, pool_with, totals, valid_file }

fn complaints_after(sheet: Sheet, from: Str, to: Str) -> List<Text> {
  complaints(pool_with(sheet, valid_file(sheet).replace(from, to)))
}

test "the five files make a ledger" { expect totals(:fuel, valid_file(:fuel)) == [one_hour] }

test "a spreadsheet's semicolons, capitals, spaces and empty rows are understood" {
  file = "\u{feff}KM; Courier ;Time;Note\r\n100,5;ANI ;2027-01-04 07:00:30;\r\n;;;\r\n110,5; ani;2027-01-04 08:00;home\r\n"
  expect totals(:odometer, file) == [one_hour]
}

test "a heading is found whatever blanks are around it" {
  file = valid_file(:fuel).replace("cost", "\u{200e}cost\u{a0}")
  expect totals(:fuel, file) == [one_hour]
}

test "a trip that's canceled at once keeps its fee, and counts one minute" {
  file = valid_file(:trips) + "Ani,Red,Tebet,2027-01-04 07:55,,2027-01-04 07:55,2000,\n"
  expect totals(:trips, file) == [Tally { ..one_hour, fetching: 660, waiting: 1140, pay: 17_000 }]
}

test "a delivery that's over within a bonus's last minute earns it, and not the next bonus" {
  trips = valid_file(:trips).replace("07:20", "07:50")
  var pool = Pool.new()
  for sheet in [Sheet.online, :odometer, :fuel] { pool.add_file(sheet, 0, valid_file(sheet)) }
  pool.add_file(:trips, 0, trips)

  var ending = copy pool, beginning = copy pool
  ending.add_file(:bonuses, 0, valid_file(:bonuses).replace("01-05 00:00", "01-04 07:51"))
  beginning.add_file(:bonuses, 0, valid_file(:bonuses).replace("01-04 00:00", "01-04 07:51"))
  expect ending.ledgers().map(ledger => Tally.total(ledger.cells.values()))
    == [Tally { ..one_hour, carrying: 60, fetching: 2400, waiting: 1140 }]
  expect beginning.ledgers() fails Refused { .. }
}

test "a bonus with an empty target is shared by every delivery in its period" {
  var pool = Pool.new()
  for sheet in Sheet.all {
    pool.add_file(sheet, 0, valid_file(sheet).replace(",1,4000", ",,4000"))
  }

  later = "Ani,Red,Senen,2027-01-04 07:50,2027-01-04 07:52,2027-01-04 08:00,9000,1"
  pool.add_file(:trips, 1, "{header(:trips)}{later}\n")
  expect pool.ledgers()[0].cells.values().map(tally => tally.bonus) == [2000, 2000]
}

test "someone whose app was never on for a minute has no working time" {
  file = valid_file(:online) + "Budi,Red,Tebet,2027-01-04 07:00,2027-01-04 07:00\n"
  expect totals(:online, file) == [one_hour, Tally {}]
}

test "the fuel of someone who never worked is all off duty" {
  var pool = pool_with(:fuel, valid_file(:fuel))
  for sheet in [Sheet.odometer, :fuel] {
    pool.add_file(sheet, 1, valid_file(sheet).replace("Ani", "Budi"))
  }

  idle = Ledger { cells: Map(), distance: Distance { off_duty: 10_000 }, off_duty_fuel: 3000 }
  expect pool.ledgers() == pool_with(:fuel, valid_file(:fuel)).ledgers() + [idle]
}

test "a bad row is refused, with its line" {
  expect complaints_after(:trips, "07:20", each("07:09", "07:51"))
    == ["trips:2: accepted, picked_up and ended must be in that order"]
  expect complaints_after(:trips, "2027-01-04 07:20", "")
    == ["trips:2: a trip with no picked_up was canceled, so its km must be empty or 0"]
  expect complaints_after(:online, "08:00", "06:59") == ["online:2: end is before start"]
  expect complaints_after(:bonuses, "01-05", "01-04") == ["bonuses:2: end must be after start"]
  expect complaints_after(:bonuses, ",1,", ",0,")
    == ["bonuses:2: target must be empty, or a number of trips from 1 up"]
  expect complaints_after(:odometer, "Ani", each(" ", "\u{200b}"))
    == ["odometer:2: courier is empty", "odometer:3: courier is empty"]
}

test "a trip or a time online may last 24 hours and no longer, and a bonus has no such limit" {
  (sheet, row, minutes) = each(
    (Sheet.online, "Ani,Red,Tebet,2027-01-04 07:00,END", 1440),
    (Sheet.trips, "Ani,Red,Tebet,2027-01-04 07:00,,END,2000,", 1440),
    // Its last stage counts a minute.
    (Sheet.trips, "Ani,Red,Tebet,2027-01-04 07:00,END,END,2000,1", 1441),
  )
  file = valid_file(sheet) + row
  var pool = pool_with(sheet, file.replace("END", "2027-01-05 07:00:59"))
  pool.add_file(:odometer, 1, header(:odometer) + "Ani,2027-01-05 07:00,120\n")
  expect Tally.total(pool.ledgers()[0].cells.values()).seconds() == 60 * minutes
  expect complaints(pool_with(sheet, file.replace("END", "2027-01-05 07:01"))) is [only]
    and only.starts_with("{sheet.name}:3: ")
    and only.contains("lasts more than 24 hours")
  expect totals(:bonuses, valid_file(:bonuses).replace("01-05", "01-11")) == [one_hour]
}

test "a cost's kind may have any capitals, and a platform of only blanks is none" {
  start = each("Work,RED", " WORK ,", "MotorCycle,", "motorcycle,\u{200e}")
  expect totals(:costs, valid_file(:costs).replace("work,Red", start))
    == [Tally { ..one_hour, other: 2000 }]
}

test "a bad cost is refused, with its line" {
  (from, to, message) = each(
    ("Ani", "", "courier is empty"),
    ("work", "tires", "kind must be motorcycle or work"),
    ("work", "", "kind must be motorcycle or work"),
    ("work", "motorcycle", "a motorcycle cost's platform must be empty"),
    ("2027-01-01", "2027-01-01 00:00", "first_day must be a day such as 2027-01-04"),
    ("2027-01-31", "2027-02-31", "last_day must be a day such as 2027-01-04"),
    ("2027-01-31", "2026-12-31", "last_day is before first_day"),
  )
  expect complaints_after(:costs, from, to) == ["costs:2: {message}"]
}

test "a cost is written and limited as other amounts are" {
  expect complaints_after(:costs, "62000", each("", "-1", "62.000", "1000000001"))
    == ["costs:2: cost must be whole rupiah in digits alone, such as 12500, up to a billion"]
  expect complaints_after(:costs, "62000", each("0", "1000000000")) == []
}

test "a bad file is refused" {
  expect complaints(pool_with(:fuel, "")) == ["fuel:1: the header lacks courier, time, cost"]
  expect complaints(pool_with(:fuel, [0xff]))
    == ["fuel:1: the file isn't UTF-8; save it as CSV UTF-8"]
  expect complaints_after(:fuel, "3000", "3,000")
    == ["fuel:2: a row has a different number of cells than the header"]
}

test "two ditto marks don't hide the row between them" {
  [headings, row] = valid_file(:trips).lines() else panic("the file has one row")
  next = "Ani,Red,Tebet,2027-01-04 07:50,2027-01-04 07:52,2027-01-04 08:00,9000,1"
  expect complaints(pool_with(:trips, "{headings},note\n{row},\"\n{next},\"\n"))
    == ["trips:2: a quotation mark joins this row to a later one"]
  expect complaints(pool_with(:trips, "{headings},\"\n{row},\"\n"))
    == ["trips:1: a quotation mark joins this row to a later one"]
}

test "nor do they hide a cost, though its row has no time" {
  [headings, row] = valid_file(:costs).lines() else panic("the file has one row")
  expect complaints(pool_with(:costs, "{headings},note\n{row},\"\n{row}0,\"\n"))
    == ["costs:2: a quotation mark joins this row to a later one"]
}

test "in the other files, a note may have a day on a line of its own" {
  [headings, row] = valid_file(:fuel).lines() else panic("the file has one row")
  expect totals(:fuel, "{headings},note\n{row},\"paid on\n2027-01-04\"\n") == [one_hour]
}

test "a note of several lines is ignored" {
  [headings, row] = valid_file(:fuel).lines() else panic("the file has one row")
  note = "Jl. Tebet Raya 5, RT 1, RW 2,\nTebet, Jakarta, paid at 2027-01-04 06:55"
  expect totals(:fuel, "{headings},note\n{row},\"{note}\"\n") == [one_hour]
}

test "a damaged file is read or refused, and never crashes" (
  sheet: Sheet,
  position: u16,
  byte: u8?,
) {
  var contents = copy valid_file(sheet).bytes
  index = Int(position) % contents.size
  if byte is some(changed) { contents[index] = changed } else { contents.truncate(index) }
  _ = complaints(pool_with(sheet, contents))
}

type Mark = alone | before | after
data Stray { line: u8, column: u8, mark: Mark }

fn with_stray(cell: Str, mark: Mark) -> Text {
  match mark {
    :alone => "\""
    :before => "\"{cell}"
    :after => "{cell}\""
  }
}

fn record_count(courier: Courier) -> Int {
  courier.trips.size
    + courier.online.size
    + courier.bonuses.size
    + courier.readings.size
    + courier.purchases.size
    + courier.costs.size
}

test "wherever quotation marks fall, every row is read or the file is refused" (
  sheet: Sheet,
  strays: [Stray; 2],
  is_in_one_column: Bool,
  has_semicolons: Bool,
) {
  sample = valid_file(sheet).lines()
  var lines = ["{sample[0]},note", "{sample[1]},a", "{sample[1]},b", "{sample[1]},c"].map(
    line => line.split(',').map(cell => "{cell}")
  )
  for stray in strays {
    column = Int(if is_in_one_column { strays[0].column } else { stray.column }) % lines[0].size
    edit cell = lines[Int(stray.line) % lines.size][column]
    cell = with_stray(cell, stray.mark)
  }

  separator = if has_semicolons { ";" } else { "," }
  var pool = Pool.new()
  pool.add_file(sheet, 0, lines.map(line => line.join(separator)).join("\r\n"))
  expect not pool.problems.is_empty() or pool.couriers.sum(courier => record_count(courier)) == 3
}

test "a time online or a trip that ends on the wrong day is refused" with scenarios {
  var diary = Diary {}
  diary.add_morning("01-04", 1000, 1030)
  var late_online = Diary { ..diary, online: "Ani,Kilat,Tebet,2027-01-04 08:00,2027-01-05 10:00\n" }
  var late_trip = Diary {
    ..diary,
    trips: "Ani,Kilat,Tebet,2027-01-04 08:00,2027-01-04 08:30,2027-01-05 08:01,40000,20\n",
  }

  late_online.add_morning("01-06", 1030, 1060)
  late_trip.add_morning("01-06", 1030, 1060)
  on_machine(() => {
    expect late_online.report() == refused(
      "p/online.csv:2: this time online lasts more than 24 hours; check the dates of start and end"
    )
    expect late_trip.report() == refused(
      "p/trips.csv:2: this trip lasts more than 24 hours; check the dates of accepted and ended"
    )
  })
}

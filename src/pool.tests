import ./folders { clock }
import ./riding { Distance }
import ./ledger { Tally }
import ./sheets { complaints, header, one_hour, pool_of, pool_with, totals, valid_file }

const not_online = "online.csv has no row for this courier and platform that starts or ends on the day that this trip was accepted"
const past_diary = "this bonus has no target, and its period goes outside the courier's recorded days; enter only the part that was earned on recorded days"
const under_two_names = "this order is listed under two names, with the same times; check whose it was, and whether they're one member"

fn complaints_after(sheet: Sheet, from: Str, to: Str) -> List<Text> {
  complaints(pool_with(sheet, valid_file(sheet).replace(from, to)))
}

test "the five files make a ledger" { expect totals(:fuel, valid_file(:fuel)) == [one_hour] }

test "a spreadsheet's semicolons, capitals, spaces and empty rows are understood" {
  file = "\u{feff}KM; Courier ;Time;Note\r\n100,5;ANI ;2027-01-04 07:00:30;\r\n;;;\r\n110,5; ani;2027-01-04 08:00;home\r\n"
  expect totals(:odometer, file) == [one_hour]
}

test "a heading is found whatever blanks are around it" {
  file = valid_file(:fuel).replace("cost", "\u{200e}cost\u{a0}")
  expect totals(:fuel, file) == [one_hour]
}

test "a trip that's canceled at once keeps its fee, and counts one minute" {
  file = valid_file(:trips) + "Ani,Red,Tebet,2027-01-04 07:55,,2027-01-04 07:55,2000,\n"
  expect totals(:trips, file) == [Tally { ..one_hour, fetching: 660, waiting: 1140, pay: 17_000 }]
}

test "a delivery that's over within a bonus's last minute earns it, and not the next bonus" {
  trips = valid_file(:trips).replace("07:20", "07:50")
  var pool = Pool.new()
  for sheet in [Sheet.online, :odometer, :fuel] { pool.add_file(sheet, 0, valid_file(sheet)) }
  pool.add_file(:trips, 0, trips)

  var ending = copy pool, beginning = copy pool
  ending.add_file(:bonuses, 0, valid_file(:bonuses).replace("01-05 00:00", "01-04 07:51"))
  beginning.add_file(:bonuses, 0, valid_file(:bonuses).replace("01-04 00:00", "01-04 07:51"))
  expect ending.ledgers().map(ledger => Tally.total(ledger.cells.values()))
    == [Tally { ..one_hour, carrying: 60, fetching: 2400, waiting: 1140 }]
  expect beginning.ledgers() fails Refused { .. }
}

test "a bonus with an empty target is shared by every delivery in its period" {
  var pool = Pool.new()
  for sheet in Sheet.all {
    pool.add_file(sheet, 0, valid_file(sheet).replace(",1,4000", ",,4000"))
  }

  later = "Ani,Red,Senen,2027-01-04 07:50,2027-01-04 07:52,2027-01-04 08:00,9000,1"
  pool.add_file(:trips, 1, "{header(:trips)}{later}\n")
  expect pool.ledgers()[0].cells.values().map(tally => tally.bonus) == [2000, 2000]
}

test "two bonuses or purchases that differ only in amount both count" {
  expect totals(:bonuses, valid_file(:bonuses) + valid_file(:bonuses).lines()[1] + "0")
    == [Tally { ..one_hour, bonus: 44_000 }]
  expect totals(:fuel, valid_file(:fuel) + valid_file(:fuel).lines()[1] + "0")
    == [Tally { ..one_hour, fuel: 33_000 }]
}

test "two costs that differ in any one column both count" {
  (from, to, other) = each(
    ("work", "motorcycle", 4000),
    (",,", ",Red,", 4000),
    ("01-01", "01-02", 4067),
    ("01-31", "01-30", 4067),
    ("62000", "31000", 3000),
  )
  file = valid_file(:costs).replace("Red", "")
  expect totals(:costs, file + file.lines()[1].replace(from, to)) == [Tally { ..one_hour, other }]
}

test "someone whose app was never on for a minute has no working time" {
  file = valid_file(:online) + "Budi,Red,Tebet,2027-01-04 07:00,2027-01-04 07:00\n"
  expect totals(:online, file) == [one_hour, Tally {}]
}

test "the fuel of someone who never worked is all off duty" {
  var pool = pool_with(:fuel, valid_file(:fuel))
  for sheet in [Sheet.odometer, :fuel] {
    pool.add_file(sheet, 1, valid_file(sheet).replace("Ani", "Budi"))
  }

  idle = Ledger { cells: Map(), distance: Distance { off_duty: 10_000 }, off_duty_fuel: 3000 }
  expect pool.ledgers() == pool_with(:fuel, valid_file(:fuel)).ledgers() + [idle]
}

test "a bad row is refused, with its line" {
  expect complaints_after(:trips, "07:20", each("07:09", "07:51"))
    == ["trips:2: accepted, picked_up and ended must be in that order"]
  expect complaints_after(:trips, "2027-01-04 07:20", "")
    == ["trips:2: a trip with no picked_up was canceled, so its km must be empty or 0"]
  expect complaints_after(:online, "08:00", "06:59") == ["online:2: end is before start"]
  expect complaints_after(:bonuses, "01-05", "01-04") == ["bonuses:2: end must be after start"]
  expect complaints_after(:bonuses, ",1,", ",0,")
    == ["bonuses:2: target must be empty, or a number of trips from 1 up"]
  expect complaints_after(:odometer, "Ani", each(" ", "\u{200b}"))
    == ["odometer:2: courier is empty", "odometer:3: courier is empty"]
}

test "a trip or a time online may last 24 hours and no longer, and a bonus has no such limit" {
  (sheet, row, minutes) = each(
    (Sheet.online, "Ani,Red,Tebet,2027-01-04 07:00,END", 1440),
    (Sheet.trips, "Ani,Red,Tebet,2027-01-04 07:00,,END,2000,", 1440),
    // Its last stage counts a minute.
    (Sheet.trips, "Ani,Red,Tebet,2027-01-04 07:00,END,END,2000,1", 1441),
  )
  file = valid_file(sheet) + row
  var pool = pool_with(sheet, file.replace("END", "2027-01-05 07:00:59"))
  pool.add_file(:odometer, 1, header(:odometer) + "Ani,2027-01-05 07:00,120\n")
  expect Tally.total(pool.ledgers()[0].cells.values()).seconds() == 60 * minutes
  expect complaints(pool_with(sheet, file.replace("END", "2027-01-05 07:01"))) is [only]
    and only.starts_with("{sheet.name}:3: ")
    and only.contains("lasts more than 24 hours")
  expect totals(:bonuses, valid_file(:bonuses).replace("01-05", "01-11")) == [one_hour]
}

test "a cost's kind may have any capitals, and a platform of only blanks is none" {
  start = each("Work,RED", " WORK ,", "MotorCycle,", "motorcycle,\u{200e}")
  expect totals(:costs, valid_file(:costs).replace("work,Red", start))
    == [Tally { ..one_hour, other: 2000 }]
}

test "a bad cost is refused, with its line" {
  (from, to, message) = each(
    ("Ani", "", "courier is empty"),
    ("work", "tires", "kind must be motorcycle or work"),
    ("work", "", "kind must be motorcycle or work"),
    ("work", "motorcycle", "a motorcycle cost's platform must be empty"),
    ("2027-01-01", "2027-01-01 00:00", "first_day must be a day such as 2027-01-04"),
    ("2027-01-31", "2027-02-31", "last_day must be a day such as 2027-01-04"),
    ("2027-01-31", "2026-12-31", "last_day is before first_day"),
  )
  expect complaints_after(:costs, from, to) == ["costs:2: {message}"]
}

test "each cost of someone with no reading is refused" {
  rows = "Anni,work,,2027-01-01,2027-01-31,0\nAnni,motorcycle,,2027-01-01,2027-01-31,5\n"
  expect complaints(pool_with(:costs, valid_file(:costs) + rows))
    == [3, 4].map(line => "costs:{line}: this courier has no odometer reading")
}

test "a cost is written and limited as other amounts are" {
  expect complaints_after(:costs, "62000", each("", "-1", "62.000", "1000000001"))
    == ["costs:2: cost must be whole rupiah in digits alone, such as 12500, up to a billion"]
  expect complaints_after(:costs, "62000", each("0", "1000000000")) == []
}

test "a bad file is refused" {
  expect complaints(pool_with(:fuel, "")) == ["fuel:1: the header lacks courier, time, cost"]
  expect complaints(pool_with(:fuel, [0xff]))
    == ["fuel:1: the file isn't UTF-8; save it as CSV UTF-8"]
  expect complaints_after(:fuel, "3000", "3,000")
    == ["fuel:2: a row has a different number of cells than the header"]
}

test "two ditto marks don't hide the row between them" {
  [headings, row] = valid_file(:trips).lines() else panic("the file has one row")
  next = "Ani,Red,Tebet,2027-01-04 07:50,2027-01-04 07:52,2027-01-04 08:00,9000,1"
  expect complaints(pool_with(:trips, "{headings},note\n{row},\"\n{next},\"\n"))
    == ["trips:2: a quotation mark joins this row to a later one"]
  expect complaints(pool_with(:trips, "{headings},\"\n{row},\"\n"))
    == ["trips:1: a quotation mark joins this row to a later one"]
}

test "nor do they hide a cost, though its row has no time" {
  [headings, row] = valid_file(:costs).lines() else panic("the file has one row")
  expect complaints(pool_with(:costs, "{headings},note\n{row},\"\n{row}0,\"\n"))
    == ["costs:2: a quotation mark joins this row to a later one"]
}

test "in the other files, a note may have a day on a line of its own" {
  [headings, row] = valid_file(:fuel).lines() else panic("the file has one row")
  expect totals(:fuel, "{headings},note\n{row},\"paid on\n2027-01-04\"\n") == [one_hour]
}

test "a note of several lines is ignored" {
  [headings, row] = valid_file(:fuel).lines() else panic("the file has one row")
  note = "Jl. Tebet Raya 5, RT 1, RW 2,\nTebet, Jakarta, paid at 2027-01-04 06:55"
  expect totals(:fuel, "{headings},note\n{row},\"{note}\"\n") == [one_hour]
}

test "money that's listed twice is refused, and time is merged" {
  sheet = each(Sheet.all)
  file = valid_file(sheet) + valid_file(sheet).lines()[1]
  if sheet is :online | :odometer {
    expect totals(sheet, file) == [one_hour]
  } else {
    expect complaints(pool_with(sheet, file)) is [only]
      and only.starts_with("{sheet.name}:3: ")
      and only.contains("listed twice")
  }
}

test "two orders with the same times are told apart by their numbers" {
  [headings, row] = valid_file(:trips).lines() else panic("the file has one row")
  expect totals(:trips, "{headings},order\n{row},A\n{row},B\n")
    == [Tally { ..one_hour, pay: 30_000 }]
}

test "a trip that's sent in with and without its number is refused" {
  [headings, row] = valid_file(:trips).lines() else panic("the file has one row")
  (orders, line) = each((["A", ""], 3), (["", "A"], 2))
  expect complaints(pool_with(:trips, "{headings},order\n{row},{orders[0]}\n{row},{orders[1]}\n"))
    == ["trips:{line}: this trip is listed twice; if there were two, give each its own `order`"]
}

test "an order that's sent in again is refused, though a time or its capitals were corrected" {
  [headings, row] = valid_file(:trips).lines() else panic("the file has one row")
  first = "{row},GF-7"
  (from, to) = each(
    ("07:50", "07:51"),
    ("07:50", "07:49"),
    ("07:10", "07:11"),
    ("GF", "gf"),
    ("GF", "\u{200e}GF"),
  )
  expect complaints(pool_with(:trips, "{headings},order\n{first}\n{first.replace(from, to)}\n"))
    == ["trips:3: this order is listed twice; if there were two, give each its own `order`"]
}

test "an order's number may be used again once that trip is over" {
  [headings, row] = valid_file(:trips).lines() else panic("the file has one row")
  next = "Ani,Red,Tebet,2027-01-04 07:50,2027-01-04 07:52,2027-01-04 08:00,9000,1"
  expect totals(:trips, "{headings},order\n{next},1\n{row},1\n").map(tally => tally.pay) == [24_000]
}

test "a second copy of a trip is refused, whatever it says of pay, distance, district or pickup" {
  (from, to) = each(("15000", "16000"), (",6", ",3"), ("Tebet", "Senen"), ("07:20", "07:25"))
  again = valid_file(:trips).lines()[1].replace(from, to)
  expect complaints(pool_with(:trips, valid_file(:trips) + again))
    == ["trips:3: this trip is listed twice; if there were two, give each its own `order`"]
}

test "a copy is found even if its delivery took under a minute" {
  again = "Ani,Red,Tebet,2027-01-04 07:10,2027-01-04 07:50,2027-01-04 07:50,15000,1"
  expect complaints(pool_with(:trips, valid_file(:trips) + again))
    == ["trips:3: this trip is listed twice; if there were two, give each its own `order`"]
}

test "a damaged file is read or refused, and never crashes" (
  sheet: Sheet,
  position: u16,
  byte: u8?,
) {
  var contents = copy valid_file(sheet).bytes
  index = Int(position) % contents.size
  if byte is some(changed) { contents[index] = changed } else { contents.truncate(index) }
  _ = complaints(pool_with(sheet, contents))
}

type Mark = alone | before | after
data Stray { line: u8, column: u8, mark: Mark }

fn with_stray(cell: Str, mark: Mark) -> Text {
  match mark {
    :alone => "\""
    :before => "\"{cell}"
    :after => "{cell}\""
  }
}

fn record_count(courier: Courier) -> Int {
  courier.trips.size
    + courier.online.size
    + courier.bonuses.size
    + courier.readings.size
    + courier.purchases.size
    + courier.costs.size
}

test "wherever quotation marks fall, every row is read or the file is refused" (
  sheet: Sheet,
  strays: [Stray; 2],
  is_in_one_column: Bool,
  has_semicolons: Bool,
) {
  sample = valid_file(sheet).lines()
  var lines = ["{sample[0]},note", "{sample[1]},a", "{sample[1]},b", "{sample[1]},c"].map(
    line => line.split(',').map(cell => "{cell}")
  )
  for stray in strays {
    column = Int(if is_in_one_column { strays[0].column } else { stray.column }) % lines[0].size
    edit cell = lines[Int(stray.line) % lines.size][column]
    cell = with_stray(cell, stray.mark)
  }

  separator = if has_semicolons { ";" } else { "," }
  var pool = Pool.new()
  pool.add_file(sheet, 0, lines.map(line => line.join(separator)).join("\r\n"))
  expect not pool.problems.is_empty() or pool.couriers.sum(courier => record_count(courier)) == 3
}

// Times are drawn in half days, and may be a minute to either side.
type HalfDays = Int where 1 <= it <= 5
type Nudge = Int where -1 <= it <= 1

table Stay | minutes: Int {
  brief    | 0
  minute   | 1
  half_day | 720
  day      | 1440
}

data Outing { is_ani: Bool, is_red: Bool, half_days: HalfDays, nudge: Nudge, stay: Stay }

fn Outing.start(self) -> Int { 720 * @half_days + @nudge }
fn Outing.end(self) -> Int { @start() + @stay.minutes }

fn Outing.names(self) -> Text {
  "{if @is_ani { "Ani" } else { "Budi" }},{if @is_red { "Red" } else { "Green" }},Tebet"
}

test "a trip is refused just when its member and platform have no time online on its day" (
  rides: List<Outing>,
  shifts: List<Outing>,
) {
  trips = Set.of(rides).keys()
  expected = List.filled_by(trips.size, at => at + 2).filter(line => {
    trip = trips[line - 2]
    not shifts.any(
      shift => shift.names() == trip.names()
        and [shift.start() / 1440, shift.end() / 1440].has(trip.start() / 1440)
    )
  })

  pool = pool_of([
    (:trips, trips.map(trip => "{trip.names()},{clock(trip.start())},,{clock(trip.end())},2000,,")),
    (:online, shifts.map(shift => "{shift.names()},{clock(shift.start())},{clock(shift.end())}")),
    (
      :odometer,
      ["Ani,{clock(0)},0", "Ani,{clock(6000)},9", "Budi,{clock(0)},0", "Budi,{clock(6000)},9"],
    ),
    (:fuel, ["Ani,{clock(0)},0", "Budi,{clock(0)},0"]),
  ])
  expect complaints(pool).sorted() == expected.map(line => "trips:{line}: {not_online}").sorted()
}

// A bonus's period, which begins some half days before a delivery and ends some after it.
data Offer { before: HalfDays, after: HalfDays, nudges: [Nudge; 2], has_target: Bool }

test "a bonus is refused just when it has no target, and a minute that's on no recorded day" (
  offers: List<Offer>,
  earlier: HalfDays,
  later: HalfDays,
  is_far: [Bool; 2],
) {
  noon = 720 * 7
  (first, last) = (noon - 720 * earlier, noon + 720 * later)
  km = is_far.map(far => if far { 201 } else { 200 })
  recorded = List
    .filled_by(8, day => day)
    .filter(
      day => first / 1440 <= day <= last / 1440
        and not (is_far[0] and first / 1440 < day < noon / 1440)
        and not (is_far[1] and noon / 1440 < day < last / 1440)
    )

  var bonuses = List<Text>(), expected = List<Int>()
  for at, offer in offers {
    start = noon - 720 * offer.before + offer.nudges[0]
    end = noon + 720 * offer.after + offer.nudges[1]
    bonuses.push(
      "Ani,Red,{clock(start)},{clock(end)},{if offer.has_target { "1" } else { "" }},{at}"
    )
    days = List.filled_by(end - start, minute => (start + minute) / 1440)
    if not offer.has_target and days.any(day => not recorded.has(day)) { expected.push(at + 2) }
  }

  readings = [(first, 0), (noon, km[0]), (noon + 60, km[0] + 9), (last, km[0] + 9 + km[1])]
  pool = pool_of([
    (:trips, ["Ani,Red,Tebet,{clock(noon)},{clock(noon)},{clock(noon + 30)},9000,5,"]),
    (:online, ["Ani,Red,Tebet,{clock(noon)},{clock(noon + 60)}"]),
    (:bonuses, bonuses),
    (:odometer, readings.map(((time, shown)) => "Ani,{clock(time)},{shown}")),
    (:fuel, ["Ani,{clock(noon)},0"]),
  ])
  expect complaints(pool).sorted() == expected.map(line => "bonuses:{line}: {past_diary}").sorted()
}

type Third = Int where 0 <= it <= 2

// A trip, whose `order` may be empty. It's accepted in one of two minutes, and ends in one of two.
data Listing { member: Third, order: Third, is_red: Bool, starts_late: Bool, ends_late: Bool }

test "a trip is refused just when an earlier row has its platform, order and times" (
  drawn: List<Listing>,
) {
  // A member's own trips that overlap are tested above, so here each has an order just once.
  trips = drawn.group_by(trip => (trip.member, trip.is_red, trip.order)).map((_, same) => same[0])
  var rows = List<Text>(), expected = List<Int>()
  for at, trip in trips {
    order = [["", "K7", "K8"], ["", "k7", "k8"], ["", "K 7", "K 8"]][trip.member][trip.order]
    accepted = clock(if trip.starts_late { 11 } else { 10 })
    ended = clock(if trip.ends_late { 21 } else { 20 })

    // The unnumbered trips are on other platforms, since a member's might be copies of their own.
    platform =
      "{if trip.is_red { "Red" } else { "Green" }}{if trip.order == 0 { "Food" } else { "" }}"
    rows.push("M{trip.member},{platform},D{at},{accepted},,{ended},{at},,{order}")
    if trip.order > 0
        and trips[..at].any(earlier => Listing { ..earlier, member: trip.member } == trip) {
      expected.push(at + 2)
    }
  }

  members: List<Text> = ["M2", "M1", "M0"]
  platforms: List<Text> = ["Red", "Green", "RedFood", "GreenFood"]
  pool = pool_of([
    (:fuel, members.map(name => "{name},{clock(0)},0")),
    (:odometer, members.flat_map(name => ["{name},{clock(0)},0", "{name},{clock(60)},9"])),
    (
      :online,
      members.flat_map(name => platforms.map(app => "{name},{app},Tebet,{clock(0)},{clock(60)}")),
    ),
    (:trips, rows),
  ])
  expect complaints(pool).sorted()
    == expected.map(line => "trips:{line}: {under_two_names}").sorted()
}

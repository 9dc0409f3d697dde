// Pay that comes without the time that it took to earn.
import server/scenarios
import ./diaries { Diary }
import ./folders { clock }
import ./main { on_machine }
import ./results { refused }
import ./sheets { complaints, pool_of }

const not_online = "online.csv has no row for this courier and platform that starts or ends on the day that this trip was accepted"

const past_diary = "this bonus has no target, and its period goes outside the courier's recorded days; enter only the part that was earned on recorded days"

// Times are drawn in half days, and may be a minute to either side.
type HalfDays = Int where 1 <= it <= 5
type Nudge = Int where -1 <= it <= 1

table Stay | minutes: Int {
  brief    | 0
  minute   | 1
  half_day | 720
  day      | 1440
}

data Stint { is_ani: Bool, is_red: Bool, half_days: HalfDays, nudge: Nudge, stay: Stay }

fn Stint.start(self) -> Int { 720 * @half_days + @nudge }

fn Stint.end(self) -> Int { @start() + @stay.minutes }

fn Stint.names(self) -> Text {
  "{if @is_ani { "Ani" } else { "Budi" }},{if @is_red { "Red" } else { "Green" }},Tebet"
}

test "a trip is refused just when its member and platform have no time online on its day" (
  rides: List<Stint>,
  shifts: List<Stint>,
) {
  trips = Set.of(rides).keys()
  expected = List.filled_by(trips.size, at => at + 2).filter(line => {
    trip = trips[line - 2]
    not shifts.any(
      shift => shift.names() == trip.names()
        and [shift.start() / 1440, shift.end() / 1440].has(trip.start() / 1440)
    )
  })

  pool = pool_of([
    (:trips, trips.map(trip => "{trip.names()},{clock(trip.start())},,{clock(trip.end())},2000,,")),
    (:online, shifts.map(shift => "{shift.names()},{clock(shift.start())},{clock(shift.end())}")),
    (
      :odometer,
      ["Ani,{clock(0)},0", "Ani,{clock(6000)},9", "Budi,{clock(0)},0", "Budi,{clock(6000)},9"],
    ),
    (:fuel, ["Ani,{clock(0)},0", "Budi,{clock(0)},0"]),
  ])
  expect complaints(pool).sorted() == expected.map(line => "trips:{line}: {not_online}").sorted()
}

// A bonus's period, which begins some half days before a delivery and ends some after it.
data Offer { before: HalfDays, after: HalfDays, nudges: [Nudge; 2], has_target: Bool }

test "a bonus is refused just when it has no target, and a minute that's on no recorded day" (
  offers: List<Offer>,
  earlier: HalfDays,
  later: HalfDays,
  is_far: [Bool; 2],
) {
  noon = 720 * 7
  (first, last) = (noon - 720 * earlier, noon + 720 * later)
  km = is_far.map(far => if far { 201 } else { 200 })
  recorded = List
    .filled_by(8, day => day)
    .filter(
      day => first / 1440 <= day <= last / 1440
        and not (is_far[0] and first / 1440 < day < noon / 1440)
        and not (is_far[1] and noon / 1440 < day < last / 1440)
    )

  var bonuses = List<Text>(), expected = List<Int>()
  for at, offer in offers {
    start = noon - 720 * offer.before + offer.nudges[0]
    end = noon + 720 * offer.after + offer.nudges[1]
    bonuses.push(
      "Ani,Red,{clock(start)},{clock(end)},{if offer.has_target { "1" } else { "" }},{at}"
    )
    days = List.filled_by(end - start, minute => (start + minute) / 1440)
    if not offer.has_target and days.any(day => not recorded.has(day)) { expected.push(at + 2) }
  }

  readings = [(first, 0), (noon, km[0]), (noon + 60, km[0] + 9), (last, km[0] + 9 + km[1])]
  pool = pool_of([
    (:trips, ["Ani,Red,Tebet,{clock(noon)},{clock(noon)},{clock(noon + 30)},9000,5,"]),
    (:online, ["Ani,Red,Tebet,{clock(noon)},{clock(noon + 60)}"]),
    (:bonuses, bonuses),
    (:odometer, readings.map(((time, shown)) => "Ani,{clock(time)},{shown}")),
    (:fuel, ["Ani,{clock(noon)},0"]),
  ])
  expect complaints(pool).sorted() == expected.map(line => "bonuses:{line}: {past_diary}").sorted()
}

test "a trip is refused if its platform has another name in online.csv" with scenarios {
  var diary = Diary {}
  diary.add_morning("01-04", 1000, 1030)
  diary.trips.add("Ani,Antar,Tebet,2027-01-04 09:35,2027-01-04 09:40,2027-01-04 09:55,10000,3\n")
  diary.online.add("Ani,AntarFood,Tebet,2027-01-04 08:00,2027-01-04 10:00\n")
  on_machine(() => {
    expect diary.report() == refused("p/trips.csv:3: {not_online}")
  })
}

test "a trip is refused if its day's times online are missing" with scenarios {
  var diary = Diary {}
  diary.add_morning("01-04", 1000, 1030)
  diary.add_morning("01-05", 1030, 1060)
  diary.online = "Ani,Kilat,Tebet,2027-01-04 08:00,2027-01-04 10:00\n"
  on_machine(() => {
    expect diary.report() == refused("p/trips.csv:3: {not_online}")
  })
}

test "a week's bonus with no target is refused on a day's diary, and the day's own isn't"
    with scenarios {
  var diary = Diary {
    bonuses: """
      Ani,Kilat,2027-01-04 00:00,2027-01-05 00:00,,5000
      Ani,Kilat,2027-01-04 00:00,2027-01-11 00:00,,70000
      """,
  }

  diary.add_morning("01-04", 1000, 1030)
  on_machine(() => {
    expect diary.report() == refused("p/bonuses.csv:3: {past_diary}")
  })
}

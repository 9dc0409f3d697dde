// Local clock time, to the minute. Indonesia's clocks never change, and the time of day that
// matters is the courier's own, so there are no time zones here.
import time

// Minutes since the start of 1970. The range covers every year of four digits.
pub type Minute = Int where earliest <= it <= latest
pub const earliest = -2_000_000_000
pub const latest = 5_000_000_000

// Days since the start of 1970.
pub type Day = Int where earliest / (24 * 60) <= it <= latest / (24 * 60)

// Reads a time such as "2027-01-04 07:30". Seconds are allowed, and dropped.
pub fn parse(text: Str) -> Minute? {
  (date_text, clock_text) = if text.has('T') { text.cut('T') } else { text.cut(' ') }
  date = try time.Date.parse(date_text)
  clock = try time.TimeOfDay.parse(try clock_text)
  Minute.of(Int(date.day_number()) * 24 * 60 + Int(clock.hour) * 60 + Int(clock.minute))
}

// Reads a day such as "2027-01-04".
pub fn parse_day(text: Str) -> Day? { Day.of(Int((try time.Date.parse(text)).day_number())) }

pub fn day(minute: Minute) -> Int { minute.floor_div(24 * 60) }
pub fn next_hour(minute: Minute) -> Int { minute - minute.floor_mod(60) + 60 }

pub table DayPart | label: Str {
  night           | "Night 00-06"
  morning         | "Morning 06-11"
  midday          | "Midday 11-15"
  afternoon       | "Afternoon 15-18"
  evening         | "Evening 18-24"
}

pub fn day_part(minute: Minute) -> DayPart {
  match minute.floor_div(60).floor_mod(24) {
    0..=5 => :night
    6..=10 => :morning
    11..=14 => :midday
    15..=17 => :afternoon
    else => :evening
  }
}

expect parse("1970-01-02 01:05") == 1505
expect parse("1970-01-02T01:05:59") == 1505
expect parse("9999-12-31 23:59") is not none and parse("0000-01-01 00:00") is not none

expect parse(each("", "2027-01-04", "2027-02-30 07:00", "2027-01-04 24:00", "4/1/2027 07:00"))
  is none

expect parse("2027-01-04T07:30:00Z") is none
expect parse_day("1970-01-02") == 1 and parse_day("1969-12-31") == -1
expect parse_day(each("0000-01-01", "9999-12-31")) is not none
expect parse_day(each("", "2027-02-29", "2027-1-4", "2027-01-04 07:30")) is none

test "each part of the day begins on its hour" {
  midnight = each(-1, 0, 20_000) * 24 * 60
  starts = [0, 6, 11, 15, 18, 24]
  for index, part in DayPart.all {
    expect day_part(midnight + starts[index] * 60) == part
    expect day_part(midnight + starts[index + 1] * 60 - 1) == part
  }
}

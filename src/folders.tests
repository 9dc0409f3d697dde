// Writes couriers' records to a simulated machine, spread over folders as members might send them.
import random
import server/scenarios { write_file }
import ./problems { Sheet }
import ./records { Courier }
import ./sheets { header }

pub type Folder = Int where 0 <= it <= 2

pub const all = "f0 f1 f2"
pub const platforms: List<Text> = ["Antar", "Kilat", "Laju"]
pub const districts: List<Text> = ["Tanah Abang", "Tebet"]
const optional_columns: [Str] = ["order", "expenses"]

// A member's rows begin in a folder that depends on `starts`, and run on into the later ones. Each
// folder spells the member's name in its own way.
pub fn write(couriers: [Courier], starts: [Folder]) {
  for sheet in Sheet.all {
    var files = List.filled(3, header(sheet, optional_columns))
    for member, courier in couriers {
      for index, row in rows(member, courier, sheet) {
        folder = min((starts[member] + Int(sheet)) % 3 + index, 2)
        name = ["Member {member}", "\u{200e}MEMBER  {member}", " mem ber\u{a0}{member}"][folder]
        files[folder].add("{name},{row}\n")
      }
    }

    for folder, contents in files { write_file("f{folder}/{sheet.file_name}", contents) }
  }
}

// Writes the same rows as `write`, in any order and in any folder.
pub fn write_shuffled(couriers: [Courier], seed: u64) {
  var rng = random.new(seed)
  for sheet in Sheet.all {
    var lines = List<Text>(), files = List.filled(3, header(sheet, optional_columns))
    for member, courier in couriers {
      for row in rows(member, courier, sheet) { lines.push("Member {member},{row}\n") }
    }

    rng.shuffle(edit lines)
    for line in lines { files[rng.below(3)].add(line) }
    for folder, contents in files { write_file("f{folder}/{sheet.file_name}", contents) }
  }
}

fn rows(member: Size, courier: Courier, sheet: Sheet) -> List<Text> {
  match sheet {
    :trips => List.filled_by(courier.trips.size, order => {
      trip = courier.trips[order]
      place = "{platforms[Int(trip.platform)]},{districts[Int(trip.district)]}"
      times =
        "{clock(trip.accepted)},{trip.picked_up.map(at => clock(at)) else ""},{clock(trip.ended)}"
      "{place},{times},{trip.pay},{km(trip.carried)},{member}-{order},{trip.expenses}"
    })
    :online => courier.online.map(online => {
      place = "{platforms[Int(online.platform)]},{districts[Int(online.district)]}"
      "{place},{clock(online.start)},{clock(online.end)}"
    })
    :bonuses => courier.bonuses.map(bonus => {
      times = "{clock(bonus.period.start)},{clock(bonus.period.end)}"
      target = bonus.target.map(count => "{count}") else ""
      "{platforms[Int(bonus.platform)]},{times},{target},{bonus.amount}"
    })
    :odometer => courier.readings.map(reading => "{clock(reading.time)},{km(reading.odometer)}")
    :fuel => courier.purchases.map(purchase => "{clock(purchase.time)},{purchase.cost}")
    :costs => courier.costs.map(cost => {
      kind = match cost.kind {
        :motorcycle => "motorcycle,"
        :work(none) => "work,"
        :work(some(platform)) => "work,{platforms[Int(platform)]}"
      }

      "{kind},{date(cost.first_day)},{date(cost.last_day)},{cost.amount}"
    })
  }
}

fn km(meters: Int) -> Text { "{meters / 1000}.{(meters % 1000 / 10).zero_pad(2)}" }

fn date(day: Int) -> Text { "2027-01-{(4 + day).zero_pad(2)}" }

pub fn clock(minute: Int) -> Text {
  "{date(minute / 1440)} {(minute / 60 % 24).zero_pad(2)}:{(minute % 60).zero_pad(2)}"
}

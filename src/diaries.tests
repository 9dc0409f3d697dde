// Writes members' folders to a simulated machine, from rows that a test spells out.
import server/scenarios { CommandResult, run_command, write_file }
import ./problems { Sheet }
import ./sheets { header }

// The rows of one folder.
pub data Diary {
  trips: Text = "",
  online: Text = "",
  bonuses: Text = "",
  odometer: Text = "",
  fuel: Text = "",
  costs: Text? = none,         // This is none if the folder has no costs.csv.
  extra_column: Text? = none,  // Of trips.csv.
}

// Two hours from 08:00 on a day such as "01-04", with an order of 20 km. `extra_cell` is the trip's
// in `extra_column`.
pub fn Diary.add_morning(
  edit self,
  day: Str,
  opening: Int,
  closing: Int,
  name: Str = "Ani",
  district: Str = "Tebet",
  platform: Str = "Kilat",
  pay: Int = 40_000,
  fuel: Int = 9000,
  extra_cell: Str = "",
) {
  date = "2027-{day}"
  trip = "{name},{platform},{district},{date} 08:00,{date} 08:30,{date} 09:30,{pay},20"
  @trips.add(if @extra_column is none { "{trip}\n" } else { "{trip},{extra_cell}\n" })
  @online.add("{name},{platform},{district},{date} 08:00,{date} 10:00\n")
  @odometer.add("{name},{date} 08:00,{opening}\n{name},{date} 10:00,{closing}\n")
  @fuel.add("{name},{date} 07:50,{fuel}\n")
}

pub fn Diary.write(self, folder: Str) {
  optional: List<Str> = if @extra_column is some(name) { [name] } else { [] }
  for sheet in Sheet.all {
    rows = @rows(sheet) else continue
    write_file("{folder}/{sheet.file_name}", header(sheet, optional) + rows)
  }
}

fn Diary.rows(self, sheet: Sheet) -> Text? {
  match sheet {
    :trips => @trips
    :online => @online
    :bonuses => @bonuses
    :odometer => @odometer
    :fuel => @fuel
    :costs => @costs
  }
}

pub fn Diary.report(self, options: Str = "--by district --csv") -> CommandResult {
  @write("p")
  run_command("p --min-couriers 1 {options}")
}

pub const courier_names: List<Text> = ["Ani", "Budi", "Citra", "Dewi", "Eko", "Fajar"]

// One morning each, so that each takes home (pay - 9,000) / 2 an hour.
pub fn mornings_paying(pays: [Int], platform: Str = "Kilat") -> Diary {
  var diary = Diary {}
  for at, pay in pays {
    diary.add_morning("01-04", 1000, 1030, courier_names[at], platform: platform, pay: pay)
  }

  diary
}

// Two hours across 11:00, on Red throughout and on Green for the first. There's one trip on each.
// Riding is 10 km with an order, 12 km empty and 8 km off duty, at 300 rupiah a kilometer.
pub fn on_two_apps(name: Str, pay: Int, second_district: Str = "Menteng") -> Diary {
  day = "2027-01-04"
  Diary {
    trips: """
      {name},Green,Tebet,{day} 10:20,{day} 10:30,{day} 11:00,{pay},4
      {name},Red,{second_district},{day} 11:10,{day} 11:20,{day} 11:50,20000,6
      """,
    online: """
      {name},Red,Tebet,{day} 10:00,{day} 12:00
      {name},Green,Tebet,{day} 10:00,{day} 11:00
      """,
    bonuses: "{name},Red,{day} 00:00,2027-01-05 00:00,1,5000",
    odometer: """
      {name},{day} 10:00,1000
      {name},{day} 12:00,1022
      {name},{day} 20:00,1030
      """,
    fuel: "{name},{day} 09:00,9000\n",
  }
}

// Who counts toward the minimum, and which groups the command withholds.
import server/scenarios { CommandResult, run_command }
import ./diaries { Diary, courier_names, mornings_paying, on_two_apps }
import ./main { everyone, on_machine, with_members }
import ./results { published, too_few, total }

test "nothing is published for four couriers" with scenarios {
  with_members(() => {
    expect run_command("ani budi citra dewi") == too_few(5)
    expect run_command("ani budi citra dewi --min-couriers 4").exit_code == 0
  })
}

// A name that's copied from a chat app often has a direction mark around it.
test "a member's second folder, under a name that reads the same, isn't a fifth courier"
    with scenarios {
  with_members(() => {
    name = each("\u{200e}ani", "\u{202a}ani\u{202c}", "A ni")
    again = Diary {
      online: "{name},Red,Tebet,2027-01-05 10:00,2027-01-05 12:00\n",
      odometer: "{name},2027-01-05 10:00,1030\n{name},2027-01-05 12:00,1040\n",
      fuel: "{name},2027-01-05 09:00,3000\n",
    }

    again.write("again")
    expect run_command("ani budi citra dewi again") == too_few(5)
  })
}

test "a stricter minimum withholds what the usual one would publish" with scenarios {
  with_members(() => {
    expect run_command("{everyone} --min-couriers 6") == too_few(6)

    for name in ["fitri", "gita", "hadi"] {
      on_two_apps(name, 20_000, second_district: "Senen").write(name)
    }

    eight = "{everyone} fitri gita hadi --by district {each("", "--csv")}"
    expect run_command(eight).stdout.contains("Menteng")
    strict = run_command("{eight} --min-couriers 8").stdout
    expect strict.contains("Tebet") and not strict.contains("Menteng")
    expect run_command("{eight} --min-couriers 9") == too_few(9)
  })
}

test "a courier who waited all day and got no trip is counted, with their loss" with scenarios {
  with_members(() => {
    Diary { ..on_two_apps("fitri", 0), trips: "", bonuses: "" }.write("fitri")
    expect run_command("fitri --min-couriers 1 --csv").stdout.lines()[1].replace("\"", "")
      == ",,,1,-3300,-3300,-3300,0,0,3300,0,0,100"
    report = run_command("{everyone} fitri --min-couriers 6").stdout
    expect total(report, "Take-home pay  ") == 162_000 - 6600
  })
}

test "a member who never worked isn't a courier, but their fuel is in the off-duty total"
    with scenarios {
  with_members(() => {
    Diary { ..on_two_apps("fitri", 0), trips: "", online: "", bonuses: "" }.write("fitri")
    report = run_command("{everyone} fitri").stdout
    expect total(report, "Fuel off duty") == 12_000 + 9000
    expect total(report, "Fuel for work") == 33_000 and report.contains("Totals for 5 couriers")
    expect run_command("ani budi citra dewi fitri") == too_few(5)
  })
}

test "a district with too few couriers isn't even named" with scenarios {
  with_members(() => {
    on_two_apps("eko", 10_000, second_district: "Senen").write("eko")
    output = run_command(everyone).stdout
    expect output.contains("Tebet")
      and not output.contains("Senen")
      and not output.contains("Menteng")
  })
}

test "a platform is withheld if All work differs from it by one courier" with scenarios {
  var diary = Diary {}
  for at, pay in [11_000, 13_000, 15_000, 19_000, 21_000, 16_432] {
    (name, platform) = (courier_names[at], if at < 5 { "Antar" } else { "Kilat" })
    (start, end) = ("2027-01-04 08:00", "2027-01-04 09:00")
    diary.trips.add("{name},{platform},Tebet,{start},{start},{end},{pay},10\n")
    diary.online.add("{name},{platform},Tebet,{start},{end}\n")
    diary.odometer.add("{name},{start},100\n{name},{end},110\n")
    diary.fuel.add("{name},{start},1000\n")
  }

  on_machine(() => {
    diary.write("p")
    expect run_command("p") == CommandResult {
      stdout: """
        Take-home pay per working hour, in rupiah, after fuel

                       Couriers     Low  Median    High     Pay  Bonus   Fuel  Carry  Fetch  Wait
        All work              6  12,500  14,716  17,358  15,716      0  1,000   100%     0%    0%

        Platform       Couriers     Low  Median    High     Pay  Bonus   Fuel  Carry  Fetch  Wait
        (none can be published)

        District       Couriers     Low  Median    High     Pay  Bonus   Fuel  Carry  Fetch  Wait
        Tebet                 6  12,500  14,716  17,358  15,716      0  1,000   100%     0%    0%

        Time of day    Couriers     Low  Median    High     Pay  Bonus   Fuel  Carry  Fetch  Wait
        Morning 06-11         6  12,500  14,716  17,358  15,716      0  1,000   100%     0%    0%

        Low and High are quartiles: the middle half of a group's couriers take home between them.
        Pay, Bonus and Fuel are per hour. Carry, Fetch and Wait are shares of working time.
        Each of those six is its own median, so they need not add up.
        A group is left out unless at least 5 couriers each worked 60 minutes or more in it.
        It's also left out if some couriers, but fewer than 5, worked outside it.

        Totals for 6 couriers
        Working hours                    6.0
          carrying                       6.0
          fetching                       0.0
          waiting                        0.0
        Kilometers carrying             60.0
        Kilometers empty                 0.0
        Kilometers off duty              0.0
        Pay and bonuses               95,432
        Fuel for work                  6,000
        Take-home pay                 89,432
        Fuel off duty, not taken off       0

        """,
    }
  })
}

// Only Dewi worked outside Tebet. Eko worked outside the morning, but too little to be in All work.
test "a group is published if none of All work's couriers worked outside it, or the minimum did"
    with scenarios {
  var diary = mornings_paying([33_000, 41_000], "Antar")
  diary.add_morning("01-04", 1000, 1030, "Citra", pay: 49_000)
  diary.add_morning("01-04", 1000, 1030, "Dewi", "Menteng", pay: 57_000)
  diary.online.add("Eko,Laju,Menteng,2027-01-04 16:00,2027-01-04 16:30\n")
  diary.odometer.add("Eko,2027-01-04 16:00,500\nEko,2027-01-04 16:30,501\n")
  diary.fuel.add("Eko,2027-01-04 16:00,300\n")
  on_machine(() => {
    diary.write("p")
    expect run_command("p --min-couriers 2 --csv") == published([
      ",,,4,15000,18000,21000,22500,0,4500,50,25,25",
      "Antar,,,2,13000,14000,15000,18500,0,4500,50,25,25",
      "Kilat,,,2,21000,22000,23000,26500,0,4500,50,25,25",
      ",,Morning 06-11,4,15000,18000,21000,22500,0,4500,50,25,25",
    ])
  })
}

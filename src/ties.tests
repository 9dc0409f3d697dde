// Trips with the same times, and the order of rows and folders.
import server/scenarios { run_command }
import ./diaries { Diary }
import ./drawn { Bill, Day }
import ./folders
import ./main { on_machine }
import ./results { published, too_few }

test "two orders that are accepted together share the wait, whichever row or folder comes first"
    with scenarios {
  tebet = "Ani,Antar,Tebet,2027-01-04 10:00,2027-01-04 10:10,2027-01-04 11:50,40000,20\n"
  menteng = "Ani,Antar,Menteng,2027-01-04 10:00,2027-01-04 10:20,2027-01-04 12:00,40000,20\n"
  diary = Diary {
    trips: tebet,
    online: "Ani,Antar,Tebet,2027-01-04 08:00,2027-01-04 12:00\n",
    odometer: "Ani,2027-01-04 08:00,100\nAni,2027-01-04 12:00,130\n",
    fuel: "Ani,2027-01-04 08:00,9000\n",
  }

  shared = published([
    ",,,1,17750,17750,17750,20000,0,2250,46,4,50",
    ",Menteng,,1,17040,17040,17040,19200,0,2160,48,4,48",
    ",Tebet,,1,18522,18522,18522,20870,0,2348,43,4,52",
  ])
  on_machine(() => {
    expect Diary { ..diary, trips: each(tebet + menteng, menteng + tebet) }.report() == shared

    diary.write("p")
    Diary { trips: menteng }.write("q")
    expect run_command("{each("p q", "q p")} --min-couriers 1 --by district --csv") == shared
  })
}

test "each of three orders has an equal share of the waits before and after them" with scenarios {
  times = "2027-01-04 08:00,2027-01-04 08:00,2027-01-04 09:00"
  diary = Diary {
    trips: """
      Ani,Antar,Menteng,{times},24000,9,A1
      Ani,Antar,Tebet,{times},16000,9,A2
      Ani,Antar,Tebet,{times},16000,9,A3
      """,
    online: "Ani,Antar,Cilandak,2027-01-04 06:00,2027-01-04 10:00\n",
    odometer: "Ani,2027-01-04 06:00,1000\nAni,2027-01-04 10:00,1027\n",
    fuel: "Ani,2027-01-04 06:00,8100\n",
    extra_column: "order",
  }

  on_machine(() => {
    expect diary.report() == published([
      ",,,1,11975,11975,11975,14000,0,2025,25,0,75",
      ",Menteng,,1,15975,15975,15975,18000,0,2025,25,0,75",
      ",Tebet,,1,9975,9975,9975,12000,0,2025,25,0,75",
    ])
  })
}

// In a group of one courier and a few minutes, even an odd rupiah or second shows in the rates.
test "the order of rows and folders changes nothing in the report" (
  days: [Day; 3],
  bills: [List<Bill>; 3],
  seed: u64,
) with scenarios {
  couriers =
    List.filled_by(3, at => drawn.with_bills(drawn.courier(drawn.with_ties(days[at])), bills[at]))
  options = [
    "--min-couriers 1 --min-minutes 1 --by platform --by district --by time",
    "--min-couriers 1 --min-minutes 1 --by platform --by district --by time --costs",
    "--min-couriers 2 --min-minutes 7 --floor 1000000000",
  ]
  on_machine(() => {
    folders.write(couriers, [0, 0, 0])
    reports = options.map(each => run_command("{folders.all} {each}"))
    expect reports[0].exit_code == 0 or reports[0] == too_few(1)

    folders.write_shuffled(couriers, seed)
    expect options.map(each => run_command("f2 f0 f1 {each}")) == reports
  })
}

#!/bin/sh
# 40,000 couriers, in fives that each have their own district and platform. However the report is
# split, it takes a second or so. Work for each courier in each group would take minutes.
set -eu

python3 - <<'PY'
import os

os.mkdir("pool")
day = "2027-01-04"
sheets = {
    "trips": ["courier,platform,district,accepted,picked_up,ended,pay,km"],
    "online": ["courier,platform,district,start,end"],
    "bonuses": ["courier,platform,start,end,target,amount"],
    "odometer": ["courier,time,km"],
    "fuel": ["courier,time,cost"],
    "costs": ["courier,kind,platform,first_day,last_day,cost"],
}
for number in range(40_000):
    name, five = f"M{number}", number // 5
    sheets["online"].append(f"{name},P{five},D{five},{day} 05:00,{day} 19:00")
    sheets["odometer"] += [f"{name},{day} 05:00,0", f"{name},{day} 19:00,10"]
    sheets["fuel"].append(f"{name},{day} 05:00,0")
    sheets["costs"].append(f"{name},work,P{five},{day},{day},1000")

for sheet, lines in sheets.items():
    with open(f"pool/{sheet}.csv", "w") as file:
        print(*lines, sep="\n", file=file)
PY

# The CSV has a header and a row for all work, and then the groups.
expect_groups() {
  groups=$1
  shift
  timeout 20 "$PROGRAM" pool --csv "$@" > out || { echo "too slow, or failed: $*"; exit 1; }
  test "$(wc -l < out)" -eq $((groups + 2)) || { echo "expected $groups groups: $*"; exit 1; }
}

expect_groups 16005
expect_groups 16005 --costs
expect_groups 16005 --costs --floor 1000000000
expect_groups 8000 --by platform --by district
expect_groups 40000 --by platform --by time
expect_groups 40000 --by platform --by district --by time
expect_groups 0 --by district --by time --min-couriers 6

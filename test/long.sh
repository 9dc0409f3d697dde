#!/bin/sh
# One courier with 40,000 breaks, which is near the most that an odometer can hold, and a million
# purchases in them. It takes a second or so. A look at each break for each purchase would take minutes.
# So would a look at each break or each day for each of the 200,000 costs, which run to the year 9999.
set -eu

python3 - <<'PY'
import datetime
import os

os.mkdir("pool")
sheets = {
    "trips": ["courier,platform,district,accepted,picked_up,ended,pay,km"],
    "online": ["courier,platform,district,start,end"],
    "bonuses": ["courier,platform,start,end,target,amount"],
    "odometer": ["courier,time,km"],
    "fuel": ["courier,time,cost"],
    "costs": ["courier,kind,platform,first_day,last_day,cost"],
}
for number in range(40_001):
    day = datetime.date(2027, 1, 4) + datetime.timedelta(2 * number)
    sheets["trips"].append(f"Ani,Kilat,Tebet,{day} 08:00,{day} 08:30,{day} 09:30,40000,20")
    sheets["online"].append(f"Ani,Kilat,Tebet,{day} 08:00,{day} 10:00")
    sheets["odometer"] += [f"Ani,{day} 08:00,{240 * number}", f"Ani,{day} 10:00,{240 * number + 30}"]
    sheets["fuel"].append(f"Ani,{day} 07:50,9000")
    days_left = (datetime.date.max - day).days + 1
    sheets["costs"] += [f"Ani,work,,{day},9999-12-31,{days_left * rate}" for rate in range(5)]
    if number > 0:
        day_off = day - datetime.timedelta(1)
        sheets["fuel"] += [f"Ani,{day_off} 12:{minute:02},1000" for minute in range(25)]

for sheet, lines in sheets.items():
    with open(f"pool/{sheet}.csv", "w") as file:
        print(*lines, sep="\n", file=file)
PY

timeout 20 "$PROGRAM" pool --min-couriers 1 > out || { echo "too slow, or failed"; exit 1; }
grep -E '^All work +1 +15,500 +15,500 +15,500 ' out
grep -E '^Fuel off duty, not taken off +1,000,000,000$' out

# The costs that begin on each day come to 10 rupiah for it, and 10 for each later morning.
timeout 20 "$PROGRAM" pool --min-couriers 1 --costs > out || { echo "too slow, or failed"; exit 1; }
grep -E '^Other costs for work +8,000,600,010$' out

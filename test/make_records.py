"""Makes up a pool of records: make_records.py FOLDER COURIERS DAYS.

It prints the totals and the take-home quartiles that the report should have, worked out apart from the program.
"""
import datetime
import pathlib
import random
import statistics
import sys

HEADERS = {
    "trips": "courier,platform,district,accepted,picked_up,ended,pay,km",
    "online": "courier,platform,district,start,end",
    "bonuses": "courier,platform,start,end,target,amount",
    "odometer": "courier,time,km",
    "fuel": "courier,time,cost",
}
RUPIAH_PER_KM = {"Antar": 2300, "Kilat": 1900, "Laju": 2600}
DISTRICTS = ["Cilandak", "Menteng", "Tebet"]
BONUS_TARGET, BONUS = 5, 15000

folder, couriers, days = pathlib.Path(sys.argv[1]), int(sys.argv[2]), int(sys.argv[3])
folder.mkdir(parents=True, exist_ok=True)
files = {name: open(folder / f"{name}.csv", "w") for name in HEADERS}
dates = [str(datetime.date(2026, 12, 1) + datetime.timedelta(day)) for day in range(days + 1)]
rng = random.Random(1)


def write(name, *cells):
    print(*cells, sep=",", file=files[name])


def clock(minute):
    return f"{dates[minute // 1440]} {minute // 60 % 24:02}:{minute % 60:02}"


def work_day(courier, apps, midnight, odometer):
    """Returns the minutes worked, the income, the fuel's cost and the new odometer reading."""
    start = midnight + rng.randrange(6 * 60, 10 * 60)
    end = start + rng.randrange(8 * 60, 11 * 60)
    write("odometer", courier, clock(start), odometer)
    worked, income, ridden, delivered = set(), 0, 0, 0
    for index, app in enumerate(apps):
        write("online", courier, app, rng.choice(DISTRICTS), clock(start + 45 * index), clock(end))
        worked.update(range(start + 45 * index, end))

    accepted = start + rng.randrange(30)
    while accepted < end:
        app, km = rng.choice(apps), rng.randrange(2, 12)
        picked_up = accepted + rng.randrange(4, 15)
        ended = picked_up + 3 * km
        pay = max(9000, km * RUPIAH_PER_KM[app])
        write("trips", courier, app, rng.choice(DISTRICTS), clock(accepted), clock(picked_up), clock(ended), pay, km)
        worked.update(range(accepted, ended))
        income += pay
        ridden += km + rng.randrange(1, 6)
        delivered += app == "Kilat"
        accepted = ended + rng.randrange(-3, 50)

    if delivered >= BONUS_TARGET:
        write("bonuses", courier, "Kilat", clock(midnight), clock(midnight + 1440), BONUS_TARGET, BONUS)
        income += BONUS

    write("odometer", courier, clock(max(worked) + 1), odometer + ridden)
    write("fuel", courier, clock(start), 280 * ridden)
    return len(worked), income, 280 * ridden, odometer + ridden


for name, header in HEADERS.items():
    write(name, header)

total_minutes = total_income = total_fuel = 0
rates = []
for number in range(1, couriers + 1):
    apps = ["Antar", "Kilat", "Laju"] if number % 4 == 0 else ["Antar", "Kilat"]
    odometer = rng.randrange(5000, 90000)
    first_reading = odometer
    minutes = income = fuel = at_work = 0
    for day in range(days):
        worked, earned, spent, last_reading = work_day(f"M{number:03}", apps, day * 1440, odometer)
        at_work += last_reading - odometer
        odometer = last_reading + rng.randrange(15)
        minutes += worked
        income += earned
        fuel += spent

    rates.append(round((income - fuel * at_work / (last_reading - first_reading)) * 60 / minutes))
    total_minutes += minutes
    total_income += income
    total_fuel += fuel

for file in files.values():
    file.close()

print(f"{round(total_minutes / 6) / 10:.1f} {total_income} {total_fuel}")
print(couriers, *(round(rate) for rate in statistics.quantiles(rates, method="inclusive")))

"""Makes up a pool of records: make_records.py FOLDER COURIERS DAYS.

It prints the totals and the take-home quartiles that the report should have, worked out apart from the program.
Its next two lines are the same for --costs: all of the other costs, and the quartiles.
The last two are Below and Short for a floor of 15,000, without and with --costs.
"""
import datetime
import pathlib
import random
import statistics
import sys

HEADERS = {
    "trips": "courier,platform,district,accepted,picked_up,ended,pay,km,expenses,order",
    "online": "courier,platform,district,start,end",
    "bonuses": "courier,platform,start,end,target,amount",
    "odometer": "courier,time,km",
    "fuel": "courier,time,cost",
    "costs": "courier,kind,platform,first_day,last_day,cost",
}
RUPIAH_PER_KM = {"Antar": 2300, "Kilat": 1900, "Laju": 2600}
DISTRICTS = ["Cilandak", "Menteng", "Tebet"]
BONUS_TARGET, BONUS = 5, 15000
PARKING = 2000  # On a trip of 5 km.
YEAR = 365  # The days that each cost pays for, which end with the last day of the records.
MOTORCYCLE, PHONE, SUBSCRIPTION = 10_800_000, 1_200_000, 500_000
FLOOR = 15_000

folder, couriers, days = pathlib.Path(sys.argv[1]), int(sys.argv[2]), int(sys.argv[3])
folder.mkdir(parents=True, exist_ok=True)
files = {name: open(folder / f"{name}.csv", "w") for name in HEADERS}
dates = [str(datetime.date(2026, 12, 1) + datetime.timedelta(day)) for day in range(days + 1)]
rng = random.Random(1)


def write(name, *cells):
    print(*cells, sep=",", file=files[name])


def clock(minute):
    return f"{dates[minute // 1440]} {minute // 60 % 24:02}:{minute % 60:02}"


def work_day(courier, apps, midnight, odometer):
    """Returns the minutes worked, the income, the fuel's cost, the parking and the new odometer reading."""
    start = midnight + rng.randrange(6 * 60, 10 * 60)
    end = start + rng.randrange(8 * 60, 11 * 60)
    write("odometer", courier, clock(start), odometer)
    worked, income, ridden, delivered, parking = set(), 0, 0, 0, 0
    for index, app in enumerate(apps):
        write("online", courier, app, rng.choice(DISTRICTS), clock(start + 45 * index), clock(end))
        worked.update(range(start + 45 * index, end))

    accepted = start + rng.randrange(30)
    while accepted < end:
        app, km = rng.choice(apps), rng.randrange(2, 12)
        picked_up = accepted + rng.randrange(4, 15)
        ended = picked_up + 3 * km
        pay = max(9000, km * RUPIAH_PER_KM[app])
        expenses = PARKING if km == 5 else 0
        write("trips", courier, app, rng.choice(DISTRICTS), clock(accepted), clock(picked_up), clock(ended), pay, km, expenses or "", f"{courier}-{accepted}")
        worked.update(range(accepted, ended))
        income += pay
        parking += expenses
        ridden += km + rng.randrange(1, 6)
        delivered += app == "Kilat"
        accepted = ended + rng.randrange(-3, 50)

    if delivered >= BONUS_TARGET:
        write("bonuses", courier, "Kilat", clock(midnight), clock(midnight + 1440), BONUS_TARGET, BONUS)
        income += BONUS

    write("odometer", courier, clock(max(worked) + 1), odometer + ridden)
    write("fuel", courier, clock(start), 280 * ridden)
    return len(worked), income, 280 * ridden, parking, odometer + ridden


for name, header in HEADERS.items():
    write(name, header)

total_minutes = total_income = total_fuel = total_other = 0
rates, rates_after_costs = [], []
for number in range(1, couriers + 1):
    apps = ["Antar", "Kilat", "Laju"] if number % 4 == 0 else ["Antar", "Kilat"]
    odometer = rng.randrange(5000, 90000)
    first_reading = odometer
    minutes = income = fuel = parking = at_work = 0
    for day in range(days):
        worked, earned, spent, parked, last_reading = work_day(f"M{number:03}", apps, day * 1440, odometer)
        at_work += last_reading - odometer
        odometer = last_reading + rng.randrange(15)
        minutes += worked
        income += earned
        fuel += spent
        parking += parked

    year = datetime.date.fromisoformat(dates[days - 1]) - datetime.timedelta(YEAR - 1), dates[days - 1]
    write("costs", f"M{number:03}", "motorcycle", "", *year, MOTORCYCLE)
    write("costs", f"M{number:03}", "work", "", *year, PHONE)
    write("costs", f"M{number:03}", "work", "Kilat", *year, SUBSCRIPTION)
    after_fuel = income - fuel * at_work / (last_reading - first_reading)
    yearly = MOTORCYCLE * at_work / (last_reading - first_reading) + PHONE + SUBSCRIPTION
    rates.append(round(after_fuel * 60 / minutes))
    rates_after_costs.append(round((after_fuel - parking - yearly * min(days, YEAR) / YEAR) * 60 / minutes))
    total_other += parking + MOTORCYCLE + PHONE + SUBSCRIPTION
    total_minutes += minutes
    total_income += income
    total_fuel += fuel

for file in files.values():
    file.close()

print(f"{round(total_minutes / 6) / 10:.1f} {total_income} {total_fuel}")
print(couriers, *(round(rate) for rate in statistics.quantiles(rates, method="inclusive")))
print(total_other)
print(couriers, *(round(rate) for rate in statistics.quantiles(rates_after_costs, method="inclusive")))
for hourly in rates, rates_after_costs:
    shortfalls = [FLOOR - rate for rate in hourly if rate < FLOOR]
    print(len(shortfalls), round(statistics.median(shortfalls)) if len(shortfalls) >= 5 else "-")

#!/bin/sh
# A quarter's records from 300 couriers. The hours and every rupiah have to match the generator's.
set -eu

expected=$(python3 "$(dirname "$0")/make_records.py" pool 300 90)
"$PROGRAM" pool > out
actual=$(tr -d , < out | awk '
  /^Working hours/ { hours = $NF }
  /^Pay and bonuses/ { income = $NF }
  /^Fuel (for work|off duty)/ { fuel += $NF }
  END { printf "%s %s %.0f", hours, income, fuel }')
test "$actual" = "$expected" || { echo "expected $expected, but got $actual"; exit 1; }

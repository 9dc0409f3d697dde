#!/bin/sh
# A quarter's records from 300 couriers. The hours, every rupiah, and the range and the shortfall for
# all work have to match the generator's, with and without --costs.
set -eu

expected=$(python3 "$(dirname "$0")/make_records.py" pool 300 90)
"$PROGRAM" pool > out
actual=$(tr -d , < out | awk '
  /^All work/ { range = $3 " " $4 " " $5 " " $6 }
  /^Working hours/ { hours = $NF }
  /^Pay and bonuses/ { income = $NF }
  /^Fuel (for work|off duty)/ { fuel += $NF }
  END { printf "%s %s %.0f\n%s", hours, income, fuel, range }')
"$PROGRAM" pool --costs > out
actual=$(echo "$actual"; tr -d , < out | awk '
  /^All work/ { range = $3 " " $4 " " $5 " " $6 }
  /^Other costs/ { other += $NF }
  END { printf "%.0f\n%s", other, range }')
for costs in "" --costs; do
  "$PROGRAM" pool --floor 15000 $costs > out
  actual=$(echo "$actual"; tr -d , < out | awk '/^All work/ { print $7, $8 }')
done
test "$actual" = "$expected" || { echo "expected $expected, but got $actual"; exit 1; }

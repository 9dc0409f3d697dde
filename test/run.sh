#!/bin/sh
# Runs the built program, $PROGRAM, on real files. It starts in an empty folder.
set -eu

mkdir ani
day=2027-01-04
printf '%s\n' courier,platform,district,accepted,picked_up,ended,pay,km \
  "Ani,Red,Tebet,$day 07:10,$day 07:20,$day 07:50,15000,6" > ani/trips.csv
printf '%s\n' courier,platform,district,start,end "Ani,Red,Tebet,$day 07:00,$day 08:00" > ani/online.csv
printf '%s\n' courier,platform,start,end,target,amount > ani/bonuses.csv
printf '%s\n' courier,time,km "Ani,$day 07:00,100" "Ani,$day 08:00,110" > ani/odometer.csv
printf '%s\n' courier,time,cost "Ani,$day 06:50,3000" > ani/fuel.csv

"$PROGRAM" ani --min-couriers 1 > out
grep -E '^All work +1 +12,000 +12,000 +12,000 ' out

# One courier is too few, so nothing is printed.
code=0
"$PROGRAM" ani > out || code=$?
test "$code" = 1
test ! -s out

# A report that couldn't be written isn't a success.
if [ -w /dev/full ]; then
  code=0
  "$PROGRAM" ani --min-couriers 1 > /dev/full || code=$?
  test "$code" = 3
fi

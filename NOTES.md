# Notes

## Rules that must always hold
1. A minute that I worked counts once, however many apps were on, and is one of carrying, fetching or waiting. A minute that I didn't work never counts.
2. Every rupiah of my pay, bonuses, fuel and other costs ends up in exactly one place, and none is lost or made up. Each rupiah of fuel is either a cost of work or off duty, and never both. Each rupiah of my other costs is either taken off once or counted as not taken off.
3. A bonus goes only to the trips that earned it.
4. No report names me, and no figure drawn from fewer than the minimum number of couriers is published. Nor is a group that differs from All work by the work of just a few couriers: it's none, or at least the minimum.
5. Records that are unreadable, repeated or contradictory stop the report, and are never skipped or guessed at. So an order with the same platform, number and times is never paid to two members.
6. My pay is never reported without a time online for its platform and day, nor my bonus with no target if its period goes outside my recorded days.
7. While a break stays a break, how far I rode in it and what I spent on its whole days never change my cost of work.
8. A cost that names a platform is never borne by my time on another platform.
9. `--costs` changes none of my hours, kilometers, pay, bonuses or fuel, and never raises my take-home pay in any group.
10. I'm counted in Below just when I'm one of the group's couriers and my rate there is less than the floor. `--floor` changes no other figure, and adds or removes no row.
11. The order of rows and folders changes no figure, and publishes or withholds no group.

## Other rules
Time
- A trip is working time even if no online period covers it. A canceled one is all fetching.
- A minute on several apps is shared equally by the trips under way or, if there are none, by the apps that are online. So a platform's hours are fewer than its own app would show.
- Seconds are dropped, and a period leaves out the minute of its `end`.
- The limit of 24 hours on a trip or a time online goes by its recorded times, without seconds.
- A bonus goes by a trip's recorded end, even if its last stage counts a minute beyond that. An online period that ends in its first minute counts none.
- Waiting goes to the district of the next or the last trip only if the courier never stopped work in between. With neither, it goes to the online period's district.
- The last trips are those with the latest recorded `ended`, even if one counts a minute beyond it. A canceled trip has its share of a wait too.
- The parts of the day begin at 00:00, 06:00, 11:00, 15:00 and 18:00.

Money
- A trip's pay, bonus and `expenses` are spread evenly over its minutes. Odd rupiah go to the largest remainders.
- A bonus with a target goes in equal shares to the first trips delivered in its period, up to that target.
- A canceled trip keeps its pay, and doesn't count toward a bonus.
- Fuel is shared by distance whatever was in the tank at either end of the records, so short records give rough costs.
- The days of a break's two readings aren't among its whole days, even if a reading is at 00:00.
- A reading in the minute that a trip ended comes after it, unless the trip was also accepted in that minute and has a distance.
- Empty riding is the working distance less the distance carrying. Its fuel is spread evenly over fetching and waiting time, or over the trips if there is none.

Other costs, with `--costs`
- When a row's share for the member's recorded days is rounded, a half goes up. The rest is counted as not taken off, even if the row has no recorded day at all.
- The shares of a member's `motorcycle` costs are added up before they're divided by distance. None is taken off if there are no kilometers outside breaks.
- A `work` cost isn't taken off if the member never worked.
- These are refused: a `last_day` before `first_day`, an unknown `kind`, a `motorcycle` cost with a platform, and the later of two rows that are the same in all six columns. Rows that only overlap both count.
- So is a cost for a platform on which the member has no working time, even a cost of 0. An app that was on only during other platforms' trips has none.
- A member who worked but has no row for a recorded day is refused at the line of their earliest reading. A trip's `expenses` don't count as such a row.
- A platform is printed as the other files spell it, whatever costs.csv has.

Records
- Names that differ only in capitals, spaces or invisible marks are the same, in every folder, as Go Jek and Gojek are. The first spelling is the one that's printed.
- A name is the only identity. Siti N. and Siti Nur count as two toward the minimum, and two members who are both Budi count as one, unless their odometers disagree.
- These are refused: work with no odometer reading on each side, fuel outside the readings' days or with no distance, and a courier with no fuel row.
- So are two identical bonuses, two identical purchases, and two trips with the same platform, `accepted` and `ended`, unless each has its own `order`. Repeated online periods and readings are merged.
- An order's number is compared as a name is, and may be used again once that trip is over.
- The readings on each side of a trip are the last at or before `accepted`, and the first that comes after the trip.
- When the odometer is compared with all of a member's trips, there's no allowance. The distance carrying is an estimate, so a courier whose only trips were 3 km and 5 km, carried together, can be refused with 6 km on the odometer.
- A cell of several lines is refused if a time stands alone in it, or in costs.csv a day, since stray quotation marks have then joined rows.
- A row holds at most a billion rupiah or 10 million kilometers.

The report
- The report prints the minimum that it used, except with `--csv`.
- A quartile is published even where it equals an unnamed member's rate. With 5 couriers, all three do.
- Each courier counts equally in a group, however many hours they worked. Someone with no working time isn't counted as a courier, but their riding and fuel are in the off-duty totals.
- Rows have no sums or means of time or money. The totals include work in withheld groups, and `--csv` leaves them out.
- A withheld group isn't named or counted, and the report doesn't say which rule withheld it.
- A second of work outside a group is enough to have worked outside it. So is a share of a minute that rounds to no seconds, if it has any money.
- When Short is rounded, a half goes to the even rupiah. It may be a rupiah away from the floor less the median of those couriers' rates.

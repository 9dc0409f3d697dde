# Notes

## Open questions about the spec
- **What is the minimum number of couriers?** The spec gives none. It's 5, and `--min-couriers` changes it. The report prints the minimum that it used.
- **What is "the range"?** The lowest and highest earnings are each one courier's, so the report gives the lower quartile, the median and the upper quartile. A quartile is drawn from everyone in its group, though it can equal one unnamed courier's rate.
- **Whose is a minute on several apps?** It's shared equally by the trips under way or, if there are none, by the apps that are online. So a platform's hours are fewer than its own app would show.
- **Which trips earned a bonus?** The first ones delivered in its period, up to its target, in equal shares.
- **Is fuel the only cost?** It's the only one that the spec names. Repairs, phone data and the motorcycle itself aren't taken off, so real take-home pay is lower than reported.
- **May two reports be compared?** The minimum protects one report. Subtracting the totals of two reports whose members differ by one would show that member's totals.

## Rules that must always hold
1. A minute that I worked counts once, however many apps were on, and a minute that I didn't work never counts.
2. Each working minute is one of carrying, fetching or waiting.
3. Every rupiah of my pay, bonuses and fuel ends up in exactly one place. None is lost or made up.
4. A bonus goes only to the trips that earned it.
5. No figure drawn from fewer than the minimum number of couriers is published, and no report names me.
6. Records that are unreadable, repeated or contradictory stop the report. They're never skipped or guessed at.

# Reviews

## 2027-01-07, after `--floor`

### What I tried
- 600 generated pools (3,189 rows) against a separate minute-by-minute model in exact fractions, written in Python. They had stacked, canceled and one-minute trips, breaks, bonuses, costs and floors, shuffled over two folders. Groups, counts and Below matched exactly, and amounts to within the 1% and 300 rupiah that I allowed for rounding, on pay scaled to millions.
- Odd values of `--floor` and the minimums, negative take-home pay, the years 0000 and 9999, and output to a full disk.
- Byte-order marks, tabs, semicolons, ditto marks, notes of two lines, names with formulas and control characters, files joined or cut short, a folder given twice or inside another, and links.
- A year of 1,000 couriers (12 s and 806 MB, or 16 s with `--costs`), the same with five bonus tiers, and ten years of five couriers (3 s).

I found no wrong figure, panic or slow run.

### Bug: one report can give away the exact rate of a withheld group's only courier
**Input.** Six couriers each have one trip in Tebet on 2027-01-04, accepted and picked up at 08:00 and ended at 09:00, of 10 km. Each has readings of 100 at 08:00 and 110 at 09:00, and 1,000 of fuel at 08:00. online.csv and bonuses.csv have only their headers. Five work on Antar, for 11,000, 13,000, 15,000, 19,000 and 21,000. The sixth is the only one on Kilat, for 16,432. Use no options.

**What it did.** It withheld Kilat, and printed:

                   Couriers     Low  Median    High     Pay  Bonus   Fuel
    All work              6  12,500  14,716  17,358  15,716      0  1,000
    Antar                 5  12,000  14,000  18,000  15,000      0  1,000

A median of six is the mean of two. So 2 × 14,716 − 14,000 = **15,432** is the Kilat courier's take-home pay an hour, and 2 × 15,716 − 15,000 = **16,432** is their pay. High gives the same: 4 × 17,358 − 3 × 18,000 = 15,432. It also worked with their pay at 14,200 and 18,000, and `--csv` has the same figures. It works when their rate is between Antar's Low and High, which the two rows show. The reader needs to know only that one member works on Kilat alone, and the rest on Antar alone.

**The right answer** is a report from which those figures can't be worked out. NOTES.md says that a withheld group's time or money "can't be worked out by subtraction", README.md says that "the minimum protects one report", and SPEC.md says that figures drawn from too few couriers are never published. NOTES.md does allow a quartile that equals an *unnamed* member's rate, but here the reader knows whose it is. If the owner accepts this, those two sentences need a warning in their place.

### Gaps for the owner to decide
Each of these exits with 0 and no warning. Figures are for example/, whose median is 15,584, or 12,386 with `--costs`.

README.md doesn't warn of these:
1. **Missing online periods hide all waiting.** Without the online.csv rows of M001 to M004, the median is 21,782, and Below at 16,000 falls from 6 to 3. A member who sends only a platform's trip history does this.
2. **A platform with two names loses its waiting.** With AntarFood for Antar in online.csv, Antar's median goes from 15,077 to 29,472, and AntarFood is published at -1,592.
3. **With `--costs`, a late reading charges all the days up to it.** M001 takes home 11,855. One more reading on December 31, 200 km on, makes that -13,087, and 201 km on, 10,161. Typing 12-22 for 12-02 in the last reading makes it -22,019. README.md says only that such a gap makes fuel look cheap.
4. **A misspelled optional heading is ignored.** 2,000 on each trip gives 10,108 under `expenses`, and 12,386 under `expense`.
5. **A file that's cut short may pass.** A last fuel cost of 34720 that was cut to 347 gave 15,674.
6. **An off-duty total may be nearly one member's.** One who never worked added all of their 77 km and 54,321 of fuel, to make 113 km and 64,123. No minimum applies to those who contribute to such a line.

README.md or NOTES.md names these, and they behave as described:

7. **Privacy.** One person under five spellings (Siti, Siti N, Siti N., Siti Nur, S. Nur) meets the minimum, and their rate is published. Floors in steps of 50 showed all eight rates to within 50. In the bug's pool, `--floor 16000` shows that the Kilat courier is below (4 less 3). Totals with and without M008 differ by 326,842.
8. **Missing costs.** Without the second day's fuel, the median is 17,208. Without the installments, it's 14,778 with `--costs`. A tank that's filled on a break's last whole day costs work nothing.
9. **Corrected rows count twice.** This goes for a trip that's sent again a minute off, a bonus that ends at 23:59 and again at 00:00, and installments with a corrected amount (9,911 with `--costs`).
10. **Slips.** An app left on for one night takes M001 from 11,855 to 6,787. A copied reading on a day of 2 km trips passed and halved the fuel, and 10350 for 1035 passed after 11 days.

Two refusals may surprise a user. Trips of 3 km and 5 km that were carried together were refused with 6 km on the odometer, as NOTES.md says. And a CSV file that's a link to one outside its folder exits with 2, with advice about package.stet that a user can't follow. A link to a whole folder works.

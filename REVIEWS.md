# Reviews

## 2027-01-07, after `--floor`

### What I tried
- 600 generated pools (3,189 rows) against a separate minute-by-minute model in exact fractions, written in Python. They had stacked, canceled and one-minute trips, breaks, bonuses, costs and floors, shuffled over two folders. Groups, counts and Below matched exactly, and amounts to within the 1% and 300 rupiah that I allowed for rounding, on pay scaled to millions.
- Odd values of `--floor` and the minimums, negative take-home pay, the years 0000 and 9999, and output to a full disk.
- Byte-order marks, tabs, semicolons, ditto marks, notes of two lines, names with formulas and control characters, files joined or cut short, a folder given twice or inside another, and links.
- A year of 1,000 couriers (12 s and 806 MB, or 16 s with `--costs`), the same with five bonus tiers, and ten years of five couriers (3 s).

I found no wrong figure, panic or slow run.

### Bug: one report can give away the exact rate of a withheld group's only courier
**Input.** Six couriers each have one trip in Tebet on 2027-01-04, accepted and picked up at 08:00 and ended at 09:00, of 10 km. Each has readings of 100 at 08:00 and 110 at 09:00, and 1,000 of fuel at 08:00. online.csv and bonuses.csv have only their headers. Five work on Antar, for 11,000, 13,000, 15,000, 19,000 and 21,000. The sixth is the only one on Kilat, for 16,432. Use no options.

**What it did.** It withheld Kilat, and printed:

                   Couriers     Low  Median    High     Pay  Bonus   Fuel
    All work              6  12,500  14,716  17,358  15,716      0  1,000
    Antar                 5  12,000  14,000  18,000  15,000      0  1,000

A median of six is the mean of two. So 2 × 14,716 − 14,000 = **15,432** is the Kilat courier's take-home pay an hour, and 2 × 15,716 − 15,000 = **16,432** is their pay. High gives the same: 4 × 17,358 − 3 × 18,000 = 15,432. It also worked with their pay at 14,200 and 18,000, and `--csv` has the same figures. It works when their rate is between Antar's Low and High, which the two rows show. The reader needs to know only that one member works on Kilat alone, and the rest on Antar alone.

**The right answer** is a report from which those figures can't be worked out. NOTES.md says that a withheld group's time or money "can't be worked out by subtraction", README.md says that "the minimum protects one report", and SPEC.md says that figures drawn from too few couriers are never published. NOTES.md does allow a quartile that equals an *unnamed* member's rate, but here the reader knows whose it is. If the owner accepts this, those two sentences need a warning in their place.

### Gaps for the owner to decide
Each of these exits with 0 and no warning. Figures are for example/, whose median is 15,584, or 12,386 with `--costs`.

README.md doesn't warn of these:
1. **Missing online periods hide all waiting.** Without the online.csv rows of M001 to M004, the median is 21,782, and Below at 16,000 falls from 6 to 3. A member who sends only a platform's trip history does this.
2. **A platform with two names loses its waiting.** With AntarFood for Antar in online.csv, Antar's median goes from 15,077 to 29,472, and AntarFood is published at -1,592.
3. **With `--costs`, a late reading charges all the days up to it.** M001 takes home 11,855. One more reading on December 31, 200 km on, makes that -13,087, and 201 km on, 10,161. Typing 12-22 for 12-02 in the last reading makes it -22,019. README.md says only that such a gap makes fuel look cheap.
4. **A misspelled optional heading is ignored.** 2,000 on each trip gives 10,108 under `expenses`, and 12,386 under `expense`.
5. **A file that's cut short may pass.** A last fuel cost of 34720 that was cut to 347 gave 15,674.
6. **An off-duty total may be nearly one member's.** One who never worked added all of their 77 km and 54,321 of fuel, to make 113 km and 64,123. No minimum applies to those who contribute to such a line.

README.md or NOTES.md names these, and they behave as described:

7. **Privacy.** One person under five spellings (Siti, Siti N, Siti N., Siti Nur, S. Nur) meets the minimum, and their rate is published. Floors in steps of 50 showed all eight rates to within 50. In the bug's pool, `--floor 16000` shows that the Kilat courier is below (4 less 3). Totals with and without M008 differ by 326,842.
8. **Missing costs.** Without the second day's fuel, the median is 17,208. Without the installments, it's 14,778 with `--costs`. A tank that's filled on a break's last whole day costs work nothing.
9. **Corrected rows count twice.** This goes for a trip that's sent again a minute off, a bonus that ends at 23:59 and again at 00:00, and installments with a corrected amount (9,911 with `--costs`).
10. **Slips.** An app left on for one night takes M001 from 11,855 to 6,787. A copied reading on a day of 2 km trips passed and halved the fuel, and 10350 for 1035 passed after 11 days.

Two refusals may surprise a user. Trips of 3 km and 5 km that were carried together were refused with 6 km on the odometer, as NOTES.md says. And a CSV file that's a link to one outside its folder exits with 2, with advice about package.stet that a user can't follow. A link to a whole folder works.

## 2027-01-07, a second review of the same code
It looks where the first didn't. The first one's bug is still open.

### What I tried
- 3,000 generated pools at the limits, of which 2,490 were accepted: amounts of 0, 1 and a billion, up to 70 trips in one minute, seven apps, and trips of 0 minutes and 24 hours. None panicked, and the totals had every rupiah. The report stayed the same when I moved the dates to around New Year 1970, repeated every online row and reading, or shuffled the readings, fuel, bonuses and costs.
- Ties between trips, in either order of rows and of folders.
- Records that are complete but unusual: a weekend away, a round of parcels, a second motorcycle, and a bonus that outlasts the diary.
- Files of only a header, with commas or semicolons. CR line endings, `sep=;`, blank headings, trailing NULs, notes full of the other separator, and a pipe in place of a file. Odd folder names, repeated options, and a closed standard output.
- 5,000 folders (1 s), 1.4 million trips with a bonus for nearly every one (7 s), and 1.5 million refused rows (9 s).

I found one bug, and no panic, lost money or slow run.

### Bug: the order of the rows changes a district's figures, and whether it's published
**Input.** Five couriers have the same records on 2027-01-04. Each is online on Antar in Tebet from 08:00 to 12:00, with readings of 100 at 08:00 and 130 at 12:00, and 9,000 of fuel at 08:00. bonuses.csv has only its header. Each accepts two orders at 10:00, as in a batch:

    courier,platform,district,accepted,picked_up,ended,pay,km
    C0,Antar,Tebet,2027-01-04 10:00,2027-01-04 10:10,2027-01-04 11:50,40000,20
    C0,Antar,Menteng,2027-01-04 10:00,2027-01-04 10:20,2027-01-04 12:00,40000,20

Run it with `--floor 16000`. Then swap each courier's two rows, and run it again.

**What it did.** Both runs exit with 0 and no warning, and All work is 17,750 in both.

| Listed first | Menteng's median | Menteng's Below | Tebet's median |
|-|-|-|-|
| Tebet | 33,792 | 0 | 11,792 |
| Menteng | 11,154 | 5 | withheld |

All two hours of waiting go to whichever district is listed first. With the Menteng trips on Kilat and in a second folder, swapping the two folders on the command line gives the same two sets of medians.

It shows in a large pool too. I took `test/make_records.py pool 100 30`, and gave one trip in ten a second order with the same times and pay, in a random district. With trips.csv sorted by district from A to Z, Cilandak is the worst paid (16,436) and Tebet the best (17,732). From Z to A, Cilandak is the best (17,638) and Tebet the worst (16,692).

**The right answer** is the same figures for the same records, so that sorting a spreadsheet can't change which district pays best. NOTES.md gives waiting to "the district of the next trip", and both trips are next. Which of them should get it, or whether they share it, is the owner's choice. The only thing that NOTES.md lets the order of rows decide in a report is a name's spelling.

### More gaps for the owner to decide
Each of these exits with 0 and no warning. The example's median is 15,584.

README.md doesn't warn of these:

11. **A bonus that outlasts the diary counts in full.** Give each of the example's members 310,000 from Antar for all of December, with no target. It all goes to their two recorded days, so the median is 31,532, and Below at 16,000 falls from 6 to 0. With 2/31 of it, as a cost would be shared, they're 16,596 and 2.
12. **A round of parcels is mostly counted as empty riding.** Each of five couriers accepts six parcels at 10:00, picks them up at 11:00, and delivers one each hour from 12:00 to 17:00. Each parcel goes 5 km from the depot. Readings of 100 at 10:00, 102 at 11:00 and 150 at 17:00 show 2 km empty and 48 carrying. The report has 37.8 km empty for each courier, and puts that fuel on the one hour of fetching: of 15,000 in all, Fuel is 11,325 an hour in the morning and 163 in the afternoon. NOTES.md says only that the distance carrying is an estimate.
13. **Missing trips become unpaid waiting.** Without the Antar trips of M001 to M004, who are still online there, the median is 11,800, and Antar's falls from 15,077 to 4,948.
14. **A trip counts twice if a spreadsheet changed its `order`.** M001's trips, sent once as 000001 and so on and again as 1 and so on, take their rate from 15,242 to 32,868.
15. **Pay has no check for scale.** One trip of 17100000 for 17100 takes the total of pay and bonuses from 2,903,900 to 19,986,800. Pay written in thousands gives M001 a rate of -2,366.

README.md gives the rules behind these, and they behave as described:

16. **A weekend away can be charged to work, though every purchase is recorded.** Five couriers work 8 hours and 100 km on Friday, January 1, and again on Monday, for 150,000 and 30,000 of fuel a day, so they take home 15,000. In between they ride off duty, and buy that fuel at the same 300 a kilometer, on Friday evening and early on Monday. After 200 km the rate is still 15,000. After 202 km it's a break, and the rate is 11,212. After 400 km it's 7,500, and "Fuel off duty" is 0. The owner asked for this rule, but README.md warns only of the cases in which fuel looks too cheap.
17. **A second motorcycle can pass as riding off duty.** With the same two days' work back to back, and the second on an odometer that's 800 km higher, the rate is 18,000 and not 15,000.
18. **A cost that's dated the day it was paid counts in full.** With the example's installments running from December 1 to December 1, the median with `--costs` is -23,267 and not 12,386.

One refusal may surprise a user: a time with a one-digit hour, such as `2026-12-01 8:25`, which spreadsheets often write.

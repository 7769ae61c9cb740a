# Reviews

## 2027-01-08, at 669e73e

One bug, which is a slow load. I saw no panic, and no figure that breaks a rule.

### What I tried

- The built program on a terminal, against a model written apart from the project's: 325 generated
  folders, each with 70 random actions. They had refunds, repeated installs, timestamps with offsets,
  costs that were cut or bought nobody, and fees from 0 to 100. Every table, grid and opened row's
  figures agreed, through sorting, filtering, descending and changes of age.
- Files that were empty, cut short, doubled, linked, not in UTF-8, or had other separators.
- The largest amounts, the years 0 and 9999, odd `--fee` values, and names with escapes, line breaks,
  wide characters or the word "Total".
- Screens from 1 to 200 columns, resizing, keys under a dialog, and the selection in a long table.

### Bug: many cost rows that each cover many days take minutes to load

- **Input.** One campaign, A, has one install on each day of 2026 in each of 200 countries, which is
  73,000 players. costs.csv is the year's report by country and by the app that showed the ad, with
  1,000 rows for each country. This makes it, to be run with `--through 2026-12-31`:

      from datetime import date, timedelta
      days = [date(2026, 1, 1) + timedelta(n) for n in range(365)]
      countries = [f"K{n:03}" for n in range(200)]
      open("installs.csv", "w").write("player,date,campaign,country\n"
          + "".join(f"{k}{d},{d},A,{k}\n" for d in days for k in countries))
      open("plays.csv", "w").write("player,date\n")
      open("purchases.csv", "w").write("player,date,amount\n")
      open("costs.csv", "w").write("campaign,country,date,end_date,cost\n"
          + "".join(f"A,{k},2026-01-01,2026-12-31,3.65\n" for k in countries) * 1000)

- **Right answer.** The table within seconds. The same money in one row for each country gives the
  same table in 0.3 seconds. The same days and countries with 1,460,000 one-day costs load in 4.
- **What it did.** It showed nothing for 103 seconds, and then the right table. It takes a large
  report to get there: 50 rows for each country took 6 seconds, and 200 took 24.

### For the owner to decide

None of these breaks a written rule, but each could hurt. In 1 to 6, campaign A has one install a day
in each of US and BR through November 2026, and each player plays and spends 5.00 that day. The month
cost 270.00 in US and 30.00 in BR. With `--through 2026-11-30 --age 0`, payback is 100.0%: 55.6% in US
and 500.0% in BR. **In 1 to 5 the screen has no warning at all.**

1. **A cost that starts before the exports do.** With one row of 300.00 for the month, and the other
   three files starting on the 16th, half the players carry all of it, and payback reads 50.0%. A cost
   that runs past the last day is cut, with a warning. Should this one get a warning too?
2. **A misnamed optional column.** With `Country Code` for `country` in costs.csv, both countries read
   100.0%, and US's loss is hidden. With `End Date` for `end_date`, the first week reads 3.3% and the
   rest look free, though that does get the warning about players with no cost row. Should a heading
   that looks like one of those two be refused?
3. **The same rows twice,** as when two exports overlap. Doubled purchases read 200.0%. A doubled cost
   reads 50.0%, and so does a campaign's total row beside its countries' rows. Warn of these?
4. **A hole in the purchases.** With the 10th to the 19th missing, payback reads 66.7%. A hole in the
   plays gets a warning.
5. **`1.500` between tabs** is read as 1.50, so a cost of fifteen hundred reads 20000.0%. It's refused
   only between semicolons.
6. **A cost with no country that bought nobody** goes to "(unknown)". With 100.00 more on 31 October,
   the Total falls to 75.0% and neither country moves. There's a warning.
7. **Long names look alike in the filter,** which cuts them at 52 characters even on 200 columns.
   `UA_Android_US_Facebook_AEO_Purchase_Lookalike_1pct_2026-11-01_v1` and `…_v2` read the same there.
8. **`--through 9999-12-31` is accepted,** though no export can cover it. With 2,000 campaigns of one
   player each, `m` in a grid then takes 19 seconds, against 0.1 with 2026-12-31.
9. **With a fee, the rows' Revenue needn't add up to the Total's,** as NOTES.md asks. At `--fee 50`,
   two campaigns that each took 0.99 read 0.50 and 0.50 under a Total of 0.99.

## 2027-01-08, a second review, at 48650b3

Three small bugs: a curve that's drawn wrong, a misplaced cent and a leap second. I saw no panic.

### What I tried

I ran the built program on a terminal, and looked where the review above didn't.

- The drawing of curves, ties for an odd cent, and 16 ways to write a timestamp.
- The warnings, and the list of players who are too new after a change of age, against a model of my
  own on 150 generated folders. All agreed.
- Ctrl-Z, Ctrl-C, signals, a closed terminal, pipes, pasting, and 30,000 random keys and mouse events
  sent in bursts. All were fine, and so was a plays.csv of 4.5 GB.
- A million players who are nearly all in different cohorts, and exports that mean something else by
  a column than README.md does.

### Bug 1: a long curve is drawn with days missing, and can contradict its row

- **Input.** One player installs from A in US on 2026-01-01, when A cost 100.00. They spend 10.00 on
  2 January and 200.00 on the 8th, and are refunded 200.00 on the 9th. Run with `--through 2026-12-31`
  at 80 by 24, and open A.
- **Right answer.** The line is at 210.0% at the mark for day 7, since the row has a green 210.0%, and
  a curve agrees with its row (rule 6 in NOTES.md).
- **What it did.** Under `210.00 of 100.00 recovered (210.0%)`, the line stays flat at 10.0% through
  that mark and never nears the cost. All five figures below it read 10.0%, and none is for day 7.
  With `--through 2026-01-31`, the line does cross the cost there, and has `day 7: 210.0%` below it.

### Bug 2: in a tie, an odd cent can go to the wrong country

- **Input.** On 2026-01-01, A has 49 installs in BR and 51 in US. It has three costs that day with no
  country: 10.14, 10.14 and 10.22. Run with `--through 2026-01-08`, and descend into A.
- **Right answer.** BR has 14.95 and US 15.55. At the third cost, rounding has spared each exactly half
  a cent, and NOTES.md gives a tie to the first country by name. One row of 30.50 does give that.
- **What it did.** BR has 14.94 and US 15.56. The Total is right.

### Bug 3: a leap second falls on the next day

- **Input.** One install at `2016-12-31T23:59:60Z`, which was a real leap second, run with
  `--through 2016-12-31 --age 0`.
- **Right answer.** The player counts, since README.md says that a timestamp falls on its day in UTC.
- **What it did.** The player is too new, and is listed as installed on 2017-01-01.

### For the owner to decide

These go on from the nine above. In 10 to 15, A has one install a day in US through June 2026, and a
cost of 10.00 a day. Each player plays only on that day, and spends 10.00. With `--through 2026-06-30`,
payback is 100.0% and nobody returns. **In 10 to 13 the screen has no warning at all.**

10. **Timestamps in one file and local dates in another.** With every other install at `08:00:00+09:00`,
    and the month's cost in one row, the return at day 1 reads 50.0%. Those installs move back a day,
    and their plays don't. Warn when offsets and plain dates are mixed?
11. **A column that changes what an amount means is ignored.** With a `currency` column, and one
    purchase of `1500,JPY` in place of `10,USD`, payback reads 747.8%. A refund written as `10,refund`
    under `amount,type` raises it to 104.3%. Refuse a file that names two currencies?
12. **A blank country means "unknown" in installs.csv, but "all" in costs.csv.** Name US in its costs,
    and add as many players and costs again with the country blank. US reads 66.7% and "(unknown)"
    200.0%, where both are 100.0%. Warn when a campaign's day has costs with and without a country?
13. **An `end_date` at midnight takes in the day that's just starting.** Keep two weeks of installs,
    with plays and purchases to the 30th. Costs of 77.00 to `2026-06-08T00:00:00Z` and 63.00 from then
    to `2026-06-15T00:00:00Z` make the weeks read 103.9% and 96.4%. They are 90.9% and 111.1%.
14. **A refund counts even if its purchase was left out.** With 50.00 spent the day before an install
    and refunded the day after, payback reads 78.3%. The warning counts one row, and gives no amount.
15. **A campaign that wins players back gets their cost and none of their revenue.** B pays 110.00 for
    one new player and ten of A's who install again, and each then spends 10.00. B reads 9.1% and A
    143.5%. The warning counts repeated installs, and names no campaign.
16. **A key in a grid can take just over the second** that the grids' ticket allowed. With a million
    players spread over 2,000 campaigns, 100 countries and two years, keys took 0.8 to 1.2 seconds.

# Reviews

## 2027-01-08, at 669e73e

One bug, which is a slow load. I saw no panic, and no figure that breaks a rule.

### What I tried

- The built program on a terminal, against a model written apart from the project's: 325 generated
  folders, each with 70 random actions. They had refunds, repeated installs, timestamps with offsets,
  costs that were cut or bought nobody, and fees from 0 to 100. Every table, grid and opened row's
  figures agreed, through sorting, filtering, descending and changes of age.
- Files that were empty, cut short, doubled, linked, not in UTF-8, or had other separators.
- The largest amounts, the years 0 and 9999, odd `--fee` values, and names with escapes, line breaks,
  wide characters or the word "Total".
- Screens from 1 to 200 columns, resizing, keys under a dialog, and the selection in a long table.

### Bug: many cost rows that each cover many days take minutes to load

- **Input.** One campaign, A, has one install on each day of 2026 in each of 200 countries, which is
  73,000 players. costs.csv is the year's report by country and by the app that showed the ad, with
  1,000 rows for each country. This makes it, to be run with `--through 2026-12-31`:

      from datetime import date, timedelta
      days = [date(2026, 1, 1) + timedelta(n) for n in range(365)]
      countries = [f"K{n:03}" for n in range(200)]
      open("installs.csv", "w").write("player,date,campaign,country\n"
          + "".join(f"{k}{d},{d},A,{k}\n" for d in days for k in countries))
      open("plays.csv", "w").write("player,date\n")
      open("purchases.csv", "w").write("player,date,amount\n")
      open("costs.csv", "w").write("campaign,country,date,end_date,cost\n"
          + "".join(f"A,{k},2026-01-01,2026-12-31,3.65\n" for k in countries) * 1000)

- **Right answer.** The table within seconds. The same money in one row for each country gives the
  same table in 0.3 seconds. The same days and countries with 1,460,000 one-day costs load in 4.
- **What it did.** It showed nothing for 103 seconds, and then the right table. It takes a large
  report to get there: 50 rows for each country took 6 seconds, and 200 took 24.

### For the owner to decide

None of these breaks a written rule, but each could hurt. In 1 to 6, campaign A has one install a day
in each of US and BR through November 2026, and each player plays and spends 5.00 that day. The month
cost 270.00 in US and 30.00 in BR. With `--through 2026-11-30 --age 0`, payback is 100.0%: 55.6% in US
and 500.0% in BR. **In 1 to 5 the screen has no warning at all.**

1. **A cost that starts before the exports do.** With one row of 300.00 for the month, and the other
   three files starting on the 16th, half the players carry all of it, and payback reads 50.0%. A cost
   that runs past the last day is cut, with a warning. Should this one get a warning too?
2. **A misnamed optional column.** With `Country Code` for `country` in costs.csv, both countries read
   100.0%, and US's loss is hidden. With `End Date` for `end_date`, the first week reads 3.3% and the
   rest look free, though that does get the warning about players with no cost row. Should a heading
   that looks like one of those two be refused?
3. **The same rows twice,** as when two exports overlap. Doubled purchases read 200.0%. A doubled cost
   reads 50.0%, and so does a campaign's total row beside its countries' rows. Warn of these?
4. **A hole in the purchases.** With the 10th to the 19th missing, payback reads 66.7%. A hole in the
   plays gets a warning.
5. **`1.500` between tabs** is read as 1.50, so a cost of fifteen hundred reads 20000.0%. It's refused
   only between semicolons.
6. **A cost with no country that bought nobody** goes to "(unknown)". With 100.00 more on 31 October,
   the Total falls to 75.0% and neither country moves. There's a warning.
7. **Long names look alike in the filter,** which cuts them at 52 characters even on 200 columns.
   `UA_Android_US_Facebook_AEO_Purchase_Lookalike_1pct_2026-11-01_v1` and `…_v2` read the same there.
8. **`--through 9999-12-31` is accepted,** though no export can cover it. With 2,000 campaigns of one
   player each, `m` in a grid then takes 19 seconds, against 0.1 with 2026-12-31.
9. **With a fee, the rows' Revenue needn't add up to the Total's,** as NOTES.md asks. At `--fee 50`,
   two campaigns that each took 0.99 read 0.50 and 0.50 under a Total of 0.99.

# Player Cohort Drill Down

This is a full-screen terminal program for an analyst who wants to know which of a game's
advertising pays for itself. It reads exports of installs, plays, purchases and costs. For each
campaign, country and install week, it shows how many players came back and how much of the cost
they have paid back.

Last week's advertising always looks worse than last month's, because its players haven't had time
to spend anything. So you choose an age, such as seven days after installing, and the program
compares only the players who have reached it.

Start with [a first run](#a-first-run). Before you trust it with [your own exports](#your-own-exports),
read its [limits](#limits) and [what's proved](#whats-proved-and-whats-tested).

## A first run

**Build it and load example/,** which has the exports for eight players. From this folder, run:

    stet release
    out/main example --through 2026-12-15

`--through` is the last day that the exports cover in full. The program shows this table:

    Day 7 after installing                   3 warnings (w)  Data through 2026-12-15
    All
    ────────────────────────────────────────────────────────────────────────────────
    Campaign                  Players Returned Return  Cost Revenue Payback Too new
    Total                           6        4  66.7% 14.50   13.95   96.2%       2
    (organic)                       1        1 100.0%  0.00    0.99       –       0
    Search                          1        0   0.0%  2.50    4.99  199.6%       1
    Video                           4        3  75.0% 12.00    7.97   66.4%       1

**Read the table.** The install day is day 0, and the chosen age is day 7. In Video's row:

- Four **Players** have had time to reach day 7.
- Three of them **Returned**, which means that they played on exactly that day. That's a **Return**
  of 75.0%.
- Their share of the campaign's **Cost** is 12.00, and their **Revenue** is the 7.97 that they had
  spent by the end of day 7, less refunds. That's a **Payback** of 66.4%.
- One more player is **Too new**, and is left out of all those figures, along with their cost.

"(organic)" has the players who came from no campaign. Players who cost nothing count in the Total's
payback, so filter them out with `f` to see the advertising alone. The three warnings are there
because so few players leave days with no plays or purchases. `w` shows them, and closes them again.

**Descend.** Press ↓ three times to select Video, and then → to see its countries:

    All › Video
    ────────────────────────────────────────────────────────────────────────────────
    Country                   Players Returned Return  Cost Revenue Payback Too new
    Total                           4        3  75.0% 12.00    7.97   66.4%       1
    DE                              1        1 100.0%  2.00    0.99   49.5%       0
    US                              3        2  66.7% 10.00    6.98   69.8%       1

From a country, → would go on to its install weeks, and ← goes back up.

**Open a row.** Press ↓ twice to select US, and then Enter:

    All › Video › US
    ────────────────────────────────────────────────────────────────────────────────
    2 of 3 returned (66.7%)    6.98 of 10.00 recovered (69.8%)
    ╭ Payback: not yet, by day 7 ──────────────────────────────────────────────────╮
    │ 100.0% ┤╌╌╌╌╌╌╌╌╌╌╌╌╌╌╌╌╌╌╌╌╌╌╌╌╌╌╌╌╌╌╌╌╌╌╌╌╌╌╌╌╌╌╌╌╌╌╌╌╌╌╌╌╌╌╌╌╌╌╌╌╌╌╌╌╌╌╌┊ │
    │        │                                                                   ⢀ │
    │        │                                                                ⣀⠔⠊⠁ │
    │        │      ⢀⡠⠒⠉⠉⠒⠢⠤⣀⡀                                            ⢀⡠⠒⠉   ┊ │
    │        │   ⣀⠤⠊⠁        ⠈⠉⠒⠤⠤⠤⠤⠤⠤⠤⠤⠤⠤⠤⠤⠤⠤⠤⠤⠤⠤⠤⠤⠤⠤⠤⠤⠤⠤⠤⠤⠤⠤⠤⠤⠤⠤⠤⠤⠤⠤⠤⠤⠤⠊⠁      ┊ │
    │   0.0% ┤⡠⠔⠊                                                                ┊ │
    │        └┬────────┬─────────┬────────┬─────────┬─────────┬────────┬─────────┬ │
    │         0        1         2        3         4         5        6     day 7 │
    │                        day 0: 0.0%  day 1: 49.8%  day 3: 19.9%  day 7: 69.8% │
    ╰──────────────────────────────────────────────────────────────────────────────╯
    ╭ Too new to count: 1 player, and 4.00 of cost ────────────────────────────────╮
    │ Player               Campaign              Country Installed   Counts from   │
    │ ed                   Video                 US      2026-12-10  2026-12-17    │

This is the row's payback curve, with the players who are too new listed below it. It dips on day 2
because of a refund. The curve follows the players that the row counts, to the chosen age and then as
far as the youngest of them has got. Its line reaches every day's value in that day's column, and
where days share a column, it covers their highest and lowest. The figures beneath it always include
the chosen age.

Press ← to go back, or `q` to quit. For more to explore, `out/main --demo` has 50,000 made-up players.

## The keys

| Key | What it does |
|-|-|
| ↑ ↓ | Chooses a row |
| → ← | Descends into it, and goes back |
| Enter | Opens it |
| `+` `-` | Changes the age by a day |
| `]` `[` | Steps the age through 0, 1, 3, 7, 14, 30, 60, 90, 180 and 365 |
| `g` | Groups by campaign, country or week. A week is named by its Monday |
| `f` `c` | Filters, and clears the filter. It holds at every level, for the total and for an opened row |
| `v` | Steps through the four grids, and back to the table |
| `m` | In a grid, switches who is counted |
| `s` | Sorts the table by the next column, or the grids by name or by their figure at the chosen age |
| `w` | Shows warnings about the data, such as rows that were left out or seem to be missing. Page Down scrolls them |
| `?` `q` | Shows help, which Page Down scrolls, and quits |

## Your own exports

Put the four files in a folder, and name it in place of `example`:

    out/main example --through 2026-12-10 --age 3

`--age` is 7 unless you say. [`--fee`](#the-stores-fee) is 0 unless you say, and is a number from 0
to 100 with at most two decimal places.

A folder needs `--through`, the last day that its exports cover in full. Choose the last whole day,
in UTC, before the oldest of the four was made: for exports made at noon on the 16th, that's the
15th. If a source reports late, or an export was set to stop sooner, go back to the last day that it
has all of. Don't go by the latest date in the files, which may be part of a day, or misdated.

### The files

They are CSV files in UTF-8, like those in example/, and each has a header.

| File | Columns | |
|-|-|-|
| installs.csv | player, date, campaign, country | A blank campaign is "(organic)", and a blank country is "(unknown)". |
| plays.csv | player, date | It may have a row for each day or for each session. |
| purchases.csv | player, date, amount, and optionally currency | A refund is negative. |
| costs.csv | campaign, date, cost, and optionally country, end_date and currency | A cost is shared equally among that campaign's installs on those days in that country. **Here a blank or missing country means every country,** and not "(unknown)". |

A date is like `2026-12-31`, or is a timestamp, which falls on its day in UTC. Amounts are in one
currency, like `1234.50`.

A cost that starts by the `--through` day and ends after it is cut in two. The first part has its days
up to and including that day, and their proportion of the money, rounded down to a cent. The second
has the rest, and is too new at every age. Each is then shared as a cost of its own.

### What's refused

The program stops, and names the file and line, if it finds any of these:

- A row can't be understood.
- In a file with semicolons between its cells, an amount has exactly three digits after its point,
  such as `1.500`. Write it like `1500` or `1.50`.
- costs.csv has no `country` column, but has a heading that starts with `country`, ignoring case and
  everything but letters. The same goes for `end_date` and a heading that starts with `enddate`. That
  catches `Country Code` and `End Date`.
- The `currency` columns of purchases.csv and costs.csv together name more than one currency. Blank
  cells, case and surrounding spaces are ignored. Every row counts, even one that's left out or after
  the last day.

## The grids

`v` steps from the table through four grids, which show its rows at several ages side by side:
**Payback**, **Return**, **Payers** (the share who had bought something by that age) and **Revenue
per player**. For this one, run `out/main --demo`, press `g` twice to group by week, and press `v`:

    Payback by age · All old enough (m)
    ────────────────────────────────────────────────────────────────────────────────
    Week             Players  CPI     0     1      3    [7]     14      30      60
    Total             50,187 0.83 24.8% 35.2%* 48.5%* 67.2%* 88.9%* 120.8%* 155.2%*
    2026-10-12         3,362 0.74 24.6% 34.8%  44.8%  60.5%  84.8%  115.4%  160.7%
    …
    2026-12-21         5,096 0.95 26.5% 35.7%  47.8%  66.9%*
    2026-12-28         3,778 1.04 17.5% 26.7%* 32.7%*

The chosen age is in brackets. Players and CPI, which is cost over players, are as counted at day 0.
A "–" has nothing to divide by. On a narrow screen, CPI goes first, and then the ages farthest from
the chosen one.

`m` switches who is counted, in all four grids and nowhere else:

- **All old enough** counts everyone who has reached each column's age, as the table would. Use it to
  compare rows down a column, such as recent weeks with older ones. A `*` means that some of the
  row's players are left out, so payback can fall along a row with no refund. A cell is blank if no
  player or cost has got there.
- **Same players** counts just those who have reached the chosen age, and is blank past the end of
  the row's curve. Use it to read along a row, and see how one set of players paid back. Choose a
  higher age to follow fewer players further. The Payback grid also gets **Paid back**, the day from
  which the curve stays at or above its cost.

## The store's fee

Purchases are often exported at the price that the player paid, of which the store keeps 15 or 30
percent. `--fee 30` takes that off, and the table, the grids and an opened row then say
`after 30% fee`. **It's for exports that don't already have the fee taken off.** With ones that do,
you'd lose it twice. This takes 12.5 percent off the example's purchases:

    out/main example --through 2026-12-15 --fee 12.5

Revenue is then what the players spent, less refunds, less that percentage, so a refund gives its fee
back. Payback and its green, Revenue per player, the sorting, the curves and the day that a row paid
back all follow. Payers still goes by what the player paid.

Nothing is rounded until it's shown: at 30, a thousand purchases of 0.99 leave 693.00. So the rows'
Revenue, in whole cents, can add up to a little more or less than the Total's.

## Limits

### Mistakes that it may not notice

- **It can't check the `--through` day.** If that's too late, players count before they've had their
  time, and there may be no warning.
- **Repeated rows get no warning,** apart from repeated installs, so a purchase or a cost that's there
  twice counts twice.
- **Days missing from the middle of the purchases get no warning.**
- **There's no warning if just one campaign's installs start late.** If the installs start partway
  through a cost, the players that they have carry all of it. The warning for that goes by the
  earliest install of any campaign.
- **Headings that it doesn't know are ignored,** unless they're refused as above. So with the
  countries under `Geo`, each cost is shared among all of them, with no warning.
- **No currency is converted, and no heading but `currency` is checked for them.** Yen under
  `currency_code` would be added to dollars.
- **Between tabs or commas, `1.500` is read as 1.50.**

### Files, dates and names

- The four files can't be links to files outside their folder.
- A leap second, `23:59:60Z`, falls on the next day.
- An `end_date` takes in its whole day, even if it's written as midnight.
- The filter cuts long names short, at about 52 characters, however wide the screen is. Two names that
  differ only after that look alike there.

### Size and speed

Everything is held in memory. Two million players with ten million plays took 10 seconds and 2 GB to
load, and then under a second for any key in the table. With a million players, a key in a grid took
0.1 seconds for 50 campaigns, up to 0.8 for 50,000, and up to 1.2 where nearly every player had a
campaign, country and day to themselves. With a `--through` thousands of years ahead, one took 19 seconds.

A cost takes time for each day and country that it's shared among. 200,000 rows that each cover a year
in one country loaded in 3 seconds, or 6 if they didn't divide evenly. A row with no country is shared
among them all, so with 200 countries, a thousand such rows take about as long.

## What's proved, and what's tested

What's proved has been checked by Stet's prover for every possible input. What's only tested has
been tried on examples and on generated data, so it could still be wrong in a case that nobody tried.

**The main rules of the counting are proved.** Once the files have been read, no player and no cent
of cost is lost or counted twice. A player who is too new is in neither half of a rate, and nor is
their cost. A player counts once per day, however often they play. A total comes from its rows'
counts, and never from their percentages. A curve agrees with its row, and a grid agrees with the
table or with the curves, depending on who it counts. The fee comes off just once.

**Reading the files, the warnings and the screen are only tested.** That includes which key does
what, which count goes in which column, and how figures, colors and curves are drawn. So are a few
steps of the counting, which are named below, such as which week a day is in. Nothing can prove that
your exports are complete.

### In detail

Players who share a campaign, a country and an install day form a cohort. Each part below says
what's proved of the figures, and then where the proof stops.

**Loading**
- A player belongs to their earliest install day. A play or a purchase goes to its own player and no
  other, and is left out only if they hadn't installed by its day.
- A folder's last day is always the one that `--through` gives, and loading never reads the clock.
- A cohort counts just the players who share its campaign, country and day, with their purchases, and
  no player is lost.
- A player counts once per day however often they play, and as one payer from their first purchase
  above zero.

These are only tested: reading the files and the command line, including which day a timestamp falls
on, which headings and amounts are refused, and that a folder with two currencies is.

**Costs**
- A cost that runs past the last day is cut in two, as "The files" says, and any other is left whole.
  Below, each part is a cost.
- The cost that can be counted adds up to just the money for the days up to the last day, whatever
  the installs are.
- A cohort gets its part of each cost that paid for it, by its number of players, and nothing from
  any other cost. Rounding can move that by less than a cent for each of those costs.
- Every cent is kept, and stays with its own campaign.
- A cost that bought nobody is kept whole, on its last day, unless it's 0.00.
- The search for cohorts that no cost row covers finds them all, and no others.

These are only tested:
- that each cost keeps its own days and country between being cut and being shared
- which cohort gets an odd cent, and that those cents don't pile up over many costs
- that installs, plays and purchases after the last day change nothing that any row counts
- the warning about players with no cost row, which is made from that search

**The table**
- A cohort that hasn't reached the chosen age adds its players and its cost to "too new", and
  nothing to any other count.
- One that has adds its players, its cost, those who played on that day, and its purchases up to
  that day and none later. No more return than there are players.
- A cohort is shown exactly when it's in each row that was descended through, and the filter hides
  none of its names. It's then in exactly one row, and every row has such a cohort.
- Each row's counts are the sums of its cohorts', and the total's are the sums of the rows'. The
  total is the same however the rows are grouped.
- A rate comes from its own row's counts, and is rounded to the nearest tenth of a percent, but
  never up to 100.0%. A row has no such rate exactly when it counts no players, or no cost.
- Payback is green exactly when it's 100.0% or more.
- Sorting keeps every row, and orders them by the column's own figure and then by name.
- The filter changes only when you tick a name, show only one, show all or clear it. The first three
  leave its other two tabs alone, and showing only one name hides every other in its tab.
- The table's figures are always those for the current age, level and filter.

These are only tested:
- a cohort's names, including which week a day is in
- that you descend into the row that you selected, and sort by the column that you chose
- which way half a tenth is rounded

**An opened row**
- It's the selected row that opens, with that row's counts, and a curve for the same filter and age.
- It has a curve exactly when one of its cohorts has reached the chosen age. The curve covers that
  age, and ends at the age of the youngest player who counts, if there is one.
- At each age, the curve has what the players who count had spent by then, less any fee. Its cost,
  and its revenue at the chosen age, are the row's.
- The payback day is the first from which the curve stays at or above its cost. A curve lacks one
  only if it ends below its cost.
- The list has each player who is too new, once, and nobody else, in order of install day.

These are only tested: that it follows a change of age, the percentages beside and under the curve,
and the names in the list.

**The grids**
- The ages are the chosen one and the usual ones that a player in the total has reached, in order.
- With All old enough, a cell has the counts that the table has for its row, or the total, at that
  age. It's blank exactly when those have no players and no cost.
- With Same players, every cell adds up just the cohorts that its row, or the total, counts at the
  chosen age. None is at an age that one of their players has yet to reach.
- Those cells have the cost and revenue of the row's curve, and are blank exactly where there's no
  curve. The payback day is the curve's.
- Payers is rounded like any rate. CPI and revenue per player are the nearest cent, with a half away
  from zero.
- A grid's counts are always those for the current age, level, filter, way of counting and fee.

These are only tested: the stars, the "–" under Paid back, which figure a grid is sorted by, what a
change of view keeps, and what a narrow screen hides.

**The fee**
- The revenue of a row, a cell or a day of a curve is exactly what was spent, less the percentage
  once. Payback, its green, revenue per player and the payback day come from that exact amount, so a
  row that's still losing money after the fee is never green.
- The Revenue column has the nearest cent, but is never rounded up to a cost that it falls short of.
- With a fee of 0, revenue, payback and revenue per player are those of what was spent.
- The fee never changes players, returns, payers, cost, CPI or who is too new. No key changes the fee.

These are only tested: that each screen uses the fee that you gave and names it, and that the fee
leaves the warnings alone.

**Tests.** A slow model works out the rows, grids, curves and lists from generated files, whose
costs needn't divide evenly. It takes any fee off each purchase, exactly. Examples test the program
on different days. Examples and generated cases test the reading of files, including their currencies
and headings, the warnings, and that a drawn curve leaves out no day. Examples, random keys and a run
of the built program on a million players test the screens. It's also timed on 200,000 long costs.

**At run time.** The proofs say what an answer is, and not that the program can't stop before it has
one. Amounts too large to add up are refused as they're read. Other arithmetic and indexes are
checked at run time wherever they aren't proved safe.

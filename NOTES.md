# Notes

## Rules that must always hold

1. A player who hasn't had time to reach a rate's age is in neither half of it, and nor is their
   share of the cost. What a player did after that age doesn't count either. That's the chosen age,
   or in a grid, the column's.
2. A player counts once per day, however often they play, and nobody is a payer twice.
3. A parent row's counts are the sums of its children's, before any rounding. Every rate comes from
   counts, in a grid's Total too.
4. No player and no cent of cost is lost or counted twice. Each is either counted or too new, so the
   counted cost and the too-new cost add up to all of costs.csv.
5. A payback curve follows the same players from end to end, and agrees with its row. Its drawing
   leaves out no day, on any screen that has room for it.
6. The same files and arguments give the same figures, whatever day they're run.
7. With the same `--through`, adding installs, plays or purchases dated after it never changes the
   players, returns, cost or revenue that are counted.
8. With All old enough, a grid's payback or return figure is the table's for that row at that age.
9. With Same players, all of a row's figures count the same players and cost, at no age that any of
   those players has yet to reach, and its payback agrees with its curve.
10. Wherever revenue is used, it's what the players spent, less refunds, with any fee taken off once
    and never rounded purchase by purchase. The fee never changes players, returns, payers, cost, who
    is too new, or the warnings.
11. No figure is ever shown for a folder whose `currency` columns, in purchases.csv and costs.csv
    together, name two currencies.

## Other rules

These are the ones that neither SPEC.md nor README.md gives.

### Counting

- Names are compared exactly, apart from spaces around them, so `us` and `US` are two countries.
- Of a player's two installs on one day, the first in the file counts.
- A player who installed after the data's last day is too new at every age.
- A purchase doesn't count as playing.
- A refund counts on its own date, even if its purchase was left out, and doesn't undo being a payer.
- A cost that bought nobody belongs to the country "(unknown)" if it names none. It counts once its
  last day has reached the chosen age, even where that shows 0.0% with no players. It then counts along
  the whole curve and doesn't shorten it, and a curve with no players ends at the chosen age. It adds
  no age to a grid, and with Same players, the Total goes on counting it where its own row is blank.
- Odd cents are carried from one cost to the next. They go to the days and countries that rounding has
  spared the most, over this row of costs.csv and those above it, and in a tie to the earlier day and
  then the first country by name. What was spared is kept to about a 200-millionth of a cent for each
  cost, so where costs are shared among more than 22 players, a tie or a near tie can go the other way.
- Where a figure is rounded to be shown, a half goes away from zero. Rows are sorted by the rounded
  figure.

### Warnings

- There's a warning for the plays, and one for the purchases, that have no install on or before their day.
- One warning gives the sum of the cost for days after the last day. That's left out of the warning
  about cost that matches no install.
- A warning counts the players who installed by the last day, aren't "(organic)", and have no cost
  row for their campaign, country and install day. A row of 0.00 covers them. It names the campaign
  with the most, or the first by name in a tie.
- A warning counts the cost rows above 0.00 that start before the earliest install, even an "(organic)"
  one, and end on or after it. It gives that install's date, and appears only if that's by the last day.
- There's a warning if nobody played on some day after the first install, up to the last day.
- A warning gives both dates if the earliest purchase row is after the earliest install, and by the
  last day. A refund, or a row that's left out, is a purchase row too.

### The command line and the screen

- `--fee` is written without an exponent, and a third decimal place is refused even if it's 0. A fee
  above 0 is named in the line below the heading, with no zeros at the end of its decimals.
- The figures beneath a curve are for the chosen age, the usual ages and the curve's last. The
  earliest but the chosen one make way until there are five at most and they fit.
- A usual age gets a column in a grid even if only a player who is too new has reached it.
- A star is only for a player who is left out and installed by the last day, never for cost alone.
  A "–" has none.
- With Same players, the Total ends with its own curve, so it can be blank where a row isn't.
- Changing view, with `v` or `m`, keeps the level, grouping, filter, chosen age and selected row.
  Neither key does anything in an opened row.
- The four grids share one order, apart from the table's. In either, figures go highest first, and
  rows that have none go last.
- On a narrow screen, the table's Returned, Revenue and then Cost make way for the names.
- A narrow grid makes way for up to 15 columns of names, and of two ages as far from the chosen one,
  the higher goes first. After the ages, the names shrink, and last Paid back and Players go. If even
  the chosen age would be cut short, the screen says "Too narrow".

# Notes

## Rules that must always hold

1. A player who hasn't had time to reach a rate's age is in neither half of it, and nor is their
   share of the cost. That's the chosen age, or in a grid, the column's.
2. What a player did after that age doesn't count, so old players have no head start.
3. A player counts once per day, however often they play.
4. A parent row's counts are the sums of its children's, and its rates come from those sums. This
   holds of the exact amounts: revenue after a fee isn't rounded until it's shown.
5. No player and no cent of cost is lost or counted twice. Each is either counted or too new, so the
   counted cost and the too-new cost add up to all of costs.csv.
6. A payback curve follows the same players from end to end, and agrees with its row.
7. The same files and arguments give the same figures, whatever day they're run.
8. With the same `--through`, adding installs, plays or purchases dated after it never changes the
   players, returns, cost or revenue that are counted.
9. With All old enough, a grid's payback or return figure is the table's for that row at that age.
10. With Same players, all of a row's figures count the same players and cost, at no age that any of
    those players has yet to reach, and its payback agrees with its curve.
11. A grid's Total comes from counts, and nobody is a payer twice.
12. With no fee, or a fee of 0, revenue is just what the players spent, less refunds.
13. The fee is taken off once, wherever revenue is used, and is never rounded purchase by purchase.
14. The fee never changes players, returns, payers, cost, who is too new, or the warnings.
15. No figure is ever shown for a folder whose `currency` columns, in purchases.csv and costs.csv
    together, name two currencies.
16. A drawn curve leaves out no day, on any screen that has room for it.

## Other rules

- "Returned" means playing on exactly the chosen day after installing, with the install day as day 0.
- Players who cost nothing count in a total's payback. Filter them out to see the advertising alone.
- A player who installs again belongs to their earliest install, or to the first in the file of two
  on one day.
- A purchase doesn't count as playing. Two identical rows are two purchases.
- A refund counts on its own date, even if its purchase was left out.
- When a cost doesn't divide evenly, each day and country gets its share to within a cent, and the
  shares add up exactly.
- Odd cents are carried from one cost to the next. They go to those that rounding has spared the
  most, over this row of costs.csv and those above it, and in a tie to the earlier day and then the
  first country by name. What was spared is kept to about a 200-millionth of a cent for each cost, so
  where costs are shared among more than 22 players, a tie or a near tie can go the other way.
- A cost that bought nobody belongs to its last day, and to the country "(unknown)" if it names none.
  It counts once that day has reached the chosen age, even where that shows 0.0% with no players. If
  it's 0.00, it makes no row.
- Rates are rounded to the nearest tenth of a percent, but never up to 100.0%.
- Payback, its green, the day that a row paid back and revenue per player come from the exact revenue
  after the fee. So a row that's a fraction of a cent short hasn't paid back.
- Revenue is shown, and sorted, to the nearest cent, with a half away from zero, but is never rounded
  up to a cost that it falls short of.
- `--fee` is written without an exponent, and a third decimal place is refused even if it's 0.
- A fee above 0 is named in the line below the heading, with no zeros at the end of its decimals.
- Names are compared exactly, apart from spaces around them, so `us` and `US` are two countries.
- A play or a purchase with no install on or before its day is left out, with a warning.
- There's a warning if nobody played on some day after the first install, up to the last day.
- A warning counts the players who installed by the last day, aren't "(organic)", and have no cost
  row for their campaign, country and install day. A row of 0.00 covers them. It names the campaign
  with the most, or the first by name in a tie.
- A warning gives both dates if the earliest purchase row is after the earliest install, and by the
  last day. A refund, or a row that's left out, is a purchase row too.
- A warning counts the cost rows above 0.00 that start before the earliest install and end on or
  after it, and gives that install's date, if it's by the last day. That's the earliest of the whole
  folder, even an "(organic)" one, and not of the cost's own campaign or country.
- A player who installed after the data's last day is too new at every age.
- So is the cost for days after it. One warning gives its sum, which is left out of the warning
  about cost that matches no install.
- A row in which nobody is old enough has no return rate, and one that counts no cost has no payback
  rate.
- A cost that bought nobody doesn't shorten a curve. If the row counts it, the whole curve does. A
  curve with no players ends at the chosen age.
- The figures beneath a curve are for the chosen age, the usual ages and the curve's last. The
  earliest but the chosen one make way until there are five at most and they fit, so a very narrow
  screen has only the chosen age's.
- A curve has paid back on the first day from which it stays at or above its cost.
- A filter holds at every level, and applies to the total and to an opened row.
- On a narrow screen, the table's Returned, Revenue and then Cost make way for the names.
- A player is a payer from their first purchase above zero, and a refund doesn't undo it.
- A grid's ages are the chosen one, and each usual one that a player in the Total has reached, even
  one who is too new. A cost that bought nobody adds no age.
- A grid's Players and CPI are for what the row counts at day 0, even if that column isn't shown.
- CPI and revenue per player are rounded to the nearest cent, with a half away from zero.
- A star is only for a player who is left out and installed by the last day, never for cost alone.
  A "–" has none.
- With Same players, the Total ends with its own curve. So it can be blank where a row isn't, and it
  goes on counting a cost that bought nobody where that cost's own row is blank.
- Changing view keeps the level, grouping, filter, chosen age and selected row. `v` and `m` do
  nothing in an opened row, and nor does `m` in the table.
- The four grids share one order, apart from the table's: by name, or by the rounded figure at the
  chosen age, highest first, with rows that have none last and ties by name.
- On a narrow screen, a grid's CPI makes way for up to 15 columns of names, and then the ages
  farthest from the chosen one, the higher first in a tie. After that the names shrink, and last Paid
  back and Players go. If even the chosen age would be cut short, the screen says "Too narrow".

# Player Cohort Drill Down

A full-screen terminal program that opens a game's advertising results by campaign, country and
install week, comparing players only at ages they have all had time to reach.

    Day 7 after installing                                   Data through 2026-12-31
    All
    ────────────────────────────────────────────────────────────────────────────────
    Campaign            Players Returned Return      Cost   Revenue Payback Too new
    Total                44,061    6,046  13.7% 35,490.87 23,852.20   67.2%   6,126
    (organic)             4,386      685  15.6%      0.00  2,113.31       –     430
    Brand search          5,180      954  18.4%  4,942.84  4,867.72   98.5%     493
    …
    Winter holiday            0        0      –      0.00      0.00       –   1,239

The install day is day 0. At day 7, **Returned** is who played on exactly that day, and **Payback**
is what they had spent by the end of it, over their share of the cost. Players who are **Too new**
are left out of both, along with their cost.

Opening a row shows its payback curve, and lists the players who are too new. The curve follows the
players that the row counts, to the chosen age and then as far as the youngest of them has got.

## Running it

Build it with `stet release`, and then:

    out/main --demo                                # made-up players
    out/main example                               # a folder of exports
    out/main example --age 3 --through 2026-12-10

`--age` is 7 unless you say. `--through` is the last day that the data covers in full. Without it,
that's the last day before today on which anybody played.

| Key | What it does |
|-|-|
| ↑ ↓ | Chooses a row |
| → ← | Descends into it, and goes back |
| Enter | Opens it |
| `+` `-` | Changes the age by a day |
| `]` `[` | Steps the age through 0, 1, 3, 7, 14, 30, 60, 90, 180 and 365 |
| `g` | Groups by campaign, country or week. A week is named by its Monday |
| `f` `c` | Filters, and clears the filter |
| `s` | Sorts by the next column |
| `w` | Shows warnings about the data, such as rows that were left out |
| `?` `q` | Shows help, and quits |

## The files

A folder holds four CSV files, as example/ does. Each has a header, and other columns are ignored.

| File | Columns | |
|-|-|-|
| installs.csv | player, date, campaign, country | A blank campaign is "(organic)", and a blank country "(unknown)". |
| plays.csv | player, date | A row for each day or for each session. |
| purchases.csv | player, date, amount | A refund is negative. |
| costs.csv | campaign, date, cost, and optionally country and end_date | A cost is shared equally among that campaign's installs on those days, in that country or in all. |

A date is like `2026-12-31`, or is a timestamp, which falls on its day in UTC. Amounts are in one
currency, like `1234.50`. A row that can't be understood stops the program, with its file and line.

Everything is held in memory. Two million players with ten million plays took 10 seconds and 2 GB to
load, and then under a second for any key.

## What's proved, and what's tested

Players who share a campaign, a country and an install day form a cohort. These are proved:

- A cohort that hasn't reached the chosen age adds its players and its cost to "too new", and
  nothing to any other count.
- One that has adds its players, its cost, those who played on that day, and its purchases up to
  that day and none later.
- A player counts once per day however often they play, and no more return than there are players.
- Each row's counts are the sums of its cohorts', and the total's are the sums of the rows'. The
  total is the same however the rows are grouped.
- Forming the cohorts keeps the number of players, and sharing out the costs keeps every cent.
- A payback curve covers the chosen age, and no age that a counted player hasn't reached.

These are only tested, against a slow model that looks at one player at a time: which cohort a
player, play, purchase or share of a cost goes to, which cohorts a row or a filter selects, the
curve's amounts, and the list of players who are too new. Examples test the reading of files,
finding the last day, turning counts into percentages, and the screens. Random keys, and a run of
the built program on a million players, test the screens too.

Amounts too large to add up are refused as they're read. Other arithmetic and indexes are checked
at run time wherever they aren't proved safe.

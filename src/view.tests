import extra/tui { Run }
import ./dataset { Dataset }
import ./fee { no_fee }
import ./grid
import ./helpers
import ./history { Cost, History, Origin, Purchase }
import ./money { Money }
import ./report
import ./screens {
  Screen, backspace, down, escape, green_words, left, page_down, right, single_spaced, styled_words,
}
import ./tally

// The keys that select the campaign Video, and then those that go on to select its row for the US.
const to_video = "{down}{down}{down}"
const to_video_us = "{to_video}{right}{down}{down}"

fn example_after(keys: Str, width: Int = 80) -> List<Text> {
  var screen = Screen(helpers.example(), width)
  screen.after(keys)
}

// Returns the total and the rows below it, with their styles.
fn example_rows(keys: Str) -> List<List<Run>> {
  var screen = Screen(helpers.example())
  screen.frame_after(keys).runs()[4..23]
}

test "each campaign has a row, below their total" {
  expect example_after("")[..8] == [
    "Day 7 after installing 3 warnings (w) Data through 2026-12-15",
    "All",
    "─".repeat(80),
    "Campaign Players Returned Return Cost Revenue Payback Too new",
    "Total 6 4 66.7% 14.50 13.95 96.2% 2",
    "(organic) 1 1 100.0% 0.00 0.99 – 0",
    "Search 1 0 0.0% 2.50 4.99 199.6% 1",
    "Video 4 3 75.0% 12.00 7.97 66.4% 1",
  ]
}

test "only a payback of 100% or more is green" {
  expect green_words(example_rows("")) == "199.6%"
  expect green_words(example_rows("]]")) == ""
}

test "payback turns green on the very cent that covers the cost" {
  for (spent, is_green) in [(Money(999.99), false), (Money(1000), true)] {
    counts = tally.Tally { players: 1, cost: 1000, spent }
    expect (styles.cell_style(counts, :payback_rate, no_fee, is_total: false).color is :green)
      == is_green
  }
}

test "only a row in which nothing counts yet is dimmed" {
  expect styled_words(example_rows("gg"), style => style.dim) == "2026-12-14 0 0 – 0.00 0.00 – 1"

  bought_nobody = tally.Tally { cost: 5 }
  expect not styles.cell_style(bought_nobody, :cost, no_fee, is_total: false).dim
}

test "a younger age counts more players, and one that nobody has reached has no rate" {
  expect example_after("[[").has("Total 8 5 62.5% 21.00 9.97 47.5% 0")
  expect example_after("]]").has("Total 0 0 – 0.00 0.00 – 8")
}

test "the age moves by a day, or to the next usual one, and stops at the ends" {
  for (keys, age) in [("+=", 9), ("-", 6), ("+]", 14), ("+[", 7), ("[[[[-", 0), ("]]]]]]]", 365)] {
    expect example_after(keys)[0].starts_with("Day {age} ")
  }
}

test "descending goes from a campaign to its countries, and then to their weeks" {
  expect example_after("{to_video}{right}")[4..7] == [
    "Total 4 3 75.0% 12.00 7.97 66.4% 1",
    "DE 1 1 100.0% 2.00 0.99 49.5% 0",
    "US 3 2 66.7% 10.00 6.98 69.8% 1",
  ]

  weeks = example_after("{to_video_us}{right}")
  expect weeks[1] == "All › Video › US"
  expect weeks[4..7] == [
    "Total 3 2 66.7% 10.00 6.98 69.8% 1",
    "2026-11-30 2 1 50.0% 6.00 6.98 116.3% 0",
    "2026-12-07 1 1 100.0% 4.00 0.00 0.0% 1",
  ]
}

test "going back, or changing the age, keeps the same row selected" {
  expect example_after("{to_video_us}{right}{left}{right}")[1] == "All › Video › US"
  expect example_after("{to_video_us}]{right}")[1] == "All › Video › US"
  expect example_after("{to_video}{right}{left}{left}") == example_after("")
}

test "Escape and Backspace go back from a level or an opened row, with that row still selected" {
  var screen = Screen(helpers.small())
  campaigns = screen.after("{down}{down}")
  expect screen.after(each(right, "\r"))[1] == "All › A"
  expect screen.after(each(escape, backspace)) == campaigns
  expect ui.highlighted_text(screen.frame()).starts_with("A ")
}

test "a campaign named Total isn't taken for the total" {
  var screen = Screen(helpers.small(campaign: "Total"))
  in_table = screen.after("")
  expect in_table[4] == "Total 2 0 0.0% 10.00 7.00 70.0% 1"
  expect in_table[6..8] == ["Total 1 0 0.0% 10.00 5.00 50.0% 0", ""]

  in_grid = screen.after("v")
  expect in_grid[5] == "Total 3 6.67 35.0% 70.0%* 70.0%* 70.0%*"
  expect in_grid[7..9] == ["Total 1 20.00 25.0% 50.0% 50.0% 50.0%", ""]

  total = screen.after(right)
  expect total[1] == "All" and total[3].contains(" 7.00 of 10.00 recovered")
  campaign = screen.after("{left}{down}{down}\r")
  expect campaign[1] == "All › Total" and campaign[3].contains(" 5.00 of 10.00 recovered")
}

test "the players can be divided by week first" {
  expect example_after("gg")[3].starts_with("Week")
  expect example_after("gg").has("2026-12-14 0 0 – 0.00 0.00 – 1")

  campaigns = example_after("gg{down}{right}")
  expect campaigns[1] == "All › week of 2026-11-30" and campaigns[3].starts_with("Campaign")
  expect example_after("gg{down}{right}gg") == campaigns
}

test "opening a row shows its counts and its payback curve" {
  screen = example_after("{to_video}\r")
  expect screen[1] == "All › Video"
  expect screen[3] == "3 of 4 returned (75.0%) 7.97 of 12.00 recovered (66.4%)"
  expect screen[4].contains("Payback: not yet, by day 7")
  expect screen.has("│ day 0: 0.0% day 1: 41.5% day 3: 16.6% day 7: 66.4% │")
  expect example_after("{to_video}\r{left}") == example_after(to_video)
}

test "the last level opens, and its curve goes as far as all of its players have" {
  screen = example_after("{to_video_us}{right}{down}{right}")
  expect screen[1] == "All › Video › US › week of 2026-11-30"
  expect screen[4].contains("Payback: on day 7")
    and screen.any(line => line.contains("day 14: 282.8%"))
}

test "an opened row follows the age" {
  expect example_after("\r[[")[3] == "5 of 8 returned (62.5%) 9.97 of 21.00 recovered (47.5%)"
  expect example_after("\r]]")[3] == "Nobody here has reached day 30, so there's no curve yet."
}

test "a row that cost nothing has a curve of its revenue" {
  screen = example_after("{down}\r")
  expect screen[4].contains("no cost to pay back")
    and screen.any(line => line.contains("day 7: 0.99"))
}

test "an opened row lists the players who are too new, and the cost that's left out with them" {
  screen = example_after("\r")
  at = screen.find_where(line => line.contains("Too new")) else panic("there's no list")
  expect screen[at].contains("Too new to count: 2 players, and 6.50 of cost")
  expect screen[at + 1..at + 5] == [
    "│ Player Campaign Country Installed Counts from │",
    "│ ed Video US 2026-12-10 2026-12-17 │",
    "│ gus Search DE 2026-12-14 2026-12-21 │",
    "│ │",
  ]

  expect example_after("{to_video}\r")
      .count(line => line.contains("2026-12-1") and line.starts_with("│"))
    == 1
  expect example_after("\r[[").has("Too new to count: 0 players, and 0.00 of cost")
}

test "the players who will count soonest are listed first, whatever their campaigns" {
  rows = example_after("]]\r").filter(line => line.starts_with("│") and line.contains("2026"))
  expect rows.filter_map(line => line.words().get(1)).join(" ") == "ann bo flo cy hal di ed gus"
}

test "a hidden campaign is left out of the total, and out of what's opened" {
  screen = example_after("f \r")
  expect screen[1] == "All Hiding 1 campaign"
  expect screen[4..6]
    == ["Total 5 3 60.0% 14.50 12.96 89.4% 2", "Search 1 0 0.0% 2.50 4.99 199.6% 1"]
  expect example_after("f \r\r").any(line => line.contains("day 7: 89.4%"))
}

test "a filter on countries holds at every level" {
  only_us = "f{right}{down}o\r"
  expect example_after(only_us)[4] == "Total 4 2 50.0% 12.50 11.97 95.8% 1"
  expect example_after("{only_us}{down}{down}{right}")[4..7]
    == ["Total 3 2 66.7% 10.00 6.98 69.8% 1", "US 3 2 66.7% 10.00 6.98 69.8% 1", ""]
}

test "a filter holds after going back up, and after regrouping" {
  only_us = "f{right}{down}o\r"
  expect example_after(only_us + each("{down}{right}{left}", "ggg")) == example_after(only_us)
}

test "showing only one campaign also hides one that has a cost and no players" {
  var history = History.new()
  history.add_install("a", Origin { campaign: "A", country: "US", day: 0 })
  history.add_cost(Cost { campaign: "B", country: none, first_day: 0, last_day: 0, amount: 5 })

  var app = App.new(Dataset.new(history, 7), 7)
  app.show_only(:campaign, "A")
  expect app.report.total == tally.Tally { players: 1 }
}

test "filters combine, and may leave nobody" {
  screen = example_after("fo{right}{right}{down}o\r")
  expect screen[1] == "All Hiding 2 campaigns, 2 weeks"
  expect screen[4..6] == ["Total 0 0 – 0.00 0.00 – 0", ""]
}

test "a filter can be undone" {
  expect example_after(each("f  \r", "foa\r", "fo{right}o\rc")) == example_after("")
}

test "a in the filter clears only its own tab" {
  one_in_each_tab = "f {right} {right} "
  expect example_after("{one_in_each_tab}a\r")[1] == "All Hiding 1 campaign, 1 country"
  expect example_after("{one_in_each_tab}{left}a\r")[1] == "All Hiding 1 campaign, 1 week"
  expect example_after("{one_in_each_tab}{left}{left}a\r")[1] == "All Hiding 1 country, 1 week"
}

test "o in the filter shows a label that was hidden" {
  expect example_after("f o\r") == example_after("fo\r")
}

test "clearing the filter stays at the same level" {
  expect example_after("{to_video}{right}f \rc") == example_after("{to_video}{right}")
}

test "the filter shows what's ticked" {
  screen = example_after("f{down} ").join("\n")
  expect screen.contains("[x] (organic)") and screen.contains("[ ] Search")
}

test "sorting puts the largest first, and a row with no rate last" {
  screen = example_after("ssssss")
  expect screen[3] == "Campaign Players Returned Return Cost Revenue ↓Payback Too new"
  expect screen[4..8].map(line => Text(line.cut(' ').0))
    == ["Total", "Search", "Video", "(organic)"]
  expect example_after("ssssssss") == example_after("")
}

test "Return sorts by the rate, and Returned by the count" {
  expect example_after("ss")[5].starts_with("Video 4 3 75.0%")
  expect example_after("sss")[5].starts_with("(organic) 1 1 100.0%")
}

test "sorting keeps the same row selected" {
  expect example_after("{to_video}s\r")[1] == "All › Video"
}

test "a narrow screen keeps the names, the rates and the column that it's sorted by" {
  expect example_after("", width: 50)[3] == "Campaign Players Return Payback Too new"
  expect example_after("ssss", width: 56)[3] == "Campaign Players Return ↓Cost Payback Too new"
}

// A player in each of two countries of each of two campaigns. One of them costs and spends
// millions.
fn lopsided() -> Dataset {
  var history = History.new()
  for id, (campaign, country, amount) in [
    ("Fifteen letters", "DE", Money(5)),
    ("Fifteen letters", "US", Money(12_000)),
    ("Video", "DE", Money(0.5)),
    ("Video", "US", Money(15_000_000)),
  ] {
    history.add_install("{id}", Origin { campaign, country, day: 4 })
    history.add_purchase("{id}", Purchase { day: 4, amount })
    history.add_cost(Cost { campaign, country, first_day: 4, last_day: 4, amount })
  }

  Dataset.new(history, 204)
}

test "a week can still be read after descending from large amounts" {
  var screen = Screen(lopsided())
  _ = screen.frame()
  _ = screen.after("{down}{right}")
  expect screen.frame_after("{down}{right}").text().lines()[5].starts_with("1970-01-05 ")
}

test "a table looks the same however it was reached, and nothing in it is cut off" (
  choices: List<u8>,
  extra_width: u8,
) {
  keys = [down, right, left, "s", "g", "]", "["]
  width = 70 + Int(extra_width) % 20
  var screen = Screen(lopsided(), width)
  for choice in choices.first_items(20) {
    rows = screen.frame_after(keys[choice % keys.size]).text().lines()[3..7].join("\n")
    if screen.app.opened is not none { continue }

    var fresh = Screen { app: screen.app, session: ui.Session.new((width, 24)) }
    expect rows == fresh.frame().text().lines()[3..7].join("\n")
    expect not rows.contains("…")
  }
}

test "a long curve's last figure isn't cut off" {
  var screen = Screen(lopsided())
  expect screen.frame_after("\r").text().contains("day 200: 100.0%")
}

test "a curve's figures are whole, and end with its last if that fits beside the chosen one" (
  more_days: u16,
  extra_width: u8,
) {
  last_age = 7 + Int(more_days)
  width = 30 + Int(extra_width) % 70
  var screen = Screen(Dataset { ..lopsided(), last_day: 4 + last_age }, width)
  figures = screen.frame_after("\r").text().lines().filter(line => line.contains(": 1")).join("")
  has_room = "│ day 7: 100.0%  day {last_age}: 100.0% │".char_count() <= width
  expect figures.ends_with("day {if has_room { last_age } else { 7 }}: 100.0% │")
  expect figures.contains("day 7: 100.0%") and not figures.contains("…")
}

test "w shows the warnings" {
  expect example_after("w").any(line => line.contains("The purchases stop after 2026-12-11."))
  expect example_after("w").any(line => line.contains("The purchases start on 2026-12-02,"))
  expect example_after("w\r") == example_after("")
}

test "? explains the columns and the keys" {
  expect example_after("?").any(line => line.contains("Payback is revenue over cost."))
  expect example_after("??") == example_after("")
}

test "all of the help can be read at 80 by 24" {
  first_page = example_after("?").join("\n")
  pages = first_page + example_after("?{page_down}").join("\n")
  expect first_page.contains("Page Down") and pages.contains("Enter close")
  for line in help.lines() { expect pages.contains(single_spaced(line)) }
}

test "Escape closes each dialog, and f closes the filter" {
  (opens, closes) = each(("w", escape), ("?", escape), ("f", escape), ("f", "f"))
  var screen = Screen(helpers.small())
  campaigns = screen.after("")
  expect screen.after(opens) != campaigns
  expect screen.after(closes) == campaigns
}

test "q quits from every screen" {
  var screen = Screen(helpers.example())
  _ = screen.after(each("q", "\rq", "fq", "wq", "?q", "vq"))
  expect screen.session.has_quit()
}

test "no keys or clicks, at any size, break the screen or leave it out of date" (
  choices: List<u8>,
  width: u8,
  height: u8,
  fee: Fee,
) {
  var screen = Screen(helpers.example(), width, height, fee: fee)
  for choice in choices.first_items(60) {
    _ = screen.frame()
    app = screen.app
    fresh = report.Report.new(app.dataset.cohorts, app.scope, app.dimension, app.cutoff)
    expect app.report.total == fresh.total
      and app.report.rows.sorted_by(row => row.label) == fresh.rows
    if app.view is :grid(_, shown) {
      expect shown == Frozen.of(
        grid.Grid.new(
          app.dataset.cohorts, app.scope, app.dimension, app.cutoff, app.counting, app.fee,
        )
      )
    }

    if app.opened is some(detail) {
      expect detail.tally
        == report.Report.new(app.dataset.cohorts, detail.scope, :week, app.cutoff).total
      expect detail.too_new.size == detail.tally.new_players
    }

    events = screen.session.active_events().filter(event => event is not :key(:char('q'), _))
    screen.session.send_event(events[choice % events.size])
  }
}

// It has every kind of warning.
fn untidy() -> Dataset {
  var history = History.new()
  day = 20_605  // 2026-06-01
  for _ in 0..2 {
    history.add_install("a", Origin { campaign: "A", country: "US", day })
  }

  for later in [3, 20] { history.add_play("b", day + later) }
  history.add_purchase("b", Purchase { day: day + 3, amount: 1 })
  history.add_cost(Cost {
    campaign: "B",
    country: none,
    first_day: day - 1,
    last_day: day + 19,
    amount: 21,
  })

  Dataset.new(history, day + 9)
}

test "the warnings keep their order" {
  var screen = Screen(untidy(), height: 50)
  var rest = screen.after("w").join("\n")
  expect rest.contains("12 warnings (w)")
  for start in [
    "Repeated installs, left out: 1",
    "Plays with no install on or before their day, left out: 2",
    "Purchases with no install on or before their day, left out: 1",
    "Cost that matches no install, and still counts: 11.00",
    "Cost for days after 2026-06-10, which isn't counted yet: 10.00",
    "No cost row covers 1 player.",
    "The installs start on 2026-06-01, partway through 1 cost row.",
    "Plays go on to 2026-06-21,",
    "Nobody played on 2 days,",
    "The plays stop after 2026-06-04.",
    "The purchases start on 2026-06-04,",
    "The purchases stop after 2026-06-04.",
  ] {
    rest = rest.cut_text("│ {start} ").1 else panic("this is missing or out of order: {start}")
  }
}

test "the longest fee has room at 80 columns, and takes none from the rest of the heading" {
  keys = each("", "v", "\r", "f{right}{right} \r{down}\r")
  shown = [no_fee, Fee { percent: 12.25 }].map(fee => {
    var screen = Screen(untidy(), age: 365, fee: fee)
    screen.frame_after(keys).text()
  })

  expect single_spaced(shown[1])
    .starts_with("Day 365 after installing 12 warnings (w) Data through 2026-06-10")
  expect shown[1].contains("─ after 12.25% fee")
  expect shown[1].replace(" after 12.25% fee", "─".repeat(17)) == shown[0]
}

test "Page Down reaches the warnings that don't fit" {
  var screen = Screen(untidy())
  expect screen.app.dataset.warnings.size == 12
  for (keys, shown) in [("w", "Repeated installs"), (page_down, "The purchases stop")] {
    expect screen.frame_after(keys).text().contains(shown)
  }
}

// One player costs 100.00, spends 10.00 on day 1 and 200.00 on day 7, and is refunded that on
// day 8. Returns the lines of their campaign's screen.
fn opened_spike(last_age: Int, width: Int, fee: Fee = no_fee) -> List<Text> {
  var history = History.new()
  day = 20_454  // 2026-01-01
  history.add_install("a", Origin { campaign: "A", country: "US", day })
  history.add_cost(Cost {
    campaign: "A",
    country: none,
    first_day: day,
    last_day: day,
    amount: 100,
  })

  for (age, amount) in [(1, Money(10)), (7, Money(200)), (8, Money(-200))] {
    history.add_purchase("a", Purchase { day: day + age, amount })
  }

  var screen = Screen(Dataset.new(history, day + last_age), width, fee: fee)
  screen.frame_after("{down}\r").text().lines().map(line => Text(line))
}

// Whether the curve has a dot in this line of the screen, above the mark for day 7.
fn has_dot_at_mark(screen: [Text], line: Str) -> Bool {
  axis = screen.find_where(each => each.contains("└")) else panic("there's no axis")
  mark = screen[axis + 1].cut_text("day 7").0.char_count() + 2
  screen[axis].char_list()[mark] == '┬' and line.char_list()[mark] is '⠁'..='⣿'
}

test "a curve reaches its row's payback at the mark, though that lasted only a day" {
  (last_age, width) = each((364, 80), (364, 40), (30, 80))
  screen = opened_spike(last_age, width)
  top = screen.first_where(line => line.contains("210.0% ┤")) else panic("there's no such row")
  expect has_dot_at_mark(screen, top)
}

test "an opened row's curve is drawn after the fee" {
  screen = opened_spike(30, 80, Fee { percent: 30 })
  (title, top) = (screen[4], screen[5])
  expect title.contains("Payback") and top.contains("147.0% ┤") and has_dot_at_mark(screen, top)
  expect not screen.any(line => line.contains("210.0%"))
}

test "the figures beneath a curve include the chosen age" {
  (last_age, width, figures) = each(
    (364, 80, "day 7: 210.0%  day 60: 10.0%  day 90: 10.0%  day 180: 10.0%  day 364: 10.0%"),
    (364, 40, "day 7: 210.0%  day 364: 10.0%"),
    (30, 80, "day 1: 10.0%  day 3: 10.0%  day 7: 210.0%  day 14: 10.0%  day 30: 10.0%"),
  )
  expect opened_spike(last_age, width).any(line => line.replace("│", "").trim() == figures)
}

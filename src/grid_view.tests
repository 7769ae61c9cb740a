import ./dataset { Dataset }
import ./demo
import ./exports
import ./helpers
import ./history { Cost, History, Origin, Purchase }
import ./money { Money }
import ./screens { Screen, down, green_words, left, page_down, right, styled_words }

const july_installs = """
  player,campaign,date,country
  a1,A,2026-06-01,US
  a2,A,2026-06-01,DE
  a3,A,2026-06-22,US
  a4,A,2026-06-28,US
  b1,B,2026-06-15,US
  o1,,2026-06-01,US
  """

const july_plays = """
  player,date
  a1,2026-06-01
  a1,2026-06-02
  a1,2026-06-02
  a1,2026-06-08
  a1,2026-07-01
  a2,2026-06-01
  a3,2026-06-22
  a4,2026-06-28
  a4,2026-06-29
  b1,2026-06-15
  b1,2026-06-22
  o1,2026-06-01
  """

const july_purchases = """
  player,date,amount
  a1,2026-06-01,4.00
  a1,2026-06-03,6.00
  a1,2026-06-11,20.00
  a2,2026-06-01,0.00
  a3,2026-06-30,35.00
  a4,2026-06-28,1.02
  b1,2026-06-16,12.00
  b1,2026-06-20,-12.00
  o1,2026-06-04,5.00
  """

const july_costs = """
  campaign,date,cost
  A,2026-06-01,20.00
  A,2026-06-22,20.00
  A,2026-06-28,10.00
  B,2026-06-15,10.00
  """

fn july(more_installs: Str = "", more_costs: Str = "") -> Dataset {
  var history = History.new()
  exports.read(edit history, :installs, "{july_installs}\n{more_installs}")
  exports.read(edit history, :plays, july_plays)
  exports.read(edit history, :purchases, july_purchases)
  exports.read(edit history, :costs, "{july_costs}\n{more_costs}")
  Dataset.new(history, 20_635)  // through 2026-07-01
}

fn july_after(keys: Str, width: Int = 80) -> List<Text> {
  var screen = Screen(july(), width)
  screen.after(keys)
}

// Returns the rows below the total, with their styles.
fn july_rows(keys: Str) -> List<List<tui.Run>> {
  var screen = Screen(july())
  screen.frame_after(keys).runs()[6..9]
}

test "v shows payback at each usual age that a player has reached" {
  lines = july_after("v")
  expect lines[2] == "Payback by age · All old enough (m)"
  expect lines[4..10] == [
    "Campaign Players CPI 0 1 3 [7] 14 30",
    "Total 6 10.00 8.4% 28.4% 46.7% 30.0%* 116.7%* 175.0%*",
    "(organic) 1 0.00 – – – – – –",
    "A 4 12.50 10.0% 10.0% 22.0% 25.0%* 150.0%* 150.0%*",
    "B 1 10.00 0.0% 120.0% 120.0% 0.0% 0.0%",
    "",
  ]

  expect lines.has("* leaves out players who haven't reached that age yet")
}

test "the chosen age has a column, even if it's unusual or nobody has reached it" {
  expect july_after("v+")[4..6] == [
    "Campaign Players CPI 0 1 3 7 [8] 14 30",
    "Total 6 10.00 8.4% 28.4% 46.7% 30.0%* 100.0%* 116.7%* 175.0%*",
  ]

  expect july_after("v]]]]")[4] == "Campaign Players CPI 0 1 3 7 14 30 [90]"
}

test "the chosen age is bold, and only a payback of 100% or more is green" {
  expect styled_words(july_rows("v"), style => style.bold) == "– 25.0%* 0.0%"
  expect green_words(july_rows("v")) == "150.0%* 150.0%* 120.0% 120.0%"
  expect green_words(july_rows(each("vv", "vvv", "vvvv"))) == ""
}

test "v goes on to return, payers and revenue per player, and back to the table" {
  for (keys, title, row) in [
    ("vv", "Return", "Total 6 10.00 100.0% 33.3% 0.0% 40.0%* 0.0%* 33.3%*"),
    ("vvv", "Payers", "A 4 12.50 50.0% 50.0% 50.0% 33.3%* 50.0%* 50.0%*"),
    ("vvv", "Payers", "B 1 10.00 0.0% 100.0% 100.0% 100.0% 100.0%"),
    ("vvvv", "Revenue per player", "A 4 12.50 1.26 1.26 2.76 3.33* 15.00* 15.00*"),
  ] {
    lines = july_after(keys)
    expect lines[2].starts_with("{title} by age") and lines.has(row)
  }

  expect july_after("vvvvv") == july_after("")
}

test "a grid can be descended, regrouped, opened and filtered" {
  var screen = Screen(july())
  weeks = screen.after("v{down}{down}{right}g{down}{down}")
  expect weeks[7] == "2026-06-22 2 15.00 3.4% 3.4% 3.4% 0.0%*"
  expect screen.after("\r") == july_after("{down}{down}{right}g{down}{down}\r")
  expect screen.after("v\r") == weeks
  expect ui.highlighted_text(screen.frame()).starts_with("2026-06-22")
  expect screen.after("{left}f{down}{down}o\r")[4] == "Campaign Players CPI 0 1 3 [7] 14"
}

test "a grid follows an age that was changed in an opened row" {
  expect july_after("v\r]\r") == july_after("]v")
}

test "changing view keeps the level, grouping, filter, age and selected row" {
  var screen = Screen(july())
  table_lines = screen.after("f{right} \r{down}{down}{right}g[s{down}")
  expect table_lines[5].starts_with("2026-06-22")
  for _ in 0..5 {
    expect screen.after("v")[..2] == table_lines[..2]
    expect ui.highlighted_text(screen.frame()).starts_with("2026-06-22")
  }

  expect screen.after("") == table_lines
}

fn july_with_strays() -> Dataset { july("b2,B,2026-07-02,US", "C,2026-06-24,5.00") }

test "an install after the last day earns no star, and a cost that bought nobody has a row" {
  var screen = Screen(july_with_strays())
  lines = screen.after("v")
  expect lines[5] == "Total 6 10.83 7.7% 26.2% 43.1% 27.3%* 116.7%* 175.0%*"
  expect lines[8..10] == ["B 1 10.00 0.0% 120.0% 120.0% 0.0% 0.0%", "C 0 – 0.0% 0.0% 0.0% 0.0%"]
}

test "a star goes by players, and never by cost" {
  var screen = Screen(helpers.small())
  expect screen.after("")[0] == "Day 7 after installing 3 warnings (w) Data through 2026-06-08"
  expect screen.after("v").has("A 1 20.00 25.0% 50.0% 50.0% 50.0%")
  expect screen.after("vvv").has("(organic) 2 0.00 1.00 2.00* 2.00* 2.00*")
}

test "with no players, a grid has just the chosen age" {
  var screen = Screen(july_with_strays())
  expect screen.after("vf{down}{down}{down}o\r")[4..7]
    == ["Campaign Players CPI [7]", "Total 0 – 0.0%", "C 0 – 0.0%"]
  expect screen.after("f{down}{down}{down} \r")[4..7]
    == ["Campaign Players CPI [7]", "Total 0 –", ""]
}

test "m follows the same players to the end of their curve, and says when they paid back" {
  lines = july_after("vm")
  expect lines[2] == "Payback by age · Same players (m)"
  expect lines[4..9] == [
    "Campaign Players CPI 0 1 3 [7] 14 30 Paid back",
    "Total 5 10.00 8.0% 32.0% 54.0% 30.0% day 8",
    "(organic) 1 0.00 – – – – – – –",
    "A 3 13.33 10.0% 10.0% 25.0% 25.0% day 8",
    "B 1 10.00 0.0% 120.0% 120.0% 0.0% 0.0% not yet",
  ]

  expect not lines.any(line => line.has('*'))
  expect july_after("vm]")[7] == "A 2 10.00 20.0% 20.0% 50.0% 50.0% 150.0% 150.0% day 10"
  expect july_after("vmm") == july_after("v")
}

test "the way of counting holds for all four grids, but only Payback has Paid back" {
  lines = july_after(each("vmv", "vmvv", "vmvvv"))
  expect lines[2].contains("Same players") and lines[4].ends_with(" 30")
  expect lines[7].starts_with("A 3 13.33")
  expect july_after("vmvvvvv") == july_after("vm")
}

test "the way of counting is nothing to the table or an opened row" {
  expect july_after("vmvvvv") == july_after("")
  expect july_after("vm\r") == july_after("\r")
  expect july_after(each("mv", "v\rm\r")) == july_after("v")
}

test "m keeps the selected row" {
  var screen = Screen(helpers.small())
  expect screen.after("v{down}{down}m\r")[1] == "All › A"
  expect screen.after("\rm\r")[1] == "All › A"
}

test "with the same players, a cost that bought nobody counts at every age of the total's curve" {
  var screen = Screen(july_with_strays())
  lines = screen.after("vm")
  expect lines[5] == "Total 5 11.00 7.3% 29.1% 49.1% 27.3% not yet"
  expect lines[9] == "C 0 – 0.0% 0.0% 0.0% 0.0% not yet"
  expect screen.after("f{down} \r")[5] == "Total 2 7.50 0.0% 80.0% 113.3% 33.3% 33.3% not yet"
}

test "such a cost may be counted at an age that's past the end of the calendar" {
  last_day = 2_932_896  // 9999-12-31
  var history = History.new()
  history.add_install("a", Origin { campaign: "A", country: "US", day: last_day - 1 })
  history.add_cost(Cost { campaign: "B", country: none, first_day: last_day, last_day, amount: 5 })

  var screen = Screen(Dataset.new(history, last_day), age: 0)
  expect screen.after("vm")[5] == "Total 1 5.00 0.0% 0.0% not yet"
}

fn order_after(keys: Str) -> Text {
  below_total = july_after(keys).join("\n").cut_text("Total").1 else panic("there's no total")
  below_total.lines()[1..4].map(line => Text(line.cut(' ').0)).join(" ")
}

test order_after {
  "vs"      => "A B (organic)"
  "vss"     => "(organic) A B"
  "vsvv"    => "(organic) B A"
  "vs["     => "B A (organic)"
  "vsm["    => "B A (organic)"
  "vs]]"    => "A (organic) B"  // A dash and a blank are tied.
  "vsvvvv"  => "(organic) A B"  // The table has its own order.
  "sv"      => "(organic) A B"
  "svsvvvv" => "A (organic) B"
}

test "sorting a grid marks the chosen age, and keeps the same row selected" {
  expect july_after("vs")[4] == "Campaign Players CPI 0 1 3 ↓[7] 14 30"
  expect july_after(
    each("v{down}{down}s\r", "vs{down}\r", "vs{down}vv\r", "vs{down}vvvv{right}")
  )[1] == "All › A"
}

const hidden_note = "Some ages are hidden, for lack of room"

// Returns the columns' titles in the order that they go as the screen gets narrower.
fn dropped_after(keys: Str) -> Text {
  var screen = Screen(july(), width: 100), dropped = List<Text>()
  titles = screen.after(keys)[4].words().map(word => Text(word))
  for width in reverse 12..100 {
    screen.session.resize((width, 24))
    lines = screen.after("")
    header = lines.first_where(line => line.has('[')) else panic("the chosen age is gone")
    for title in titles[1..] {
      if not header.words().has(title) { dropped.push_unique(title) }
    }

    expect lines.join(" ").contains(hidden_note) == (dropped.size > 1)
  }

  dropped.join(" ")
}

test dropped_after {
  "v"   => "CPI 30 14 0 1 3 Players"
  "v[-" => "CPI 30 14 7 0 3 1 Players"
  "v]]" => "CPI 0 1 3 7 14 Players"
  "vm"  => "CPI 30 14 0 1 3 Paid back Players"
}

// It has more rows than fit, so there's a scrollbar. Each has one player, who spends `cents` times
// the row's number.
fn many_campaigns(cents: i32) -> Dataset {
  var history = History.new()
  for day in 0..26 {
    campaign = "{Char(u8(65 + day))}"
    history.add_install(campaign, Origin { campaign, country: "US", day })
    history.add_purchase(campaign, Purchase { day: day + 3, amount: Money.units(Int(cents) * day) })
    history.add_cost(Cost {
      campaign,
      country: none,
      first_day: day,
      last_day: day,
      amount: Money.units(day % 3),
    })
  }

  Dataset.new(history, 30)
}

test "no figure is cut short at any width" (cents: i32, choices: List<u8>, width: u8) {
  keys = ["v", "m", "s", "]", "[", page_down]
  var screen = Screen(many_campaigns(cents), width: 1 + width % 120)
  _ = screen.after("v")
  for choice in choices.first_items(6) {
    lines = screen.frame_after(keys[choice % keys.size]).text().lines().map(line => Text(line))
    if screen.app.view is :table { continue }

    // Above the notes, only a name, which starts its line, may end in an ellipsis.
    notes = lines.find_where(line => line.starts_with("*") or line.starts_with("Every")) else 23
    for line in lines[2..notes] { expect not (line.cut(' ').1 else "").contains("…") }
  }
}

test "the narrowest grid still has rows, and anything less says that it's too narrow" {
  var screen = Screen(many_campaigns(0), width: 7)
  expect screen.after("vv").join(" ").contains("Too narrow")
  screen.session.resize((8, 24))
  expect screen.after("").count(line => line.contains("0.0%")) > 5
}

test "the demo's grids hide nothing at 100 columns, and CPI and the farthest ages at 60" {
  var screen = Screen(Dataset.new(demo.history(), demo.last_day), width: 100)
  expect screen.after("v")
    .has("Brand search 5,673 0.96 30.0% 44.1%* 66.9%* 98.5%* 132.4%* 182.6%* 242.6%*")
  for keys in ["", "m", "v", "m", "v", "m", "v", "m"] {
    lines = screen.after(keys)
    expect lines[4].trim_suffix(" Paid back") == "Campaign Players CPI 0 1 3 [7] 14 30 60"
    expect not lines.has(hidden_note) and not lines.any(line => line.contains("…"))
  }

  screen.session.resize((60, 24))
  narrow = screen.after("vv")
  expect narrow[4] == "Campaign Players 0 1 3 [7] 14" and narrow.has(hidden_note)
}

test "the demo's players who have reached day 30 can be followed from day 0" {
  var screen = Screen(Dataset.new(demo.history(), demo.last_day), width: 100, age: 30)
  lines = screen.after("vm")
  expect lines[4] == "Campaign Players CPI 0 1 3 7 14 [30] 60 Paid back"
  expect lines[7].words().list()
    is ["Brand", "search", "3,575", _, _, _, _, "100.5%", _, _, "day", "7"]
  for (name, answer) in [
    ("Total", "day 19"),
    ("Playable puzzle", "day 12"),
    ("Dragon video", "not yet"),
  ] {
    expect lines.any(line => line.starts_with(name) and line.ends_with(answer))
  }

  expect lines.has("Streamer week 0 – –")
}

// These tests run the real main on a fake terminal. Time is simulated, so waiting takes no time.
// Each starts with the files of example/, and folders.tests has others. They are grouped by topic.
import clock { FakeClock }
import sockets { FakeSignals }
import system { FakeEnv, FakeLog, FakeStdin, FakeStdout }
import unix { FakeTerminal }
import extra/tui
import ./folders {
  add_column, add_row, june, june_total, path_of, replace_in, write_file, write_june,
  write_june_with_costs_to_the_4th, write_june_with_one_cost, write_late_november, write_november,
  write_november_in_dollars, write_shop, write_small,
}
import ./screens { down, green_words, right, single_spaced }

with Env = FakeEnv { vars: Map(), arguments: ["game", "--through", "2026-12-15"] },
  Fs, Disk = folders.disk_with_example(),
  Log = FakeLog.new(),
  Signals = FakeSignals.new(),
  Stdin = FakeStdin { input: [], stays_open: true },
  Stdout, Console = FakeStdout.new(),
  Terminal = FakeTerminal.new()

// Runs the program, types these keys, and returns the screen's words with single spaces between.
fn screen_after(keys: Str) -> Text {
  run_as_written()
  if not keys.is_empty() { Stdin.after(1s, keys) }
  Stdin.after(2s, "q")
  expect main() == 0
  single_spaced(last_screen().replace("│", " "))
}

// Returns the first screen of a run at this time.
fn screen_at(now: Str) -> Text {
  with Clock = FakeClock { ms: (time.parse(now) else panic("that's a time")).ms() } {
    screen_after("")
  }
}

// Runs the program, which has to exit with 1 and open no screen, and returns what it says.
fn refusal() -> Text {
  run_as_written()
  Stdin.after(1s, "q")
  expect main() == 1 and Stdout.out.is_empty()
  Log.lines.join("\n")
}

// What a terminal showed just before the program left its full screen.
fn last_screen() -> Text { last_frame().text() }

fn last_frame() -> tui.Frame {
  var pane = tui.Pane.new(80, 24, 0)
  _ = pane.push(Stdout.out.cut_bytes("\x1b[?1049l").0)
  pane.frame(0)
}

// ---- The terminal ----

test "q quits, and the terminal is put back" {
  // If the q were lost, the program would rightly keep running.
  run_as_written()
  Stdin.after(2s, "q")
  expect main() == 0 and Terminal.mode is :normal
  expect last_screen().contains("Video")
}

test "Ctrl-C isn't a success" {
  run_as_written()
  Stdin.after(1s, "\x03")
  expect main() == 130
}

test "the terminal is put back after SIGTERM" {
  run_as_written()  // If the signal were lost, the program would rightly keep running.
  Signals.after(1s, :term)
  _ = main()
  expect Terminal.mode is :normal and Signals.exit_signal == :term
}

test "it says so if there's no terminal" {
  Terminal.attached = false
  expect main() == 1 and Log.lines.any(line => line.contains("can't use the terminal"))
}

// ---- The command line, and the demo ----

test "README.md's first run descends to a country and opens it" {
  screen = screen_after("{down}{down}{down}{right}{down}{down}\r")
  for shown in [
    "All › Video › US",
    "2 of 3 returned (66.7%) 6.98 of 10.00 recovered (69.8%)",
    "day 0: 0.0% day 1: 49.8% day 3: 19.9% day 7: 69.8%",
    "Too new to count: 1 player, and 4.00 of cost",
    "ed Video US 2026-12-10 2026-12-17",
  ] {
    expect screen.contains(shown)
  }
}

test "the options choose the age and the last day" {
  Env.arguments = ["game", "--age", "3", "--through", "2026-12-09"]
  screen = screen_after("")
  expect screen.contains("Day 3 ") and screen.contains("2026-12-09")
}

test "a negative age is refused" {
  run_as_written()
  Env.arguments = ["game", "--age=-1"]
  expect main() == 2
}

test "it needs a folder or the demo, and not both" {
  run_as_written()
  Env.arguments = if each(true, false) { [] } else { ["game", "--demo"] }
  expect main() == 2 and Log.lines.any(line => line.contains("either a FOLDER or --demo"))
}

test "a folder is refused without --through, whatever its plays suggest" {
  run_as_written()
  write_june()
  if each(true, false) { add_row(:plays, "p1,2026-11-01") }
  Env.arguments = ["game"]
  Stdin.after(1s, "q")
  with Clock = FakeClock { ms: 1_800_000_000_000 } { expect main() == 2 }  // in January 2027
  expect Stdout.out.is_empty()
  expect Log.lines.any(
    line => line.contains("--through DATE, the last day that the exports cover in full")
  )
}

test "the demo needs no files" {
  Env.arguments = ["--demo"]
  Fs.files.clear()
  screen = screen_after("")
  for shown in ["Dragon video", "2026-12-31", "44,061", "67.2%"] { expect screen.contains(shown) }
}

test "the demo can end earlier" {
  Env.arguments = ["--demo", "--through", "2026-11-30"]
  expect screen_at("2027-01-01T12:00:00Z").contains("Data through 2026-11-30")
}

// ---- Files that are read, and files that are refused ----

test "a file that's missing is named" {
  _ = Fs.files.swap_remove(path_of(:installs))
  expect refusal() == `cohorts: "game/installs.csv": no such file or folder`
}

test "a bad row is named by its file and line" {
  write_file(:installs, "player,date,campaign,country\n,2026-12-01,X,US")
  expect refusal() == "cohorts: installs.csv, line 2: player is blank"
}

test "1.500 is refused in a file with semicolons" {
  write_june()
  write_file(:costs, "campaign;date;end_date;cost\nV;2026-06-01;2026-06-15;1.500")
  expect refusal()
    == "cohorts: costs.csv, line 2: the point in cost could mark thousands, so write it like 1500 or 1.50"
}

test "1500 is read between semicolons, and 1.500 between commas" {
  write_june()
  Env.arguments.push("--age=0")
  (separator, amount, cost) = each((";", "1500", "1,500.00"), (",", "1.500", "1.50"))
  costs = "campaign;date;end_date;cost\nV;2026-06-01;2026-06-15;{amount}"
  write_file(:costs, costs.replace(";", separator))
  expect screen_after("").contains("Total 15 15 100.0% {cost} 150.00")
}

test "a misnamed country or end_date in the costs is refused, with the name to use" {
  write_november()
  (column, heading) =
    each(("country", "Country Code"), ("end_date", "End Date"), ("end_date", "endDate"))
  replace_in(:costs, column, heading)
  expect refusal()
    == "cohorts: costs.csv, line 1: the column \"{heading}\" has to be named {column}"
}

test "such headings are ignored beside the right ones" {
  write_november()
  for heading in ["Country Name", "End Date"] { add_column(:costs, heading, ["x"]) }
  screen = screen_after("g")
  expect screen.contains(
    "BR 30 30 100.0% 30.00 150.00 500.0% 0 US 30 30 100.0% 270.00 150.00 55.6%"
  )
  expect not screen.contains("warning")
}

test "a heading such as Geo is ignored" {
  write_november()
  replace_in(:costs, "country", "Geo")
  expect screen_after("g")
    .contains("BR 30 30 100.0% 150.00 150.00 100.0% 0 US 30 30 100.0% 150.00 150.00 100.0%")
}

// ---- Currencies ----

test "a purchase in yen among dollars is refused, even if it wouldn't count" {
  write_november()
  add_column(:purchases, "currency", ["USD"])
  purchase = each("US2,2026-11-02", "US2,2026-12-05", "stranger,2026-11-02")
  replace_in(:purchases, "US2,2026-11-02,5.00,USD", "{purchase},750,JPY")
  expect refusal()
    == "cohorts: purchases.csv, line 4: the currency is JPY, but an earlier amount is in USD"
}

test "one currency may be written in several ways, or left blank" {
  write_november_in_dollars()
  screen = screen_after("")
  expect screen.contains("Total 60 60 100.0% 300.00 300.00 100.0% 0")
  expect not screen.contains("warning")
}

test "costs in euros are refused beside purchases in dollars" {
  write_november_in_dollars()
  replace_in(:costs, "USD", "EUR")
  expect refusal()
    == "cohorts: costs.csv, line 2: the currency is EUR, but an earlier amount is in USD"
}

test "currency_code is ignored even with no currency column, and a repeated purchase counts twice" {
  write_small()
  add_column(:purchases, "currency_code", ["USD", "JPY"])
  add_row(:purchases, "a1,2026-06-01,5.00,USD")
  screen = screen_after("")
  expect screen.contains("Total 2 0 0.0% 10.00 12.00 120.0% 1")
    and screen.contains(" 3 warnings (w)")
}

table Mark      | cell: Str        | currency: Str? {
  blank         | ""               | none
  spaces        | " \u{a0}"        | none
  dollars       | "USD"            | "USD"
  loose_dollars | "\" usd\u{a0}\"" | "USD"
  yen           | "Jpy"            | "JPY"
  zloty         | "zł"             | "ZŁ"
  capital_zloty | "ZŁ"             | "ZŁ"
}

// Only a purchase by A on a day of November counts.
data MarkedRow { mark: Mark, is_stranger: Bool, month: Month, cents: i8 }
type Month = Int where 10 <= it <= 12

test "a folder loads just when its purchases and costs name one currency at most" (
  purchases: List<MarkedRow>,
  costs: List<MarkedRow>,
) {
  run_as_written()
  write_file(:installs, "player,date,campaign,country,currency\nA,2026-11-01,A,US,GBP")
  write_file(:plays, "player,date,currency\nA,2026-11-01,CHF")
  var named = List<(Text, Text)>()
  for (export, rows) in [(Export.purchases, purchases), (Export.costs, costs)] {
    write_file(export, "{export.columns.join(",")}, Currency,currency_code")
    for at, row in rows.first_items(4) {
      name = if row.is_stranger { "B" } else { "A" }
      cents = if export is :costs { Int(row.cents).abs() } else { row.cents }
      add_row(export, "{name},2026-{row.month}-15,{cents}e-2,{row.mark.cell},code {at}")
      if row.mark.currency is some(currency) {
        named.push((currency, "{export.name}.csv, line {at + 2}"))
      }
    }
  }

  if named.first_where(((currency, _)) => currency != named[0].0) is some((other, place)) {
    expect refusal()
      == "cohorts: {place}: the currency is {other}, but an earlier amount is in {named[0].0}"
  } else {
    expect read_folder("game") succeeds
  }
}

// ---- The last day ----

test "the figures are the same whatever day it's run" {
  screen = screen_at(
    each(
      "2026-01-01T12:00:00Z",
      "2026-12-15T00:00:00Z",
      "2026-12-15T23:59:58Z",
      "2026-12-16T00:00:00Z",
      "2030-01-01T12:00:00Z",
    )
  )
  expect screen.contains("Data through 2026-12-15")
  expect screen.contains("Total 6 4 66.7% 14.50 13.95 96.2% 2")
}

test "the last day isn't moved by a play in the future, or by a later row of another file" {
  add_row(:plays, "ann,2099-01-01")
  add_row(:installs, "ivy,2026-12-20,Video,US")
  add_row(:purchases, "ann,2026-12-21,1.00")
  add_row(:costs, "Video,US,2026-12-20,2026-12-22,1.00")
  screen = screen_at("2027-01-01T12:00:00Z")
  expect screen.contains("Data through 2026-12-15")
  expect screen.contains("Total 6 4 66.7% 14.50 13.95 96.2% 3")
}

test "--through is believed, even if it's today or after the last play" {
  through = each("2026-12-15", "2026-12-20")
  Env.arguments = ["game", "--through", through]
  expect screen_at("2026-12-15T12:00:00Z").contains("Data through {through}")
}

test "a misdated play makes nobody old enough" {
  write_june()
  add_row(:plays, "p1,2026-11-01")
  (keys, shown) = each(("", june_total), ("w", "Plays go on to 2026-11-01"))
  screen = screen_after(keys)
  expect screen.contains(shown) and screen.contains("1 warning (w)")
}

test "a month's cost counts only for the days so far, with or without later installs" {
  write_june_with_one_cost(30, "300.00")
  (last_install, too_new) = each((15, 7), (20, 12))
  for day in 16..=last_install { add_row(:installs, "p{day},{june(day)},V,US") }
  (keys, shown) = each(
    ("", "Total 8 8 100.0% 80.00 80.00 100.0% {too_new}"),
    ("\r", "Too new to count: {too_new} players, and 220.00 of cost"),
    ("w", "Cost for days after {june(15)}, which isn't counted yet: 150.00"),
  )
  screen = screen_after(keys)
  expect screen.contains(shown) and screen.contains("1 warning (w)")
}

test "the odd cent of a cost that's cut goes to the days still to come" {
  write_june_with_one_cost(30, "300.01")
  Env.arguments.push("--age=0")
  screen = screen_after("\r")
  expect screen.contains("15 of 15 returned (100.0%) 150.00 of 150.00 recovered")
  expect screen.contains("Too new to count: 0 players, and 150.01 of cost")
}

test "a cost that ends on the last day isn't cut" {
  write_june_with_one_cost(15, "300.01")
  Env.arguments.push("--age=0")
  screen = screen_after("")
  expect screen.contains("Total 15 15 100.0% 300.01 150.00") and not screen.contains("warning")
}

test "a leap second falls on the next day, and an end_date at midnight takes in its whole day" {
  Env.arguments = ["game", "--through", "2016-12-31", "--age", "0"]
  write_file(:installs, "player,date,campaign,country")
  add_row(:installs, "a,2016-12-31T23:59:59Z,A,US")
  add_row(:installs, "b,2016-12-31T23:59:60Z,A,US")
  write_file(:plays, "player,date")
  write_file(:purchases, "player,date,amount")
  write_file(:costs, "campaign,date,end_date,cost\nA,2016-12-31,2017-01-01T00:00:00Z,10.00")
  (keys, shown) = each(
    ("", "Total 1 0 0.0% 5.00 0.00 0.0% 1"),
    ("\r", "Too new to count: 1 player, and 5.00 of cost"),
    ("\r", "Installed Counts from b A US 2017-01-01"),
  )
  expect screen_after(keys).contains(shown)
}

// ---- Warnings ----

test "exports that line up have no warnings" {
  write_june()
  screen = screen_after("")
  expect screen.contains(june_total) and not screen.contains("warning")
}

test "the demo has no warnings" {
  Env.arguments = ["--demo"]
  expect not screen_after("").contains("warning")
}

test "there's a warning if the costs stop early" {
  write_june_with_costs_to_the_4th()
  (keys, shown) = each(
    ("", "Total 8 8 100.0% 40.00 80.00 200.0% 8"),
    ("w", "No cost row covers 11 players. The campaign with the most is V."),
  )
  screen = screen_after(keys)
  expect screen.contains(shown) and screen.contains("1 warning (w)")
}

test "a cost of 0.00 says that its players were free" {
  write_june_with_costs_to_the_4th()
  add_row(:costs, "V,{june(5)},{june(15)},0.00")
  screen = screen_after("")
  expect screen.contains("200.0%") and not screen.contains("warning")
}

test "there's a warning if a cost starts before the installs do" {
  write_late_november("A,,2026-11-01,2026-11-30,300.00")
  (keys, shown) = each(
    ("", "Total 30 30 100.0% 300.00 150.00 50.0% 0"),
    ("w", "The installs start on 2026-11-16, partway through 1 cost row. Installs may be missing."),
  )
  screen = screen_after(keys)
  expect screen.contains(shown) and screen.contains("1 warning (w)")
}

test "there's none if that cost is 0.00, or starts with the installs" {
  write_late_november(each("A,,2026-11-01,2026-11-30,0.00", "A,,2026-11-16,2026-11-30,300.00"))
  expect not screen_after("").contains("warning")
}

test "a cost that ends before the installs start only matches no install" {
  write_late_november("A,,2026-11-01,2026-11-15,150.00\nA,,2026-11-16,2026-11-30,150.00")
  screen = screen_after("w")
  expect screen.contains("Cost that matches no install, and still counts: 150.00")
  expect screen.contains("1 warning (w)")
}

test "there's a warning if --through follows a phone's wrong clock" {
  Env.arguments = ["game", "--through", "2027-01-05"]
  add_row(:plays, "ann,2027-01-05")
  add_row(:purchases, "ann,2026-12-01,0.99\nann,2027-01-05,0.99")
  expect screen_at("2027-01-08T12:00:00Z").contains("1 warning (w) Data through 2027-01-05")
}

test "there's a warning if the purchases start late" {
  write_june()
  write_file(:purchases, "player,date,amount")
  for day in 6..=15 { add_row(:purchases, "p{day},{june(day)},10.00") }
  (keys, shown) = each(
    ("", "Total 8 8 100.0% 80.00 30.00 37.5% 7"),
    ("w", "The purchases start on 2026-06-06, but the installs on 2026-06-01."),
  )
  screen = screen_after(keys)
  expect screen.contains(shown) and screen.contains("1 warning (w)")
}

test "if the exports stop before --through, the warnings advise an earlier one" {
  write_november()
  Env.arguments = ["game", "--through", "2026-12-01", "--age", "0"]
  screen = screen_after("w")
  expect screen.contains("2 warnings (w)")
  for rows in ["plays", "purchases"] {
    expect screen.contains(
      "The {rows} stop after 2026-11-30. If their export does, use an earlier --through."
    )
  }
}

// ---- The fee ----

test "a fee comes off the table's revenue and payback, and the heading says so" {
  write_shop("30")
  screen = screen_after("")
  for shown in [
    "Day 7 after installing 3 warnings (w) Data through 2026-07-01",
    "after 30% fee",
    "Total 4 1 25.0% 30.00 19.60 65.3% 1 (organic) 1 0 0.0% 0.00 2.80 – 0",
    "A 2 1 50.0% 20.00 16.80 84.0% 1 B 1 0 0.0% 10.00 0.00 0.0% 0",
  ] {
    expect screen.contains(shown)
  }

  expect green_words(last_frame().runs()) == ""
}

test "an opened row pays back later after a fee" {
  write_shop("30")
  screen = screen_after("{down}{down}\r")
  for shown in [
    "after 30% fee",
    "16.80 of 20.00 recovered (84.0%)",
    "Payback: on day 10",
    "day 30: 112.0%",
    "Too new to count: 1 player, and 10.00 of cost",
  ] {
    expect screen.contains(shown)
  }
}

test "with no fee, the same row pays back on day 2" {
  write_shop(none)
  screen = screen_after("{down}{down}\r")
  expect screen.contains("24.00 of 20.00 recovered (120.0%)")
    and screen.contains("Payback: on day 2 ")
}

test "a fee comes off the Payback grid, however it counts" {
  write_shop("30")
  (keys, shown, green) = each(
    (
      "v",
      "Total 5 8.00 21.0% 42.0% 77.0% 65.3%* 84.0%* 126.0%* (organic)",
      "126.0%* 112.0%* 112.0%*",
    ),
    ("v", "B 1 10.00 0.0% 84.0% 84.0% 0.0% 0.0% *", "126.0%* 112.0%* 112.0%*"),
    ("vm", "A 2 10.00 28.0% 28.0% 84.0% 84.0% 112.0% 112.0% day 10", "112.0% 112.0%"),
    ("vm", "84.0% not yet (organic)", "112.0% 112.0%"),
  )
  screen = screen_after(keys)
  expect screen.contains("after 30% fee")
    and screen.contains(shown)
    and green_words(last_frame().runs()) == green
}

test "with no fee, the same total pays back on day 10" {
  write_shop(none)
  expect screen_after("vm").contains("120.0% day 10 (organic)")
}

test "a fee may have decimals" {
  write_shop("12.5")
  (keys, shown, green) = each(
    ("", "A 2 1 50.0% 20.00 21.00 105.0% 1", "105.0%"),
    ("", "Total 4 1 25.0% 30.00 24.50 81.7% 1", "105.0%"),
    ("vvvv", "A 3 10.00 3.50 3.50 8.17 10.50* 14.00* 14.00*", ""),
  )
  screen = screen_after(keys)
  expect screen.contains("after 12.5% fee")
    and screen.contains(shown)
    and green_words(last_frame().runs()) == green
}

test "a fee of 100 leaves no revenue" {
  write_shop("100")
  screen = screen_after("")
  expect screen.contains("Total 4 1 25.0% 30.00 0.00 0.0% 1 (organic) 1 0 0.0% 0.00 0.00 – 0")
  expect screen.contains("A 2 1 50.0% 20.00 0.00 0.0% 1 B 1 0 0.0% 10.00 0.00 0.0% 0")
}

test "payers go by what was paid, whatever the fee" {
  write_shop(if each(true, false) { "100" } else { none })
  expect screen_after("vvv").contains("Total 5 8.00 40.0% 60.0% 80.0% 75.0%* 75.0%* 66.7%*")
}

test "a thousand purchases of 0.99 leave 693.00, in one cohort or in a thousand" {
  write_shop("30")
  players = each(1, 1000)
  write_file(:installs, "player,date,campaign,country")
  write_file(:plays, "player,date")
  write_file(:purchases, "player,date,amount")
  write_file(:costs, "campaign,date,cost\nA,2026-06-01,693.00")
  for n in 0..players { add_row(:installs, "p{n},2026-06-01,A,country {n}") }
  for n in 0..1000 { add_row(:purchases, "p{n % players},2026-06-01,0.99") }

  if each(true, false) {
    expect screen_after("").contains("A {players.with_commas()} 0 0.0% 693.00 693.00 100.0% 0")
    expect green_words(last_frame().runs()) == "100.0% 100.0%"
  } else {
    expect screen_after("{down}\r").contains("Payback: on day 0")
  }
}

test "the demo is the same with a fee of 0 as with none, and can have a fee" {
  (fee, figures) =
    each(("", "23,852.20 67.2%"), ("0", "23,852.20 67.2%"), ("30", "16,696.54 47.0%"))
  Env.arguments = if fee.is_empty() { ["--demo"] } else { ["--demo", "--fee", fee] }
  screen = screen_after("")
  expect screen.contains("Total 44,061 6,046 13.7% 35,490.87 {figures} 6,126")
  expect screen.contains("fee") == (fee == "30")
}

test "a bad fee is refused" {
  run_as_written()
  Env.arguments = ["--demo", "--fee", each("100.01", "-1", "12.345", "30%", "half")]
  expect main() == 2 and Stdout.out.is_empty()
  expect Log.lines.any(line => line.contains("--fee must be a number from 0 to 100"))
}

test "--help and the help both say which exports the fee is for" {
  run_as_written()
  explanation = if each(true, false) {
    screen_after("?")
  } else {
    Env.arguments = ["--help"]

    // main would quit after printing it, which ends a test.
    _ = cli.read<Options>("cohorts", prints_help: false) catch e {
      for line in e.help { Console.print("{line}") }
    }

    Stdout.out.utf8_lossy()
  }

  expect explanation.contains("--fee PERCENT")
  expect explanation.contains("for exports that don't already have it taken off")
}

// These tests run the real main on a fake terminal. Time is simulated, so waiting takes no time.
import clock { FakeClock }
import sockets { FakeSignals }
import system { FakeDisk, FakeEnv, FakeLog, FakeStdin, FakeStdout }
import unix { FakeTerminal }
import extra/tui
import ./helpers

fn disk_with_example() -> FakeDisk {
  var disk = FakeDisk.new()
  for export in Export.all {
    disk.files["game/{export.name}.csv"] = copy helpers.example_file(export)
  }

  disk
}

with Env = FakeEnv { vars: Map(), arguments: ["game", "--through", "2026-12-15"] },
  Fs, Disk = disk_with_example(),
  Log = FakeLog.new(),
  Signals = FakeSignals.new(),
  Stdin = FakeStdin { input: [], stays_open: true },
  Stdout, Console = FakeStdout.new(),
  Terminal = FakeTerminal.new()

// What a terminal showed just before the program left its full screen.
fn last_screen() -> Text {
  var pane = tui.Pane.new(80, 24, 0)
  _ = pane.push(Stdout.out.cut_bytes("\x1b[?1049l").0)
  pane.frame(0).text()
}

test "q quits, and the terminal is put back" {
  // If the q were lost, the program would rightly keep running.
  run_as_written()
  Stdin.after(2s, "q")
  expect main() == 0 and Terminal.mode is :normal
  expect last_screen().contains("Video")
}

test "Ctrl-C isn't a success" {
  run_as_written()
  Stdin.after(1s, "\x03")
  expect main() == 130
}

test "the terminal is put back after SIGTERM" {
  run_as_written()  // If the signal were lost, the program would rightly keep running.
  Signals.after(1s, :term)
  _ = main()
  expect Terminal.mode is :normal and Signals.exit_signal == :term
}

test "it says so if there's no terminal" {
  Terminal.attached = false
  expect main() == 1 and Log.lines.any(line => line.contains("can't use the terminal"))
}

test "a file that's missing is named" {
  run_as_written()
  _ = Fs.files.swap_remove("game/installs.csv")
  expect main() == 1 and Log.lines == [`cohorts: "game/installs.csv": no such file or folder`]
}

test "a bad row is named by its file and line" {
  run_as_written()
  Fs.files["game/installs.csv"] = copy "player,date,campaign,country\n,2026-12-01,X,US".bytes
  expect main() == 1 and Log.lines == ["cohorts: installs.csv, line 2: player is blank"]
}

test "the options choose the age and the last day" {
  run_as_written()
  Env.arguments = ["game", "--age", "3", "--through", "2026-12-09"]
  Stdin.after(1s, "q")
  expect main() == 0 and last_screen().contains("Day 3 ") and last_screen().contains("2026-12-09")
}

// Runs the program at this time, and returns its first screen with single spaces between words.
fn screen_at(now: Str) -> Text {
  run_as_written()
  Stdin.after(1s, "q")
  with Clock = FakeClock { ms: (time.parse(now) else panic("that's a time")).ms() } {
    expect main() == 0
  }

  last_screen().words().list().join(" ")
}

test "the figures are the same whatever day it's run" {
  screen = screen_at(
    each(
      "2026-01-01T12:00:00Z",
      "2026-12-15T00:00:00Z",
      "2026-12-15T23:59:58Z",
      "2026-12-16T00:00:00Z",
      "2030-01-01T12:00:00Z",
    )
  )
  expect screen.contains("Data through 2026-12-15")
  expect screen.contains("Total 6 4 66.7% 14.50 13.95 96.2% 2")
}

test "the last day isn't moved by a play in the future, or by a later row of another file" {
  Fs.files["game/plays.csv"].extend("ann,2099-01-01\n")
  Fs.files["game/installs.csv"].extend("ivy,2026-12-20,Video,US\n")
  Fs.files["game/purchases.csv"].extend("ann,2026-12-21,1.00\n")
  Fs.files["game/costs.csv"].extend("Video,US,2026-12-20,2026-12-22,1.00\n")
  screen = screen_at("2027-01-01T12:00:00Z")
  expect screen.contains("Data through 2026-12-15")
  expect screen.contains("Total 6 4 66.7% 14.50 13.95 96.2% 3")
}

test "there's a warning if --through follows a phone's wrong clock" {
  Env.arguments = ["game", "--through", "2027-01-05"]
  Fs.files["game/plays.csv"].extend("ann,2027-01-05\n")
  Fs.files["game/purchases.csv"].extend("ann,2026-12-01,0.99\nann,2027-01-05,0.99\n")
  expect screen_at("2027-01-08T12:00:00Z").contains("1 warning (w) Data through 2027-01-05")
}

test "--through is believed, even if it's today or after the last play" {
  through = each("2026-12-15", "2026-12-20")
  Env.arguments = ["game", "--through", through]
  expect screen_at("2026-12-15T12:00:00Z").contains("Data through {through}")
}

test "a negative age is refused" {
  run_as_written()
  Env.arguments = ["game", "--age=-1"]
  expect main() == 2
}

test "the demo needs no files" {
  run_as_written()
  Env.arguments = ["--demo"]
  Fs.files.clear()
  Stdin.after(1s, "q")
  expect main() == 0
    and last_screen().contains("Dragon video")
    and last_screen().contains("2026-12-31")
    and last_screen().contains("44,061")
    and last_screen().contains("67.2%")
}

test "the demo can end earlier" {
  Env.arguments = ["--demo", "--through", "2026-11-30"]
  expect screen_at("2027-01-01T12:00:00Z").contains("Data through 2026-11-30")
}

test "it needs a folder or the demo, and not both" {
  run_as_written()
  Env.arguments = if each(true, false) { [] } else { ["game", "--demo"] }
  expect main() == 2 and Log.lines.any(line => line.contains("either a FOLDER or --demo"))
}

fn june(day: Int) -> Text { "2026-06-{day.zero_pad(2)}" }

fn write_file(export: Export, text: Str) { Fs.files["game/{export.name}.csv"] = copy text.bytes }

fn add_row(export: Export, row: Str) { Fs.files["game/{export.name}.csv"].extend("\n{row}") }

// On each of 1 to 15 June, one player costs 10.00 and spends 10.00. They all play daily to the
// 15th.
fn write_june() {
  Env.arguments = ["game", "--through", "2026-06-15"]
  write_file(:installs, "player,date,campaign,country")
  write_file(:plays, "player,date")
  write_file(:purchases, "player,date,amount")
  write_file(:costs, "campaign,date,cost")
  for day in 1..=15 {
    add_row(:installs, "p{day},{june(day)},V,US")
    for later in day..=15 { add_row(:plays, "p{day},{june(later)}") }
    add_row(:purchases, "p{day},{june(day)},10.00")
    add_row(:costs, "V,{june(day)},10.00")
  }
}

// Runs the program, types these keys, and returns the screen's words with single spaces between.
fn screen_after(keys: Str) -> Text {
  run_as_written()
  if not keys.is_empty() { Stdin.after(1s, keys) }
  Stdin.after(2s, "q")
  expect main() == 0
  last_screen().replace("│", " ").words().list().join(" ")
}

const june_total = "Total 8 8 100.0% 80.00 80.00 100.0% 7"

test "exports that line up have no warnings" {
  write_june()
  screen = screen_after("")
  expect screen.contains(june_total) and not screen.contains("warning")
}

test "a folder is refused without --through, whatever its plays suggest" {
  run_as_written()
  write_june()
  if each(true, false) { add_row(:plays, "p1,2026-11-01") }
  Env.arguments = ["game"]
  Stdin.after(1s, "q")
  with Clock = FakeClock { ms: 1_800_000_000_000 } { expect main() == 2 }  // in January 2027
  expect Stdout.out.is_empty()
  expect Log.lines.any(
    line => line.contains("--through DATE, the last day that the exports cover in full")
  )
}

test "a misdated play makes nobody old enough" {
  write_june()
  add_row(:plays, "p1,2026-11-01")
  (keys, shown) = each(("", june_total), ("w", "Plays go on to 2026-11-01"))
  screen = screen_after(keys)
  expect screen.contains(shown) and screen.contains("1 warning (w)")
}

fn write_june_with_one_cost(last_day: Int, amount: Str) {
  write_june()
  write_file(:costs, "campaign,date,end_date,cost\nV,2026-06-01,{june(last_day)},{amount}")
}

test "a month's cost counts only for the days so far, with or without later installs" {
  write_june_with_one_cost(30, "300.00")
  (last_install, too_new) = each((15, 7), (20, 12))
  for day in 16..=last_install { add_row(:installs, "p{day},{june(day)},V,US") }
  (keys, shown) = each(
    ("", "Total 8 8 100.0% 80.00 80.00 100.0% {too_new}"),
    ("\r", "Too new to count: {too_new} players, and 220.00 of cost"),
    ("w", "Cost for days after {june(15)}, which isn't counted yet: 150.00"),
  )
  screen = screen_after(keys)
  expect screen.contains(shown) and screen.contains("1 warning (w)")
}

test "the odd cent of a cost that's cut goes to the days still to come" {
  write_june_with_one_cost(30, "300.01")
  Env.arguments.push("--age=0")
  screen = screen_after("\r")
  expect screen.contains("15 of 15 returned (100.0%) 150.00 of 150.00 recovered")
  expect screen.contains("Too new to count: 0 players, and 150.01 of cost")
}

test "a cost that ends on the last day isn't cut" {
  write_june_with_one_cost(15, "300.01")
  Env.arguments.push("--age=0")
  screen = screen_after("")
  expect screen.contains("Total 15 15 100.0% 300.01 150.00") and not screen.contains("warning")
}

fn write_june_with_costs_to_the_4th() {
  write_june()
  add_row(:installs, "walk-in,{june(15)},,US")
  write_file(:costs, "campaign,date,end_date,cost")
  for day in 1..=4 { add_row(:costs, "V,{june(day)},,10.00") }
}

test "there's a warning if the costs stop early" {
  write_june_with_costs_to_the_4th()
  (keys, shown) = each(
    ("", "Total 8 8 100.0% 40.00 80.00 200.0% 8"),
    ("w", "No cost row covers 11 players. The campaign with the most is V."),
  )
  screen = screen_after(keys)
  expect screen.contains(shown) and screen.contains("1 warning (w)")
}

test "a cost of 0.00 says that its players were free" {
  write_june_with_costs_to_the_4th()
  add_row(:costs, "V,{june(5)},{june(15)},0.00")
  screen = screen_after("")
  expect screen.contains("200.0%") and not screen.contains("warning")
}

test "there's a warning if the purchases start late" {
  write_june()
  write_file(:purchases, "player,date,amount")
  for day in 6..=15 { add_row(:purchases, "p{day},{june(day)},10.00") }
  (keys, shown) = each(
    ("", "Total 8 8 100.0% 80.00 30.00 37.5% 7"),
    ("w", "The purchases start on 2026-06-06, but the installs on 2026-06-01."),
  )
  screen = screen_after(keys)
  expect screen.contains(shown) and screen.contains("1 warning (w)")
}

test "1.500 is refused in a file with semicolons" {
  run_as_written()
  write_june()
  write_file(:costs, "campaign;date;end_date;cost\nV;2026-06-01;2026-06-15;1.500")
  Stdin.after(1s, "q")
  expect main() == 1
  expect Log.lines == [
    "cohorts: costs.csv, line 2: the point in cost could mark thousands, so write it like 1500 or 1.50",
  ]
}

test "1500 is read between semicolons, and 1.500 between commas" {
  write_june()
  Env.arguments.push("--age=0")
  (separator, amount, cost) = each((";", "1500", "1,500.00"), (",", "1.500", "1.50"))
  costs = "campaign;date;end_date;cost\nV;2026-06-01;2026-06-15;{amount}"
  write_file(:costs, costs.replace(";", separator))
  expect screen_after("").contains("Total 15 15 100.0% {cost} 150.00")
}

// Loads large exports into the built program, PROGRAM, types into it on a terminal of its own, and
// checks what it draws, and how soon.
import exec
import io
import net
import random
import settings
import tasks
import time
import extra/tui

// Each of 50 campaigns gets ten players in each of 20 countries on each of 100 days, and pays 10.00
// for the ten. All of them play on days 0 and 1, and every second one twice on day 7. Every tenth
// spends 5.00 on day 3, and 6.00 on day 8.
fn write_export() {
  var installs = "player,date,campaign,country\n", plays = "player,date\n"
  var purchases = "player,date,amount\n", costs = "campaign,country,date,cost\n"
  first = time.Date.read("2025-01-01") else panic("that's a date")
  dates = first.through(first.plus_days(110) else panic("that's a date")).map(date => "{date}")
  for cohort in 0..100_000 {
    day = cohort / 1000
    source = "c{(cohort % 50).zero_pad(2)},k{(cohort / 50 % 20).zero_pad(2)}"
    costs.add("{source},{dates[day]},10.00\n")
    purchases.add("p{cohort}0,{dates[day + 3]},5.00\np{cohort}0,{dates[day + 8]},6.00\n")
    for n in 0..10 {
      id = "p{cohort}{n}"
      installs.add("{id},{dates[day]},{source}\n")
      plays.add("{id},{dates[day]}\n{id},{dates[day + 1]}\n")
      if n % 2 == 0 {
        plays.add("{id},{dates[day + 7]}T08:00:00Z\n{id},{dates[day + 7]} 20:00:00\n")
      }
    }
  }

  save_files(installs, plays, purchases, costs)
}

fn save_files(installs: Str, plays: Str, purchases: Str, costs: Str) {
  io.make_folders("game")
  io.save("game/installs.csv", installs, durable: false)
  io.save("game/plays.csv", plays, durable: false)
  io.save("game/purchases.csv", purchases, durable: false)
  io.save("game/costs.csv", costs, durable: false)
}

// Plays the program's output on `screen`, which is a terminal emulator, until that shows `text`,
// however its words are spaced.
fn wait_for(terminal: net.Conn, edit screen: tui.Pane, text: Str) {
  while not screen.frame(0).text().words().list().join(" ").contains(text) {
    output = tasks.limit_waits(120s, () => terminal.next()) catch _ { none }
    _ = screen.push(output else panic("it didn't show {text}, but {screen.frame(0).text()}"))
  }
}

// Each step has the keys to type, and what the screen should then show.
fn run(arguments: [Text], steps: [(Str, Str)]) {
  program = settings.program("PROGRAM") else panic("PROGRAM isn't set")
  options = exec.Start {
    input: :terminal,
    output: :terminal,
    rows: 24,
    columns: 100,
    input_permit: exec.any_input(),
  }

  command = exec.any_command(program.words() + ["game"] + arguments)
  :started(child) = exec.start(command, options) else panic("it didn't start")
  terminal = Exec.stream(child, :input) else panic("it has no terminal")
  var screen = tui.Pane.new(100, 24, 0)
  for (keys, text) in steps {
    terminal.add(keys.bytes)
    wait_for(terminal, edit screen, text)
  }

  terminal.add("q".bytes)

  // Read to the end, since it can't end while the terminal's buffer is full.
  while tasks.limit_waits(30s, () => terminal.next()) is not none {}
  if not exec.wait_for_end(child) is :exited(0) { panic("it didn't end cleanly") }
}

fn check_many_players() {
  write_export()
  run(
    ["--through", "2025-04-17"],
    [
      ("", "Total 1,000,000 500,000 50.0% 1,000,000.00 500,000.00 50.0% 0"),
      ("]", "Total 930,000 0 0.0% 930,000.00 1,023,000.00 110.0% 70,000"),
      ("\r", "Payback: on day 8"),
      ("", "Too new to count: 70,000 players, and 70,000.00 of cost"),
      ("\r\x1b[B\x1b[C", "k00 930 0 0.0% 930.00 1,023.00 110.0% 70"),
      ("\x1b[Dv", "Total 1,000,000 1.00 0.0% 0.0% 50.0% 50.0% 110.0%* 110.0%* 110.0%* 110.0%*"),
      ("m", "Total 930,000 1.00 0.0% 0.0% 50.0% 50.0% 110.0% day 8"),
      ("v", "Total 930,000 1.00 100.0% 100.0% 0.0% 50.0% 0.0%"),
      ("v", "Total 930,000 1.00 0.0% 0.0% 10.0% 10.0% 10.0%"),
      ("vs", "c00 18,600 1.00 0.00 0.00 0.50 0.50 1.10"),
    ],
  )

  run(
    ["--through", "2025-04-17", "--fee", "12.25"],
    [
      ("", "Total 1,000,000 500,000 50.0% 1,000,000.00 438,750.00 43.9% 0"),
      ("]", "Total 930,000 0 0.0% 930,000.00 897,682.50 96.5% 70,000"),
      ("\r", "Payback: not yet, by day 14"),
      ("\rvm", "Total 930,000 1.00 0.0% 0.0% 43.9% 43.9% 96.5% not yet"),
      ("vvvs", "c00 18,600 1.00 0.00 0.00 0.44 0.44 0.97"),
    ],
  )
}

// Each of 200 countries gets one install on each day of 2026, and they're dealt out among the
// campaigns. The costs go through the countries once for each of `rows`, which has a date, an end
// date and a cost.
fn write_year(rows: [Text], campaigns: Int = 1) {
  var installs = "player,date,campaign,country\n", costs = "campaign,country,date,end_date,cost\n"
  sources = List.filled_by(200, n => "c{n % campaigns},k{n}")
  first = time.Date.read("2026-01-01") else panic("that's a date")
  for date in first.through(first.plus_days(364) else panic("that's a date")) {
    for n, source in sources { installs.add("p{n} {date},{date},{source}\n") }
  }

  for row in rows {
    for source in sources { costs.add("{source},{row}\n") }
  }

  save_files(installs, "player,date\n", "player,date,amount\n", costs)
}

// Returns how long the program took to show this total, and quit.
fn load_year(age: Int, total: Str, limit: Duration) -> Duration {
  start = Clock.monotonic()
  run(["--through", "2026-12-31", "--age", "{age}"], [("", total)])
  taken = Clock.monotonic() - start
  if taken > limit {
    panic("it took {taken} to show {total}, where the limit was {limit}")
  }

  taken
}

fn check_many_costs() {
  write_year(List.filled(1000, "2026-01-01,2026-12-31,3.65"))
  _ = load_year(7, "Total 71,600 0 0.0% 716,000.00 0.00 0.0% 1,400", limit: 10s)
}

// A cost's time should go by the cohorts that it paid for. So it should hardly matter whether each
// country has a campaign to itself, or shares one with 199 others.
fn check_drawn_costs(most_cents: Int) {
  var rng = random.new(1), rows = List<Text>(), all_cents = 0
  for _ in 0..1000 {
    (first, last, cents) = (1 + rng.below(31), 1 + rng.below(31), rng.below(most_cents + 1))
    rows.push("2026-01-{first.zero_pad(2)},2026-12-{last.zero_pad(2)},{cents}e-2")
    all_cents += cents * 200
  }

  total = "Total 73,000 0 0.0% {(all_cents / 100).with_commas()}.00 0.00"
  write_year(rows, campaigns: 200)
  apart = load_year(0, total, limit: 30s)
  write_year(rows)
  _ = load_year(0, total, limit: apart * 4 + 3s)
}

fn main() {
  check_many_players()
  check_drawn_costs(most_cents: 0)  // These aren't shared, but they still cover players.
  check_drawn_costs(most_cents: 100_000)
  check_many_costs()
}

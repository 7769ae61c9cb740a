// The folders of exports that main.tests loads, and the ways to change their files. Each is the
// folder "game" on a fake disk, and writing one also sets the arguments that load it.
import system { FakeDisk, FakeEnv }
import ./exports { Export }
import ./helpers

// These say which fakes the helpers work on. The ones that they change are those of main.tests.
with Env = FakeEnv { vars: Map(), arguments: [] }, Fs, Disk = FakeDisk.new()

pub fn path_of(export: Export) -> Text { "game/{export.name}.csv" }

pub fn write_file(export: Export, text: Str) { Fs.files[path_of(export)] = copy text.bytes }

fn file_text(export: Export) -> Text { Fs.files[path_of(export)].utf8_lossy() }

pub fn add_row(export: Export, row: Str) { Fs.files[path_of(export)].extend("\n{row}") }

// The rows get these cells in turn.
pub fn add_column(export: Export, heading: Str, cells: [Str]) {
  text = file_text(export)
  lines = text.lines()
  write_file(export, "{lines[0]},{heading}")
  for at, line in lines[1..] { add_row(export, "{line},{cells[at % cells.size]}") }
}

pub fn replace_in(export: Export, before: Str, after: Str) {
  write_file(export, file_text(export).replace(before, after))
}

pub fn disk_with_example() -> FakeDisk {
  var disk = FakeDisk.new()
  for export in Export.all {
    disk.files[path_of(export)] = copy helpers.example_file(export)
  }

  disk
}

pub fn write_small() {
  Env.arguments = ["game", "--through", "2026-06-08"]
  for export in Export.all { write_file(export, helpers.small_file(export)) }
}

pub fn june(day: Int) -> Text { "2026-06-{day.zero_pad(2)}" }

// On each of 1 to 15 June, one player costs 10.00 and spends 10.00. They all play daily to the
// 15th.
pub fn write_june() {
  Env.arguments = ["game", "--through", "2026-06-15"]
  write_file(:installs, "player,date,campaign,country")
  write_file(:plays, "player,date")
  write_file(:purchases, "player,date,amount")
  write_file(:costs, "campaign,date,cost")
  for day in 1..=15 {
    add_row(:installs, "p{day},{june(day)},V,US")
    for later in day..=15 { add_row(:plays, "p{day},{june(later)}") }
    add_row(:purchases, "p{day},{june(day)},10.00")
    add_row(:costs, "V,{june(day)},10.00")
  }
}

pub const june_total = "Total 8 8 100.0% 80.00 80.00 100.0% 7"

pub fn write_june_with_one_cost(last_day: Int, amount: Str) {
  write_june()
  write_file(:costs, "campaign,date,end_date,cost\nV,2026-06-01,{june(last_day)},{amount}")
}

pub fn write_june_with_costs_to_the_4th() {
  write_june()
  add_row(:installs, "walk-in,{june(15)},,US")
  write_file(:costs, "campaign,date,end_date,cost")
  for day in 1..=4 { add_row(:costs, "V,{june(day)},,10.00") }
}

fn november(day: Int) -> Text { "2026-11-{day.zero_pad(2)}" }

// On each day, a player installs from A in US and then one in BR. Each plays and spends 5.00 that
// day.
pub fn write_november(first_day: Int = 1) {
  Env.arguments = ["game", "--through", "2026-11-30", "--age", "0"]
  write_file(:installs, "player,date,campaign,country")
  write_file(:plays, "player,date")
  write_file(:purchases, "player,date,amount")
  for day in first_day..=30 {
    for country in ["US", "BR"] {
      add_row(:installs, "{country}{day},{november(day)},A,{country}")
      add_row(:plays, "{country}{day},{november(day)}")
      add_row(:purchases, "{country}{day},{november(day)},5.00")
    }
  }

  write_file(:costs, "campaign,country,date,end_date,cost")
  add_row(:costs, "A,US,2026-11-01,2026-11-30,270.00")
  add_row(:costs, "A,BR,2026-11-01,2026-11-30,30.00")
}

pub fn write_november_in_dollars() {
  write_november()
  add_column(:purchases, "currency", ["USD", " usd ", ""])
  add_column(:costs, "currency", ["USD"])
}

pub fn write_late_november(costs: Str) {
  write_november(first_day: 16)
  write_file(:costs, "campaign,country,date,end_date,cost\n{costs}")
}

const shop_installs = """
  player,campaign,date,country
  a1,A,2026-06-01,US
  a2,A,2026-06-01,US
  a3,A,2026-06-28,US
  b1,B,2026-06-15,US
  o1,,2026-06-01,US
  """

const shop_plays = """
  player,date
  a1,2026-06-01
  a1,2026-06-08
  a2,2026-06-01
  a3,2026-06-28
  b1,2026-06-15
  o1,2026-06-01
  """

const shop_purchases = """
  player,date,amount
  a1,2026-06-01,8.00
  a1,2026-06-03,16.00
  a1,2026-06-11,8.00
  a3,2026-06-28,4.00
  b1,2026-06-16,12.00
  b1,2026-06-20,-12.00
  o1,2026-06-04,4.00
  """

const shop_costs = """
  campaign,date,cost
  A,2026-06-01,20.00
  A,2026-06-28,10.00
  B,2026-06-15,10.00
  """

pub fn write_shop(fee: Str?) {
  Env.vars["TERM"] = "xterm-256color"  // Otherwise nothing is green.
  Env.arguments = ["game", "--through", "2026-07-01"]
  if fee is some(percent) { Env.arguments.append(["--fee", percent]) }
  write_file(:installs, shop_installs)
  write_file(:plays, shop_plays)
  write_file(:purchases, shop_purchases)
  write_file(:costs, shop_costs)
}

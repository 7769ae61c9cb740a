// Exports that are small enough to check by hand, and that several modules' tests use.
import ./dataset { Dataset }
import ./days { Day }
import ./exports { Export }
import ./history { History }

fn load(last_day: Day, file: fn(Export) -> Text) -> Dataset {
  var history = History.new()
  for export in Export.all { exports.read(edit history, export, file(export)) }

  Dataset.new(history, last_day)
}

const example_files = embed "../example/"

pub fn example_file(export: Export) -> [u8] {
  (example_files.first_where(((name, _)) => name == "{export.name}.csv") else panic("no file")).1
}

pub fn example() -> Dataset {
  load(20_802, export => example_file(export).utf8_lossy())  // through 2026-12-15
}

// A's second cost bought nobody, and "(organic)" has a player who is too new after day 0.
pub table small_file(export: Export) -> Str {
  :installs  => "player,date,campaign,country\na1,2026-06-01,A,US\no1,2026-06-01,,US\no2,2026-06-08,,US"
  :plays     => "player,date"
  :purchases => "player,date,amount\na1,2026-06-01,5.00\no1,2026-06-01,2.00"
  :costs     => "campaign,date,cost\nA,2026-06-01,10.00\nA,2026-06-08,10.00"
}

pub fn small(campaign: Str = "A") -> Dataset {
  load(20_612, export => small_file(export).replace("A", campaign))  // through 2026-06-08
}

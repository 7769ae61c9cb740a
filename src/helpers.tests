// The files in example/, which are small enough to check by hand.
import ./dataset { Dataset }
import ./exports { Export }
import ./history { History }

const example_files = embed "../example/"

pub fn example_file(export: Export) -> [u8] {
  (example_files.first_where(((name, _)) => name == "{export.name}.csv") else panic("no file")).1
}

pub fn example() -> Dataset {
  var history = History.new()
  for export in Export.all {
    exports.read(edit history, export, example_file(export).utf8_lossy())
  }

  Dataset.new(history, 20_802)  // through 2026-12-15
}

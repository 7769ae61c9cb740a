// The files in example/, which are small enough to check by hand.
import ./exports { Export }
import ./history { History }

pub table example_file(export: Export) -> [u8] { :installs => installs_csv }

const installs_csv: [u8] = embed "../example/installs.csv"

pub fn example_history() -> History {
  var history = History.new()
  for export in Export.all {
    exports.read(edit history, export, example_file(export).utf8_lossy())
  }

  history
}

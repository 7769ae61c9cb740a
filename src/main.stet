// cohorts FOLDER --through DATE, or cohorts --demo
//
// Loads a game's exports, and shows its advertising results until the analyst quits.
import cli
import io
import screen_io { ScreenIo }
import system
import terminal
import time
import extra/term_ui as ui
import ./app { App }
import ./dataset { Dataset }
import ./days { Age }
import ./demo
import ./exports { Export }
import ./fee { Fee, no_fee }
import ./history { History }
import ./view

// Opens a game's advertising results by campaign, country and install week.
data Options {
  folder: cli.File?,    // holds installs.csv, plays.csv, purchases.csv and costs.csv
  demo: Bool,           // use made-up players in place of a folder
  age: Age = 7,         // compare players this many days after they installed
  through: time.Date?,  // the last day that the exports cover in full, which a FOLDER needs
  // the store's cut of revenue, 0 to 100, for exports that don't already have it taken off
  fee: Fee = no_fee,
}
  where demo == (folder is none), "give either a FOLDER or --demo",
    folder is none or through is not none,
    "a FOLDER needs --through DATE, the last day that the exports cover in full"

Options is cli.Cli {
  folder as "FOLDER", age as "--age DAYS", through as "--through DATE", fee as "--fee PERCENT"
}

type CantLoad { message: LogLine }

// How long the program has to finish after a signal such as SIGTERM.
const time_to_stop = 5s

fn read_folder(folder: Path) -> History {
  var history = History.new()
  for export in Export.all {
    name = "{export.name}.csv"
    text = io.read_text("{folder}/{name}") catch e { fail CantLoad { message: "{e}" } }
    exports.read(edit history, export, text) catch e {
      fail CantLoad { message: system.unquoted_line("{name}, line {e.line}: {e.problem}") }
    }
  }

  history
}

fn load(options: Options) -> Dataset {
  claim if succeeds and options.through is some(date) { result.last_day == date.day_number() }

  // The figures never depend on the day that she runs it.
  claim never uses Clock

  through = options.through?.day_number()
  folder = options.folder else return Dataset.new(demo.history(), through else demo.last_day)

  Dataset.new(read_folder(folder.path()), through else never)
}

// Takes over the terminal, runs the view until it ends, and then puts the terminal back.
fn run_on_screen(edit app: App) -> ui.Ending {
  (ending, received) = terminal.full_screen(time_to_stop, screen => with ScreenIo = screen.io() {
    ui.run(edit app, (edit draft, edit provider) => with ui.View = edit provider {
      view.show(edit draft)
    })
  })

  // If a signal stopped the program, it exits by that signal once main has returned.
  if received is some(signal) { Signals.exit_with_signal(signal) }
  ending
}

fn main() -> u8 {
  options = cli.read<Options>("cohorts") catch e { return cli.report(e) }
  dataset = load(options) catch e { return io.report(1, "cohorts: {e.message}") }
  var app = App.new(dataset, options.age, options.fee)
  ending = run_on_screen(edit app) catch e {
    return io.report(1, "cohorts: can't use the terminal: {e}")
  }

  match ending {
    :quit => 0
    :interrupted => 130  // as a shell reports Ctrl-C
  }
}

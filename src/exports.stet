// Reads the CSV files that a game and its ad networks export.
import csv
import time
import ./days { Day }
import ./history { History, Origin }

// The files, in the order that they have to be read, and the columns that each has to have.
pub table Export | columns: [Str] {
  installs       | ["player", "date", "campaign", "country"]
  plays          | ["player", "date"]
}

pub data BadRow { line: Int, problem: Text }

const no_campaign = "(organic)"
const no_country = "(unknown)"

// Adds one file's rows to the history, and stops at the first that can't be understood.
pub fn read(edit history: History, export: Export, text: Str) fails BadRow {
  read_rows(edit history, export, text) catch csv.ParseError(e) {
    fail BadRow { line: e.line, problem: "{e.kind.message()}" }
  }
}

fn read_rows(edit history: History, export: Export, text: Str) {
  var row = csv.named_reader(text, csv.guess_separator(text))
  row.rename_columns(name => name.trim().lower_ascii())
  for column in export.columns {
    if not row.names.any(name => name == column) {
      fail BadRow { line: 1, problem: "there's no column named {column}" }
    }
  }

  while row.next() {
    match export {
      :installs => history.add_install(required_cell(row, "player"), read_origin(row))
      :plays => history.add_play(required_cell(row, "player"), day_cell(row, "date"))
    }
  }
}

fn read_origin(row: csv.Reader) -> Origin {
  Origin {
    campaign: cell(row, "campaign") else no_campaign,
    country: cell(row, "country") else no_country,
    day: day_cell(row, "date"),
  }
}

// Returns none if the cell is blank.
fn cell(row: csv.Reader, column: Str) -> Str? {
  from row

  text = (try row.get(column)).trim()
  if text.is_empty() { none } else { text }
}

fn required_cell(row: csv.Reader, column: Str) -> Str {
  from row

  cell(row, column) else fail BadRow { line: row.line, problem: "{column} is blank" }
}

fn day_cell(row: csv.Reader, column: Str) -> Day {
  parse_day(required_cell(row, column)) else fail BadRow {
    line: row.line,
    problem: "{column} has to be like 2026-12-31 or 2026-12-31T23:59:00Z",
  }
}

// A timestamp's day is its day in UTC. One that has no offset is taken to be in UTC already.
fn parse_day(text: Str) -> Day? {
  if time.Date.parse(text) is some(date) { return date.day_number() }
  timestamp = text.replace(" ", "T")
  moment = try (time.parse(timestamp) else time.parse("{timestamp}Z"))
  time.date(moment).day_number()
}

// Reads the CSV files that a game and its ad networks export.
import csv
import time
import unicode
import ./days { Day }
import ./history { Cost, History, Origin, Purchase, TooMuchMoney, no_campaign, no_country }
import ./money { Money }

// The files, in the order that they have to be read, and the columns that each has to have. It may
// leave out its optional columns, but not misname them.
pub table Export | columns: [Str]                            | optional_columns: [Str] {
  installs       | ["player", "date", "campaign", "country"] | []
  plays          | ["player", "date"]                        | []
  purchases      | ["player", "date", "amount"]              | []
  costs          | ["campaign", "date", "cost"]              | ["country", "end_date"]
}

pub data BadRow { line: Int, problem: Text }

const digits = ascii_set("0123456789")

// Adds one file's rows to the history, and stops at the first that can't be understood.
pub fn read(edit history: History, export: Export, text: Str) fails BadRow {
  read_rows(edit history, export, text) catch csv.ParseError(e) {
    fail BadRow { line: e.line, problem: "{e.kind.message()}" }
  }
}

fn read_rows(edit history: History, export: Export, text: Str) {
  separator = csv.guess_separator(text)
  var row = csv.named_reader(text, separator)
  headings = copy row.names
  row.rename_columns(name => unicode.trim(name).lower_ascii())
  for column in export.columns {
    if not row.names.any(name => name == column) {
      fail BadRow { line: row.line, problem: "there's no column named {column}" }
    }
  }

  for column in export.optional_columns {
    if row.names.any(name => name == column) { continue }
    if headings.first_where(heading => starts_like(heading, column)) is some(heading) {
      fail BadRow { line: row.line, problem: "the column \"{heading}\" has to be named {column}" }
    }
  }

  while row.next() {
    add_row(edit history, export, row, separator) catch TooMuchMoney(_) {
      fail BadRow { line: row.line, problem: "the amounts are too large to add up" }
    }
  }
}

fn starts_like(heading: Str, column: Str) -> Bool {
  lowercase_letters(heading).starts_with(lowercase_letters(column))
}

fn lowercase_letters(text: Str) -> List<Char> {
  unicode.lower(text).char_list().filter(char => unicode.is_letter(char))
}

fn add_row(edit history: History, export: Export, row: csv.Reader, separator: csv.Separator) {
  if export is :purchases | :costs { read_currency(edit history, row) }
  match export {
    :installs => history.add_install(required_cell(row, "player"), read_origin(row))
    :plays => history.add_play(required_cell(row, "player"), day_cell(row, "date"))
    :purchases => history.add_purchase(required_cell(row, "player"), read_purchase(row, separator))
    :costs => history.add_cost(read_cost(row, separator))
  }
}

fn read_currency(edit history: History, row: csv.Reader) {
  currency = cell(row, "currency") else return
  history.use_currency(unicode.upper(currency)) catch e {
    fail BadRow {
      line: row.line,
      problem: "the currency is {e.other}, but an earlier amount is in {e.first}",
    }
  }
}

fn read_origin(row: csv.Reader) -> Origin {
  Origin {
    campaign: cell(row, "campaign") else no_campaign,
    country: cell(row, "country") else no_country,
    day: day_cell(row, "date"),
  }
}

fn read_purchase(row: csv.Reader, separator: csv.Separator) -> Purchase {
  Purchase { day: day_cell(row, "date"), amount: money_cell(row, "amount", separator) }
}

fn read_cost(row: csv.Reader, separator: csv.Separator) -> Cost {
  first_day = day_cell(row, "date")
  last_day = if cell(row, "end_date") is none { first_day } else { day_cell(row, "end_date") }
  if last_day < first_day {
    fail BadRow { line: row.line, problem: "end_date is before date" }
  }

  amount = money_cell(row, "cost", separator)
  if amount < 0 { fail BadRow { line: row.line, problem: "cost is negative" } }

  campaign = required_cell(row, "campaign")
  Cost { campaign, country: cell(row, "country"), first_day, last_day, amount }
}

// Returns none if the cell is blank, or if the file has no such column.
fn cell(row: csv.Reader, column: Str) -> Str? {
  from row

  text = unicode.trim(try row.get(column))
  if text.is_empty() { none } else { text }
}

fn required_cell(row: csv.Reader, column: Str) -> Str {
  from row

  cell(row, column) else fail BadRow { line: row.line, problem: "{column} is blank" }
}

fn day_cell(row: csv.Reader, column: Str) -> Day {
  parse_day(required_cell(row, column)) else fail BadRow {
    line: row.line,
    problem: "{column} has to be like 2026-12-31 or 2026-12-31T23:59:00Z",
  }
}

fn money_cell(row: csv.Reader, column: Str, separator: csv.Separator) -> Money {
  text = required_cell(row, column)
  if point_could_mark_thousands(text, separator) {
    fail BadRow {
      line: row.line,
      problem: "the point in {column} could mark thousands, so write it like 1500 or 1.50",
    }
  }

  Money.read(text) else fail BadRow {
    line: row.line,
    problem: "{column} has to be like 1234.50, with two decimal places at most",
  }
}

// Many of the countries that put semicolons between cells write fifteen hundred as 1.500.
fn point_could_mark_thousands(amount: Str, separator: csv.Separator) -> Bool {
  separator == ';' and amount.cut('.') is (_, some(after)) and after.skip(0, digits) == 3
}

// A timestamp's day is its day in UTC. One that has no offset is taken to be in UTC already.
fn parse_day(text: Str) -> Day? {
  if time.Date.parse(text) is some(date) { return date.day_number() }
  timestamp = text.trim_suffix(" UTC").replace(" ", "T")
  moment = try (time.parse(timestamp) else time.parse("{timestamp}Z"))
  time.date(moment).day_number()
}

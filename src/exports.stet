// Reads the CSV files that a game and its ad networks export.
import csv
import time
import unicode
import ./days { Day }
import ./history { Cost, History, Origin, Purchase, TooMuchMoney, no_campaign, no_country }
import ./money { Money }

// The files, in the order that they have to be read, and every column that's read from each.
pub table Export | columns: [Str]                            | optional_columns: [OptionalColumn] {
  installs       | ["player", "date", "campaign", "country"] | []
  plays          | ["player", "date"]                        | []
  purchases      | ["player", "date", "amount"]              | [:currency]
  costs          | ["campaign", "date", "cost"]              | [:country, :end_date, :currency]
}

// Losing a country or an end date would share a cost among the wrong players, so a file without one
// is refused if another heading starts like it. No figure is worked out from a currency, and the
// owner asked that only that exact heading be checked, so `currency_code` is ignored.
pub table OptionalColumn | is_refused_if_misnamed: Bool {
  country                | true
  end_date               | true
  currency               | false
}

pub data BadRow { line: Int, problem: Text }

// A file's current row. The separator decides how its amounts may be written.
type CsvRow { reader: csv.Reader, separator: csv.Separator }

const digits = ascii_set("0123456789")

// Adds one file's rows to the history, and stops at the first that can't be understood.
pub fn read(edit history: History, export: Export, text: Str) fails BadRow {
  read_rows(edit history, export, text) catch csv.ParseError(e) {
    fail BadRow { line: e.line, problem: "{e.kind.message()}" }
  }
}

fn read_rows(edit history: History, export: Export, text: Str) {
  var row = read_header(export, text)
  while row.reader.next() {
    add_row(edit history, export, row) catch TooMuchMoney(_) {
      fail row.error("the amounts are too large to add up")
    }
  }
}

// Fails if a column is missing or misnamed.
fn read_header(export: Export, text: Str) -> CsvRow {
  separator = csv.guess_separator(text)
  var row = CsvRow { reader: csv.named_reader(text, separator), separator }
  headings = copy row.reader.names
  row.reader.rename_columns(name => unicode.trim(name).lower_ascii())
  for column in export.columns {
    if not row.has_column(column) { fail row.error("there's no column named {column}") }
  }

  for column in export.optional_columns {
    if row.has_column(column.name) or not column.is_refused_if_misnamed { continue }
    if headings.first_where(heading => starts_like(heading, column.name)) is some(heading) {
      fail row.error("the column \"{heading}\" has to be named {column.name}")
    }
  }

  row
}

fn starts_like(heading: Str, column: Str) -> Bool {
  lowercase_letters(heading).starts_with(lowercase_letters(column))
}

fn lowercase_letters(text: Str) -> List<Char> {
  unicode.lower(text).char_list().filter(char => unicode.is_letter(char))
}

fn add_row(edit history: History, export: Export, row: CsvRow) {
  match export {
    :installs => add_install(edit history, row)
    :plays => history.add_play(row.required_cell("player"), row.day("date"))
    :purchases => add_purchase(edit history, row)
    :costs => add_cost(edit history, row)
  }
}

fn add_install(edit history: History, row: CsvRow) {
  player = row.required_cell("player")
  history.add_install(player, Origin {
    campaign: row.cell("campaign") else no_campaign,
    country: row.cell("country") else no_country,
    day: row.day("date"),
  })
}

fn add_purchase(edit history: History, row: CsvRow) {
  use_currency(edit history, row)
  player = row.required_cell("player")
  history.add_purchase(player, Purchase { day: row.day("date"), amount: row.money("amount") })
}

fn add_cost(edit history: History, row: CsvRow) {
  use_currency(edit history, row)
  first_day = row.day("date")
  last_day = if row.cell("end_date") is none { first_day } else { row.day("end_date") }
  if last_day < first_day { fail row.error("end_date is before date") }

  amount = row.money("cost")
  if amount < 0 { fail row.error("cost is negative") }

  campaign = row.required_cell("campaign")
  history.add_cost(Cost { campaign, country: row.cell("country"), first_day, last_day, amount })
}

fn use_currency(edit history: History, row: CsvRow) {
  currency = row.cell("currency") else return
  history.use_currency(unicode.upper(currency)) catch e {
    fail row.error("the currency is {e.other}, but an earlier amount is in {e.first}")
  }
}

fn CsvRow.error(self, take problem: Text) -> BadRow { BadRow { line: @reader.line, problem } }

fn CsvRow.has_column(self, column: Str) -> Bool { @reader.names.any(name => name == column) }

// Returns none if the cell is blank, or if the file has no such column.
fn CsvRow.cell(self, column: Str) -> Str? {
  from self

  text = unicode.trim(try @reader.get(column))
  if text.is_empty() { none } else { text }
}

fn CsvRow.required_cell(self, column: Str) -> Str {
  from self

  @cell(column) else fail @error("{column} is blank")
}

fn CsvRow.day(self, column: Str) -> Day {
  parse_day(@required_cell(column))
    else fail @error("{column} has to be like 2026-12-31 or 2026-12-31T23:59:00Z")
}

fn CsvRow.money(self, column: Str) -> Money {
  text = @required_cell(column)
  if point_could_mark_thousands(text, @separator) {
    fail @error("the point in {column} could mark thousands, so write it like 1500 or 1.50")
  }

  Money.read(text)
    else fail @error("{column} has to be like 1234.50, with two decimal places at most")
}

// Many of the countries that put semicolons between cells write fifteen hundred as 1.500.
fn point_could_mark_thousands(amount: Str, separator: csv.Separator) -> Bool {
  separator == ';' and amount.cut('.') is (_, some(after)) and after.skip(0, digits) == 3
}

// A timestamp's day is its day in UTC. One that has no offset is taken to be in UTC already.
fn parse_day(text: Str) -> Day? {
  if time.Date.parse(text) is some(date) { return date.day_number() }
  timestamp = text.trim_suffix(" UTC").replace(" ", "T")
  moment = try (time.parse(timestamp) else time.parse("{timestamp}Z"))
  time.date(moment).day_number()
}

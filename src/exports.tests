const installs_header = "player,date,campaign,country\n"

fn history_of(installs: Str) -> History {
  var history = History.new()
  read(edit history, :installs, installs)
  history
}

fn origins(installs: Str) -> List<Origin> {
  history_of(installs).players.map((_, player) => player.origin)
}

test "columns are found by name, however they're written and whatever else is there" {
  expect origins("\u{feff}Country;device; Player ;DATE;campaign\r\nUS;x; a ;1970-01-03;\"A;B\"\r\n")
    == [Origin { campaign: "A;B", country: "US", day: 2 }]
}

test "any kind of space around a name is ignored" {
  space = each("\u{a0}", "\u{3000}")
  expect origins("player,date,campaign,country\na,1970-01-01,Video{space},{space}")
    == [Origin { campaign: "Video", country: "(unknown)", day: 0 }]
  expect costs_in("campaign,country{space},date,cost\nA,US,1970-01-01,1")[0].country == "US"
}

test "a player needs no campaign or country" {
  expect origins(installs_header + "a,1970-01-01,,")
    == [Origin { campaign: "(organic)", country: "(unknown)", day: 0 }]
}

test "a player who installs again belongs to the earliest install, or the first of a tie" {
  expect origins(installs_header + "a,1970-01-05,X,US\na,1970-01-02,Y,DE\na,1970-01-02,Z,BR")
    == [Origin { campaign: "Y", country: "DE", day: 1 }]
}

test "a timestamp falls on its day in UTC" {
  expect parse_day("1970-01-02T23:59:59Z") == 1
  expect parse_day("1970-01-02 23:59:59.5") == 1
  expect parse_day("1970-01-02 23:59:59 UTC") == 1
  expect parse_day("1970-01-02T23:30:00-01:00") == 2
  expect parse_day(each("02/01/1970", "1970-02-30", "1970-01-02 late")) is none
}

test "a file that can't be understood is refused, with its line" {
  expect origins("") fails BadRow { line: 1, .. }
  expect origins("player,date,campaign\n") fails BadRow {
    line: 1,
    problem: "there's no column named country",
  }

  expect origins(installs_header + "a,1970-01-01,X,US\n,1970-01-01,X,US") fails BadRow {
    line: 3,
    problem: "player is blank",
  }

  expect origins(installs_header + "a,yesterday,X,US") fails BadRow { line: 2, .. }
  expect origins(installs_header + "a,1970-01-01,X") fails BadRow { line: 2, .. }
}

test "a header after blank lines is named by its own line" {
  expect origins("\n\nplayer,date,campaign\n") fails BadRow { line: 3, .. }
}

fn costs_in(text: Str) -> List<Cost> {
  var history = History.new()
  read(edit history, :costs, text)
  history.costs
}

test "a cost needs no country or end date" {
  expect costs_in("campaign,date,cost\nA,1970-01-02,1.500")
    == [Cost { campaign: "A", country: none, first_day: 1, last_day: 1, amount: 1.5 }]
}

test "a cost that makes no sense is refused" {
  for (line, problem) in [
    ("A,1970-01-02,1970-01-01,1", "end_date is before date"),
    ("A,1970-01-02,,-1", "cost is negative"),
    (",1970-01-02,,1", "campaign is blank"),
    ("A,1970-01-02,,0.001", "cost has to be like 1234.50, with two decimal places at most"),
    ("A,1970-01-02,,$1", "cost has to be like 1234.50, with two decimal places at most"),
  ] {
    _ = costs_in("campaign,date,end_date,cost\n{line}") catch e {
      expect e == BadRow { line: 2, problem }
      continue
    }

    panic("{line} was accepted")
  }
}

test "amounts that could overflow a sum are refused, even if refunds cancel them out" {
  var history = History.new()
  purchases = "player,date,amount\na,1970-01-01,5e16\na,1970-01-01,-5e16"
  expect read(edit history, :purchases, purchases) fails BadRow {
    line: 3,
    problem: "the amounts are too large to add up",
  }
}

test "costs that could overflow a sum are refused too" {
  expect costs_in("campaign,date,cost\nA,1970-01-01,5e16\nB,1970-01-01,5e16") fails BadRow {
    line: 3,
    problem: "the amounts are too large to add up",
  }
}

// Reads a file whose one row has this amount. Its name has a semicolon, whatever the separator is.
fn amount_in(export: Export, separator: Str, amount: Str) -> Money {
  var history = history_of(installs_header + "\"a;b\",1970-01-01,X,US")
  row = "\"a;b\"{separator}1970-01-01{separator}{amount}"
  read(edit history, export, "{export.columns.join(separator)}\n{row}")
  if export is :costs {
    history.costs[0].amount
  } else {
    history.players["a;b"].purchases[0].amount
  }
}

test "an amount is read as it's written, unless its point could mark thousands" (cents: u32) {
  amount = Money.units(cents)
  for (export, value) in [
    (Export.costs, amount),
    (Export.purchases, amount),
    (Export.purchases, -amount),
  ] {
    for separator in [";", ",", "\t", "|"] {
      for places in 2..=4 {
        written = "{value}{"0".repeat(places - 2)}"
        for text in [written, "\" {written} \""] {
          if separator == ";" and places == 3 {
            expect amount_in(export, separator, text) fails BadRow { line: 2, .. }
          } else {
            expect amount_in(export, separator, text) == value
          }
        }
      }
    }
  }
}

test "between semicolons, any three digits after the point get the same advice" {
  expect amount_in(:purchases, ";", each("1.234", "0.990", "1.500.000", "1.500,00")) fails BadRow {
    line: 2,
    problem: "the point in amount could mark thousands, so write it like 1500 or 1.50",
  }
}

test "an exponent isn't taken for digits after the point" {
  expect amount_in(:costs, ";", each("1.5e3", "1.50e3", "1500.0")) == 1500
}

const non_letters: [Str] = ["", "", " ", "_", "-", ".", "2", "(", "\u{a0}", "–"]

// Each choice in turn gives a letter its case, and what comes before it.
fn disguised(letters: Str, choices: [u8; 8]) -> Text {
  var heading = ""
  for at, letter in letters.char_list() {
    choice = choices[at % choices.size]
    heading.add(non_letters[choice / 2 % non_letters.size])
    heading.push_char(if choice % 2 == 1 { unicode.upper_char(letter) } else { letter })
  }

  heading
}

test "a cost never loses its country or end date to a heading that starts like that column's" (
  choices: [u8; 8],
) {
  whole = [Cost { campaign: "A", country: "US", first_day: 0, last_day: 1, amount: 1 }]
  for (column, letters, value, other_column, other_value) in [
    ("country", "country", "US", "end_date", "1970-01-02"),
    ("end_date", "enddate", "1970-01-02", "country", "US"),
  ] {
    (header, row) = ("\ncampaign,date,cost,{other_column}", "A,1970-01-01,1,{other_value}")
    for ending in ["", "s", "code", "é"] {
      heading = disguised(letters + ending, choices)
      text = "{header},{heading}\n{row},{value}"
      if unicode.trim(heading).lower_ascii() == column {
        expect costs_in(text) == whole
      } else {
        expect costs_in(text) fails BadRow { line: 2, .. }
        expect costs_in("{header},{heading}, {column.upper_ascii()}\n{row},x,{value}") == whole
      }
    }

    // Any other heading is ignored.
    for unlike in ["x{letters}", "é{letters}", Text(letters.first_bytes(6)), "geo"] {
      expect costs_in("{header},{disguised(unlike, choices)}\n{row},{value}")
        == costs_in("{header}\n{row}")
    }
  }
}

test "only the costs' headings are checked for a misnamed column" {
  var history = History.new()
  export = each(Export.installs, :plays, :purchases)
  expect read(edit history, export, "{export.columns.join(",")},Country Code,End Date") succeeds
}

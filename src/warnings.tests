import ./dataset { Dataset }
import ./history { Cost, Origin, Purchase }

// One player, who installed for free on day 1, played every day after it, and paid on days 1 and 5.
fn tidy_history() -> History {
  var history = History.new()
  history.add_install("a", Origin { campaign: "A", country: "US", day: 1 })
  for day in 2..=5 { history.add_play("a", day) }
  for day in [1, 5] { history.add_purchase("a", Purchase { day, amount: 1 }) }
  history.add_cost(Cost { campaign: "A", country: none, first_day: 1, last_day: 1, amount: 0 })
  history
}

test "tidy data has no warnings" { expect Dataset.new(tidy_history(), 5).warnings == [] }

test "every row that's left out is reported, and so is a cost that bought nobody" {
  var history = tidy_history()
  history.add_install("a", Origin { campaign: "B", country: "US", day: 2 })
  for (id, day) in [("a", 0), ("b", 3), ("c", 3)] {
    history.add_play(id, day)
    history.add_purchase(id, Purchase { day, amount: 1 })
  }

  history.add_cost(Cost { campaign: "B", country: none, first_day: 2, last_day: 2, amount: 1500 })
  expect Dataset.new(history, 5).warnings == [
    "Repeated installs, left out: 1",
    "Plays with no install on or before their day, left out: 3",
    "Purchases with no install on or before their day, left out: 3",
    "Cost that matches no install, and still counts: 1,500.00",
  ]
}

test "cost for later days is reported once, and never as matching no install" {
  var history = tidy_history()
  history.add_install("b", Origin { campaign: "A", country: "US", day: 6 })
  history.add_cost(Cost { campaign: "A", country: none, first_day: 6, last_day: 6, amount: 1000 })
  history.add_cost(Cost { campaign: "B", country: none, first_day: 6, last_day: 9, amount: 200 })
  history.add_cost(Cost { campaign: "B", country: none, first_day: 5, last_day: 8, amount: 40 })
  expect Dataset.new(history, 5).warnings == [
    "Cost that matches no install, and still counts: 10.00",
    "Cost for days after 1970-01-06, which isn't counted yet: 1,230.00",
  ]
}

test "an export that stops early is reported, even if it has a date far in the future" {
  var history = tidy_history()
  history.add_play("a", 6)
  history.add_play("a", 50_000)
  history.add_purchase("a", Purchase { day: 50_000, amount: 1 })
  expect Dataset.new(history, 6).warnings == [
    "Plays go on to 2106-11-24, but nothing after 1970-01-07 counts.",
    "The purchases stop after 1970-01-06. If their export does, use an earlier --through.",
  ]
}

test "the days on which nobody played are counted, and the latest gap is named" {
  var history = tidy_history()
  for day in [20, 7] { history.add_play("a", day) }
  expect Dataset.new(history, 20).warnings[0]
    .starts_with("Nobody played on 13 days, most recently between 1970-01-08 and 1970-01-21.")
}

type FewDays = Int where 0 <= it <= 7

test "there's a warning just when a player's return could be judged by a day with no plays" (
  install_days: List<FewDays>,
  play_days: List<FewDays>,
  last_day: FewDays,
) {
  var history = History.new()
  for id, day in install_days {
    history.add_install("{id}", Origin { campaign: "A", country: "US", day })
  }

  for day in play_days { history.add_play("0", day) }

  var is_incomplete = not play_days.has(last_day)
  for installed in install_days {
    for day in installed + 1..=last_day {
      if not play_days.has(day) { is_incomplete = true }
    }
  }

  warnings = Dataset.new(history, last_day).warnings.join("\n")
  expect ["Nobody played", "The plays stop", "no plays"].any(words => warnings.contains(words))
    == is_incomplete

  // She has already given a last day, and only an earlier one can leave the missing days out.
  expect warnings.count("--through") == warnings.count("use an earlier --through")
}

const campaigns: [Str] = ["(organic)", "A", "B"]

type CampaignIndex = Int where 0 <= it < 3
type Country = us | de

data Install { campaign: CampaignIndex, country: Country, day: FewDays }

data Bill {
  campaign: CampaignIndex,
  country: Country?,
  day: FewDays,
  more_days: FewDays,
  is_free: Bool,
}

fn history_of(installs: [Install], bills: [Bill]) -> History {
  var history = History.new()
  for id, row in installs {
    origin = Origin { campaign: campaigns[row.campaign], country: row.country.name, day: row.day }
    history.add_install("{id}", origin)
  }

  for row in bills {
    history.add_cost(Cost {
      campaign: campaigns[row.campaign],
      country: row.country?.name,
      first_day: row.day,
      last_day: row.day + row.more_days,
      amount: if row.is_free { 0 } else { 0.01 },
    })
  }

  history
}

fn Bill.covers(self, install: Install) -> Bool {
  install.campaign == @campaign
    and install.country == (@country else install.country)
    and 0 <= install.day - @day <= @more_days
}

test "no player from a campaign is taken to be free without a cost row or a warning" (
  installs: [Install; 6],
  bills: List<Bill>,
  last_day: FewDays,
) {
  missed = installs
    .filter(row => row.day <= last_day and not bills.any(bill => bill.covers(row)))
    .map(row => campaigns[row.campaign])
    .filter(name => name != "(organic)")
  warnings = Dataset.new(history_of(installs, bills), last_day).warnings
    .filter(line => line.starts_with("No cost row"))
  if missed.is_empty() {
    expect warnings == []
  } else {
    players = missed.size.with_noun("player", "players")
    most = if missed.count(name => name == "B") * 2 > missed.size { "B" } else { "A" }
    expect warnings is [line]
      and line.contains("covers {players}. The campaign with the most is {most}.")
  }
}

test "there's a warning just when purchases start after the first install, and by the last day" (
  installs: List<Install>,
  bills: List<Bill>,
  purchase_days: List<FewDays>,
) {
  // Any row shows that the export has begun, even one that's left out. A cost isn't an install.
  var history = history_of(installs, bills)
  for day in purchase_days { history.add_purchase("0", Purchase { day, amount: 1 }) }

  for last_day in 0..=7 {
    warnings = Dataset.new(history, last_day).warnings
      .filter(line => line.starts_with("The purchases start"))
    if purchase_days.sorted() is [bought, ..]
        and installs.map(row => row.day).sorted() is [installed, ..]
        and installed < bought <= last_day {
      expect warnings is [line]
        and line.contains("on {date_text(bought)}, but the installs on {date_text(installed)}.")
    } else {
      expect warnings == []
    }
  }
}

test "a warning counts the costs that run from before any install into the first, by the last day" (
  installs: List<Install>,
  bills: [Bill; 6],
) {
  // With many installs, the first would nearly always be on day 0.
  few = installs.first_items(3)
  history = history_of(few, bills)
  count = bills.count(bill => {
    not bill.is_free
      and few.all(row => row.day > bill.day)
      and few.any(row => row.day <= bill.day + bill.more_days)
  })

  for last_day in 0..=7 {
    warnings =
      Dataset.new(history, last_day).warnings.filter(line => line.starts_with("The installs start"))
    if count > 0 and few.map(row => row.day).sorted() is [first, ..] and first <= last_day {
      expect warnings is [line]
        and line.contains("on {date_text(first)}, partway through {count} cost row")
    } else {
      expect warnings == []
    }
  }
}

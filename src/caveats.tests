import ./dataset { Dataset }
import ./history { Cost, Origin, Purchase }

// One player, who installed on day 1, played every day after it, and paid on day 5.
fn tidy_history() -> History {
  var history = History.new()
  history.add_install("a", Origin { campaign: "A", country: "US", day: 1 })
  for day in 2..=5 { history.add_play("a", day) }
  history.add_purchase("a", Purchase { day: 5, amount: 1 })
  history
}

test "tidy data has no caveats" { expect Dataset.new(tidy_history(), 5).caveats == [] }

test "every row that's left out is reported, and so is a cost that bought nobody" {
  var history = tidy_history()
  history.add_install("a", Origin { campaign: "B", country: "US", day: 2 })
  for (id, day) in [("a", 0), ("b", 3), ("c", 3)] {
    history.add_play(id, day)
    history.add_purchase(id, Purchase { day, amount: 1 })
  }

  history.add_cost(Cost { campaign: "B", country: none, first_day: 2, last_day: 2, amount: 1500 })
  expect Dataset.new(history, 5).caveats == [
    "Repeated installs, left out: 1",
    "Plays with no install on or before their day, left out: 3",
    "Purchases with no install on or before their day, left out: 3",
    "Cost that matches no install, and still counts: 1,500.00",
  ]
}

test "cost for later days is reported once, and never as matching no install" {
  var history = tidy_history()
  history.add_install("b", Origin { campaign: "A", country: "US", day: 6 })
  history.add_cost(Cost { campaign: "A", country: none, first_day: 6, last_day: 6, amount: 1000 })
  history.add_cost(Cost { campaign: "B", country: none, first_day: 6, last_day: 9, amount: 200 })
  history.add_cost(Cost { campaign: "B", country: none, first_day: 5, last_day: 8, amount: 40 })
  expect Dataset.new(history, 5).caveats == [
    "Cost that matches no install, and still counts: 10.00",
    "Cost for days after 1970-01-06, which isn't counted yet: 1,230.00",
  ]
}

test "an export that stops early is reported, even if it has a date far in the future" {
  var history = tidy_history()
  history.add_play("a", 6)
  history.add_play("a", 50_000)
  history.add_purchase("a", Purchase { day: 50_000, amount: 1 })
  expect Dataset.new(history, 6).caveats == [
    "Plays go on to 2106-11-24, but nothing after 1970-01-07 counts.",
    "The purchases stop after 1970-01-06. If their export does, use --through.",
  ]
}

test "the days on which nobody played are counted, and the latest gap is named" {
  var history = tidy_history()
  for day in [20, 7] { history.add_play("a", day) }
  expect Dataset.new(history, 20).caveats[0]
    .starts_with("Nobody played on 13 days, most recently between 1970-01-08 and 1970-01-21.")
}

type FewDays = Int where 0 <= it <= 7

test "there's a warning just when a player's return could be judged by a day with no plays" (
  install_days: List<FewDays>,
  play_days: List<FewDays>,
  last_day: FewDays,
) {
  var history = History.new()
  for id, day in install_days {
    history.add_install("{id}", Origin { campaign: "A", country: "US", day })
  }

  for day in play_days { history.add_play("0", day) }

  var is_incomplete = not play_days.has(last_day)
  for installed in install_days {
    for day in installed + 1..=last_day {
      if not play_days.has(day) { is_incomplete = true }
    }
  }

  warnings = Dataset.new(history, last_day).caveats.join("\n")
  expect ["Nobody played", "The plays stop", "no plays"].any(words => warnings.contains(words))
    == is_incomplete
}

fn installed_on_day_100() -> Cohort {
  var cohort = Cohort.new(Origin { campaign: "A", country: "US", day: 100 })
  cohort.add_player(
    "keen",
    [107, 101, 107, 107],
    [Purchase { day: 107, amount: 3 }, Purchase { day: 100, amount: 1 }],
  )
  cohort.add_player("just missed it", [106, 108], [Purchase { day: 108, amount: 50 }])
  cohort.add_player("never played", [], [])
  cohort.add_cost(10)
  cohort
}

test "a return counts once on that very day, and spending counts up to it" {
  expect installed_on_day_100().tally(Cutoff { age: 7, last_day: 107 })
    == Tally { players: 3, returned: 1, payers: 1, cost: 10, spent: 4 }
}

test "a cohort that's a day too new is in neither half of a rate, and nor is its cost" {
  expect installed_on_day_100().tally(Cutoff { age: 7, last_day: 106 })
    == Tally { new_players: 3, new_cost: 10 }
}

test "a payer counts once, from their first purchase above zero, whatever is refunded" {
  var cohort = Cohort.new(Origin { campaign: "A", country: "US", day: 0 })
  cohort.add_player(
    "a",
    [],
    [
      Purchase { day: 3, amount: 2 },
      Purchase { day: 0, amount: 0 },
      Purchase { day: 1, amount: -1 },
      Purchase { day: 2, amount: 0.01 },
      Purchase { day: 4, amount: -2.01 },
    ],
  )

  expect [0, 1, 2, 3, 4].map(age => cohort.tally(Cutoff { age, last_day: 4 }).payers)
    == [0, 0, 1, 1, 1]
}

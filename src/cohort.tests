fn installed_on_day_100() -> Cohort {
  var cohort = Cohort.new(Origin { campaign: "A", country: "US", day: 100 })
  cohort.add_player("keen", [107, 101, 107, 107])
  cohort.add_player("just missed it", [106, 108])
  cohort.add_player("never played", [])
  cohort
}

test "a player returned if they played on that very day, and counts once" {
  expect installed_on_day_100().tally(Cutoff { age: 7, last_day: 107 })
    == Tally { players: 3, returned: 1 }
}

test "a cohort that's a day too new is in neither half of the rate" {
  expect installed_on_day_100().tally(Cutoff { age: 7, last_day: 106 }) == Tally { new_players: 3 }
}

import ./money { Money }

// Returns the campaign, country, day and cost of each cohort.
fn shares_of(cost: Cost) -> List<Text> {
  var history = History.new()
  for id, (campaign, country, day) in [
    ("B", "US", 2),
    ("A", "US", 3),
    ("A", "US", 2),
    ("A", "US", 2),
    ("A", "DE", 2),
  ] {
    history.add_install("{id}", Origin { campaign, country, day })
  }

  history.add_cost(cost)
  Dataset.new(history, 9).cohorts.filter(cohort => cohort.cost != 0).map(cohort => {
    "{cohort.origin.campaign} {cohort.origin.country} {cohort.origin.day}: {cohort.cost}"
  })
}

fn cost_of_a(country: Text?, first_day: Day, last_day: Day, amount: Money) -> Cost {
  Cost { campaign: "A", country, first_day, last_day, amount }
}

test "a cost for one country and day goes to that cohort" {
  expect shares_of(cost_of_a("US", 2, 2, 5)) == ["A US 2: 5.00"]
}

test "a wider cost is shared equally among its players, to the cent" {
  expect shares_of(cost_of_a("US", 0, 3, 1)) == ["A US 2: 0.67", "A US 3: 0.33"]
  expect shares_of(cost_of_a(none, 2, 9, 8)) == ["A DE 2: 2.00", "A US 2: 4.00", "A US 3: 2.00"]
  expect shares_of(cost_of_a(none, 2, 3, 0.02)) == ["A DE 2: 0.01", "A US 2: 0.01"]
}

test "an odd cent goes to whoever lost most by rounding down" {
  expect shares_of(cost_of_a("US", 2, 3, 0.05)) == ["A US 2: 0.03", "A US 3: 0.02"]
  expect shares_of(cost_of_a(none, 2, 3, 0.01)) == ["A US 2: 0.01"]
}

test "a cost that bought nobody is kept, on its last day" {
  expect shares_of(cost_of_a("BR", 2, 2, 5)) == ["A BR 2: 5.00"]
  expect shares_of(cost_of_a(none, 4, 6, 5)) == ["A (unknown) 6: 5.00"]
}

test "each part of a cost that runs past the last day is a cost of its own" {
  expect shares_of(cost_of_a("US", 3, 12, 10)) == ["A US 3: 7.00", "A US 12: 3.00"]
  expect shares_of(cost_of_a(none, 9, 11, 2)) == ["A (unknown) 9: 0.66", "A (unknown) 11: 1.34"]
  expect shares_of(cost_of_a("US", 3, 10, 0.01)) == ["A US 10: 0.01"]
}

test "the largest cost can be cut, however far it runs" {
  expect shares_of(cost_of_a("US", 3, 2_000_002, 90_000_000_000_000_000))
    == ["A US 3: 315000000000.00", "A US 2000002: 89999685000000000.00"]
}

test "a cost of nothing that bought nobody makes no row" {
  var history = History.new()
  history.add_cost(cost_of_a("US", 2, 2, 0))
  expect Dataset.new(history, 9).cohorts.is_empty()
}

test "a thousand small costs don't all give their odd cent to one cohort" {
  var history = History.new()
  for country in ["DE", "US"] {
    history.add_install(country, Origin { campaign: "A", country, day: 2 })
  }

  for _ in 0..1000 { history.add_cost(cost_of_a(none, 2, 2, 0.03)) }
  expect Dataset.new(history, 9).cohorts.map(cohort => cohort.cost) == [15, 15]
}

import ./fee { no_fee }
import ./helpers
import ./history { Origin, Purchase }
import ./scope { Group }

fn curve_of(campaign: Str, age: days.Age) -> Curve? {
  dataset = helpers.example()
  scope = Scope {}.within(Group { dimension: :campaign, label: campaign })
  Curve.new(dataset.cohorts, scope, Cutoff { age, last_day: dataset.last_day })
}

test "a curve leaves out the too new at every age, and follows a refund down" {
  expect curve_of("Video", 7)
    == Curve { cost: 12, spent: [0, 4.98, 1.99, 1.99, 1.99, 1.99, 1.99, 7.97] }
}

test "a curve goes on as far as its youngest player has" {
  expect curve_of("Search", 7)?.last_age() == 13
  expect curve_of("Search", 1)?.last_age() == 1
  expect curve_of("Search", 14) is none
}

expect Curve { cost: 5, spent: [1, 5, 4, 5, 9] }.payback_age(no_fee) == 3
expect Curve { cost: 5, spent: [5] }.payback_age(no_fee) == 0
expect Curve { cost: 5, spent: [1, 6, 4] }.payback_age(no_fee) is none
expect Curve { cost: 10, spent: [10, 14.28, 14.29] }.payback_age(Fee { percent: 30 }) == 2

test "a cent that bought nobody doesn't cut the curve short" {
  var bought = Cohort.new(Origin { campaign: "A", country: "US", day: 0 })
  bought.add_player("a", [], [Purchase { day: 20, amount: 150 }])
  bought.add_cost(100)

  var nobody = Cohort.new(Origin { campaign: "A", country: "US", day: 53 })
  nobody.add_cost(0.01)

  curve = Curve.new([bought, nobody], Scope {}, Cutoff { age: 7, last_day: 60 })
  expect curve?.last_age() == 60 and curve?.payback_age(no_fee) == 20 and curve?.cost == 100.01
}

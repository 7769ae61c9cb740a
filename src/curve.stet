// A payback curve: what one fixed set of players had spent by each age.
import ./cohort { Cohort }
import ./days { Cutoff }
import ./money { Money }
import ./scope { Scope }

// `revenue` has an item for each age from 0. It runs to the chosen age, and then on for as long as
// every one of its players has had time to go.
pub data Curve { cost: Money, revenue: List<Money> } where revenue.size > 0

// Returns none if nothing in the scope has reached the chosen age.
pub fn Curve.new(cohorts: [Cohort], scope: Scope, cutoff: Cutoff) -> Curve? {
  // No player is shown at an age that they haven't had time to reach.
  claim if result is some(curve) {
    curve.last_age() >= cutoff.age and every cohort in cohorts {
      if scope.includes(cohort) and cutoff.last_day - cohort.origin.day >= cutoff.age {
        cutoff.last_day - cohort.origin.day >= curve.last_age()
      }
    }
  }

  counted =
    cohorts.filter(cohort => scope.includes(cohort) and cutoff.is_reached(cohort.origin.day))
  youngest = try counted.map(cohort => cohort.origin.day).max()

  var revenue = List.filled(cutoff.last_day - youngest + 1, Money(0))
  for cohort in counted {
    for purchase in cohort.purchases {
      age = purchase.day - cohort.origin.day
      if age < revenue.size { revenue[age] += purchase.amount }
    }
  }

  for age in 1..revenue.size { revenue[age] += revenue[age - 1] }
  Curve { cost: counted.sum(cohort => cohort.cost), revenue }
}

pub fn Curve.last_age(self) -> Size { @revenue.size - 1 }

// The age from which the cost stays covered. Refunds can undo an earlier one.
pub fn Curve.payback_age(self) -> Size? {
  last_short = @revenue.find_last_where(spent => spent < @cost) else return 0
  if last_short == @last_age() { none } else { last_short + 1 }
}

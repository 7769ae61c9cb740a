// A payback curve: what one fixed set of players had spent by each age.
import ./cohort { Cohort }
import ./days { Cutoff }
import ./fee { Fee, Revenue }
import ./history { spent_through }
import ./money { Money }
import ./report { sum_in_scope }
import ./scope { Scope }

// `spent` has an item for each age from 0. It runs to the chosen age, and then on for as long as
// every one of its players has had time to go.
pub data Curve { cost: Money, spent: List<Money> } where spent.size > 0

// Returns none if nothing in the scope has reached the chosen age.
pub fn Curve.new(cohorts: [Cohort], scope: Scope, cutoff: Cutoff) -> Curve? {
  claim result == Curve.of(scope.members(cohorts), cutoff)
  claim (result is not none) == cohorts.any(cohort => is_counted(cohort, scope, cutoff))

  // No player is shown at an age that they haven't had time to reach.
  claim if result is some(curve) {
    curve.last_age() >= cutoff.age and every cohort in cohorts {
      if is_counted(cohort, scope, cutoff) and cohort.players.size > 0 {
        cutoff.last_day - cohort.origin.day >= curve.last_age()
      }
    }
  }

  // It goes on as far as the youngest of them has got, and only a player can stop it.
  claim if result is some(curve) {
    if cohorts.any(cohort => is_counted(cohort, scope, cutoff) and cohort.players.size > 0) {
      any cohort in cohorts {
        is_counted(cohort, scope, cutoff)
          and cohort.players.size > 0
          and cutoff.last_day - cohort.origin.day == curve.last_age()
      }
    } else {
      curve.last_age() == cutoff.age
    }
  }

  // It follows the same players from end to end.
  claim if result is some(curve) {
    every age, spent in curve.spent {
      spent.units == cohorts.sum(cohort => if is_counted(cohort, scope, cutoff) {
        cohort.spent_by(age)
      } else {
        0
      })
    }
  }

  // It agrees with its row.
  claim if result is some(curve) {
    curve.cost.units == sum_in_scope(cohorts, scope, cutoff, :cost)
      and curve.spent[cutoff.age].units == sum_in_scope(cohorts, scope, cutoff, :spent)
  }

  Curve.of(scope.members(cohorts), cutoff)
}

// The curve of a row whose cohorts have already been found.
pub fn Curve.of(members: [read Cohort], cutoff: Cutoff) -> Curve? {
  claim (result is not none) == members.any(cohort => has_reached(cohort, cutoff))
  claim if result is some(curve) { is_last_age(curve.last_age(), members, cutoff) }
  claim if result is some(curve) {
    curve.cost.units == members.sum(cohort => cohort.contribution(cutoff, :cost))
  }

  claim if result is some(curve) {
    every age, spent in curve.spent {
      spent.units
        == members.sum(cohort => if has_reached(cohort, cutoff) { cohort.spent_by(age) } else { 0 })
    }
  }

  var counted = List<read Cohort>(), cost = Money(0), ages = List<Int>()
  for at, cohort in members {
    invariant identical(counted, members[..at].filter(done => has_reached(done, cutoff)))
    invariant every done in members[..at] {
      if limits_curve(done, cutoff) { ages.has(cutoff.last_day - done.origin.day) }
    }

    invariant every age in ages {
      any done in members {
        limits_curve(done, cutoff) and cutoff.last_day - done.origin.day == age
      }
    }

    if not cutoff.is_reached(cohort.origin.day) { continue }
    counted.push(cohort)
    cost += cohort.cost
    if cohort.players.size > 0 { ages.push(cutoff.last_day - cohort.origin.day) }
  }

  if counted.is_empty() { return none }
  Curve { cost, spent: spent_by_age(counted, ages.min() else cutoff.age) }
}

pub spec fn has_reached(cohort: Cohort, cutoff: Cutoff) -> Bool {
  cutoff.last_day - cohort.origin.day >= cutoff.age
}

pub spec fn limits_curve(cohort: Cohort, cutoff: Cutoff) -> Bool {
  has_reached(cohort, cutoff) and cohort.players.size > 0
}

// It's the age of the youngest player who counts, or if there's none, the chosen age.
spec fn is_last_age(age: Int, members: [Cohort], cutoff: Cutoff) -> Bool {
  if not members.any(cohort => limits_curve(cohort, cutoff)) { return age == cutoff.age }
  members.any(cohort => limits_curve(cohort, cutoff) and cutoff.last_day - cohort.origin.day == age)
    and members.all(
      cohort => not limits_curve(cohort, cutoff) or cutoff.last_day - cohort.origin.day >= age
    )
}

spec fn is_counted(cohort: Cohort, scope: Scope, cutoff: Cutoff) -> Bool {
  scope.includes(cohort) and cutoff.last_day - cohort.origin.day >= cutoff.age
}

fn spent_by_age(cohorts: [read Cohort], last_age: Size) -> List<Money> {
  claim result.size == last_age + 1
  claim every age, spent in result { spent.units == cohorts.sum(cohort => cohort.spent_by(age)) }

  var daily = List.filled(last_age + 1, Money(0))
  for at, cohort in cohorts {
    invariant every age in 0..daily.size {
      total_through(daily, age) == cohorts[..at].sum(done => done.spent_by(age))
    }

    add_purchases(edit daily, cohort)
  }

  running_totals(daily)
}

spec fn total_through(daily: [Money], age: Int) -> Int {
  daily[..age + 1].sum(amount => amount.units)
}

// Adds each purchase to the amount for its age, if there is one.
fn add_purchases(edit daily: [Money], cohort: Cohort) {
  claim every age in 0..daily.size {
    total_through(daily, age) == total_through(old daily, age) + cohort.spent_by(age)
  }

  for at, purchase in cohort.purchases {
    invariant every through in 0..daily.size {
      total_through(daily, through)
        == total_through(old daily, through)
          + spent_through(cohort.purchases[..at], cohort.origin.day + through)
    }

    age = purchase.day - cohort.origin.day
    if age < daily.size { daily[age] += purchase.amount }
  }
}

fn running_totals(daily: [Money]) -> List<Money> {
  claim result.size == daily.size
  claim every age, total in result { total.units == total_through(daily, age) }

  var totals = List<Money>(), total = Money(0)
  for amount in daily {
    total += amount
    totals.push(total)
  }

  totals
}

pub fn Curve.last_age(self) -> Size { @spent.size - 1 }

pub fn Curve.revenue(self, age: Size, fee: Fee) -> Revenue {
  require age < @spent.size
  claim result.parts == @spent[age].units * (10_000 - fee.percent.units)

  fee.taken_off(@spent[age])
}

// The age from which the cost stays covered. Refunds can undo an earlier one.
pub fn Curve.payback_age(self, fee: Fee) -> Size? {
  claim (result is none) == not @revenue(@spent.size - 1, fee).covers(@cost)
  claim if result is some(first) {
    first < @spent.size
      and (first == 0 or not @revenue(first - 1, fee).covers(@cost))
      and every age in first..@spent.size { @revenue(age, fee).covers(@cost) }
  }

  last_short = @spent.find_last_where(spent => not fee.taken_off(spent).covers(@cost)) else return 0
  if last_short == @last_age() { none } else { last_short + 1 }
}

import ./fee { no_fee }
import ./money { Money }

type Days = Int where 0 <= it <= 400

test "the figures are the chosen age's, and the latest others that fit, up to five in all" (
  chosen: Days,
  more_days: Days,
) {
  // This pays back one percent a day.
  last_age = chosen + more_days
  curve = Curve { cost: 100, spent: List.filled_by(last_age + 1, age => Money.units(age * 100)) }
  others = List
    .filled_by(last_age + 1, age => Int(age))
    .filter(age => age != chosen and (age == last_age or usual_ages.any(usual => usual == age)))
  choices = List.filled_by(5, count => {
    (others.last_items(count).list() + [chosen]).sorted()
      .map(age => "day {age}: {age}.0%")
      .join("  ")
  })

  for width in 0..=90 {
    expect milestones(curve, no_fee, chosen, width)
      == (choices.last_where(text => text.size <= width) else choices[0])
  }
}

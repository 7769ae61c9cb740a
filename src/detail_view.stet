// The screen for a row that has been opened.
import extra/term_ui as ui
import ./chart
import ./columns { rate_text }
import ./curve { Curve }
import ./days { Age, usual_ages }
import ./detail { Detail }
import ./money { money_text }
import ./styles
import ./tally { Tally }

pub fn show(detail: Detail, age: Age) {
  if detail.curve is some(curve) {
    ui.text(summary(detail.tally))
    ui.panel(curve_title(curve), height: :weighted(2), padding: (1, 0), () => {
      ui.canvas((edit frame) => chart.draw(edit frame, curve, age))
      ui.label(milestones(curve, age), align: :right)
    })
  } else {
    ui.text("Nobody here has reached day {age}, so there's no curve yet.", style: styles.muted)
  }
}

fn summary(tally: Tally) -> Text {
  returned = "{tally.returned.with_commas()} of {tally.players.with_commas()} returned"
  recovered = "{money_text(tally.revenue)} of {money_text(tally.cost)} recovered"
  "{returned} ({rate_text(tally.return_rate())})    {recovered} ({rate_text(tally.recovery_rate())})"
}

fn curve_title(curve: Curve) -> Text {
  if curve.cost == 0 { return "Revenue, with no cost to pay back" }
  age = curve.payback_age() else return "Payback: not yet, by day {curve.last_age()}"
  "Payback: on day {age}"
}

// The curve's exact values at its last few ages of note.
fn milestones(curve: Curve, chosen_age: Age) -> Text {
  var ages: List<Int> = [chosen_age, curve.last_age()]
  for age in usual_ages {
    if age < curve.last_age() { ages.push(age) }
  }

  ages.sort()
  ages.dedup()
  ages.last_items(5)
    .map(age => "day {age}: {chart.level_text(curve, curve.revenue[age])}")
    .join("  ")
}

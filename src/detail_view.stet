// The screen for a row that has been opened.
import extra/term_ui as ui
import ./chart
import ./cohort { Cohort }
import ./curve { Curve }
import ./days { Age, Cutoff, usual_ages }
import ./detail { Detail }
import ./fee { Fee }
import ./measures { rate_text }
import ./money { money_text }
import ./styles
import ./tally { Tally }

const player_columns = [
  ui.TableColumn { title: "Player" },
  ui.TableColumn { title: "Campaign" },
  ui.TableColumn { title: "Country", width: :at_most(16) },
  ui.TableColumn { title: "Installed", width: :fixed(11) },
  ui.TableColumn { title: "Counts from", width: :fixed(12) },
]

// Returns the position that's now selected among the players who are too new.
pub fn show(detail: Detail, cohorts: [Cohort], cutoff: Cutoff, fee: Fee, selected: Size) -> Size {
  payback_panel(detail, fee, cutoff.age)
  too_new_panel(detail, cohorts, cutoff, selected)
}

fn payback_panel(detail: Detail, fee: Fee, age: Age) {
  if detail.curve is some(curve) {
    ui.text(summary(detail.tally, fee))
    ui.panel(curve_title(curve, fee), height: :weighted(5), padding: (1, 0), () => {
      ui.canvas((edit frame) => chart.draw(edit frame, curve, fee, age))
      ui.with_size(height: :fixed(1), (width, _) => {
        ui.label(milestones(curve, fee, age, width), align: :right)
      })
    })
  } else {
    ui.text("Nobody here has reached day {age}, so there's no curve yet.", style: styles.muted)
  }
}

fn too_new_panel(detail: Detail, cohorts: [Cohort], cutoff: Cutoff, selected: Size) -> Size {
  players = detail.tally.new_players.with_noun("player", "players")
  title = "Too new to count: {players}, and {money_text(detail.tally.new_cost)} of cost"
  if detail.too_new.is_empty() {
    ui.label(title, style: styles.muted)
    return 0
  }

  var position = selected
  ui.panel(title, height: :weighted(3), padding: (1, 0), () => {
    position = ui.table_list(
      "too new",
      player_columns,
      detail.too_new.size,
      selected,
      (at, column) => {
        found = detail.too_new[at]
        ui.label(player_cell(cohorts[found.cohort], found.player, column, cutoff))
      },
    )
  })

  position
}

fn player_cell(cohort: Cohort, player: Size, column: Size, cutoff: Cutoff) -> Text {
  match column {
    0 => cohort.players[player]
    1 => cohort.origin.campaign
    2 => cohort.origin.country
    3 => days.date_text(cohort.origin.day)
    else => cutoff.day_reached_text(cohort.origin.day)
  }
}

fn summary(tally: Tally, fee: Fee) -> Text {
  returned = "{tally.returned.with_commas()} of {tally.players.with_commas()} returned"
  recovered = "{money_text(tally.rounded_revenue(fee))} of {money_text(tally.cost)} recovered"
  "{returned} ({rate_text(tally.return_rate())})    {recovered} ({rate_text(tally.payback_rate(fee))})"
}

fn curve_title(curve: Curve, fee: Fee) -> Text {
  if curve.cost == 0 { return "Revenue, with no cost to pay back" }
  age = curve.payback_age(fee) else return "Payback: not yet, by day {curve.last_age()}"
  "Payback: on day {age}"
}

// The curve's exact values at the chosen age, and at its last few others of note. The earliest of
// those make way if there's no room.
fn milestones(curve: Curve, fee: Fee, chosen_age: Age, width: Size) -> Text {
  var ages: List<Int> = [chosen_age, curve.last_age()]
  for age in usual_ages {
    if age < curve.last_age() { ages.push(age) }
  }

  ages.sort()
  ages.dedup()
  loop {
    figures =
      ages.map(age => "day {age}: {chart.level_text(curve, curve.revenue(age, fee))}").join("  ")
    if ages.size == 1 or (ages.size <= 5 and figures.char_count() <= width) { return figures }
    _ = ages.remove(if ages[0] == chosen_age { 1 } else { 0 })
  }
}

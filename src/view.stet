// What surrounds every screen: the heading, the keys, the warnings and the help.
import extra/term_ui as ui
import ./app { App }
import ./days
import ./detail_view
import ./fee { Fee }
import ./filter_view
import ./grid_view
import ./scope { Scope }
import ./styles
import ./table_view

const help = """
  Players   have had time to reach the chosen age. The install day is 0.
  Returned  played on exactly that day.
  Cost      is those players' share of what was spent.
  Revenue   is what they spent up to and on that day, less refunds,
            and less the store's fee if you start with --fee PERCENT.
            That's for exports that don't already have it taken off.
            A refund gives its fee back, and Payers ignores the fee.
  Payback   is revenue over cost.
  Too new   are left out of every figure, and so is their cost.

  ↑ ↓    choose a row
  → ←    descend into it, and go back
  Enter  open it, for its payback curve and the players too new
  + -    change the age by a day
  ] [    go to the next or previous usual age, such as 7, 14 or 30
  g      group by campaign, country or week
  f c    filter, and clear the filter
  v      step through the four grids, and back to the table
  m      in a grid, switch who is counted
  s      sort by the next column, or in a grid by name or the chosen age
  w      show warnings about the data

  A grid shows one measure at several ages, with the chosen one in [ ].
  There are grids of Payback, Return, Payers and Revenue per player.

  Payers     is the share who had bought something by that age. Each
             counts once, and a refund doesn't undo it.
  CPI        is cost over players. Both are as counted at day 0.
  Paid back  is the day from which the curve stays at or above its cost.

  All old enough counts everyone who has reached each column's age. Use
  it to compare rows down a column. A * means that some of the row's
  players are left out, so payback can fall along a row with no refund.

  Same players counts just those who have reached the chosen age, as far
  as the youngest has got. Use it to read along a row, and see how one
  set of players paid back. Choose a higher age to see further.
  """

// This runs again after every key, so the state changes only inside a handler.
pub fn show(edit app: App) {
  if app.opened is some(detail) {
    heading(app, detail.scope)
    ui.column(height: :fill, () => {
      app.selected_player =
        detail_view.show(detail, app.dataset.cohorts, app.cutoff, app.fee, app.selected_player)
    })

    ui.label("↑ ↓ players  ← back  + - [ ] age  ? help  q quit", style: styles.muted)
    if is_back_pressed() or ui.is_pressed(:enter) { app.close() }
  } else {
    heading(app, app.scope)
    app.select(match app.view {
      :table => table_view.show(app)
      :grid(measure, counts) => grid_view.show(app, measure, counts)
    })

    ui.label(
      "→ ← level  ↵ open  v view  g group  f filter  s sort  +- [] age  ? help  q quit",
      style: styles.muted,
    )
    row_keys(edit app)
  }

  age_keys(edit app)
  if ui.is_pressed(:char('q')) { ui.quit() }
  if ui.is_pressed(:char('w')) { app.shows_warnings = true }
  if app.shows_warnings { warnings_dialog(edit app) }
  if ui.is_pressed(:char('?')) { app.shows_help = true }
  if app.shows_help { help_dialog(edit app) }

  picker = copy app.picker
  if picker is some(tab) { filter_view.show(edit app, tab) }
}

fn heading(app: App, scope: Scope) {
  ui.row(gap: 2, () => {
    ui.label("Day {app.cutoff.age} after installing", style: styles.heading, width: :fill)
    count = app.dataset.warnings.size
    if count > 0 {
      ui.label("{count.with_noun("warning", "warnings")} (w)", style: styles.warning)
    }

    ui.label("Data through {days.date_text(app.cutoff.last_day)}", style: styles.muted)
  })

  ui.row(gap: 2, () => {
    ui.label(scope.title(), width: :fill)
    ui.label(scope.filter_summary(), style: styles.warning)
  })

  if app.opened is none and app.view is :grid(measure, _) {
    ui.text("{measure.title} by age · {app.counting.title} (m)", style: styles.heading)
  }

  rule_with_fee(app.fee)
}

// The lines above have no room to spare at 80 columns, so the fee is named at the end of this one.
fn rule_with_fee(fee: Fee) {
  ui.row(gap: 1, () => {
    ui.column(width: :fill, () => ui.separator())
    if fee.percent > 0 { ui.label("after {fee}% fee", style: styles.heading) }
  })
}

fn is_back_pressed() -> Bool {
  ui.is_pressed(:left) or ui.is_pressed(:escape) or ui.is_pressed(:backspace)
}

// The keys of the table and the grids.
fn row_keys(edit app: App) {
  if ui.is_pressed(:enter) { app.open() }
  if ui.is_pressed(:right) { app.descend() }
  if is_back_pressed() { app.ascend() }
  if ui.is_pressed(:char('v')) { app.next_view() }
  if ui.is_pressed(:char('g')) { app.regroup() }
  if ui.is_pressed(:char('f')) { app.open_filter(app.dimension) }
  if ui.is_pressed(:char('c')) { app.clear_filter() }
  if app.view is :table {
    if ui.is_pressed(:char('s')) { app.sort_by_next_column() }
  } else {
    if ui.is_pressed(:char('s')) { app.switch_grid_order() }
    if ui.is_pressed(:char('m')) { app.switch_counting() }
  }
}

fn age_keys(edit app: App) {
  if ui.is_pressed(:char('+')) or ui.is_pressed(:char('=')) { app.add_to_age(1) }
  if ui.is_pressed(:char('-')) { app.add_to_age(-1) }
  if ui.is_pressed(:char(']')) { app.next_usual_age() }
  if ui.is_pressed(:char('[')) { app.previous_usual_age() }
}

fn warnings_dialog(edit app: App) {
  ui.dialog("warnings", "Warnings about the data", width: :fixed(76), gap: 1, () => {
    for warning in app.dataset.warnings { ui.text(warning) }
    if app.dataset.warnings.is_empty() { ui.text("There are none.") }
    if is_dismissed('w') { app.shows_warnings = false }
  })
}

fn help_dialog(edit app: App) {
  ui.dialog("help", "Help (Page Down and Page Up scroll)", width: :fixed(76), gap: 1, () => {
    ui.text(help)
    if is_dismissed('?') { app.shows_help = false }
  })
}

// Ends a dialog that's only to be read, and returns true if it should close.
fn is_dismissed(opening_key: Char) -> Bool {
  ui.label("Enter close", style: styles.muted)
  if ui.is_pressed(:char('q')) { ui.quit() }
  ui.is_pressed(:enter) or ui.is_pressed(:escape) or ui.is_pressed(:char(opening_key))
}

// What the screen shows, and what each key does.
import extra/term_ui as ui
import extra/tui { Style }
import ./app { App }
import ./columns { Column }
import ./days
import ./report { Row }

const heading_style = Style { color: :cyan, bold: true }
const muted = Style { dim: true }

// This runs again after every key, so the state changes only inside a handler.
pub fn show(edit app: App) {
  heading(app)
  report_table(edit app)
  navigation_keys(edit app)
  age_keys(edit app)
  if ui.is_pressed(:char('q')) { ui.quit() }
  ui.label("→ ← descend, back  g group  + - [ ] age  q quit", style: muted)
}

fn heading(app: App) {
  ui.row(gap: 2, () => {
    ui.label("Day {app.cutoff.age} after installing", style: heading_style, width: :fill)
    ui.label("Data through {days.date_text(app.cutoff.last_day)}", style: muted)
  })

  ui.label(app.scope.title())
  ui.separator()
}

fn report_table(edit app: App) {
  headings = Column.all.map(column => ui.TableColumn {
    title: if column is :label { app.dimension.title } else { column.title },
    width: if column is :label { :fill } else { :fit },
    align: alignment(column),
  })

  report = app.report
  selected = ui.table_list("rows", headings, report.rows.size + 1, app.selected, (at, index) => {
    row = if at == 0 { Row { label: "Total", tally: report.total } } else { report.rows[at - 1] }
    column = Column.all[index]
    style = Style { bold: at == 0, dim: row.tally.players == 0 }
    ui.label(column.cell(row), style: style, align: alignment(column))
  })

  app.select(selected)
}

fn alignment(column: Column) -> ui.Align {
  if column is :label { :left } else { :right }
}

fn navigation_keys(edit app: App) {
  if ui.is_pressed(:right) { app.descend() }
  if ui.is_pressed(:left) or ui.is_pressed(:escape) or ui.is_pressed(:backspace) { app.ascend() }
  if ui.is_pressed(:char('g')) { app.regroup() }
}

fn age_keys(edit app: App) {
  if ui.is_pressed(:char('+')) or ui.is_pressed(:char('=')) { app.add_to_age(1) }
  if ui.is_pressed(:char('-')) { app.add_to_age(-1) }
  if ui.is_pressed(:char(']')) { app.next_usual_age() }
  if ui.is_pressed(:char('[')) { app.previous_usual_age() }
}

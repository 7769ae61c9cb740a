// The screen for the table: several measures, all at the chosen age.
import extra/term_ui as ui
import ./app { App }
import ./measures { Measure, Order, table_measures }
import ./styles { min_name_width, total_label }

// One of the columns that follow the names.
data FigureColumn { measure: Measure, title: Text, width: Size }

// Returns the position of the row that's now selected.
pub fn show(app: App) -> Size {
  var selected = app.selected
  ui.with_size((width, _) => {
    selected = row_list(app, columns_that_fit(all_columns(app), app.sorting.table_order, width))
  })

  selected
}

fn row_list(app: App, shown: [FigureColumn]) -> Size {
  names = ui.TableColumn { title: app.dimension.title, width: :fill, align: :left }

  // The widths are fixed, since `:fit` would keep that of whatever was in that position before.
  headings = [names] + shown.map(column => ui.TableColumn {
    title: column.title,
    width: :fixed(column.width),
    align: :right,
  })

  ui.table_list("rows", headings, app.report.rows.size + 1, app.selected, (at, index) => {
    is_total = at == 0
    label: Str = if is_total { total_label } else { app.report.rows[at - 1].label }
    tally = if is_total { app.report.total } else { app.report.rows[at - 1].tally }
    if index == 0 {
      return ui.label(label, style: styles.row_style(tally, is_total))
    }

    measure = shown[index - 1].measure
    ui.label(
      measure.cell(tally, app.fee),
      style: styles.cell_style(tally, measure, app.fee, is_total),
      align: :right,
    )
  })
}

fn all_columns(app: App) -> List<FigureColumn> {
  var tallies = app.report.rows.map(row => row.tally)
  tallies.push(app.report.total)
  table_measures.map(measure => {
    arrow = if app.sorting.table_order.measure == measure { "↓" } else { "" }
    title = "{arrow}{measure.title}"
    width = max(title.char_count(), measure.widest_figure(tallies, app.fee))
    FigureColumn { measure, title, width }
  })
}

// Drops the counts behind the rates until the names have room. Opening a row still shows them.
fn columns_that_fit(
  take shown: List<FigureColumn>,
  order: Order,
  width: Size,
) -> List<FigureColumn> {
  for spare in [Measure.returned, :revenue, :cost] {
    needed = min_name_width + 1 + shown.sum(column => column.width + 1)
    if needed > width and order.measure != spare { shown.retain(column => column.measure != spare) }
  }

  shown
}

// The screen for the table: several measures, all at the chosen age.
import extra/term_ui as ui
import ./app { App }
import ./columns { Column, table_columns }
import ./report { Row }
import ./styles { min_name_width, total_label }

data TableColumn { column: Column, title: Text, width: Size }

// Returns the position of the row that's now selected.
pub fn show(app: App) -> Size {
  var selected = app.selected
  ui.with_size((width, _) => {
    selected = row_list(app, columns_that_fit(all_columns(app), app.order, width))
  })

  selected
}

fn row_list(app: App, shown: [TableColumn]) -> Size {
  // The widths are fixed, since `:fit` would keep that of whatever was in that position before.
  headings = shown.map(each => ui.TableColumn {
    title: each.title,
    width: if each.column is :label { :fill } else { :fixed(each.width) },
    align: alignment(each.column),
  })

  total = total_row(app)
  ui.table_list("rows", headings, app.report.rows.size + 1, app.selected, (at, index) => {
    row = if at == 0 { total } else { app.report.rows[at - 1] }
    column = shown[index].column
    ui.label(
      column.cell(row, app.fee),
      style: styles.cell_style(row, column, app.fee, is_total: at == 0),
      align: alignment(column),
    )
  })
}

fn total_row(app: App) -> Row { Row { label: total_label, tally: app.report.total } }

fn alignment(column: Column) -> ui.Align {
  if column is :label { :left } else { :right }
}

fn all_columns(app: App) -> List<TableColumn> {
  total = total_row(app)
  table_columns.map(column => {
    if column is :label {
      return TableColumn { column, title: app.dimension.title, width: min_name_width }
    }

    title: Text = if column == app.order { "↓{column.title}" } else { column.title }
    widest =
      max(column.cell(total, app.fee).char_count(), column.widest_figure(app.report.rows, app.fee))
    TableColumn { column, width: max(title.char_count(), widest), title }
  })
}

// Drops the counts behind the rates until the names have room. Opening a row still shows them.
fn columns_that_fit(
  take shown: List<TableColumn>,
  order: Column,
  width: Size,
) -> List<TableColumn> {
  for spare in [Column.returned, :revenue, :cost] {
    needed = shown.sum(each => each.width + 1)
    if needed > width and spare != order { shown.retain(each => each.column != spare) }
  }

  shown
}

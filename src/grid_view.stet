// The screen for a grid: one measure, with a column for each age.
import extra/term_ui as ui
import extra/tui { Style }
import ./app { App }
import ./days { Age }
import ./fee { Fee }
import ./grid { Counting, Grid, GridRow }
import ./measures { Measure, no_figure }
import ./styles { min_name_width, total_label }

type Content =
  | label
  | start(Measure)  // a figure for what the row counts at day 0
  | cell(measure: Measure, at: Size)
  | paid_back

data GridColumn {
  content: Content,
  title: Text,
  width: Size,
  is_chosen: Bool = false,
  has_stars: Bool = false,
}

// Returns the position of the row that's now selected.
pub fn show(app: App, measure: Measure, counts: Grid) -> Size {
  var selected = app.selected
  ui.with_size((width, _) => {
    shown = columns_that_fit(all_columns(app, counts, measure), counts.ages, app.cutoff.age, width)
    if room_for_names(shown, width) < 1 { return ui.text("Too narrow", style: styles.warning) }

    selected = row_list(app, counts, shown)
    note(legend(app.counting, app.cutoff.age), styles.muted)
    if shown.count(column => column.content is :cell(_, _)) < counts.ages.size {
      note("Some ages are hidden, for lack of room", styles.warning)
    }
  })

  selected
}

// A note may wrap, but not so far that it leaves no room for the rows.
fn note(text: Str, style: Style) {
  ui.column(height: :at_most(4), () => ui.text(text, style: style))
}

fn row_list(app: App, counts: Grid, shown: [GridColumn]) -> Size {
  headings = shown.map(column => ui.TableColumn {
    title: column.title,
    width: if column.content is :label { :fill } else { :fixed(column.width) },
    align: column.alignment(),
  })

  ui.table_list("rows", headings, app.report.rows.size + 1, app.selected, (at, index) => {
    label: Str = if at == 0 { total_label } else { app.report.rows[at - 1].label }
    row = if at == 0 { counts.total } else { counts.rows[label] }
    column = shown[index]
    ui.label(
      column.text(label, row, app.fee),
      style: column.style(row, app.fee, is_total: at == 0),
      align: column.alignment(),
    )
  })
}

fn columns_that_fit(
  take shown: List<GridColumn>,
  ages: [Age],
  chosen: Age,
  width: Size,
) -> List<GridColumn> {
  wanted = shown[0].width
  if room_for_names(shown, width) < wanted {
    shown.retain(column => column.content != :start(:cost_per_player))
  }

  for age in reverse ages.sorted_by(each => ((each - chosen).abs(), each)) {
    if age != chosen and room_for_names(shown, width) < wanted {
      shown.retain(column => not (column.content is :cell(_, at) and ages[at] == age))
    }
  }

  // These only go if a figure would be cut short, or the names couldn't be read at all.
  for spare in [Content.paid_back, :start(:players)] {
    if room_for_names(shown, width) < total_label.size {
      shown.retain(column => column.content != spare)
    }
  }

  shown
}

// There's a space before each column of figures, and the last may have a scrollbar after it.
fn room_for_names(shown: [GridColumn], width: Size) -> Int {
  width - 1 - shown.sum(column => if column.content is :label { 0 } else { column.width + 1 })
}

fn legend(counting: Counting, chosen: Age) -> Text {
  match counting {
    :all_old_enough => "* leaves out players who haven't reached that age yet"
    :same_players => "Every age counts just the players who have reached day {chosen}"
  }
}

fn all_columns(app: App, counts: Grid, measure: Measure) -> List<GridColumn> {
  var rows: List<read GridRow> = [counts.total]
  for _, row in counts.rows { rows.push(row) }

  var found: List<GridColumn> = [
    GridColumn { content: :label, title: app.dimension.title, width: name_width(app) },
    start_column(rows, :players, app.fee),
    start_column(rows, :cost_per_player, app.fee),
  ]
  for at, age in counts.ages { found.push(age_column(app, rows, measure, at, age)) }

  if app.counting is :same_players and measure is :payback_rate {
    found.push(paid_back_column(rows))
  }

  found
}

// Names get the room that they do in the table, unless they're all shorter, as weeks are.
fn name_width(app: App) -> Size {
  longest = app.report.rows.map(row => row.label.size).max() else 0
  min(min_name_width, max(longest, max(app.dimension.title.size, total_label.size)))
}

fn start_column(rows: [read GridRow], measure: Measure, fee: Fee) -> GridColumn {
  widest = measure.widest_figure(rows.map(row => row.start()), fee)
  GridColumn {
    content: :start(measure),
    title: measure.title,
    width: max(measure.title.size, widest),
  }
}

fn age_column(app: App, rows: [read GridRow], measure: Measure, at: Size, age: Age) -> GridColumn {
  is_chosen = age == app.cutoff.age
  arrow = if app.sorting.sorts_grids_by_figure { "↓" } else { "" }
  var title = if is_chosen { "{arrow}[{age}]" } else { "{age}" }
  var widest = measure.widest_figure(rows.filter_map(row => row.cells[at]), app.fee)
  has_stars = rows.any(row => has_star(row, measure, at, app.fee))
  if has_stars {
    title.add(" ")
    widest += 1
  }

  width = max(title.char_count(), widest)
  GridColumn { content: :cell(measure, at), title, width, is_chosen, has_stars }
}

fn paid_back_column(rows: [read GridRow]) -> GridColumn {
  title = "Paid back"
  var width = title.size
  for row in rows { width = max(width, paid_back_text(row).char_count()) }

  GridColumn { content: :paid_back, title, width }
}

fn paid_back_text(row: GridRow) -> Text {
  if row.start().cost == 0 { return no_figure }
  if row.payback_age is some(age) { "day {age}" } else { "not yet" }
}

// A star marks a figure that leaves out some of those whom day 0 counts.
fn has_star(row: GridRow, measure: Measure, at: Size, fee: Fee) -> Bool {
  row.cells[at] is some(cell)
    and cell.players < row.start().players
    and measure.figure(cell, fee) is not none
}

fn GridColumn.text(self, label: Str, row: GridRow, fee: Fee) -> Text {
  match @content {
    :label => label
    :paid_back => paid_back_text(row)
    :start(measure) => measure.cell(row.start(), fee)
    :cell(measure, at) => {
      cell = row.cells[at] else return ""

      // The space keeps the digits in line with those that have a star.
      mark = if has_star(row, measure, at, fee) { "*" } else if @has_stars { " " } else { "" }
      measure.cell(cell, fee) + mark
    }
  }
}

fn GridColumn.style(self, row: GridRow, fee: Fee, is_total: Bool) -> Style {
  usual = if @content is :cell(measure, at) and row.cells[at] is some(cell) {
    styles.cell_style(cell, measure, fee, is_total)
  } else {
    styles.row_style(row.start(), is_total)
  }

  Style { ..usual, bold: usual.bold or @is_chosen }
}

fn GridColumn.alignment(self) -> ui.Align {
  if @content is :label { :left } else { :right }
}

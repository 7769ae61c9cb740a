// What the screen shows, and what each key does.
import extra/term_ui as ui
import ./app { App }

const columns = [
  ui.TableColumn { title: "Campaign" },
  ui.TableColumn { title: "Players", width: :fit, align: :right },
]

// This runs again after every key, so the state changes only inside a handler.
pub fn show(edit app: App) {
  app.selected = ui.table_list("rows", columns, app.rows.size, app.selected, (at, column) => {
    row = app.rows[at]
    text = if column == 0 { row.label } else { row.players.with_commas() }
    ui.label(text, align: columns[column].align)
  })

  if ui.is_pressed(:char('q'), help: "quit") { ui.quit() }
  ui.key_help()
}

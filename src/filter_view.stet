// The dialog in which campaigns, countries and weeks are ticked or hidden.
import extra/term_ui as ui
import ./app { App, Picker }
import ./cohort { Dimension }
import ./styles

pub fn show(edit app: App, picker: Picker) {
  ui.dialog("filter", "Filter", width: :fixed(62), height: :percent(75), () => {
    var tab: Size = Int(picker.dimension)
    ui.tabs(
      "dimension",
      Dimension.all.map(dimension => dimension.title),
      edit tab,
      takes_focus: false,
    )
    if tab != Int(picker.dimension) { app.open_filter(Dimension.all[tab]) }

    ui.separator()
    ui.component(picker.dimension.name, () => checklist(edit app, picker))
    ui.label("← → tab  Space tick  o only this  a all  Enter done", style: styles.muted)
    if ui.is_pressed(:char('a')) { app.show_all(picker.dimension) }
    if ui.is_pressed(:char('q')) { ui.quit() }
    if ui.is_pressed(:enter) or ui.is_pressed(:escape) or ui.is_pressed(:char('f')) {
      app.close_filter()
    }
  })
}

fn checklist(edit app: App, picker: Picker) {
  app.selected_filter = ui.list("labels", picker.labels.size, app.selected_filter, at => {
    label = picker.labels[at]
    mark = if app.scope.hides(picker.dimension, label) { " " } else { "x" }
    ui.label("[{mark}] {label}")
  })

  label = picker.labels.get(app.selected_filter) else return
  if ui.is_pressed(:char(' ')) { app.toggle(picker.dimension, label) }
  if ui.is_pressed(:char('o')) { app.show_only(picker.dimension, label) }
}

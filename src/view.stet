// What the screen shows, and what each key does.
import extra/term_ui as ui
import ./app { App, Naming }

pub fn show(edit app: App) {
  ui.panel("Hazards", height: :fill, () => {
    for hazard in app.review.hazards { ui.label(hazard.name) }
  })

  if ui.is_pressed(:char('a'), help: "add") { app.naming = Naming { kind: :hazard } }
  if ui.is_pressed(:char('q'), help: "quit") { ui.quit() }
  ui.key_help()
  name_dialog(edit app)
}

fn name_dialog(edit app: App) {
  edit naming = app.naming else return
  var is_accepted = false, is_canceled = false
  ui.dialog("name", "New {naming.kind.name}", () => {
    is_accepted = ui.text_input("name", edit naming.typed)
    is_canceled = ui.is_pressed(:escape, help: "cancel")
    if not naming.problem.is_empty() { ui.text(naming.problem, style: ui.theme().error) }
    ui.key_help()
  })

  if is_accepted { app.accept_name() }
  if is_canceled { app.naming = none }
}

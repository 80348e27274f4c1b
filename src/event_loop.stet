// Runs the view, along with the work on files that its keys and its timers call for.
import screen_io { ScreenIo }
import extra/term_ui as ui
import ./loading { load_latest }
import ./looking { look }
import ./output { Backlog, Queued, Unsent }
import ./saved_report { save_report }
import ./saving { autosave }
import ./state { State }
import ./view

pub fn run_view(path: Path, edit state: State) -> ui.Ending {
  options = ui.Options { uses_mouse: false }
  with Unsent = Backlog {}, ScreenIo = Queued {} {
    ui.run(edit state, options, (edit draft, edit provider) => with ui.View = edit provider {
      view.show(edit draft.app)
      if ui.is_pressed(:char('s')) { save_report(path, edit draft) }
      if ui.is_pressed(:char('l')) { load_latest(path, edit draft) }
      if ui.every("look", looking.period) { look(path, edit draft) }
      autosave(path, edit draft)
    })
  }
}

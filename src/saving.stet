// Saves the review as it changes.
import extra/term_ui as ui
import ./app { App }
import ./folder { ReviewFile }
import ./state { State }

// Quick changes are saved together, and a save that fails is tried again this often.
const save_delay = 250ms

pub fn save(path: Path, edit state: State) {
  claim before App.note_saved(app) {
    any ReviewFile.save(_, _, written) returned _ { written == app.review() }
  }

  state.file.save(path, state.app.review())
  state.app.note_saved()
}

pub fn autosave(path: Path, edit state: State) {
  // Whatever the reason that a save failed, the screen is told.
  claim if save failed _ { state.app.saving is :failed(_) }

  if state.app.saving is :saved or not ui.every("save", save_delay) { return }
  save(path, edit state) catch e {
    state.app.note_failed_save(
      if e.reason is :changed {
        "someone else has changed the file. Quit to keep yours beside it."
      } else {
        "{e}"
      }
    )
  }
}

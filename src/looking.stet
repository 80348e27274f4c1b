// Notices when someone else has changed the review's file.
import ./folder { ReviewFile }
import ./state { State }

// How often the file is read, to see whether someone else has changed it.
pub const period = 1s

pub fn look(path: Path, edit state: State) {
  // The warning is up unless the file was just read, and held what this program read or wrote.
  claim (state.app.out_of_date is none) == (ReviewFile.look((old state).file) returned :ours)
  claim state.app.review() == (old state).app.review()

  name = folder.review_name
  found = state.file.look(path) catch e {
    state.app.note_look("{name} can't be read: {e.reason}")
    return
  }

  state.app.note_look(match found {
    :ours => none
    :changed => "someone else has changed {name}. Press l to load it."
    :removed => "someone else has removed {name}."
  })
}

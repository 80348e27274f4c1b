// The save that's made as the program ends.
import io
import ./folder { ReviewFile }
import ./looking { look }
import ./saving { save }
import ./state { State }

// How it went. If it failed, the review is in the copy with that name, or in no file.
pub type LastSave = not_needed | saved | copied(io.Error, Text) | failed(io.Error)

// Prints nothing, since the screen is still up.
pub fn save_at_exit(path: Path, edit state: State) -> LastSave {
  // **No work is lost.** The review ends up in its file or in a copy, unless both of those fail.
  spec review = (old state).app.review()
  spec was_saved = (old state).app.saving is :saved
  claim state.app.review() == review
  claim match result {
    :not_needed => was_saved
      and (not (old state).app.has_changed or ReviewFile.look((old state).file) returned :ours)
    :saved => any ReviewFile.save(_, _, written) returned _ { written == review }
    :copied(_, name) => ReviewFile.save failed _
      and any folder.rescue(_, copied) returned given { copied == review and given == name }
    :failed(_) => ReviewFile.save failed _ and folder.rescue failed _
  }

  // Someone who has only been reading leaves nothing behind, whatever has become of the file.
  claim if was_saved and not (old state).app.has_changed {
    result is :not_needed and ReviewFile.save never called and folder.rescue never called
  }

  if state.app.saving is :saved {
    if not state.app.has_changed { return :not_needed }
    look(path, edit state)
    if state.app.out_of_date is none { return :not_needed }
  }

  // If someone else has changed the file, this fails as any save would, and leaves it alone.
  save(path, edit state) catch e {
    name = folder.rescue(path, state.app.review()) catch _ { return :failed(e) }
    return :copied(e, name)
  }

  :saved
}

// Replaces the review on the screen with the latest version of its file.
import io
import ./app { App }
import ./folder { ReviewFile }
import ./looking { look }
import ./saved
import ./saved_report { look_at_report }
import ./state { State }

// Shows what the file now holds, if someone else has changed it, or else says why not.
pub fn load_latest(path: Path, edit state: State) {
  // **Loading never changes the file.** All that it can write is a copy, under a name that's free.
  claim never uses files except [files.read, folder.rescue]

  // **All or nothing.** The screen takes a whole file that the start would accept, and the next
  // save goes by that file's bytes. Otherwise the review stays, and so does what's known of it.
  spec before = old state
  claim App.start_over never called or any folder.load(_) returned (review, file) {
    not file.is_missing() and state.app.review() == review and state.file == file
  }

  claim App.start_over called
    or (state.app.review() == before.app.review()
      and state.app.saving == before.app.saving
      and state.app.has_changed == before.app.has_changed
      and state.file == before.file
      and state.copies == before.copies)

  // It loads just when the file isn't ours, and nothing stands in the way.
  claim (App.start_over called)
    == (not ReviewFile.look(before.file) returned :ours
      and any folder.load(_) returned (_, file) { not file.is_missing() }
      and folder.rescue never failed)

  // **No work is lost.** A review that was changed is copied first, and the copy's name is kept.
  claim before App.start_over(_, _) {
    not before.app.has_changed
      or any folder.rescue(_, copied) returned _ { copied == before.app.review() }
  }

  claim every folder.rescue(_, _) returned name { state.copies == before.copies + [name] }
  claim if not before.app.has_changed { folder.rescue never called }

  // The saved report is compared with what was loaded, and only then.
  claim App.start_over never called or any look_at_report(_, analysis) returned found {
    analysis == state.app.analysis.value and state.app.saved_report == found
  }

  claim App.start_over called or state.app.saved_report == before.app.saved_report

  look(path, edit state)
  if state.app.out_of_date is none {
    state.app.notice = "Already up to date."
    return
  }

  name = folder.review_name
  (review, file) = folder.load(path) catch e {
    return state.app.note_failed_load(match e {
      io.Error(problem) => "{name} can't be read: {problem.reason}"
      saved.Invalid(invalid) => "{name} isn't valid: {invalid.reason}"
    })
  }

  // At the start, a folder with no file is a new review. Here that would empty the tables.
  if file.is_missing() {
    return state.app.note_failed_load("someone else has removed {name}.")
  }

  // Their version may lack the reviewer's changes, even those that were saved.
  var notice = "Loaded the latest version."
  if state.app.has_changed {
    copy_name = folder.rescue(path, state.app.review()) catch e {
      return state.app.note_failed_load("your version couldn't be copied first: {e.reason}")
    }

    notice.add(" Yours is in {copy_name}.")
    state.copies.push(copy_name)
  }

  state.app.start_over(review)
  state.app.note_report(look_at_report(path, state.app.analysis.value))
  state.file = file
  state.app.notice = notice
}

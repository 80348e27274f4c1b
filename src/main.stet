// safeguards FOLDER
//
// Runs the review in FOLDER on the terminal, and saves it as it changes.
import cli
import io
import screen_io { ScreenIo }
import system
import tasks
import terminal
import extra/term_ui as ui
import ./app { App }
import ./folder { ReviewFile }
import ./loading { load_latest }
import ./looking { look }
import ./output { Backlog, Queued, Unsent }
import ./saved
import ./saved_report { look_at_report, save_report }
import ./saving { autosave, save }
import ./state { State }
import ./stopping
import ./view

// Finds the failures that would remove every safeguard against a hazard.
data Options {
  folder: cli.File,  // where the review and its report are kept
}

Options is cli.Cli { folder as "FOLDER" }

// How the last save went. If it failed, the review is in the copy with that name, or in no file.
type LastSave = done | copied(io.Error, Text) | failed(io.Error)

// Only these three write files, and only a save or a load can say that the review is saved.
claim never uses files except [files.read, ReviewFile.save, folder.rescue, ReviewFile.save_report]
claim never uses App.note_saved except [save]
claim never uses App.start_over except [load_latest]
claim never uses App.note_look except [look]

// A copy may have been made when there was no terminal left to say so.
fn notice_of_copies(path: Path) -> Text {
  names = folder.list_copies(path) catch _ { [] }
  latest = names.last() else return ""
  others = if names.size > 1 { " and {names.size - 1} more" } else { "" }
  "Unsaved work in this folder: {latest}{others}"
}

fn run_view(path: Path, edit state: State) -> ui.Ending {
  options = ui.Options { uses_mouse: false }
  with Unsent = Backlog {}, ScreenIo = Queued {} {
    ui.run(edit state, options, (edit draft, edit provider) => with ui.View = edit provider {
      view.show(edit draft.app)
      if ui.is_pressed(:char('s')) { save_report(path, edit draft) }
      if ui.is_pressed(:char('l')) { load_latest(path, edit draft) }
      if ui.every("look", looking.period) { look(path, edit draft) }
      autosave(path, edit draft)
    })
  }
}

// Prints nothing, since the screen is still up.
fn save_at_exit(path: Path, edit state: State) -> LastSave {
  // **No work is lost.** The review ends up in its file or in a copy, unless both of those fail.
  spec review = (old state).app.review()
  spec was_saved = (old state).app.saving is :saved
  claim state.app.review() == review
  claim match result {
    :done => (was_saved
        and (not (old state).app.has_changed or ReviewFile.look((old state).file) returned :ours))
      or any ReviewFile.save(_, _, written) returned _ { written == review }
    :copied(_, name) => ReviewFile.save failed _
      and any folder.rescue(_, copied) returned given { copied == review and given == name }
    :failed(_) => ReviewFile.save failed _ and folder.rescue failed _
  }

  // Someone who has only been reading leaves nothing behind, whatever has become of the file.
  claim if was_saved and not (old state).app.has_changed {
    result is :done and ReviewFile.save never called and folder.rescue never called
  }

  if state.app.saving is :saved {
    if not state.app.has_changed { return :done }
    look(path, edit state)
    if state.app.out_of_date is none { return :done }
  }

  // If someone else has changed the file, this fails as any save would, and leaves it alone.
  save(path, edit state) catch e {
    name = folder.rescue(path, state.app.review()) catch _ { return :failed(e) }
    return :copied(e, name)
  }

  :done
}

// Says where the reviewer's work is, once the screen has closed.
fn tell_at_exit(state: State, last_save: LastSave) {
  // A review that's in no file is printed.
  claim last_save is :done or Log.line called
  claim last_save is not :failed(_) or Console.print(saved.encode(state.app.review())) called

  if last_save is :copied(e, _) | :failed(e) { Log.line("safeguards: can't save the review: {e}") }
  match last_save {
    :done => {}
    :copied(_, name) => Log.line("safeguards: your version is in that folder, as {name}")
    :failed(_) => {
      Console.print(saved.encode(state.app.review()))
      Log.line("safeguards: a copy couldn't be saved either, so it has been printed")
    }
  }

  // The notice of such a copy went at the next key.
  for name in state.copies {
    Log.line("safeguards: your version from before a load is in the review's folder, as {name}")
  }

  if state.app.saved_report is :behind {
    name = folder.report_name
    Log.line("safeguards: {name} is behind the review. Press s next time to save it again.")
  }
}

// Takes over the terminal, runs the view until it ends, and saves. Only then does it put the
// terminal back. Returns the exit code.
fn run_on_screen(path: Path, edit state: State) -> u8 {
  // Starting afresh would forget an unsaved change, or take someone else's file for ours.
  claim never uses App.new except [load_latest]
  claim never uses folder.load except [load_latest]
  claim never uses App.note_report except [load_latest, save_report]

  // No way out skips the last save, or fails to say how it went.
  claim after run_view(_, _) returned _ { save_at_exit called }
  claim after save_at_exit(_, _) returned outcome { tell_at_exit(last_save: outcome) called }
  claim every save_at_exit(_, _) returned outcome { outcome is :done or result == 1 }

  var last_save: LastSave = :done
  (ending, _) = terminal.full_screen(stopping.time_to_stop, screen => {
    // Left to itself, a SIGINT that follows another signal would end the program at once.
    stopping.holding([:int], interrupts => {
      view_ending = tasks.cancel_when(
        () => with ScreenIo = screen.io() { run_view(path, edit state) },
        () => stopping.end_by(interrupts.next()),
      )

      last_save = stopping.undisturbed(() => save_at_exit(path, edit state))
      view_ending
    })
  }) catch e {
    tell_at_exit(state, last_save)
    return io.report(1, "safeguards: can't use the terminal: {e}")
  }

  tell_at_exit(state, last_save)
  if last_save is not :done { return 1 }
  match ending {
    :quit => 0
    :interrupted => 130  // as a shell reports Ctrl-C
  }
}

fn main() -> u8 {
  // Nothing is shown or saved unless the review was read.
  claim before run_on_screen(_, state) {
    any folder.load(_) returned (review, file) {
      state.app.review() == review and state.file == file
    }
  }

  claim before run_on_screen(_, state) {
    any look_at_report(_, analysis) returned found {
      analysis == state.app.analysis.value and state.app.saved_report == found
    }
  }

  claim never uses save_at_exit except [run_on_screen]
  claim every run_on_screen(_, _) returned code { result == code }

  options = cli.read<Options>("safeguards") catch e { return cli.report(e) }
  path = options.folder.path()
  (review, file) = folder.load(path) catch e {
    return match e {
      io.Error(problem) => io.report(1, "safeguards: can't read the review: {problem}")
      saved.Invalid(invalid) =>
        io.report(1, "safeguards: review.json isn't valid: {system.unquoted_line(invalid.reason)}")
    }
  }

  var state = State { app: App.new(review), file }
  state.app.note_report(look_at_report(path, state.app.analysis.value))
  state.app.notice = notice_of_copies(path)
  stopping.allowing_time(() => run_on_screen(path, edit state))
}

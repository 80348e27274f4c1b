// safeguards FOLDER
//
// Runs the review in FOLDER on the terminal, and saves it as it changes.
import cli
import io
import screen_io { ScreenIo }
import system
import tasks
import terminal
import extra/term_ui as ui
import ./app { App }
import ./folder { ReviewFile }
import ./last_save { LastSave, save_at_exit }
import ./loading { load_latest }
import ./looking { look }
import ./messages { notice_of_copies, tell_at_exit }
import ./output { Backlog, Queued, Unsent }
import ./saved
import ./saved_report { look_at_report, save_report }
import ./saving { autosave, save }
import ./state { State }
import ./stopping
import ./view

// Finds the failures that would remove every safeguard against a hazard.
data Options {
  folder: cli.File,  // where the review and its report are kept
}

Options is cli.Cli { folder as "FOLDER" }

// Only these three write files, and only a save or a load can say that the review is saved.
claim never uses files except [files.read, ReviewFile.save, folder.rescue, ReviewFile.save_report]
claim never uses App.note_saved except [save]
claim never uses App.start_over except [load_latest]
claim never uses App.note_look except [look]

fn run_view(path: Path, edit state: State) -> ui.Ending {
  options = ui.Options { uses_mouse: false }
  with Unsent = Backlog {}, ScreenIo = Queued {} {
    ui.run(edit state, options, (edit draft, edit provider) => with ui.View = edit provider {
      view.show(edit draft.app)
      if ui.is_pressed(:char('s')) { save_report(path, edit draft) }
      if ui.is_pressed(:char('l')) { load_latest(path, edit draft) }
      if ui.every("look", looking.period) { look(path, edit draft) }
      autosave(path, edit draft)
    })
  }
}

// Takes over the terminal, runs the view until it ends, and saves. Only then does it put the
// terminal back. Returns the exit code.
fn run_on_screen(path: Path, edit state: State) -> u8 {
  // Starting afresh would forget an unsaved change, or take someone else's file for ours.
  claim never uses App.new except [load_latest]
  claim never uses folder.load except [load_latest]
  claim never uses App.note_report except [load_latest, save_report]

  // No way out skips the last save, or fails to say how it went.
  claim after run_view(_, _) returned _ { save_at_exit called }
  claim after save_at_exit(_, _) returned given { tell_at_exit(outcome: some(given)) called }
  claim every save_at_exit(_, _) returned given { given is :not_needed | :saved or result == 1 }

  var outcome: LastSave? = none
  (ending, _) = terminal.full_screen(stopping.time_to_stop, screen => {
    // Left to itself, a SIGINT that follows another signal would end the program at once.
    stopping.holding([:int], interrupts => {
      view_ending = tasks.cancel_when(
        () => with ScreenIo = screen.io() { run_view(path, edit state) },
        () => stopping.end_by(interrupts.next()),
      )

      outcome = stopping.undisturbed(() => save_at_exit(path, edit state))
      view_ending
    })
  }) catch e {
    tell_at_exit(state, outcome)
    return io.report(1, "safeguards: can't use the terminal: {e}")
  }

  tell_at_exit(state, outcome)
  if outcome is some(:copied(_, _) | :failed(_)) { return 1 }
  match ending {
    :quit => 0
    :interrupted => 130  // as a shell reports Ctrl-C
  }
}

fn main() -> u8 {
  // Nothing is shown or saved unless the review was read.
  claim before run_on_screen(_, state) {
    any folder.load(_) returned (review, file) {
      state.app.review() == review and state.file == file
    }
  }

  claim before run_on_screen(_, state) {
    any look_at_report(_, analysis) returned found {
      analysis == state.app.analysis.value and state.app.saved_report == found
    }
  }

  claim never uses save_at_exit except [run_on_screen]
  claim every run_on_screen(_, _) returned code { result == code }

  options = cli.read<Options>("safeguards") catch e { return cli.report(e) }
  path = options.folder.path()
  (review, file) = folder.load(path) catch e {
    return match e {
      io.Error(problem) => io.report(1, "safeguards: can't read the review: {problem}")
      saved.Invalid(invalid) =>
        io.report(1, "safeguards: review.json isn't valid: {system.unquoted_line(invalid.reason)}")
    }
  }

  var state = State { app: App.new(review), file }
  state.app.note_report(look_at_report(path, state.app.analysis.value))
  state.app.notice = notice_of_copies(path)
  stopping.allowing_time(() => run_on_screen(path, edit state))
}

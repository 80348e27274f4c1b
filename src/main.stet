// safeguards FOLDER
//
// Runs the review in FOLDER on the terminal, and saves it as it changes.
import cli
import io
import system
import ./app { App }
import ./folder { ReviewFile }
import ./last_save { save_at_exit }
import ./loading { load_latest }
import ./looking { look }
import ./messages { notice_of_copies }
import ./saved
import ./saved_report { look_at_report }
import ./saving { save }
import ./state { State }
import ./stopping

// Finds the failures that would remove every safeguard against a hazard.
data Options {
  folder: cli.File,  // where the review and its report are kept
}

Options is cli.Cli { folder as "FOLDER" }

// Only these three write files, and only a save or a load can say that the review is saved.
claim never uses files except [files.read, ReviewFile.save, folder.rescue, ReviewFile.save_report]
claim never uses App.note_saved except [save]
claim never uses App.start_over except [load_latest]
claim never uses App.note_look except [look]

fn main() -> u8 {
  // Nothing is shown or saved unless the review was read.
  claim before stopping.run_on_screen(_, state) {
    any folder.load(_) returned (review, file) {
      state.app.review() == review and state.file == file
    }
  }

  claim before stopping.run_on_screen(_, state) {
    any look_at_report(_, analysis) returned found {
      analysis == state.app.analysis.value and state.app.saved_report == found
    }
  }

  claim never uses save_at_exit except [stopping.run_on_screen]
  claim every stopping.run_on_screen(_, _) returned code { result == code }

  options = cli.read<Options>("safeguards") catch e { return cli.report(e) }
  path = options.folder.path()
  (review, file) = folder.load(path) catch e {
    return match e {
      io.Error(problem) => io.report(1, "safeguards: can't read the review: {problem}")
      saved.Invalid(invalid) =>
        io.report(1, "safeguards: review.json isn't valid: {system.unquoted_line(invalid.reason)}")
    }
  }

  var state = State { app: App.new(review), file }
  state.app.note_report(look_at_report(path, state.app.analysis.value))
  state.app.notice = notice_of_copies(path)
  stopping.run(path, edit state)
}

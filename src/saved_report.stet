// Saves the report, and keeps track of whether the saved one is behind the tables.
import io
import ./analysis { Analysis }
import ./app { App, SavedReport }
import ./folder { ReviewFile }
import ./report { Report }
import ./state { State }

// Compares the report in the folder with the one that `s` would write.
pub fn look_at_report(path: Path, analysis: Analysis) -> SavedReport {
  claim (result is :absent) == (folder.read_report returned none)
  claim (result is :current) == any folder.read_report(_) returned found {
    found is some(bytes) and Report.of(analysis).is_in(bytes)
  }

  found = folder.read_report(path) catch _ { return :behind }
  bytes = found else return :absent
  if Report.of(analysis).is_in(bytes) { :current } else { :behind }
}

// What's known of the saved report once a save of it has failed. That's what was known before,
// unless a first save failed only after it had made the file, which the next change has to put
// behind.
fn after_a_failed_save(path: Path, app: App, problem: io.Error) -> SavedReport {
  may_have_made_it = app.saved_report is :absent and problem.reason is not :changed
  if may_have_made_it and look_at_report(path, app.analysis.value) is :current { return :current }
  app.saved_report
}

pub fn save_report(path: Path, edit state: State) {
  claim before ReviewFile.save_report(file, _, written) {
    file == (old state).file and written == Report.of((old state).app.analysis.value)
  }

  // Only a save that succeeds brings a report up to date, and one that fails forgets nothing.
  spec was = (old state).app.saved_report
  claim if ReviewFile.save_report returned _ {
    state.app.saved_report is :current
  } else {
    state.app.saved_report == was or (was is :absent and look_at_report returned :current)
  }

  state.file.save_report(path, Report.of(state.app.analysis.value)) catch e {
    reason = if e.reason is :changed { "someone else has changed the review." } else { "{e}" }
    state.app.notice = "The report was NOT saved: {reason}"
    state.app.note_report(after_a_failed_save(path, state.app, e))
    return
  }

  state.app.note_report(:current)
  state.app.notice = "Saved the report as {folder.report_name}, beside the review."
}

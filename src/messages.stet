// Tells the reviewer of work that isn't in the review's file, at the start and at the end.
import ./folder
import ./last_save { LastSave }
import ./saved
import ./state { State }

// A copy may have been made when there was no terminal left to say so.
pub fn notice_of_copies(path: Path) -> Text {
  names = folder.list_copies(path) catch _ { [] }
  latest = names.last() else return ""
  others = if names.size > 1 { " and {names.size - 1} more" } else { "" }
  "Unsaved work in this folder: {latest}{others}"
}

// Says where the reviewer's work is, once the screen has closed. There's no `outcome` if it never
// opened, since no last save was then tried.
pub fn tell_at_exit(state: State, outcome: LastSave?) {
  // A review that's in no file is printed.
  claim outcome is none | some(:not_needed | :saved) or Log.line called
  claim outcome is not some(:failed(_)) or Console.print(saved.encode(state.app.review())) called

  if outcome is some(:copied(e, _) | :failed(e)) {
    Log.line("safeguards: can't save the review: {e}")
  }

  match outcome {
    none | some(:not_needed | :saved) => {}
    some(:copied(_, name)) => Log.line("safeguards: your version is in that folder, as {name}")
    some(:failed(_)) => {
      Console.print(saved.encode(state.app.review()))
      Log.line("safeguards: a copy couldn't be saved either, so it has been printed")
    }
  }

  // The notice of such a copy went at the next key.
  for name in state.copies {
    Log.line("safeguards: your version from before a load is in the review's folder, as {name}")
  }

  if state.app.saved_report is :behind {
    name = folder.report_name
    Log.line("safeguards: {name} is behind the review. Press s next time to save it again.")
  }
}

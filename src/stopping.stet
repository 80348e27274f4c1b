// Runs the program to its end, so that no way of stopping skips the last save or cuts it short.
//
// Every ending takes the same steps: the view returns, the last save is made, the screen closes,
// and the messages are printed. Here's what sees to that for each way of stopping, from the
// outermost guard to the innermost. "A signal" is one of `stop_signals`, and closing the terminal
// counts as a SIGHUP.
//
// - A signal at any step, even once the screen has closed. `until_signal` in `run` allows
//   `time_to_stop` for the steps that are left, and then the program ends by that signal.
// - A signal while the view is up. `full_screen` in `run_on_screen` cancels the view, and puts the
//   terminal back afterwards.
// - A SIGINT after another signal, which would end the program at once. `holding` in
//   `view_and_then_save` keeps every SIGINT from the two guards above.
// - A SIGINT that comes first. Since it's held, `cancel_when` beside that has to cancel the view.
// - A signal that came before the last save, or comes during it. `save_undisturbed` runs the save
//   though it's been canceled, and holds any more signals until it's over.
//
// q, Ctrl-C and the end of the input need no guard, since the view reads them and returns. Nor can
// a stuck terminal keep a canceled view from returning, which output.stet sees to. README.md lists
// the ways of stopping that can still lose work.
import io
import screen_io { ScreenIo }
import sockets { SignalQueue }
import tasks
import terminal
import unix { SignalKind }
import extra/term_ui as ui
import ./app { App }
import ./event_loop { run_view }
import ./folder
import ./last_save { LastSave, save_at_exit }
import ./loading { load_latest }
import ./messages { tell_at_exit }
import ./saved_report { save_report }
import ./state { State }

const stop_signals: List<SignalKind> = [:term, :int, :hup, :quit]

// How long the program has to finish, if one of those is what first asks it to stop.
const time_to_stop = 5s

// Returns the exit code.
pub fn run(path: Path, edit state: State) -> u8 {
  (code, received) =
    sockets.until_signal(stop_signals, time_to_stop, () => run_on_screen(path, edit state))
  end_by(received)
  code
}

fn run_on_screen(path: Path, edit state: State) -> u8 {
  // Starting afresh would forget an unsaved change, or take someone else's file for ours.
  claim never uses App.new except [load_latest]
  claim never uses folder.load except [load_latest]
  claim never uses App.note_report except [load_latest, save_report]

  // No way out skips the last save, or fails to say how it went.
  claim after run_view(_, _) returned _ { save_at_exit called }
  claim after save_at_exit(_, _) returned given { tell_at_exit(outcome: some(given)) called }
  claim every save_at_exit(_, _) returned given { given is :not_needed | :saved or result == 1 }

  // This is kept outside, since the terminal can fail as the screen closes, after the last save.
  var outcome: LastSave? = none
  (ending, _) = terminal.full_screen(time_to_stop, screen => {
    view_and_then_save(screen, path, edit state, edit outcome)
  }) catch e {
    tell_at_exit(state, outcome)
    return io.report(1, "safeguards: can't use the terminal: {e}")
  }

  tell_at_exit(state, outcome)
  if outcome is some(:copied(_, _) | :failed(_)) { return 1 }
  match ending {
    :quit => 0
    :interrupted => 130  // as a shell reports Ctrl-C
  }
}

fn view_and_then_save(
  screen: terminal.Screen,
  path: Path,
  edit state: State,
  edit outcome: LastSave?,
) -> ui.Ending {
  holding([:int], interrupts => {
    ending = tasks.cancel_when(
      () => with ScreenIo = screen.io() { run_view(path, edit state) },
      () => end_by(interrupts.next()),
    )

    outcome = save_undisturbed(path, edit state)
    ending
  })
}

fn save_undisturbed(path: Path, edit state: State) -> LastSave {
  tasks.uncanceled(forever, () => holding(stop_signals, _ => save_at_exit(path, edit state)))
}

// Until `work` returns, these signals go only to its queue. Any that it leaves there count then.
fn holding<R: Owned>(these: [SignalKind], work: fn(SignalQueue) -> R) -> R {
  sockets.ignore_signals(these, () => sockets.receive_signals(these, queue => {
    result = work(queue)
    end_by(queue.next(wait: 0s))
    result
  }))
}

// Has the program end by the signal when main returns, or else after `time_to_stop`.
fn end_by(signal: SignalKind?) {
  if signal is some(received) { Signals.exit_with_signal(received) }
}

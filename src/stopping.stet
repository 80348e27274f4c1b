// Keeps the signals that ask the program to stop from cutting short its last save.
import sockets { SignalQueue }
import tasks
import unix { SignalKind }

// How long the program has to finish after a signal such as SIGTERM.
pub const time_to_stop = 5s

const stop_signals: List<SignalKind> = [:term, :int, :hup, :quit]

// Has the program end by the signal when main returns, or else after `time_to_stop`.
pub fn end_by(signal: SignalKind?) {
  if signal is some(received) { Signals.exit_with_signal(received) }
}

// A signal cancels `work`, and doesn't end the program there and then.
pub fn allowing_time<R>(work: fn() -> R) -> R {
  (result, received) = sockets.until_signal(stop_signals, time_to_stop, work)
  end_by(received)
  result
}

// Until `work` returns, these signals go only to its queue. Any that it leaves there count then.
pub fn holding<R: Owned>(these: [SignalKind], work: fn(SignalQueue) -> R) -> R {
  sockets.ignore_signals(these, () => sockets.receive_signals(these, queue => {
    result = work(queue)
    end_by(queue.next(wait: 0s))
    result
  }))
}

// Runs `work` even if a signal has canceled the task, and holds any more until it returns.
pub fn undisturbed<R: Owned>(work: fn() -> R) -> R {
  tasks.uncanceled(forever, () => holding(stop_signals, _ => work()))
}

// Gives the view a terminal that can't keep it from ending. The usual one waits, even after a
// signal, until a terminal that's paused or frozen has taken its output.
import screen_io { ScreenIo }

// What the view has written, and the terminal has yet to take.
pub data Backlog { bytes: List<u8> = [] }

fn Backlog.add(edit self, more: [u8]) { @bytes.append(more) }
fn Backlog.put_back(edit self, earlier: [u8]) { @bytes = earlier + @bytes }
fn Backlog.take_all(edit self) -> List<u8> { @bytes.take() }

pub shared port Unsent = Backlog { add, put_back, take_all }

// Waits for the terminal to take the backlog. Returns false if the task is canceled first.
fn send() -> Bool {
  bytes = Unsent.take_all()
  sent = match Stdout.write_unbuffered(bytes, more_ms: 0) {
    :done | :failed(_) => return true  // A terminal that has closed will take no more.
    :torn(count) => count
    :canceled | :timed_out | :malformed => 0
  }

  Unsent.put_back(bytes[sent..])
  false
}

// Output that's still unsent when the view ends is dropped. That does no harm, since leaving the
// full screen puts back all of the terminal's modes.
pub data Queued {}

pub Queued is ScreenIo {
  forward size, palette, is_full_screen, hold, release, read, wait_for_resize

  fn write(self, text: Str) { Unsent.add(text.bytes) }

  fn draw(self, text: Str) -> ScreenIo.draw {
    Unsent.add(text.bytes)
    _ = send()
    :done
  }

  // Suspending writes too, and can't be canceled, so it waits until the terminal takes output.
  fn suspend(self) -> ScreenIo.suspend {
    if send() { ScreenIo.suspend() } else { :canceled }
  }
}

// Keys to type, and ways to read a screen's text, for tests of the view and of the whole program.

pub const down = "\x1b[B"
pub const right = "\x1b[C"
pub const home = "\x1b[H"
pub const end = "\x1b[F"
pub const escape = "\x1b"

pub fn single_spaced(text: Str) -> Text { text.words().list().join(" ") }

// The table's row for this name, with single spaces between its parts.
pub fn row(screen: Str, name: Str) -> Text {
  single_spaced(screen.lines().first_where(line => line.starts_with("{name}  ")) else "")
}

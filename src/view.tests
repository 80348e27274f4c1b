// A Session runs the view with no terminal.
import ./review { Review }

// Returns the text on the screen after these keys are typed.
fn screen_after(keys: Str) -> Text {
  var app = App.new(Review.new()), session = ui.Session.new((80, 24))
  session.send_keys(keys)
  frame = session.render((edit provider) => with ui.View = edit provider { show(edit app) })
  frame.text()
}

test "a hazard is added by name" { expect screen_after("aFire\r").contains("Fire") }

test "a name that's refused stays in its box" {
  screen = screen_after("aFire\rafire\r")
  expect screen.contains("Fire is already listed.") and screen.contains("fire")
}

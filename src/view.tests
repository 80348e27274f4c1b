// A Session runs the view with no terminal.
import ./app { Axis }
import ./review { Review }
import ./samples { Eight, Plan, example, review_of }
import ./saved
import ./screens { down, end, escape, home, right, row }
import ./sets { Letter }

fn crossing() -> Review {
  review_of(
    ["Collision: Lights, Barrier, Lookout", "Trespass: Radar"],
    ["Lights: Relay", "Barrier: Mains", "Lookout: Ann", "Radar"],
    ["Relay: Mains"],
  )
}

fn render(edit session: ui.Session, edit app: App) -> Text {
  session.render((edit provider) => with ui.View = edit provider { show(edit app) }).text()
}

// Returns the text on the screen after each group of keys is typed in turn.
fn screen_after(groups: [Str], take review: Review = crossing(), height: Int = 24) -> Text {
  var app = App.new(review), session = ui.Session.new((80, height))
  for keys in groups {
    session.send_keys(keys)
    _ = render(edit session, edit app)
  }

  render(edit session, edit app)
}

test "the hazards table discounts safeguards that share a support" {
  screen = screen_after([])
  expect row(screen, "Collision") == "Collision ◐ ◐ ● · 2 of 3 TWO FAILURES"
  expect row(screen, "Trespass") == "Trespass · · · ? 0 of 1 UNASSESSED"
}

test "the other tables show indirect dependence, and what's unassessed" {
  expect row(screen_after(["2"]), "Lights") == "Lights ● ○ ·"
  expect row(screen_after(["2"]), "? Radar") == "? Radar · · · UNASSESSED"
  expect row(screen_after(["3"]), "Relay") == "Relay ● ·"
}

test "maintenance changes the picture with one key, from either table" {
  take_out = each("{right}{right}m", "2{down}{down}m")
  expect row(screen_after([take_out, "1"]), "Collision") == "Collision ◐ ◐ × · 1 of 3 ONE FAILURE"
  expect screen_after([take_out]).contains("Lookout is out for maintenance.")
  expect row(screen_after([take_out, "3"]), "Mains") == "Mains · · 1 hazard unguarded"
  expect row(screen_after([take_out, "m1"]), "Collision") == row(screen_after([]), "Collision")
}

test "the panel explains the row under the cursor" {
  expect screen_after([]).contains("Pairs of failures (1): Mains + Ann")
  expect screen_after([]).contains("Shared supports (1): Mains (Lights; Barrier)")
  expect screen_after(["{right}{right}m"]).contains("Single failures (1): Mains")
  expect screen_after([down]).contains("Unassessed, so not counted: Radar")
  expect screen_after(["2{right}"]).contains("How: Lights → Relay → Mains")
  expect screen_after(["3{down}"]).contains("Its failure removes: Lights; Barrier")
  expect screen_after(["3{down}"]).contains("With a second failure: Collision")
}

test "the panel's chain starts at the safeguard under the cursor" {
  review = review_of([], ["Lights: Relay", "Horn: Pump"], ["Relay: Mains", "Pump: Mains"])
  expect screen_after(["2{down}{end}"], review).contains("How: Horn → Pump → Mains")
}

test "the panel's chain shows a step through a set" {
  review = review_of([], ["Lights: Room"], ["Room: Mains or Cell"])
  expect screen_after(["2{end}"], review).contains("How: Lights → Room ⇢ Cell (backed up)")
}

test "the legend says what each sign means" {
  (keys, entries) = each(
    ("1", "● shares no support; ◐ shares a support; ? unassessed; × out for maintenance"),
    ("2", "● relies on it; ○ does so indirectly; A B C set: one is enough"),
    ("3", "● relies on it; A B C set: one is enough"),
  )

  screen = screen_after([keys])
  for entry in entries.split_text("; ") { expect screen.contains("\n {entry}") }
}

test "an empty table says how to fill it" {
  screen = screen_after([], Review.new())
  expect screen.contains("Press a to add a hazard.")
    and screen.contains("Press A to add a safeguard.")
}

test "a review can be entered from nothing" {
  steps = ["aFire\r", "AAlarm\r ", "ADoor\r ", "2AMains\r ", "{down}ABattery\r ", "1"]
  expect row(screen_after(steps, Review.new()), "Fire") == "Fire ● ● 2 of 2 TWO FAILURES?"
  assessed = screen_after(steps + ["3n{down}n1"], Review.new())
  expect row(assessed, "Fire") == "Fire ● ● 2 of 2 TWO FAILURES"
  linked = screen_after(steps + ["3{down} 1"], Review.new())
  expect row(linked, "Fire") == "Fire ◐ ◐ 1 of 2 ONE FAILURE"
}

test "n assesses a safeguard that relies on nothing, and leaves marks alone" {
  expect row(screen_after(["2{down}{down}{down}n"]), "Radar") == "Radar · · · relies on nothing"
  expect screen_after(["2n"]).contains("Clear its marks first.")
  expect not screen_after(["2n", end]).contains("Clear its marks first.")
}

test "an unassessed support has a ? wherever it heads a row or a column, until n is pressed" {
  review = review_of(["Fire: Alarm"], ["Alarm: Relay"], ["Relay: Mains"], unassessed: ["Mains"])
  expect screen_after([each("2", "3")], review).contains("┌ ? Mains")
  expect row(screen_after(["3"], review), "? Mains") == "? Mains · 1 hazard unguarded"
  expect screen_after([], review).contains("Unassessed supports: Mains")

  expect not screen_after(["3{down}n", each("1", "2", "3", "4")], review).contains("? Mains")
  expect not screen_after(["3{down}n", each("1", "4")], review).contains("Unassessed supports")
  expect screen_after(["3{down}n", each("n", "u")], review).contains("┌ ? Mains")
}

test "a support can't be marked as relying on itself" {
  expect screen_after(["3 "]).contains("A support can't rely on itself.")
}

test "b moves a cell through the three sets to a plain mark, and Space clears it" {
  (presses, sign) = each((1, "A"), (2, "B"), (3, "C"), (4, "●"), (5, "A"))
  keys = "b".repeat(presses)
  expect row(screen_after(["2", keys]), "Lights") == "Lights {sign} ○ ·"
  expect row(screen_after(["2{right}", keys]), "Lights") == "Lights ● {sign} ·"
  expect row(screen_after(["3{end}", keys]), "Relay") == "Relay ● {sign}"
  expect row(screen_after(["2{right}", keys, " "]), "Lights") == "Lights ● ○ ·"
}

test "b changes nothing in table 1, or in a support's own column" {
  (keys, notice) = each(("1", "entered in tables 2 and 3."), ("3", "can't rely on itself."))
  expect screen_after([keys, "b"]).contains(notice)
  expect screen_after([keys, "b", keys]) == screen_after([keys])
}

test "the panel lists the plain marks and then each set, in the table's order" {
  review = review_of(
    [],
    ["Lights: Fibre or Radio, Controller, Mains or Cell"],
    ["Fibre: Mains or Radio, Controller"],
  )
  expect screen_after(["2"], review)
    .contains("Relies on: Controller; Fibre or Radio; Mains or Cell")
  expect screen_after(["3"], review).contains("Relies on: Controller; Radio or Mains ")
}

test "a name that's refused stays in its box, until Escape" {
  screen = screen_after(["acollision\r"])
  expect screen.contains("Collision is already listed.") and screen.contains("collision")
  expect screen_after(["acollision\r", escape]) == screen_after([])
}

test "one feeder can't be entered twice by leaving out a space" {
  review = review_of(["Collision: Lights, Barriers"], ["Lights: 650 V feeder", "Barriers: Ann"])
  keys = each("a650V feeder\r", "a650 VFEEDER\r", "{down}r\x15650vfeeder\r")
  expect screen_after(["3", keys], review).contains("650 V feeder is already listed.")
  expect screen_after(["3", keys, escape, "1"], review) == screen_after([], review)
}

test "a row or a column is renamed in place" {
  expect row(screen_after(["r ahead\r"]), "Collision ahead")
    .ends_with("◐ ◐ ● · 2 of 3 TWO FAILURES")
  expect row(screen_after(["R\x15Lamps\r2"]), "Lamps") == "Lamps ● ○ ·"
}

test "deleting asks first, and keeps the other marks in place" {
  expect screen_after(["D", escape]) == screen_after([])
  expect row(screen_after(["Dy"]), "Collision") == "Collision ● ● · 2 of 2 TWO FAILURES"
  expect row(screen_after(["2Dy"]), "? Lights") == "? Lights · · UNASSESSED"
}

test "deleting names the entry that would go" {
  (keys, name) = each(("{down}d", "Trespass"), ("{right}D", "Barrier"), ("3{down}{down}d", "Ann"))
  screen = screen_after([keys])
  lines = screen.lines()
  title = lines.find_where(line => line.contains("Delete this")) else panic("it didn't ask")
  expect lines[title + 1].contains("│ {name} ")
}

test "u undoes each change in turn, and a name that's refused or unchanged isn't one" {
  changes = [" mDydy", "acollision\r", "atrespass\r", escape, "r\r", "3ANew\r1"]
  expect row(screen_after(changes + ["uuuuu"]), "Collision") != row(screen_after([]), "Collision")

  // The top line differs, since it says that there's something to save.
  expect screen_after(changes + ["uuuuuu", "1"]).lines()[1..] == screen_after([]).lines()[1..]
  expect screen_after(["u"]).contains("There's nothing to undo.")
}

test "the report opens at its top or at a hazard, and scrolls" {
  var review = crossing()
  for number in 0..20 { review.add(:hazard, "Other {number}") }
  expect screen_after(["4"], review).contains("Checked: every failure of one or two")
  expect not screen_after(["4"], review).contains("Collision: TWO FAILURES")
  expect screen_after(["4", end], review).contains("Lookout → Ann")
  expect screen_after(["\r"], review).contains("Mains (Lights; Barrier) + Ann (Lookout)")
  expect screen_after(["\r", escape], review) == screen_after([], review)
}

test "a long report scrolls to its last line" {
  var review = crossing()
  for number in 0..400 { review.add(:hazard, "Other {number}") }
  expect screen_after(["4", end], review).contains("Lookout → Ann")
}

test "Enter opens the report at an unassessed hazard, which is above those with a counted safeguard" {
  var review = review_of(
    ["Derailment: Trap", "Collision: Lights, Siren", "Flood"],
    ["Trap: Mains", "Lights: Mains"],
  )

  // These make the report long enough to scroll.
  for number in 0..20 { review.add(:hazard, "Other {number}") }
  lines = screen_after(["{down}{right}m\r"], review).lines().map(line => copy line.trim())
  expect lines[2].starts_with("Collision: UNASSESSED") and lines[6].starts_with("Flood: UNGUARDED")
}

test "the report on the screen is never behind the tables" {
  expect screen_after(["41{right}{right}m4"]).contains("Collision: ONE FAILURE")
  expect screen_after(["4 mudy"]) == screen_after(["4"])
}

test "the help fits on a small terminal, and takes the keys while it's open" {
  screen = screen_after(["?"])
  expect screen.contains("open a table") and screen.contains("assessed and in service.")
  expect screen_after(["?m ", escape]) == screen_after([])
}

test "a short terminal still shows the table, and what a key did to it" {
  screen = screen_after([" "], height: each(10, 12, 13))
  expect row(screen, "Collision").ends_with("2 of 2 TWO FAILURES")
}

test "the help gives the verdicts in README.md's order" {
  screen = screen_after(["?"], Review.new())
  titles = ["UNGUARDED", "UNASSESSED", "ONE FAILURE", "TWO FAILURES", "UNDER THREE", "HOLDS"]
  rows = titles.filter_map(title => screen.lines().find_where(line => line.contains(title)))
  expect rows.size == titles.size and rows.is_sorted()
}

test "the help lists l" {
  expect screen_after(["?"])
    .contains("u s l q       undo, save the report, load the latest version, or quit")
}

test "the help explains sets" {
  screen = screen_after(["?"])
  expect screen.contains("put a support in set A, B, C or none, in table 2 or 3.")
  expect screen.contains("A set is backups: the row needs any one of its members")
  expect screen.contains("(⇢ in a chain), unless the report says it's not counted")
}

test "the help explains the ?" {
  screen = screen_after(["?"])
  expect screen.contains("provisional: it would be worse without the safeguards")
  expect screen.contains("that rely on an unassessed support, marked ? in table 3")
}

test "HOLDS? hasn't the color of HOLDS, in the table or in the report" {
  is_provisional = each(true, false)
  unassessed: List<Str> = if is_provisional { ["P"] } else { [] }
  var app = App.new(review_of(["Fire: A, B, C"], ["A: P", "B: Q", "C: R"], unassessed: unassessed))
  var session = ui.Session.new((80, 24))
  session.send_keys(each("1", "4"))
  frame = session.render((edit provider) => with ui.View = edit provider { show(edit app) })

  verdicts = frame.runs().flat_map(runs => runs.filter(run => run.text.contains("HOLDS")))
  expect verdicts.all(run => run.text.contains("HOLDS?") == is_provisional)
  expect verdicts.any(run => run.style.color == :green) == not is_provisional
}

test "a narrow terminal doesn't cut off a verdict's ? without saying so" {
  var app = App.new(review_of(["Fire: A, B, C"], ["A: P", "B: Q", "C: R"], unassessed: ["P"]))
  var session = ui.Session.new((each(20..40), 24))
  screen = render(edit session, edit app)
  expect not screen.lines().any(line => line.trim().ends_with("HOLDS"))
}

test "the example's supports are all assessed" {
  expect saved.decode(example).supports.all(support => support.dependencies.is_assessed())
}

test "the example's crossing doesn't pass for safe with table 3 cleared" {
  var review = saved.decode(example)
  for support, entry in copy review.supports {
    for column in entry.dependencies.marks { review.toggle_mark(:support, support, column) }
    if entry.dependencies.relies_on_nothing { review.toggle_relies_on_nothing(:support, support) }
  }

  expect row(screen_after([], review), "Crossing collision").ends_with("3 of 3 HOLDS?")
}

test "the example does what README.md says" {
  review = saved.decode(example)
  explained = screen_after([down, "\r"], review)
  expect explained.contains("Road lights → Track circuit → Relay room → Mains feeder")
  signal = row(screen_after([down, "\r", escape, "m"], review), "Signal passed at danger")
  expect signal.ends_with("1 of 3 ONE FAILURE")
}

const moves: [(Str, Int, Int); 8] = [
  ("\x1b[A", -1, 0),
  (down, 1, 0),
  ("\x1b[D", 0, -1),
  (right, 0, 1),
  ("\x1b[5~", -10, 0),
  ("\x1b[6~", 10, 0),
  (home, 0, -99),
  (end, 0, 99),
]

test "each key moves the cursor its own way, as far as the table's edge" (choices: List<Eight>) {
  var app = App.new(Plan { hazards: 12, safeguards: 9, supports: 0, seed: 0 }.review())
  var session = ui.Session.new((80, 24)), expected = (0, 0)
  for choice in choices {
    (keys, rows, columns) = moves[choice]
    session.send_keys(keys)
    _ = render(edit session, edit app)
    expected = ((expected.0 + rows).clamp(0, 11), (expected.1 + columns).clamp(0, 8))
    expect app.cursor().row == expected.0 and app.cursor().column == expected.1
  }
}

test "no keys move a cursor off its table" (choices: List<u8>, starts_empty: Bool, size: (u8, u8)) {
  var app = App.new(if starts_empty { Review.new() } else { crossing() })
  var session = ui.Session.new((Int(size.0), Int(size.1) % 40))
  _ = render(edit session, edit app)
  for choice in choices.first_items(100) {
    events = session.active_events()
    session.send_event(events[choice % events.size])
    _ = render(edit session, edit app)
    expect (app.row() is none) == (app.review().count(app.rows) == 0)
    expect (app.column() is none) == (app.review().count(app.rows.columns()) == 0)
  }
}

// Some of the numbers below 8, in any order. Each stands for a name.
type Names = List<Eight> where it.size <= 8

fn without_repeats(names: [Eight]) -> List<Eight> { Set.of(names).keys() }

fn review_named(names: [Names; 3], prefix: Str) -> Review {
  var review = Review.new()
  for kind in Kind.all {
    for name in without_repeats(names[Int(kind)]) { review.add(kind, "{prefix}{name}") }
  }

  review
}

// Where a load should put a cursor that was at this position among the names `before`. It follows
// its name, or else keeps its position, or takes the last one if there are too few.
fn position_after(before: [Eight], after: [Eight], position: Size) -> Int {
  names = without_repeats(after)
  if without_repeats(before).get(position) is some(name) and names.find(name) is some(found) {
    return found
  }

  if position < names.size { position } else if names.is_empty() { 0 } else { names.size - 1 }
}

test "starting over keeps each table's cursor on its names, or else in its position" (
  before: [Names; 3],
  after: [Names; 3],
  places: [(Eight, Eight); 3],
  open: Kind,
) {
  var app = App.new(review_named(before, "Entry ")), expected = List<(Int, Int)>()
  for kind in Kind.all {
    (rows, columns) = (Int(kind), Int(kind.columns()))
    app.open_table(kind)
    app.move(places[rows].0, places[rows].1)
    expected.push(
      (
        position_after(before[rows], after[rows], app.cursor().row),
        position_after(before[columns], after[columns], app.cursor().column),
      )
    )
  }

  app.open_table(open)
  app.start_over(review_named(after, each("Entry ", "ENTRY")))
  expect app.rows == open and app.report is none
  for kind in Kind.all {
    app.open_table(kind)
    expect app.cursor().row == expected[Int(kind)].0
    expect app.cursor().column == expected[Int(kind)].1
  }
}

test "after starting over, the screen is that of a fresh start, with nothing to undo" (
  before: Plan,
  after: Plan,
  open: Eight,
) {
  var app = App.new(before.review_with_sets()), session = ui.Session.new((80, 24))
  keys = "{open % 4 + 1}"
  session.send_keys("aExtra\r{keys}{end}")
  _ = render(edit session, edit app)
  app.note_failed_save("the disk is full")
  app.note_look("it has changed")

  app.start_over(after.review_with_sets())
  var fresh = App.new(after.review_with_sets()), fresh_session = ui.Session.new((80, 24))
  fresh_session.send_keys(keys)
  _ = render(edit fresh_session, edit fresh)
  fresh.move(app.cursor().row, app.cursor().column)
  expect render(edit session, edit app) == render(edit fresh_session, edit fresh)

  session.send_keys("1u")
  expect render(edit session, edit app).contains("There's nothing to undo.")
}

test "a report that's open at a load keeps nothing of the old one, and still scrolls" {
  review = Plan { hazards: 2, safeguards: 4, supports: 22, seed: 10 }.review_with_sets()
  var app = App.new(Review.new()), session = ui.Session.new((80, 24))
  session.send_keys("aExtra\r4{end}")
  _ = render(edit session, edit app)
  app.start_over(review)
  expect render(edit session, edit app) == screen_after(["4"], review)
  session.send_keys(end)
  _ = render(edit session, edit app)
  expect render(edit session, edit app) == screen_after(["4", end], review)
}

test "a long reason for not loading leaves room for the table, and goes at the next key" {
  var app = App.new(crossing()), session = ui.Session.new((80, 24))
  app.note_failed_load("a name\n\x1b[2J".repeat(500))
  screen = render(edit session, edit app)
  expect screen.contains("Not loaded: a name") and row(screen, "Trespass") != ""
  session.send_keys("1")
  expect render(edit session, edit app) == screen_after([])
}

type Width = Int where 60 <= it <= 200
type Height = Int where 8 <= it <= 50

test "the cell that a key would change is on the screen, with both of its names" (
  plan: Plan,
  kind: Kind,
  place: (u8, u8),
  size: (Width, Height),
  has_failed: Bool,
  is_out_of_date: Bool,
) {
  var app = App.new(plan.review()), session = ui.Session.new((size.0, size.1))
  app.open_table(kind)
  app.move(Int(place.0) % 24, Int(place.1) % 24)
  if has_failed {
    app.note_failed_save("the disk is full, and this reason may well need a second row.")
  }

  if is_out_of_date {
    app.note_look("review.json can't be read, and this may need a second row.")
  }

  (some(row), some(column)) = (app.row(), app.column()) else return

  frame = session.render((edit provider) => with ui.View = edit provider { show(edit app) })

  // The first line with anything in reverse is the tabs'.
  line = frame.runs()[1..].first_where(runs => runs.any(run => run.style.reverse))
    else panic("the cursor isn't shown")
  expect line.any(run => run.text.ends_with(app.review().name(kind, row)))
  expect frame.text().lines().any(each => {
    each.cut_text("┌ ").1 is some(name)
      and name.trim().ends_with(app.review().name(kind.columns(), column))
  })
}

type Action =
  | open(Kind)
  | go_to(u8, u8)
  | mark
  | back_up
  | maintain
  | say_nothing
  | add(Axis)
  | rename(Axis)
  | delete(Axis, is_confirmed: Bool)
  | undo

// What the keys should have done. It leans on the edits, which are proved, but not on the app.
type Expected { review: Review, table: Kind = :hazard, earlier: List<Review> = [] }

// Does the action at this cell, and returns the keys that do it in the app.
fn Expected.act(edit self, action: Action, row: Size?, column: Size?, name: Str) -> List<Text> {
  before = copy @review
  axis = match action {
    :add(chosen) | :rename(chosen) | :delete(chosen, _) => chosen
    else => Axis.row
  }

  (kind, entry) = if axis is :row { (@table, row) } else { (@table.columns(), column) }
  letters = if axis is :row { ["a", "r", "d"] } else { ["A", "R", "D"] }
  keys: List<Text> = match action {
    :open(chosen) => {
      @table = chosen
      ["{Int(chosen) + 1}"]
    }
    :go_to(downs, rights) => [
      "\x1b[5~".repeat(9) + home + down.repeat(downs % 13) + right.repeat(rights % 13),
    ]
    :mark => {
      if (row, column) is (some(r), some(c)) and (@table is not :support or r != c) {
        @review.toggle_mark(@table, r, c)
      }

      [" "]
    }
    :back_up => {
      if (row, column) is (some(r), some(c))
          and @table is not :hazard
          and (@table is not :support or r != c) {
        order: List<Letter?> = [0, 1, 2, none]
        at = order.find(@review.letter(@table, r, c)) else panic("it has no such letter")
        @review.put_mark(@table, r, c, order[(at + 1) % 4])
      }

      ["b"]
    }
    :maintain => {
      if @table is :hazard and column is some(c) { @review.toggle_maintenance(c) }
      if @table is :safeguard and row is some(r) { @review.toggle_maintenance(r) }
      ["m"]
    }
    :say_nothing => {
      if @table is not :hazard and row is some(r) and @review.marks(@table, r).is_empty() {
        @review.toggle_relies_on_nothing(@table, r)
      }

      ["n"]
    }
    :add(_) => {
      @review.add(kind, name)
      ["{letters[0]}{name}\r"]
    }
    :rename(_) => {
      @review.rename(kind, entry else return [letters[1]], name)
      ["{letters[1]}\x15{name}\r"]
    }
    :delete(_, is_confirmed) => {
      index = entry else return [letters[2]]
      if is_confirmed { @review.remove(kind, index) }
      [letters[2], if is_confirmed { "y" } else { escape }]
    }
    :undo => {
      if @earlier.pop() is some(review) { @review = review }
      return ["u"]
    }
  }

  if @review != before { @earlier.push(before) }
  keys
}

type Actions = List<Action> where it.size <= 20

test "any keys make just their edits, and the screen is never behind" (
  plan: Plan,
  has_sets: Bool,
  actions: Actions,
) {
  set_time_limit(120s)
  var expected = Expected { review: if has_sets { plan.review_with_sets() } else { plan.review() } }
  var app = App.new(expected.review), session = ui.Session.new((80, 24))
  for number, action in actions {
    for keys in expected.act(action, app.row(), app.column(), "New {number}") {
      session.send_keys(keys)
      _ = render(edit session, edit app)
    }

    expect app.review() == expected.review and app.rows == expected.table and app.dialog is :closed
    if not expected.earlier.is_empty() { expect app.saving is :pending }

    // A program that's just been started on these tables has nothing to be behind with.
    var fresh = App.new(expected.review), fresh_session = ui.Session.new((80, 24))
    fresh.open_table(app.rows)
    fresh.move(app.cursor().row, app.cursor().column)
    fresh.notice = app.notice
    expect render(edit session, edit app).lines()[1..]
      == render(edit fresh_session, edit fresh).lines()[1..]
  }
}

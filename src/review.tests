import ./samples { Spelling, review_of }

test "a name is stored with its spacing tidied" {
  var review = Review.new()
  review.add(:support, "  Relay \t room ")
  expect review.count(:support) == 1 and review.name(:support, 0) == "Relay room"
}

test "a name can't be used twice for one kind of entry, however it's typed" {
  var review = Review.new()
  review.add(:support, "Café supply")
  again = each("Café supply", "CAFÉ  SUPPLY ", "cafe\u{301}\u{a0}supply")
  expect review.add(:support, again) fails BadName.taken("Café supply")
  review.add(:safeguard, again)
  expect review.count(:support) == 1 and review.count(:safeguard) == 1
}

test "a name has to be readable" {
  var review = Review.new()
  expect review.add(:hazard, each("", " \t", "\u{200b}", " \u{feff} \u{200b}")) fails BadName.blank
  expect review.add(:hazard, "Fire\x1b[2J") fails BadName.unprintable
}

test "a support can't be entered again with a character that can't be seen" {
  var review = Review.new()
  review.add(:support, "Mains feeder")
  again = each("Mains fee\u{ad}der", "Mains\u{2060} feeder", "Mains feeder\u{200d}")
  expect review.add(:support, again) fails BadName.taken("Mains feeder")
}

test "a name of nothing but characters that can't be seen is blank" {
  var review = Review.new()
  expect review.add(:hazard, each("\u{2060}", "\u{ad} \u{200c}", "\u{3164}")) fails BadName.blank
}

test "a Turkish name can't be entered again in capitals" {
  (name, again) = each(("Yıldız", "YILDIZ"), ("İpek", "ipek"), ("I\u{307}pek", "ipek"))
  var review = Review.new()
  review.add(:support, name)
  expect review.add(:support, again) fails BadName.taken(name)
}

// Unicode has no space, and no letter with a case, above its first two planes.
test "every letter compares the same in either case, and every space as nothing" {
  for code in 0..0x20000 {
    char = Char.of(u32(code)) else continue
    name = "a{char}b"
    if char.is_space() { expect name_key(name) == "ab" }
    for other in [unicode.upper(name), "a{unicode.lower_char(char)}b"] {
      expect name_key(other) == name_key(name)
    }
  }
}

// Whether a terminal draws nothing for it, or may not. Braille's blank is a cell with no dots.
fn can_go_unseen(char: Char) -> Bool {
  char.is_space()
    or unicode.is_default_ignorable(char)
    or (unicode.char_width(char) == 0 and not unicode.is_printable(char))
    or char == '\u{2800}'
}

test "a character makes a name, or tells two apart, just when it can be seen" {
  for code in 0..0x110000 {
    char = Char.of(u32(code)) else continue
    if char.is_unsafe_to_print() { continue }  // No name may have one of these.
    expect name_key("{char}").is_empty() == can_go_unseen(char)
    expect (name_key("a{char}b") == name_key("ab")) == can_go_unseen(char)
  }
}

test "an entry can be respelled, but can't take another's name" {
  var review = Review.new()
  for name in ["mains", "Battery"] { review.add(:support, name) }
  review.rename(:support, 0, "Mains")
  expect review.rename(:support, 1, "mains") fails BadName.taken("Mains")
  expect review.supports.map(support => copy support.name) == ["Mains", "Battery"]
}

test "an entry can be respaced, and other spellings are other names" {
  var review = review_of([], ["Lights: 650 V feeder"])
  review.rename(:support, 0, "650V feeder")
  for name in ["650-V feeder", "650 V feeder 2"] { review.add(:support, name) }
  review.add(:safeguard, "650 V feeder")
  expect review.supports.map(support => copy support.name)
    == ["650V feeder", "650-V feeder", "650 V feeder 2"]
  expect review.marks(:safeguard, 0) == [0] and review.name(:safeguard, 1) == "650 V feeder"
}

test "a name is refused just when another entry of its kind has it, in any case and spacing" (
  steps: List<(Kind, Spelling, u8?)>,
) {
  var review = Review.new(), model = Map<Kind, List<Size>>()
  for (kind, spelling, choice) in steps {
    edit listed = model.get_or_insert(kind, [])
    holder = listed.find(spelling.name)
    before = copy review
    if choice is some(number) and listed.size > 0 {
      index = Int(number) % listed.size
      if holder is some(other) and other != index {
        expect review.rename(kind, index, spelling.typed()) fails BadName.taken(
          before.name(kind, other)
        )
        expect review == before
      } else {
        review.rename(kind, index, spelling.typed())
        listed[index] = spelling.name
      }
    } else if holder is some(other) {
      expect review.add(kind, spelling.typed()) fails BadName.taken(before.name(kind, other))
      expect review == before
    } else {
      review.add(kind, spelling.typed())
      listed.push(spelling.name)
    }

    expect review.count(kind) == listed.size
  }
}

test "a safeguard whose last support goes is unassessed again" {
  var review = Review.new()
  review.add(:safeguard, "Lights")
  review.add(:support, "Mains")
  expect not review.safeguards[0].dependencies.is_assessed()
  review.toggle_relies_on_nothing(:safeguard, 0)
  expect review.safeguards[0].dependencies.is_assessed()
  review.toggle_mark(:safeguard, 0, 0)
  expect review.safeguards[0].dependencies.is_assessed()

  if each(true, false) { review.toggle_mark(:safeguard, 0, 0) } else { review.remove(:support, 0) }
  expect not review.safeguards[0].dependencies.is_assessed()
}

test "a support whose last mark goes is unassessed again" {
  var review = review_of([], [], ["Relay", "Mains"], unassessed: ["Relay", "Mains"])
  expect not review.supports[0].dependencies.is_assessed()
  review.toggle_relies_on_nothing(:support, 0)
  expect review.supports[0].dependencies.is_assessed()
  review.toggle_mark(:support, 0, 1)
  expect review.supports[0].dependencies.is_assessed()
    and not review.supports[1].dependencies.is_assessed()

  if each(true, false) { review.toggle_mark(:support, 0, 1) } else { review.remove(:support, 1) }
  expect not review.supports[0].dependencies.is_assessed()
}

test "two supports that rely only on each other are both assessed" {
  expect review_of([], [], ["A: B", "B: A"]).supports
    .all(support => support.dependencies.is_assessed())
}

test "a member of a set is a mark, which assesses its row until it's cleared" {
  var review = review_of([], ["Lights"], ["Relay", "Mains"], unassessed: ["Relay"])
  kind = each(Kind.safeguard, Kind.support)
  review.toggle_relies_on_nothing(kind, 0)
  before = copy review
  review.put_mark(kind, 0, 1, 2)
  expect review.marks(kind, 0) == [1] and review.sets(kind, 0).letter(1) == 2

  review.toggle_mark(kind, 0, 1)
  review.toggle_relies_on_nothing(kind, 0)
  expect review == before
}

type Step = add(Kind) | rename(Kind, u8) | remove(Kind, u8) | mark(Kind, u8, u8, Marking)
type Marking = toggle | put(Letter?)

// Each marked cell, as the names of its row and its column, with its letter.
fn named_marks(review: Review) -> Map<(Text, Text), Letter?> {
  var cells = Map<(Text, Text), Letter?>()
  for kind in Kind.all {
    for row in 0..review.count(kind) {
      for column in review.marks(kind, row) {
        letter = review.letter(kind, row, column)
        cells.put((review.name(kind, row), review.name(kind.columns(), column)), letter)
      }
    }
  }

  cells
}

test "marks stay with their names, and in their sets, through any edits" (steps: List<Step>) {
  var review = Review.new(), model = Map<(Text, Text), Letter?>()
  for kind in Kind.all {
    for number in 0..3 { review.add(kind, "{kind.name} {number}") }
  }

  for number, step in steps {
    fresh = "entry {number}"
    match step {
      :add(kind) => review.add(kind, fresh)
      :rename(kind, choice) if review.count(kind) > 0 => {
        index = Int(choice) % review.count(kind)
        former = copy review.name(kind, index)
        review.rename(kind, index, fresh)
        model = Map.of_pairs(model.map(((row, column), letter) => {
          new_row = if row == former { copy fresh } else { copy row }
          new_column = if column == former { copy fresh } else { copy column }
          ((new_row, new_column), letter)
        }))
      }
      :remove(kind, choice) if review.count(kind) > 0 => {
        index = Int(choice) % review.count(kind)
        gone = copy review.name(kind, index)
        review.remove(kind, index)
        model.retain(((row, column), _) => row != gone and column != gone)
      }
      :mark(kind, down, across, marking)
          if review.count(kind) > 0 and review.count(kind.columns()) > 0 => {
        row = Int(down) % review.count(kind)
        column = Int(across) % review.count(kind.columns())
        if kind is :support and row == column { continue }  // The app and the loader refuse this.
        cell = (copy review.name(kind, row), copy review.name(kind.columns(), column))
        if marking is :put(letter) and kind is not :hazard {
          review.put_mark(kind, row, column, letter)
          model.put(cell, letter)
        } else {
          review.toggle_mark(kind, row, column)
          if model.has(cell) {
            model.retain((other, _) => other != cell)
          } else {
            model.put(cell, none)
          }
        }
      }
      else => {}
    }

    expect named_marks(review) == model
  }
}

// Reviews for the other tests to start from.
import unicode
import ./review { Kind, Review }

// Returns an entry's position, and adds it if it's new.
pub fn entry(edit review: Review, kind: Kind, name: Str) -> Size {
  for index in 0..review.count(kind) {
    if review.name(kind, index) == name { return index }
  }

  review.add(kind, name)
  review.count(kind) - 1
}

// Each row is a name, then a colon and the names that are marked for it, as in "Fire: Alarm, Door".
pub fn review_of(hazards: [Str], safeguards: [Str], supports: [Str] = []) -> Review {
  var review = Review.new()
  for (kind, rows) in [
    (Kind.hazard, hazards),
    (Kind.safeguard, safeguards),
    (Kind.support, supports),
  ] {
    for line in rows {
      (name, marked) = line.cut(':')
      row = entry(edit review, kind, name)
      for column_name in (marked else continue).split(',') {
        column = entry(edit review, kind.columns(), column_name.trim())
        review.toggle_mark(kind, row, column)
      }
    }
  }

  review
}

// Eight supports are few enough that generated rows often share one, and enough for some
// hazards to survive every pair of failures.
pub type Eight = Size where it < 8

pub data SafeguardPlan { supports: (Eight?, Eight?), relies_on_nothing: Bool, state: Eight }

pub data Plan {
  hazards: [[Bool; 5]; 2],
  safeguards: [SafeguardPlan; 5],
  supports: [(Eight?, Eight); 5],
}

// Builds a review of two hazards, five safeguards and eight supports, which may form circles.
pub fn Plan.review(self) -> Review {
  var review = Review.new()
  for index in 0..8 { review.add(:support, "Support {index}") }
  for (from, to) in @supports {
    if from is some(row) and row != to { review.toggle_mark(:support, row, to) }
  }

  for index, plan in @safeguards {
    review.add(:safeguard, "Safeguard {index}")
    if plan.relies_on_nothing { review.toggle_relies_on_nothing(index) }
    if plan.state == 5 { review.toggle_maintenance(index) }
    for support in [plan.supports.0, plan.supports.1] {
      if support is some(column) { review.toggle_mark(:safeguard, index, column) }
    }
  }

  for index, left_out in @hazards {
    review.add(:hazard, "Hazard {index}")
    for column in 0..5 {
      if not left_out[column] { review.toggle_mark(:hazard, index, column) }
    }
  }

  review
}

// Each of these is a different name, though some differ only in punctuation or an accent.
const different_names: [Str; 8] = ["ups1", "ups-1", "ups12", "ups", "1ups", "café", "cafe", "οδος"]

// They include a no-break space, a thin one and two of no width, which come with pasted text.
const gaps: [Str; 8] = ["", " ", "  ", "\t", "\u{a0}", "\u{2009}", "\u{200b}", "\u{feff}"]

// One way to type a name. Two spellings are the same name just when they have the same `name`.
pub data Spelling { name: Eight, capitals: [Bool; 5], gaps: [Eight; 6] }

pub fn Spelling.typed(self) -> Text {
  var typed = copy gaps[@gaps[0]]
  for at, letter in different_names[@name].char_list() {
    typed.push_char(if @capitals[at] { unicode.upper_char(letter) } else { letter })
    typed.add(gaps[@gaps[at + 1]])
  }

  typed
}

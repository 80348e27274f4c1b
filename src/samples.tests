// Reviews for the other tests to start from.
import random { Rng }
import unicode
import ./review { Kind, Review, positions }
import ./sets { Letter }

pub const example: [u8] = embed "../example/review.json"

// Returns an entry's position, and adds it if it's new.
pub fn entry(edit review: Review, kind: Kind, name: Str) -> Size {
  for index in 0..review.count(kind) {
    if review.name(kind, index) == name { return index }
  }

  review.add(kind, name)
  review.count(kind) - 1
}

fn mark_row(edit review: Review, kind: Kind, row: Size, marked: Str) {
  var set_count = 0
  for item in marked.split(',') {
    columns = item.split_text(" or ").map(name => entry(edit review, kind.columns(), name.trim()))
    if columns is [column] {
      review.toggle_mark(kind, row, column)
    } else {
      for column in columns { review.put_mark(kind, row, column, Letter(set_count)) }
      set_count += 1
    }
  }
}

// Each row is a name, then a colon and the names that are marked for it, as in "Fire: Alarm, Door".
// "Mains or Battery" is a set, and a row's first set is A.
// A support with no marks relies on nothing, unless it's listed as `unassessed`.
// Entries are in the order of their first mention, after any `first_supports`.
pub fn review_of(
  hazards: [Str],
  safeguards: [Str],
  supports: [Str] = [],
  unassessed: [Str] = [],
  first_supports: [Str] = [],
) -> Review {
  var review = Review.new()
  for name in first_supports { review.add(:support, name) }
  for (kind, rows) in [
    (Kind.hazard, hazards),
    (Kind.safeguard, safeguards),
    (Kind.support, supports),
  ] {
    for line in rows {
      (name, marked) = line.cut(':')
      row = entry(edit review, kind, name)
      mark_row(edit review, kind, row, marked else continue)
    }
  }

  for row in 0..review.count(:support) {
    if review.marks(:support, row).is_empty() and not unassessed.has(review.name(:support, row)) {
      review.toggle_relies_on_nothing(:support, row)
    }
  }

  review
}

// The same marks, with none of them in a set.
pub fn all_plain(take review: Review) -> Review {
  for kind in [Kind.safeguard, Kind.support] {
    for row in 0..review.count(kind) {
      for column in copy review.marks(kind, row) { review.put_mark(kind, row, column, none) }
    }
  }

  review
}

pub type Eight = Size where it < 8
pub type Rows = Size where it <= 12
pub type Columns = Size where it <= 24

// Drawn lists are mostly short, so the marks come from a seed, and only the sizes are drawn.
pub data Plan { hazards: Rows, safeguards: Rows, supports: Columns, seed: u32 }

// Marks up to `usual` cells of a row, or now and then any number of them.
fn scatter(edit review: Review, edit rng: Rng, kind: Kind, row: Size, usual: Size) {
  columns =
    positions(review.count(kind.columns())).filter(column => kind is not :support or column != row)
  most = if rng.below(12) == 0 { columns.size } else { usual }
  for column in rng.sample(columns, rng.between(0, most)) { review.toggle_mark(kind, row, column) }
}

// Builds a review whose supports may form long chains and circles.
pub fn Plan.review(self) -> Review {
  var review = Review.new(), rng = random.new(@seed)
  for index in 0..@supports { review.add(:support, "Support {index}") }
  for index in 0..@safeguards { review.add(:safeguard, "Safeguard {index}") }
  for index in 0..@hazards { review.add(:hazard, "Hazard {index}") }

  // The more links a review has, the more of its hazards fall to one failure, so that varies.
  linked_quarters = rng.between(0, 4)
  for row in 0..@supports {
    if rng.below(4) < linked_quarters { scatter(edit review, edit rng, :support, row, 1) }
  }

  // Safeguards that each rely on two of a few supports overlap in rings, which can survive any pair
  // of failures with fewer than three that are independent.
  has_rings = @supports >= 5 and rng.below(5) == 0
  usual_supports = rng.between(1, 4)
  for row in 0..@safeguards {
    if rng.below(8) == 0 { review.toggle_maintenance(row) }
    if rng.below(10) == 0 {
      review.toggle_relies_on_nothing(:safeguard, row)
    } else if has_rings {
      for column in rng.sample(positions(5), 2) { review.toggle_mark(:safeguard, row, column) }
    } else {
      scatter(edit review, edit rng, :safeguard, row, usual_supports)
    }
  }

  for row in 0..@hazards {
    scatter(edit review, edit rng, :hazard, row, if has_rings { 12 } else { 7 })
  }

  // From none to all of the supports with empty rows have been assessed.
  assessed_quarters = rng.between(0, 4)
  for row in 0..@supports {
    if review.marks(:support, row).is_empty() and rng.below(4) < assessed_quarters {
      review.toggle_relies_on_nothing(:support, row)
    }
  }

  review
}

// The same review, with more marks in some rows of tables 2 and 3, and some of them in sets.
pub fn Plan.review_with_sets(self) -> Review {
  var review = @review(), rng = random.new(@seed +% 1)
  sixths = rng.between(1, 5)
  for kind in [Kind.safeguard, Kind.support] {
    for row in 0..review.count(kind) {
      if rng.below(6) >= sixths { continue }

      // A support's new marks are for later ones, or nearly every set would be on a circle.
      columns = positions(@supports).filter(column => kind is :safeguard or column > row)
      members = review.marks(kind, row) + rng.sample(columns, min(rng.between(0, 3), columns.size))
      usual = Letter(rng.below(3))
      for column in members {
        letter: Letter? = match rng.below(8) {
          0 => none
          1 => Letter(rng.below(3))
          else => usual
        }

        review.put_mark(kind, row, column, letter)
      }
    }
  }

  review
}

// Has a test run twice: with plain marks, and with sets.
pub fn Plan.each_review(self) -> Review {
  if each(false, true) { @review_with_sets() } else { @review() }
}

// Each of these is a different name, though some differ only in punctuation or an accent.
const different_names: [Str; 8] = ["ups1", "ups-1", "ups12", "ups", "1ups", "café", "cafe", "οδος"]

// What can come between two letters. Most of these arrive with pasted text.
const gaps: [Str; 12] = [
  "",
  " ",
  "  ",
  "\t",
  // A no-break space, a thin one and two of no width.
  "\u{a0}",
  "\u{2009}",
  "\u{200b}",
  "\u{feff}",
  // A soft hyphen, two joiners and a variation selector.
  "\u{ad}",
  "\u{200d}",
  "\u{2060}",
  "\u{fe0f}",
]

pub type Gap = Size where it < 12

// One way to type a name. Two spellings are the same name just when they have the same `name`.
pub data Spelling { name: Eight, capitals: [Bool; 5], gaps: [Gap; 6] }

pub fn Spelling.typed(self) -> Text {
  var typed = copy gaps[@gaps[0]]
  for at, letter in different_names[@name].char_list() {
    typed.push_char(if @capitals[at] { unicode.upper_char(letter) } else { letter })
    typed.add(gaps[@gaps[at + 1]])
  }

  typed
}

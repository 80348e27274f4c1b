// A review as JSON. Marks are saved as names, so that a person can read the file and edit it.
import json { Json }
import ./edits
import ./review { Kind, Review, name_key, tidy_spaces }

data SavedHazard { name: Text, safeguards: List<Text> = [] }

data SavedSafeguard {
  name: Text,
  relies_on: List<Text> = [],
  relies_on_nothing: Bool = false,
  out_for_maintenance: Bool = false,
}

data SavedSupport { name: Text, relies_on: List<Text> = [], relies_on_nothing: Bool = false }

data SavedReview {
  hazards: List<SavedHazard>,
  safeguards: List<SavedSafeguard>,
  supports: List<SavedSupport>,
}

SavedReview is Json { is_saved = true }

pub data Invalid { reason: Text }

spec fn are_named(review: Review, kind: Kind, row: Size, names: [Text]) -> Bool {
  names.size == review.marks(kind, row).size and every i in 0..names.size {
    names[i] == review.name(kind.columns(), review.marks(kind, row)[i])
  }
}

fn marked_names(review: Review, kind: Kind, row: Size) -> List<Text> {
  require row < review.count(kind)

  claim are_named(review, kind, row, result)

  review.marks(kind, row).map(column => copy review.name(kind.columns(), column))
}

spec fn have_same_rows(saved: SavedReview, review: Review) -> Bool {
  saved.hazards.size == review.hazards.size
    and saved.safeguards.size == review.safeguards.size
    and saved.supports.size == review.supports.size
    and every row, safeguard in saved.safeguards {
      safeguard.relies_on_nothing == review.safeguards[row].relies_on_nothing
        and safeguard.out_for_maintenance == review.safeguards[row].is_out
    }
    and every row, support in saved.supports {
      support.relies_on_nothing == review.supports[row].relies_on_nothing
    }
}

fn SavedReview.of(review: Review) -> SavedReview {
  // **All of it is saved:** every entry, with its states and the name of each of its marks.
  claim have_same_rows(result, review)
  claim every row, hazard in result.hazards {
    hazard.name == review.name(:hazard, row) and are_named(review, :hazard, row, hazard.safeguards)
  }

  claim every row, safeguard in result.safeguards {
    safeguard.name == review.name(:safeguard, row)
      and are_named(review, :safeguard, row, safeguard.relies_on)
  }

  claim every row, support in result.supports {
    support.name == review.name(:support, row)
      and are_named(review, :support, row, support.relies_on)
  }

  SavedReview {
    hazards: List.filled_by(review.hazards.size, row => SavedHazard {
      name: review.hazards[row].name,
      safeguards: marked_names(review, :hazard, row),
    }),
    safeguards: List.filled_by(review.safeguards.size, row => SavedSafeguard {
      name: review.safeguards[row].name,
      relies_on: marked_names(review, :safeguard, row),
      relies_on_nothing: review.safeguards[row].relies_on_nothing,
      out_for_maintenance: review.safeguards[row].is_out,
    }),
    supports: List.filled_by(review.supports.size, row => SavedSupport {
      name: review.supports[row].name,
      relies_on: marked_names(review, :support, row),
      relies_on_nothing: review.supports[row].relies_on_nothing,
    }),
  }
}

pub fn encode(review: Review) -> Text { "{json.pretty(json.encode(SavedReview.of(review)))}\n" }

fn add(edit review: Review, kind: Kind, name: Str) {
  claim if succeeds { edits.is_added(old review, review, kind, tidy_spaces(name)) }

  review.add(kind, name) catch bad {
    fail Invalid { reason: "the {kind.name} \"{name}\": {bad.message()}" }
  }
}

// Records that a row relies on nothing, unless the file also names what it relies on.
fn rely_on_nothing(edit review: Review, kind: Kind, row: Size, relies_on: [Text]) {
  require kind is not :hazard, row < review.count(kind), review.marks(kind, row).is_empty()

  claim if succeeds {
    relies_on.is_empty() and edits.is_nothing_toggled(old review, review, kind, row)
  }

  if not relies_on.is_empty() {
    name = review.name(kind, row)
    fail Invalid { reason: "the {kind.name} \"{name}\" has both relies_on and relies_on_nothing" }
  }

  review.toggle_relies_on_nothing(kind, row)
}

// The file's entries and their states, with no marks yet.
fn SavedReview.entries(self) -> Review {
  claim if succeeds {
    have_same_rows(self, result)
      and have_same_names(self, result)
      and every hazard in result.hazards { hazard.safeguards.is_empty() }
      and every safeguard in result.safeguards { safeguard.supports.is_empty() }
      and every support in result.supports { support.supports.is_empty() }
      and every safeguard in @safeguards {
        not safeguard.relies_on_nothing or safeguard.relies_on.is_empty()
      }
      and every support in @supports {
        not support.relies_on_nothing or support.relies_on.is_empty()
      }
  }

  var review = Review.new()
  for row, hazard in @hazards {
    invariant review.hazards.size == row
      and review.safeguards.is_empty()
      and review.supports.is_empty()
    invariant every i in 0..row {
      review.hazards[i].name == tidy_spaces(@hazards[i].name)
        and review.hazards[i].safeguards.is_empty()
    }

    add(edit review, :hazard, hazard.name)
  }

  spec hazards = review.hazards
  for row, support in @supports {
    invariant review.hazards == hazards
      and review.safeguards.is_empty()
      and review.supports.size == row
    invariant every i in 0..row {
      review.supports[i].name == tidy_spaces(@supports[i].name)
        and review.supports[i].supports.is_empty()
        and review.supports[i].relies_on_nothing == @supports[i].relies_on_nothing
        and (not @supports[i].relies_on_nothing or @supports[i].relies_on.is_empty())
    }

    add(edit review, :support, support.name)
    if support.relies_on_nothing {
      rely_on_nothing(edit review, :support, row, support.relies_on)
    }
  }

  spec supports = review.supports
  for row, safeguard in @safeguards {
    invariant review.hazards == hazards
      and review.supports == supports
      and review.safeguards.size == row
    invariant every i in 0..row {
      review.safeguards[i].name == tidy_spaces(@safeguards[i].name)
        and review.safeguards[i].supports.is_empty()
        and review.safeguards[i].is_out == @safeguards[i].out_for_maintenance
        and review.safeguards[i].relies_on_nothing == @safeguards[i].relies_on_nothing
        and (not @safeguards[i].relies_on_nothing or @safeguards[i].relies_on.is_empty())
    }

    add(edit review, :safeguard, safeguard.name)
    if safeguard.out_for_maintenance { review.toggle_maintenance(row) }
    if safeguard.relies_on_nothing {
      rely_on_nothing(edit review, :safeguard, row, safeguard.relies_on)
    }
  }

  review
}

spec fn have_same_names(saved: SavedReview, review: Review) -> Bool {
  have_same_rows(saved, review)
    and every row, hazard in saved.hazards { review.hazards[row].name == tidy_spaces(hazard.name) }
    and every row, safeguard in saved.safeguards {
      review.safeguards[row].name == tidy_spaces(safeguard.name)
    }
    and every row, support in saved.supports {
      review.supports[row].name == tidy_spaces(support.name)
    }
}

// Whether a row is marked in just the columns that have these names, in any case and spacing.
spec fn is_filled_from(review: Review, kind: Kind, row: Size, names: [Text]) -> Bool {
  opaque

  every name in names {
    any column in review.marks(kind, row) {
      name_key(review.name(kind.columns(), column)) == name_key(name)
    }
  }
    and every column in review.marks(kind, row) {
      any name in names {
        name_key(review.name(kind.columns(), column)) == name_key(name)
      }
    }
}

spec fn are_keyed(columns: Map<Text, Size>, review: Review, kind: Kind) -> Bool {
  every key, column in columns {
    column < review.count(kind) and name_key(review.name(kind, column)) == key
  }
}

// Whether the two have the same entries and states, and differ at most in one table's marks.
spec fn differ_in_marks(before: Review, after: Review, kind: Kind) -> Bool {
  edits.same_other_tables(before, after, kind)
    and after.count(kind) == before.count(kind)
    and every row in 0..after.count(kind) { after.name(kind, row) == before.name(kind, row) }
    and every row, safeguard in after.safeguards {
      safeguard.is_out == before.safeguards[row].is_out
        and safeguard.relies_on_nothing == before.safeguards[row].relies_on_nothing
    }
    and every row, support in after.supports {
      support.relies_on_nothing == before.supports[row].relies_on_nothing
    }
}

spec fn relies_on_nothing(review: Review, kind: Kind, row: Size) -> Bool {
  row < review.count(kind) and match kind {
    :hazard => false
    :safeguard => review.safeguards[row].relies_on_nothing
    :support => review.supports[row].relies_on_nothing
  }
}

fn fill_row(edit review: Review, kind: Kind, row: Size, names: [Text], columns: Map<Text, Size>) {
  require row < review.count(kind)
  proved require are_keyed(columns, review, kind.columns()) and review.marks(kind, row).is_empty()
  proved require if relies_on_nothing(review, kind, row) { names.is_empty() }

  claim if succeeds {
    differ_in_marks(old review, review, kind)
      and is_filled_from(review, kind, row, names)
      and every other in 0..review.count(kind) {
        other == row or review.marks(kind, other) == (old review).marks(kind, other)
      }
  }

  owner = "the {kind.name} \"{review.name(kind, row)}\""
  for at, name in names {
    invariant every done in names[..at] {
      columns.get(name_key(done)) is some(column) and review.marks(kind, row).has(column)
    }

    invariant every column in review.marks(kind, row) {
      any done in names[..at] { columns.get(name_key(done)) == column }
    }

    column = columns.get(name_key(name)) else fail Invalid {
      reason: "{owner} names \"{name}\", which isn't a listed {kind.columns().name}",
    }

    if kind is :support and row == column { fail Invalid { reason: "{owner} relies on itself" } }

    // A name that's given twice mustn't clear its own mark.
    if not review.marks(kind, row).has(column) { review.toggle_mark(kind, row, column) }
  }
}

// Fills in one table. `rows` has the names that are marked in each of its rows.
fn fill(edit review: Review, kind: Kind, rows: [[Text]]) {
  proved require rows.size == review.count(kind)
  proved require every row in 0..rows.size { review.marks(kind, row).is_empty() }
  proved require every row in 0..rows.size {
    if relies_on_nothing(review, kind, row) { rows[row].is_empty() }
  }

  claim if succeeds {
    differ_in_marks(old review, review, kind)
      and every row in 0..rows.size { is_filled_from(review, kind, row, rows[row]) }
  }

  var columns = Map<Text, Size>()
  for column in 0..review.count(kind.columns()) {
    columns[name_key(review.name(kind.columns(), column))] = column
  }

  for row, names in rows {
    invariant differ_in_marks(old review, review, kind)
      and are_keyed(columns, review, kind.columns())
    invariant every done in 0..row { is_filled_from(review, kind, done, rows[done]) }
    invariant every later in row..rows.size { review.marks(kind, later).is_empty() }

    fill_row(edit review, kind, row, names, columns)
  }
}

fn SavedReview.review(self) -> Review {
  // **All of it is read:** every entry, with its states, and a mark just where the file names one.
  claim if succeeds { have_same_names(self, result) }
  claim if succeeds {
    every row, hazard in @hazards { is_filled_from(result, :hazard, row, hazard.safeguards) }
  }

  claim if succeeds {
    every row, safeguard in @safeguards {
      is_filled_from(result, :safeguard, row, safeguard.relies_on)
    }
  }

  claim if succeeds {
    every row, support in @supports { is_filled_from(result, :support, row, support.relies_on) }
  }

  var review = @entries()
  fill(edit review, :hazard, @hazards.map(hazard => hazard.safeguards[..]))
  fill(edit review, :safeguard, @safeguards.map(safeguard => safeguard.relies_on[..]))
  fill(edit review, :support, @supports.map(support => support.relies_on[..]))
  review
}

// A misspelled field or name is refused, since skipping it would drop a dependency.
pub fn decode(bytes: [u8]) -> Review {
  saved = json.decode_strict<SavedReview>(bytes) catch e { fail Invalid { reason: "{e}" } }
  saved.review()
}

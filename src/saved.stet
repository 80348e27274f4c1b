// A review as JSON. Marks are saved as names, so that a person can read the file and edit it.
import json { Json }
import ./edits
import ./review { Kind, Review, name_key, tidy_spaces }
import ./sets { Letter, set_count }

data SavedHazard { name: Text, safeguards: List<Text> = [] }

// The members of a row's sets, from A. A row with no set leaves this out.
type SavedSets = List<List<Text>>

data SavedSafeguard {
  name: Text,
  relies_on: List<Text> = [],
  one_of: SavedSets? = none,
  relies_on_nothing: Bool = false,
  out_for_maintenance: Bool = false,
}

data SavedSupport {
  name: Text,
  relies_on: List<Text> = [],
  one_of: SavedSets? = none,
  relies_on_nothing: Bool = false,
}

data SavedReview {
  hazards: List<SavedHazard>,
  safeguards: List<SavedSafeguard>,
  supports: List<SavedSupport>,
}

SavedReview is Json { is_saved = true }
SavedSafeguard is Json { null_is_none = false }
SavedSupport is Json { null_is_none = false }

pub data Invalid { reason: Text }

spec fn are_named(review: Review, kind: Kind, columns: [Size], names: [Text]) -> Bool {
  names.size == columns.size and every i in 0..names.size {
    columns[i] < review.count(kind) and names[i] == review.name(kind, columns[i])
  }
}

fn names_of(review: Review, kind: Kind, columns: [Size]) -> List<Text> {
  claim are_named(review, kind, columns, result)

  columns.map(column => copy review.name(kind, column))
}

// Whether these name the row's plain marks, and the members of each of its sets.
spec fn name_the_row(
  review: Review,
  kind: Kind,
  row: Size,
  relies_on: [Text],
  one_of: SavedSets?,
) -> Bool {
  kind is not :hazard
    and row < review.count(kind)
    and are_named(review, :support, review.plain_marks(kind, row), relies_on)
    and match one_of {
      none => review.sets(kind, row).is_empty()
      some(lists) => lists.size == set_count and every letter in 0..set_count {
        are_named(review, :support, review.sets(kind, row).members[letter], lists[letter])
      }
    }
}

fn saved_sets(review: Review, kind: Kind, row: Size) -> SavedSets? {
  row_sets = review.sets(kind, row)
  if row_sets.is_empty() { return none }
  row_sets.members.map(members => names_of(review, :support, members))
}

spec fn have_same_rows(saved: SavedReview, review: Review) -> Bool {
  saved.hazards.size == review.hazards.size
    and saved.safeguards.size == review.safeguards.size
    and saved.supports.size == review.supports.size
    and every row, safeguard in saved.safeguards {
      safeguard.relies_on_nothing == review.safeguards[row].dependencies.relies_on_nothing
        and safeguard.out_for_maintenance == review.safeguards[row].is_out
    }
    and every row, support in saved.supports {
      support.relies_on_nothing == review.supports[row].dependencies.relies_on_nothing
    }
}

fn SavedReview.of(review: Review) -> SavedReview {
  // **All of it is saved:** every entry, with its states and the name of each of its marks, in
  // its set if it has one.
  claim have_same_rows(result, review)
  claim every row, hazard in result.hazards {
    hazard.name == review.name(:hazard, row)
      and are_named(review, :safeguard, review.marks(:hazard, row), hazard.safeguards)
  }

  claim every row, safeguard in result.safeguards {
    safeguard.name == review.name(:safeguard, row)
      and name_the_row(review, :safeguard, row, safeguard.relies_on, safeguard.one_of)
  }

  claim every row, support in result.supports {
    support.name == review.name(:support, row)
      and name_the_row(review, :support, row, support.relies_on, support.one_of)
  }

  SavedReview {
    hazards: List.filled_by(review.hazards.size, row => SavedHazard {
      name: review.hazards[row].name,
      safeguards: names_of(review, :safeguard, review.marks(:hazard, row)),
    }),
    safeguards: List.filled_by(review.safeguards.size, row => SavedSafeguard {
      name: review.safeguards[row].name,
      relies_on: names_of(review, :support, review.plain_marks(:safeguard, row)),
      one_of: saved_sets(review, :safeguard, row),
      relies_on_nothing: review.safeguards[row].dependencies.relies_on_nothing,
      out_for_maintenance: review.safeguards[row].is_out,
    }),
    supports: List.filled_by(review.supports.size, row => SavedSupport {
      name: review.supports[row].name,
      relies_on: names_of(review, :support, review.plain_marks(:support, row)),
      one_of: saved_sets(review, :support, row),
      relies_on_nothing: review.supports[row].dependencies.relies_on_nothing,
    }),
  }
}

pub fn encode(review: Review) -> Text { "{json.pretty(json.encode(SavedReview.of(review)))}\n" }

// A mark as a file gives it.
data NamedMark { name: Text, letter: Letter? }

// The names that the file gives for one set.
fn listed(one_of: SavedSets?, letter: Letter) -> [Text] {
  if one_of is some(lists) and letter < lists.size { lists[letter] } else { [] }
}

fn named_marks(plain: [Text], one_of: SavedSets? = none) -> List<NamedMark> {
  claim every mark: NamedMark {
    result.has(mark)
      == if mark.letter is some(letter) {
        listed(one_of, letter).has(mark.name)
      } else {
        plain.has(mark.name)
      }
  }

  plain.map(name => NamedMark { name, letter: none })
    + listed(one_of, 0).map(name => NamedMark { name, letter: 0 })
    + listed(one_of, 1).map(name => NamedMark { name, letter: 1 })
    + listed(one_of, 2).map(name => NamedMark { name, letter: 2 })
}

fn SavedSafeguard.marks(self) -> List<NamedMark> { named_marks(@relies_on, @one_of) }
fn SavedSupport.marks(self) -> List<NamedMark> { named_marks(@relies_on, @one_of) }

spec fn has_a_fourth(one_of: SavedSets?) -> Bool { one_of is some(lists) and lists.size > 3 }

fn refuse_a_fourth(kind: Kind, name: Str, one_of: SavedSets?) {
  claim fails == has_a_fourth(one_of)

  if one_of is some(lists) and lists.size > set_count {
    fail Invalid { reason: "the {kind.name} \"{name}\" has more than three lists in one_of" }
  }
}

fn add(edit review: Review, kind: Kind, name: Str) {
  claim if succeeds { edits.is_added(old review, review, kind, tidy_spaces(name)) }

  review.add(kind, name) catch bad {
    fail Invalid { reason: "the {kind.name} \"{name}\": {bad.message()}" }
  }
}

// Records that a row relies on nothing, unless the file also names what it relies on.
fn rely_on_nothing(edit review: Review, kind: Kind, row: Size, marks: [NamedMark]) {
  require kind is not :hazard, row < review.count(kind), review.marks(kind, row).is_empty()

  claim if succeeds {
    marks.is_empty() and edits.is_nothing_toggled(old review, review, kind, row)
  }

  if marks.first() is some(mark) {
    name = review.name(kind, row)
    field = if mark.letter is none { "relies_on" } else { "one_of" }
    fail Invalid { reason: "the {kind.name} \"{name}\" has both {field} and relies_on_nothing" }
  }

  review.toggle_relies_on_nothing(kind, row)
}

// The file's entries and their states, with no marks yet.
fn SavedReview.entries(self) -> Review {
  claim if succeeds {
    have_same_rows(self, result)
      and have_same_names(self, result)
      and every hazard in result.hazards { hazard.safeguards.is_empty() }
      and every safeguard in result.safeguards { safeguard.dependencies.marks.is_empty() }
      and every support in result.supports { support.dependencies.marks.is_empty() }
      and every safeguard in @safeguards {
        not safeguard.relies_on_nothing or safeguard.marks().is_empty()
      }
      and every support in @supports { not support.relies_on_nothing or support.marks().is_empty() }
  }

  var review = Review.new()
  for row, hazard in @hazards {
    invariant review.hazards.size == row
      and review.safeguards.is_empty()
      and review.supports.is_empty()
    invariant every i in 0..row {
      review.hazards[i].name == tidy_spaces(@hazards[i].name)
        and review.hazards[i].safeguards.is_empty()
    }

    add(edit review, :hazard, hazard.name)
  }

  spec hazards = review.hazards
  for row, support in @supports {
    invariant review.hazards == hazards
      and review.safeguards.is_empty()
      and review.supports.size == row
    invariant every i in 0..row {
      review.supports[i].name == tidy_spaces(@supports[i].name)
        and review.supports[i].dependencies.marks.is_empty()
        and review.supports[i].dependencies.relies_on_nothing == @supports[i].relies_on_nothing
        and (not @supports[i].relies_on_nothing or @supports[i].marks().is_empty())
    }

    add(edit review, :support, support.name)
    if support.relies_on_nothing { rely_on_nothing(edit review, :support, row, support.marks()) }
  }

  spec supports = review.supports
  for row, safeguard in @safeguards {
    invariant review.hazards == hazards
      and review.supports == supports
      and review.safeguards.size == row
    invariant every i in 0..row {
      review.safeguards[i].name == tidy_spaces(@safeguards[i].name)
        and review.safeguards[i].dependencies.marks.is_empty()
        and review.safeguards[i].is_out == @safeguards[i].out_for_maintenance
        and review.safeguards[i].dependencies.relies_on_nothing == @safeguards[i].relies_on_nothing
        and (not @safeguards[i].relies_on_nothing or @safeguards[i].marks().is_empty())
    }

    add(edit review, :safeguard, safeguard.name)
    if safeguard.out_for_maintenance { review.toggle_maintenance(row) }
    if safeguard.relies_on_nothing {
      rely_on_nothing(edit review, :safeguard, row, safeguard.marks())
    }
  }

  review
}

spec fn have_same_names(saved: SavedReview, review: Review) -> Bool {
  have_same_rows(saved, review)
    and every row, hazard in saved.hazards { review.hazards[row].name == tidy_spaces(hazard.name) }
    and every row, safeguard in saved.safeguards {
      review.safeguards[row].name == tidy_spaces(safeguard.name)
    }
    and every row, support in saved.supports {
      review.supports[row].name == tidy_spaces(support.name)
    }
}

// Whether a row is marked in just the columns that have these names, in any case and spacing, and
// each mark has the letter that's given.
spec fn is_filled_from(review: Review, kind: Kind, row: Size, marks: [NamedMark]) -> Bool {
  opaque

  every mark in marks {
    any column in review.marks(kind, row) {
      name_key(review.name(kind.columns(), column)) == name_key(mark.name)
        and review.letter(kind, row, column) == mark.letter
    }
  }
    and every column in review.marks(kind, row) {
      any mark in marks {
        name_key(review.name(kind.columns(), column)) == name_key(mark.name)
      }
    }
}

spec fn are_keyed(columns: Map<Text, Size>, review: Review, kind: Kind) -> Bool {
  every key, column in columns {
    column < review.count(kind) and name_key(review.name(kind, column)) == key
  }
}

// Whether the two have the same entries and states, and differ at most in one table's marks.
spec fn differ_in_marks(before: Review, after: Review, kind: Kind) -> Bool {
  edits.same_other_tables(before, after, kind)
    and after.count(kind) == before.count(kind)
    and every row in 0..after.count(kind) { after.name(kind, row) == before.name(kind, row) }
    and every row, safeguard in after.safeguards {
      safeguard.is_out == before.safeguards[row].is_out
        and safeguard.dependencies.relies_on_nothing
          == before.safeguards[row].dependencies.relies_on_nothing
    }
    and every row, support in after.supports {
      support.dependencies.relies_on_nothing == before.supports[row].dependencies.relies_on_nothing
    }
}

spec fn relies_on_nothing(review: Review, kind: Kind, row: Size) -> Bool {
  row < review.count(kind) and match kind {
    :hazard => false
    :safeguard => review.safeguards[row].dependencies.relies_on_nothing
    :support => review.supports[row].dependencies.relies_on_nothing
  }
}

spec fn have_same_marks(one: Review, other: Review, kind: Kind, row: Size) -> Bool {
  row < one.count(kind)
    and row < other.count(kind)
    and one.marks(kind, row) == other.marks(kind, row)
    and (kind is :hazard or one.sets(kind, row) == other.sets(kind, row))
}

fn fill_row(
  edit review: Review,
  kind: Kind,
  row: Size,
  marks: [NamedMark],
  columns: Map<Text, Size>,
) {
  require row < review.count(kind)
  proved require are_keyed(columns, review, kind.columns()) and review.marks(kind, row).is_empty()
  proved require if relies_on_nothing(review, kind, row) { marks.is_empty() }

  claim if succeeds {
    differ_in_marks(old review, review, kind)
      and is_filled_from(review, kind, row, marks)
      and every other in 0..review.count(kind) {
        other == row or have_same_marks(old review, review, kind, other)
      }
  }

  owner = "the {kind.name} \"{review.name(kind, row)}\""
  for at, mark in marks {
    invariant every done in marks[..at] {
      columns.get(name_key(done.name)) is some(column)
        and review.marks(kind, row).has(column)
        and review.letter(kind, row, column) == done.letter
    }

    invariant every column in review.marks(kind, row) {
      any done in marks[..at] { columns.get(name_key(done.name)) == column }
    }

    column = columns.get(name_key(mark.name)) else fail Invalid {
      reason: "{owner} names \"{mark.name}\", which isn't a listed {kind.columns().name}",
    }

    if kind is :support and row == column { fail Invalid { reason: "{owner} relies on itself" } }

    // A name that's given twice mustn't clear its own mark, or move it.
    if review.marks(kind, row).has(column) {
      if review.letter(kind, row, column) == mark.letter { continue }
      fail Invalid { reason: "{owner} names \"{mark.name}\" in two lists" }
    }

    if mark.letter is none {
      review.toggle_mark(kind, row, column)
    } else {
      review.put_mark(kind, row, column, mark.letter)
    }
  }
}

// Fills in one table. `rows` has the marks of each of its rows.
fn fill(edit review: Review, kind: Kind, rows: [List<NamedMark>]) {
  proved require rows.size == review.count(kind)
  proved require every row in 0..rows.size { review.marks(kind, row).is_empty() }
  proved require every row in 0..rows.size {
    if relies_on_nothing(review, kind, row) { rows[row].is_empty() }
  }

  claim if succeeds {
    differ_in_marks(old review, review, kind)
      and every row in 0..rows.size { is_filled_from(review, kind, row, rows[row]) }
  }

  var columns = Map<Text, Size>()
  for column in 0..review.count(kind.columns()) {
    columns[name_key(review.name(kind.columns(), column))] = column
  }

  for row, marks in rows {
    invariant differ_in_marks(old review, review, kind)
      and are_keyed(columns, review, kind.columns())
    invariant every done in 0..row { is_filled_from(review, kind, done, rows[done]) }
    invariant every later in row..rows.size { review.marks(kind, later).is_empty() }

    fill_row(edit review, kind, row, marks, columns)
  }
}

fn SavedReview.review(self) -> Review {
  // **All of it is read:** every entry, with its states, and a mark just where the file names one,
  // in the set that names it.
  claim if succeeds { have_same_names(self, result) }
  claim if succeeds {
    every row, hazard in @hazards {
      is_filled_from(result, :hazard, row, named_marks(hazard.safeguards))
    }
  }

  claim if succeeds {
    every row, safeguard in @safeguards {
      is_filled_from(result, :safeguard, row, safeguard.marks())
        and not has_a_fourth(safeguard.one_of)
    }
  }

  claim if succeeds {
    every row, support in @supports {
      is_filled_from(result, :support, row, support.marks()) and not has_a_fourth(support.one_of)
    }
  }

  for safeguard in @safeguards {
    refuse_a_fourth(:safeguard, safeguard.name, safeguard.one_of)
  }

  for support in @supports { refuse_a_fourth(:support, support.name, support.one_of) }

  var review = @entries()
  fill(edit review, :hazard, @hazards.map(hazard => named_marks(hazard.safeguards)))
  fill(edit review, :safeguard, @safeguards.map(safeguard => safeguard.marks()))
  fill(edit review, :support, @supports.map(support => support.marks()))
  review
}

// A misspelled field or name is refused, since skipping it would drop a dependency.
pub fn decode(bytes: [u8]) -> Review {
  saved = json.decode_strict<SavedReview>(bytes) catch e { fail Invalid { reason: "{e}" } }
  saved.review()
}

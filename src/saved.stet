// A review as JSON. Marks are saved as names, so that a person can read the file and edit it.
import json { Json }
import ./review { Kind, Review, name_key }

data SavedHazard { name: Text, safeguards: List<Text> = [] }

data SavedSafeguard {
  name: Text,
  relies_on: List<Text> = [],
  relies_on_nothing: Bool = false,
  out_for_maintenance: Bool = false,
}

data SavedSupport { name: Text, relies_on: List<Text> = [] }

data SavedReview {
  hazards: List<SavedHazard>,
  safeguards: List<SavedSafeguard>,
  supports: List<SavedSupport>,
}

SavedReview is Json { is_saved = true }

pub data Invalid { reason: Text }

spec fn are_named(review: Review, kind: Kind, row: Size, names: [Text]) -> Bool {
  names.size == review.marks(kind, row).size and every i in 0..names.size {
    names[i] == review.name(kind.columns(), review.marks(kind, row)[i])
  }
}

fn marked_names(review: Review, kind: Kind, row: Size) -> List<Text> {
  require row < review.count(kind)

  claim are_named(review, kind, row, result)

  review.marks(kind, row).map(column => copy review.name(kind.columns(), column))
}

spec fn have_same_rows(saved: SavedReview, review: Review) -> Bool {
  saved.hazards.size == review.hazards.size
    and saved.safeguards.size == review.safeguards.size
    and saved.supports.size == review.supports.size
    and every row, safeguard in saved.safeguards {
      safeguard.relies_on_nothing == review.safeguards[row].relies_on_nothing
        and safeguard.out_for_maintenance == review.safeguards[row].is_out
    }
}

fn SavedReview.of(review: Review) -> SavedReview {
  // **All of it is saved:** every entry, with its states and the name of each of its marks.
  claim have_same_rows(result, review)
  claim every row, hazard in result.hazards {
    hazard.name == review.name(:hazard, row) and are_named(review, :hazard, row, hazard.safeguards)
  }

  claim every row, safeguard in result.safeguards {
    safeguard.name == review.name(:safeguard, row)
      and are_named(review, :safeguard, row, safeguard.relies_on)
  }

  claim every row, support in result.supports {
    support.name == review.name(:support, row)
      and are_named(review, :support, row, support.relies_on)
  }

  SavedReview {
    hazards: List.filled_by(review.hazards.size, row => SavedHazard {
      name: review.hazards[row].name,
      safeguards: marked_names(review, :hazard, row),
    }),
    safeguards: List.filled_by(review.safeguards.size, row => SavedSafeguard {
      name: review.safeguards[row].name,
      relies_on: marked_names(review, :safeguard, row),
      relies_on_nothing: review.safeguards[row].relies_on_nothing,
      out_for_maintenance: review.safeguards[row].is_out,
    }),
    supports: List.filled_by(review.supports.size, row => SavedSupport {
      name: review.supports[row].name,
      relies_on: marked_names(review, :support, row),
    }),
  }
}

pub fn encode(review: Review) -> Text { "{json.pretty(json.encode(SavedReview.of(review)))}\n" }

fn add(edit review: Review, kind: Kind, name: Str) {
  review.add(kind, name) catch bad {
    fail Invalid { reason: "the {kind.name} \"{name}\": {bad.message()}" }
  }
}

// Fills in one table. `rows` has the names that are marked in each of its rows.
fn fill(edit review: Review, kind: Kind, rows: [[Text]]) {
  var columns = Map<Text, Size>()
  for column in 0..review.count(kind.columns()) {
    columns[name_key(review.name(kind.columns(), column))] = column
  }

  for row, names in rows {
    owner = "the {kind.name} \"{review.name(kind, row)}\""
    for name in names {
      column = columns.get(name_key(name)) else fail Invalid {
        reason: "{owner} names \"{name}\", which isn't a listed {kind.columns().name}",
      }

      if kind is :support and row == column { fail Invalid { reason: "{owner} relies on itself" } }

      // A name that's given twice mustn't clear its own mark.
      if not review.marks(kind, row).has(column) { review.toggle_mark(kind, row, column) }
    }
  }
}

// A misspelled field or name is refused, since skipping it would drop a dependency.
pub fn decode(bytes: [u8]) -> Review {
  saved = json.decode_strict<SavedReview>(bytes) catch e { fail Invalid { reason: "{e}" } }
  var review = Review.new()
  for hazard in saved.hazards { add(edit review, :hazard, hazard.name) }
  for support in saved.supports { add(edit review, :support, support.name) }
  for row, safeguard in saved.safeguards {
    add(edit review, :safeguard, safeguard.name)
    if safeguard.out_for_maintenance { review.toggle_maintenance(row) }
    if not safeguard.relies_on_nothing { continue }
    if not safeguard.relies_on.is_empty() {
      fail Invalid {
        reason: "the safeguard \"{safeguard.name}\" has both relies_on and relies_on_nothing",
      }
    }

    review.toggle_relies_on_nothing(row)
  }

  fill(edit review, :hazard, saved.hazards.map(hazard => hazard.safeguards[..]))
  fill(edit review, :safeguard, saved.safeguards.map(safeguard => safeguard.relies_on[..]))
  fill(edit review, :support, saved.supports.map(support => support.relies_on[..]))
  review
}

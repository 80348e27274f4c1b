// What each row of table 2 or 3 needs, once it's known which of its sets are counted.
import ./reliance { Reliance, reaches }
import ./review { Kind, Marks, Review }
import ./sets { Letter, set_count }

// A set is counted if it has two or more members, and none of them relies on the set's own row.
pub spec fn is_counted(review: Review, kind: Kind, row: Size, letter: Letter) -> Bool {
  opaque

  claim if result {
    kind is not :hazard
      and row < review.count(kind)
      and review.sets(kind, row).members[letter].size >= 2
  }

  kind is not :hazard
    and row < review.count(kind)
    and review.sets(kind, row).members[letter].size >= 2
    and not (kind is :support
      and reaches(review.supports, review.sets(kind, row).members[letter], row))
}

// Whether the row has a plain mark for the support, or has it in a set that isn't counted.
pub spec fn acts_as_plain(review: Review, kind: Kind, row: Size, support: Size) -> Bool {
  opaque

  claim if result {
    kind is not :hazard and row < review.count(kind) and review.marks(kind, row).has(support)
  }

  kind is not :hazard
    and row < review.count(kind)
    and review.marks(kind, row).has(support)
    and every letter in 0..set_count {
      not (is_counted(review, kind, row, letter)
        and review.sets(kind, row).members[letter].has(support))
    }
}

// A row needs all of `plain`, and one member of each set. A set that isn't counted is empty here.
pub data RowNeeds { plain: Marks, sets: [Marks; 3] }

pub spec fn are_its_needs(review: Review, kind: Kind, row: Size, needed: RowNeeds) -> Bool {
  every support: Size {
    needed.plain.has(support) == acts_as_plain(review, kind, row, support)
  }
    and every letter in 0..set_count {
      if is_counted(review, kind, row, letter) {
        needed.sets[letter] == review.sets(kind, row).members[letter]
      } else {
        needed.sets[letter].is_empty()
      }
    }
}

fn counted_members(review: Review, kind: Kind, row: Size, letter: Letter) -> Marks {
  require kind is not :hazard, row < review.count(kind)

  claim if is_counted(review, kind, row, letter) {
    result == review.sets(kind, row).members[letter]
  } else {
    result.is_empty()
  }

  members = review.sets(kind, row).members[letter]
  if members.size < 2 { return [] }
  if kind is :support and Reliance.search(review.supports, members).has(row) { return [] }
  members
}

fn RowNeeds.of(review: Review, kind: Kind, row: Size) -> RowNeeds {
  require kind is not :hazard, row < review.count(kind)

  claim are_its_needs(review, kind, row, result)

  a = counted_members(review, kind, row, 0)
  b = counted_members(review, kind, row, 1)
  c = counted_members(review, kind, row, 2)
  plain = review.marks(kind, row).filter(mark => not (a.has(mark) or b.has(mark) or c.has(mark)))
  RowNeeds { plain, sets: [a, b, c] }
}

pub data Needs { safeguards: List<RowNeeds>, supports: List<RowNeeds> }

pub spec fn are_the_needs(review: Review, needed: Needs) -> Bool {
  needed.safeguards.size == review.safeguards.size
    and needed.supports.size == review.supports.size
    and every row in 0..review.safeguards.size {
      are_its_needs(review, :safeguard, row, needed.safeguards[row])
    }
    and every row in 0..review.supports.size {
      are_its_needs(review, :support, row, needed.supports[row])
    }
}

pub fn Needs.of(review: Review) -> Needs {
  claim are_the_needs(review, result)

  Needs {
    safeguards: List.filled_by(review.safeguards.size, row => RowNeeds.of(review, :safeguard, row)),
    supports: List.filled_by(review.supports.size, row => RowNeeds.of(review, :support, row)),
  }
}

pub fn Needs.row(self, kind: Kind, row: Size) -> read RowNeeds {
  require kind is not :hazard

  if kind is :safeguard { @safeguards[row] } else { @supports[row] }
}

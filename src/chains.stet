// The chain of marks that explains how a safeguard depends on a support.
//
// A chain lists supports. The first is marked for the safeguard, and each other for the one before.
import ./analysis { Analysis }
import ./loss { is_defeated, removes, takes }
import ./needs { acts_as_plain, are_its_needs, is_counted }
import ./review { Kind, Review }
import ./sets { set_count }

spec fn follows_marks(review: Review, safeguard: Size, chain: [Size]) -> Bool {
  safeguard < review.safeguards.size
    and chain.size > 0
    and every step in chain { step < review.supports.size }
    and review.safeguards[safeguard].dependencies.marks.has(chain[0])
    and every i in 1..chain.size {
      review.supports[chain[i - 1]].dependencies.marks.has(chain[i])
    }
}

// Whether a step from a row goes to something that the failure takes, by a plain mark or by a set
// that it wholly takes.
spec fn is_telling(review: Review, failed: Size, kind: Kind, row: Size, step: Size) -> Bool {
  opaque

  (acts_as_plain(review, kind, row, step) and takes(review, failed, failed, step))
    or any letter in 0..set_count {
      is_counted(review, kind, row, letter)
        and review.sets(kind, row).members[letter].has(step)
        and every member in review.sets(kind, row).members[letter] {
          takes(review, failed, failed, member)
        }
    }
}

spec fn shows_how(review: Review, failed: Size, safeguard: Size, chain: [Size]) -> Bool {
  chain.size > 0
    and is_telling(review, failed, :safeguard, safeguard, chain[0])
    and every i in 1..chain.size { is_telling(review, failed, :support, chain[i - 1], chain[i]) }
}

// The row that a chain's step is taken from.
pub fn row_before(safeguard: Size, chain: [Size], at: Size) -> (Kind, Size) {
  if at == 0 { (:safeguard, safeguard) } else { (:support, chain[at - 1]) }
}

// Whether the failure takes one of a row's marks, and leaves no backup for it.
fn passes_on_loss(analysis: Analysis, failed: Size, kind: Kind, row: Size, mark: Size) -> Bool {
  proved require kind is not :hazard and row < analysis.review.count(kind)
  proved require analysis.review.marks(kind, row).has(mark)
    and failed < analysis.review.supports.size

  claim result == is_telling(analysis.review, failed, kind, row, mark)

  lost = analysis.losses.taken[failed][..]
  prove every support in 0..lost.size {
    lost[support] == takes(analysis.review, failed, failed, support)
  }

  prove are_its_needs(analysis.review, kind, row, analysis.needs.row(kind, row))
  counted_sets = analysis.needs.row(kind, row).sets
  for members in counted_sets {
    if members.has(mark) { return is_defeated(members, lost) }
  }

  lost[mark]
}

// A shortest chain that shows how the failure removes the safeguard. The search is breadth first.
fn search(analysis: Analysis, safeguard: Size, failed: Size) -> List<Size> {
  proved require safeguard < analysis.review.safeguards.size
    and failed < analysis.review.supports.size

  claim follows_marks(analysis.review, safeguard, result) and result[result.size - 1] == failed
  claim shows_how(analysis.review, failed, safeguard, result)

  review = analysis.review
  var chains = review.safeguards[safeguard].dependencies.marks
    .filter(mark => passes_on_loss(analysis, failed, :safeguard, safeguard, mark))
    .map(mark => List.filled(1, mark))

  var is_reached = List.filled(review.supports.size, false), done: Size = 0
  while done < chains.size {
    invariant every each in chains {
      follows_marks(review, safeguard, each) and shows_how(review, failed, safeguard, each)
    }

    chain = copy chains[done]
    last = chain[chain.size - 1]
    if last == failed { return chain }
    for mark in review.supports[last].dependencies.marks {
      if not is_reached[mark] and passes_on_loss(analysis, failed, :support, last, mark) {
        is_reached[mark] = true
        chains.push(chain + [mark])
      }
    }

    done += 1
  }

  panic("whatever a failure removes has a chain to it")
}

// A shortest chain that shows how the support's failure removes the safeguard or, if it doesn't, a
// shortest one by any marks.
pub fn explaining(analysis: Analysis, safeguard: Size, support: Size) -> List<Size> {
  require safeguard < analysis.reliances.size, analysis.reliances[safeguard].has(support)

  // **True explanations.** It follows only marks that the reviewer made, to the support in
  // question.
  claim follows_marks(analysis.review, safeguard, result) and result[result.size - 1] == support
  claim if removes(analysis.review, support, support, safeguard) {
    shows_how(analysis.review, support, safeguard, result)
  }

  shortest = analysis.reliances[safeguard].chain_to(support)
  if not analysis.losses.removers[safeguard][support] { return shortest }
  for at, step in shortest {
    invariant at == 0 or is_telling(analysis.review, support, :safeguard, safeguard, shortest[0])
    invariant every i in 1..at {
      is_telling(analysis.review, support, :support, shortest[i - 1], shortest[i])
    }

    (kind, row) = row_before(safeguard, shortest, at)
    if not passes_on_loss(analysis, support, kind, row, step) {
      return search(analysis, safeguard, support)
    }
  }

  shortest
}

// The chain of marks that explains how a safeguard depends on a support.
//
// A chain lists supports. The first is marked for the safeguard, and each other for the one before.
import ./analysis { Analysis }
import ./needs { RowNeeds, acts_as_plain, is_counted }
import ./outages { is_defeated, removes, takes }
import ./review { Kind, Review }
import ./sets { set_count }

spec fn follows_marks(review: Review, safeguard: Size, chain: [Size]) -> Bool {
  safeguard < review.safeguards.size
    and chain.size > 0
    and every step in chain { step < review.supports.size }
    and review.safeguards[safeguard].supports.has(chain[0])
    and every i in 1..chain.size { review.supports[chain[i - 1]].supports.has(chain[i]) }
}

// Whether a step from a row goes to something that the failure takes, by a plain mark or by a set
// that it wholly takes.
spec fn is_telling(review: Review, failed: Size, kind: Kind, row: Size, step: Size) -> Bool {
  (acts_as_plain(review, kind, row, step) and takes(review, failed, failed, step))
    or any letter in 0..set_count {
      is_counted(review, kind, row, letter)
        and review.sets(kind, row).members[letter].has(step)
        and every member in review.sets(kind, row).members[letter] {
          takes(review, failed, failed, member)
        }
    }
}

spec fn shows_how(review: Review, failed: Size, safeguard: Size, chain: [Size]) -> Bool {
  chain.size > 0
    and is_telling(review, failed, :safeguard, safeguard, chain[0])
    and every i in 1..chain.size { is_telling(review, failed, :support, chain[i - 1], chain[i]) }
}

// What's needed by the row that a chain's step is taken from.
pub fn needs_before(analysis: Analysis, safeguard: Size, chain: [Size], at: Size) -> read RowNeeds {
  if at == 0 {
    analysis.needs.safeguards[safeguard]
  } else {
    analysis.needs.supports[chain[at - 1]]
  }
}

// Whether one of a row's marks is lost, with no backup left.
fn passes_on_loss(needed: RowNeeds, mark: Size, lost: [Bool]) -> Bool {
  lost[mark] and needed.sets.all(members => not members.has(mark) or is_defeated(members, lost))
}

// A shortest chain that shows how the failure removes the safeguard. The search is breadth first.
fn search(analysis: Analysis, safeguard: Size, failed: Size) -> List<Size> {
  lost = analysis.losses.taken[failed][..]
  var chains = analysis.review.safeguards[safeguard].supports
    .filter(mark => passes_on_loss(analysis.needs.safeguards[safeguard], mark, lost))
    .map(mark => List.filled(1, mark))

  var is_reached = List.filled(lost.size, false), done: Size = 0
  while done < chains.size {
    chain = copy chains[done]
    last = chain[chain.size - 1]
    if last == failed { return chain }
    for mark in analysis.review.supports[last].supports {
      if not is_reached[mark] and passes_on_loss(analysis.needs.supports[last], mark, lost) {
        is_reached[mark] = true
        chains.push(chain + [mark])
      }
    }

    done += 1
  }

  panic("whatever a failure removes has a chain to it")
}

// A shortest chain that shows how the support's failure removes the safeguard or, if it doesn't, a
// shortest one by any marks.
pub fn explaining(analysis: Analysis, safeguard: Size, support: Size) -> List<Size> {
  require safeguard < analysis.reliances.size, analysis.reliances[safeguard].has(support)

  // **True explanations.** It follows only marks that the reviewer made, to the support in
  // question.
  claim follows_marks(analysis.review, safeguard, result) and result[result.size - 1] == support
  claim if removes(analysis.review, support, support, safeguard) {
    shows_how(analysis.review, support, safeguard, result)
  }

  shortest = analysis.reliances[safeguard].chain_to(support)
  if not analysis.losses.removers[safeguard][support] { return shortest }
  for at, step in shortest {
    if not passes_on_loss(
      needs_before(analysis, safeguard, shortest, at),
      step,
      analysis.losses.taken[support],
    ) {
      return search(analysis, safeguard, support)
    }
  }

  shortest
}

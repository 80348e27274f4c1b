// The failures of one support, or of two, that remove all of a group of safeguards.
//
// A `group` lists safeguards by position, and `reliances` has an item for every safeguard.
import ./analysis { are_traced }
import ./loss { Losses, are_the_losses, removes }
import ./reliance { Reliance, relies_on }
import ./review { Review, are_below, positions }

// Whether the two failures, which may be the same one, remove each of the group.
pub spec fn remove_all(review: Review, group: [Size], first: Size, second: Size) -> Bool {
  every member in group { removes(review, first, second, member) }
}

// Whether it takes both failures to remove the group.
pub spec fn is_weak_pair(review: Review, group: [Size], first: Size, second: Size) -> Bool {
  remove_all(review, group, first, second)
    and not remove_all(review, group, first, first)
    and not remove_all(review, group, second, second)
}

// The members of the group that a support's failure removes alone.
pub fn removed_by(losses: Losses, group: [Size], support: Size) -> List<Size> {
  group.filter(member => losses.removers[member][support])
}

// An empty group has none, since there's nothing left to remove.
pub fn singles(review: Review, losses: Losses, group: [Size]) -> List<Size> {
  proved require are_the_losses(review, losses) and are_below(group, review.safeguards.size)

  claim are_below(result, review.supports.size)
  claim every support in 0..review.supports.size {
    result.has(support) == (group.size > 0 and remove_all(review, group, support, support))
  }

  if group.is_empty() { return [] }
  positions(review.supports.size)
    .filter(support => group.all(member => losses.removers[member][support]))
}

// Some of the group rely on each half of a pair, but neither removes them all, which rules out most
// supports.
fn possible_halves(
  review: Review,
  reliances: [Reliance],
  losses: Losses,
  group: [Size],
) -> List<Size> {
  proved require are_traced(review, reliances) and are_the_losses(review, losses)
  proved require are_below(group, review.safeguards.size)

  claim every half in result {
    half < review.supports.size and not remove_all(review, group, half, half)
  }

  claim every first in 0..review.supports.size {
    every second in 0..review.supports.size {
      if is_weak_pair(review, group, first, second) { result.has(first) and result.has(second) }
    }
  }

  prove every first in 0..review.supports.size {
    every second in 0..review.supports.size {
      if is_weak_pair(review, group, first, second) {
        any member in group { relies_on(review, member, first) }
          and any member in group { relies_on(review, member, second) }
      }
    }
  } by {
    each_half_is_relied_on(review, group, first, second)
  }

  positions(review.supports.size).filter(support => {
    group.any(member => reliances[member].has(support))
      and not group.all(member => losses.removers[member][support])
  })
}

proof fn each_half_is_relied_on(review: Review, group: [Size], first: Size, second: Size) {
  require are_below(group, review.safeguards.size), is_weak_pair(review, group, first, second)

  claim any member in group { relies_on(review, member, first) }
  claim any member in group { relies_on(review, member, second) }

  prove every member in group {
    (relies_on(review, member, first) or removes(review, second, second, member))
      and (relies_on(review, member, second) or removes(review, first, first, member))
  } by {
    loss.two_remove_more(review, first, second, member)
    loss.unrelated_changes_nothing(review, first, second, member)
  }
}

// The later halves that finish off whatever the first leaves of the group.
fn partners(
  review: Review,
  losses: Losses,
  group: [Size],
  halves: [Size],
  first: Size,
) -> List<Size> {
  proved require are_the_losses(review, losses) and are_below(group, review.safeguards.size)
  proved require are_below(halves, review.supports.size) and first < review.supports.size

  claim every second: Size {
    result.has(second)
      == (halves.has(second) and first < second and remove_all(review, group, first, second))
  }

  survivors = group.filter(member => not losses.removers[member][first])
  threats = survivors.map(member => loss.removers_after(review, losses, first, member))
  prove every second in first..review.supports.size {
    threats.all(removers => removers[second - first]) == remove_all(review, group, first, second)
  } by {
    // The threats speak for the survivors, and the first failure has removed the rest.
    prove every i in 0..survivors.size {
      threats[i][second - first] == removes(review, first, second, survivors[i])
    }

    prove every member in group {
      survivors.has(member) or removes(review, first, second, member)
    } by {
      loss.two_remove_more(review, first, second, member)
    }
  }

  halves.filter(second => first < second and threats.all(removers => removers[second - first]))
}

// Each pair has its earlier support first.
pub fn pairs(
  review: Review,
  reliances: [Reliance],
  losses: Losses,
  group: [Size],
) -> List<(Size, Size)> {
  proved require are_traced(review, reliances) and are_the_losses(review, losses)
  proved require are_below(group, review.safeguards.size)

  claim every pair in result {
    pair.0 < pair.1 < review.supports.size and is_weak_pair(review, group, pair.0, pair.1)
  }

  claim every first in 0..review.supports.size {
    every second in first + 1..review.supports.size {
      if is_weak_pair(review, group, first, second) { result.has((first, second)) }
    }
  }

  halves = possible_halves(review, reliances, losses, group)
  var found = List<(Size, Size)>()
  for at, first in halves {
    invariant every pair in found {
      pair.0 < pair.1 < review.supports.size and is_weak_pair(review, group, pair.0, pair.1)
    }

    invariant every a in halves[..at] {
      every b in halves {
        if a < b and remove_all(review, group, a, b) { found.has((a, b)) }
      }
    }

    found += partners(review, losses, group, halves, first).map(second => (first, second))
  }

  found
}

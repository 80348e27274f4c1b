// The failures of one support, or of two, that remove all of a group of safeguards.
//
// A `group` lists safeguards by position, and `reliances` has an item for every safeguard.
import ./reliance { Reliance }
import ./review { are_below, positions }

// Whether each of the group relies on one of the two supports, which may be the same one.
pub spec fn all_rely_on(reliances: [Reliance], group: [Size], first: Size, second: Size) -> Bool {
  every member in group {
    member < reliances.size and (reliances[member].has(first) or reliances[member].has(second))
  }
}

// Whether it takes both failures to remove the group.
pub spec fn is_weak_pair(reliances: [Reliance], group: [Size], first: Size, second: Size) -> Bool {
  all_rely_on(reliances, group, first, second)
    and not all_rely_on(reliances, group, first, first)
    and not all_rely_on(reliances, group, second, second)
}

// The members of the group that a support's failure removes.
pub fn removed_by(reliances: [Reliance], group: [Size], support: Size) -> List<Size> {
  group.filter(member => reliances[member].has(support))
}

// An empty group has none, since there's nothing left to remove.
pub fn singles(reliances: [Reliance], group: [Size], support_count: Size) -> List<Size> {
  proved require are_below(group, reliances.size)

  claim are_below(result, support_count)
  claim every support in 0..support_count {
    result.has(support) == (group.size > 0 and all_rely_on(reliances, group, support, support))
  }

  if group.is_empty() { return [] }
  positions(support_count).filter(support => group.all(member => reliances[member].has(support)))
}

// Each pair has its earlier support first.
pub fn pairs(reliances: [Reliance], group: [Size], support_count: Size) -> List<(Size, Size)> {
  proved require are_below(group, reliances.size)

  claim every pair in result {
    pair.0 < pair.1 < support_count and is_weak_pair(reliances, group, pair.0, pair.1)
  }

  claim every first in 0..support_count {
    every second in first + 1..support_count {
      if is_weak_pair(reliances, group, first, second) { result.has((first, second)) }
    }
  }

  // Each half of a pair removes some of the group but not all, which rules out most supports.
  halves = positions(support_count).filter(support => {
    group.any(member => reliances[member].has(support))
      and not group.all(member => reliances[member].has(support))
  })

  var found = List<(Size, Size)>()
  for at, first in halves {
    invariant every pair in found {
      pair.0 < pair.1 < support_count and is_weak_pair(reliances, group, pair.0, pair.1)
    }

    invariant every a in halves[..at] {
      every b in halves {
        if a < b and all_rely_on(reliances, group, a, b) { found.has((a, b)) }
      }
    }

    survivors = group.filter(member => not reliances[member].has(first))
    for next, second in halves {
      invariant every pair in found {
        pair.0 < pair.1 < support_count and is_weak_pair(reliances, group, pair.0, pair.1)
      }

      invariant every a in halves[..at] {
        every b in halves {
          if a < b and all_rely_on(reliances, group, a, b) { found.has((a, b)) }
        }
      }

      invariant every b in halves[..next] {
        if first < b and all_rely_on(reliances, group, first, b) { found.has((first, b)) }
      }

      if first < second and survivors.all(member => reliances[member].has(second)) {
        found.push((first, second))
      }
    }
  }

  found
}

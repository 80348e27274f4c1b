// Which of a group of safeguards share a support, and which stand apart.
//
// A `group` lists safeguards by position, and `reliances` has an item for every safeguard.
import ./reliance { Reliance }
import ./review { are_ascending, are_below, positions }

// A proposal claims this many separate protections against each hazard.
pub const claimed = 3

// Whether these are two safeguards with no support in common.
pub spec fn stand_apart(reliances: [Reliance], one: Size, other: Size) -> Bool {
  one != other and one < reliances.size and other < reliances.size and every support: Size {
    not (reliances[one].has(support) and reliances[other].has(support))
  }
}

fn are_apart(reliances: [Reliance], one: Size, other: Size) -> Bool {
  require one < reliances.size, other < reliances.size

  claim result == stand_apart(reliances, one, other)

  one != other and not reliances[one].supports.any(support => reliances[other].has(support))
}

// Returns as many of the group as can be found with no support in common, up to the three that are
// claimed. Taking them greedily could miss some, and a search with no such limit is exponential.
pub fn independent(reliances: [Reliance], group: [Size]) -> List<Size> {
  proved require are_below(group, reliances.size)

  claim result.size <= 3 and every member in result { group.has(member) }
  claim every i in 0..result.size {
    every j in 0..i { stand_apart(reliances, result[j], result[i]) }
  }

  claim if group.size > 0 { result.size >= 1 }
  claim every a in group {
    every b in group {
      if stand_apart(reliances, a, b) { result.size >= 2 }
    }
  }

  claim every a in group {
    every b in group {
      every c in group {
        if stand_apart(reliances, a, b)
            and stand_apart(reliances, a, c)
            and stand_apart(reliances, b, c) {
          result.size == 3
        }
      }
    }
  }

  var best = copy group.first_items(1)
  for first in group {
    others = group.filter(other => are_apart(reliances, first, other))
    if two_apart(reliances, others) is some((second, third)) { return [first, second, third] }
    if best.size < 2 and others.first() is some(second) { best = [first, second] }
  }

  best
}

fn two_apart(reliances: [Reliance], group: [Size]) -> (Size, Size)? {
  proved require are_below(group, reliances.size)

  claim if result is some((a, b)) {
    group.has(a) and group.has(b) and stand_apart(reliances, a, b)
  }

  claim if result is none {
    every a in group {
      every b in group { not stand_apart(reliances, a, b) }
    }
  }

  for first in group {
    if group.first_where(other => are_apart(reliances, first, other)) is some(second) {
      return (first, second)
    }
  }

  none
}

// The supports that two or more of the group rely on.
pub fn shared_supports(reliances: [Reliance], group: [Size], support_count: Size) -> List<Size> {
  proved require are_below(group, reliances.size) and are_ascending(group)

  claim are_below(result, support_count)
  claim every support in 0..support_count {
    result.has(support) == any one in group {
      reliances[one].has(support)
        and any other in group { other != one and reliances[other].has(support) }
    }
  }

  positions(support_count)
    .filter(support => group.count(member => reliances[member].has(support)) >= 2)
}

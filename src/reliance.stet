// Everything that a safeguard relies on, directly or through other supports.
import ./review { Review, Support, are_below }

// A count with no upper limit, for saying "in some number of steps".
pub spec data Steps { count: Int }

// Whether a chain of exactly this many marks leads to `target` from one of the `direct` supports.
pub spec fn leads_to(supports: [Support], direct: [Size], target: Size, steps: Int) -> Bool {
  if steps <= 0 { return direct.has(target) }
  any between in 0..supports.size {
    supports[between].dependencies.marks.has(target)
      and leads_to(supports, direct, between, steps - 1)
  }
}

// Whether a chain of marks of any length does.
pub spec fn reaches(supports: [Support], direct: [Size], target: Size) -> Bool {
  any steps: Steps { leads_to(supports, direct, target, steps.count) }
}

// Whether marks of any sort lead from the safeguard to the support.
pub spec fn relies_on(review: Review, safeguard: Size, support: Size) -> Bool {
  safeguard < review.safeguards.size
    and reaches(review.supports, review.safeguards[safeguard].dependencies.marks, support)
}

// How a safeguard depends on one support.
pub type Link = unrelated | direct | through(Size)

// `links` has an item for each of the review's supports, and `supports` lists the related ones.
pub type Reliance { pub readonly links: List<Link>, pub readonly supports: List<Size> }
  claim are_below(@supports, @links.size)
  claim every s in 0..@links.size { (@links[s] is not :unrelated) == @supports.has(s) }

  // A link leads back to a support that was found earlier, so no chain goes round a circle.
  claim leads_back(@links, @supports)

spec fn leads_back(links: [Link], found: [Size]) -> Bool {
  every i in 0..found.size {
    if found[i] < links.size and links[found[i]] is :through(between) { found[..i].has(between) }
  }
}

// Whether each link stands for one of the `direct` marks, or for a mark in a support's row.
pub spec fn are_marked(supports: [Support], direct: [Size], links: [Link]) -> Bool {
  every support in 0..links.size {
    (links[support] is :direct) == direct.has(support)
      and if links[support] is :through(between) {
        between < supports.size and supports[between].dependencies.marks.has(support)
      }
  }
}

pub fn Reliance.has(self, support: Size) -> Bool {
  support < @links.size and @links[support] is not :unrelated
}

pub fn Reliance.of(review: Review, safeguard: Size) -> Reliance {
  require safeguard < review.safeguards.size

  claim result.links.size == review.supports.size
  claim are_marked(review.supports, review.safeguards[safeguard].dependencies.marks, result.links)
  claim every support in 0..review.supports.size {
    result.has(support) == relies_on(review, safeguard, support)
  }

  Reliance.search(review.supports, review.safeguards[safeguard].dependencies.marks)
}

// The `direct` supports, and all that they rely on. The search is breadth first, so that each link
// is on a shortest chain.
pub fn Reliance.search(supports: [Support], direct: [Size]) -> Reliance {
  proved require are_below(direct, supports.size)
  proved require every support in supports { are_below(support.dependencies.marks, supports.size) }

  claim result.links.size == supports.size and are_marked(supports, direct, result.links)
  claim every support in 0..supports.size {
    result.has(support) == reaches(supports, direct, support)
  }

  var links: List<Link> = List.filled(supports.size, Link.unrelated)
  for support in direct { links[support] = :direct }

  prove every support in direct { reaches(supports, direct, support) } by {
    // A direct support is a chain of no steps.
    witness(supports, direct, support, Steps { count: 0 })
  }

  var found = copy direct, done: Size = 0
  while done < found.size {
    invariant every s in 0..links.size { (links[s] is not :unrelated) == found.has(s) }
    invariant are_marked(supports, direct, links) and leads_back(links, found)

    between = found[done]
    for at, support in supports[between].dependencies.marks {
      invariant every s in found { reaches(supports, direct, s) }

      // All that the finished supports rely on has been found, so in the end nothing is missed.
      invariant every i in 0..done {
        every s in supports[found[i]].dependencies.marks { found.has(s) }
      }

      invariant every s in supports[between].dependencies.marks[..at] { found.has(s) }

      if links[support] is :unrelated {
        proof extends(supports, direct, between, support)
        links[support] = :through(between)
        found.push(support)
      }
    }

    done += 1
  }

  prove every target in 0..supports.size {
    every steps: Steps {
      if leads_to(supports, direct, target, steps.count) { found.has(target) }
    }
  } by {
    stays_inside(supports, direct, found)
  }

  Reliance { links, supports: found }
}

// The supports that lead from the safeguard to this one, which comes last.
pub fn Reliance.chain_to(self, support: Size) -> List<Size> {
  require @has(support)

  claim terminates
  claim result.size > 0 and are_below(result, @links.size)
  claim @links[result[0]] is :direct and result[result.size - 1] == support
  claim every i in 1..result.size { @links[result[i]] == :through(result[i - 1]) }

  var chain: List<Size> = [support], last = support
  while @links[last] is :through(between) {
    invariant @has(last)
      and chain.size > 0
      and chain[0] == support
      and chain[chain.size - 1] == last
    invariant every i in 1..chain.size { @links[chain[i - 1]] == :through(chain[i]) }
    decreases @supports.find(last) else 0

    chain.push(between)
    last = between
  }

  chain.reversed()
}

// The supports that any of a group of safeguards relies on, in the table's order.
pub fn supports_behind(reliances: [Reliance], group: [Size]) -> List<Size> {
  proved require are_below(group, reliances.size)

  claim every support: Size {
    result.has(support) == any member in group { reliances[member].has(support) }
  }

  var found = Set<Size>()
  for at, member in group {
    invariant every support: Size {
      found.has(support) == any done in group[..at] { reliances[done].has(support) }
    }

    found.extend(reliances[member].supports)
  }

  found.keys().sorted()
}

pub proof fn extends(supports: [Support], direct: [Size], between: Size, support: Size) {
  require reaches(supports, direct, between), between < supports.size
  require supports[between].dependencies.marks.has(support)
  claim reaches(supports, direct, support)

  prove every steps: Steps {
    if leads_to(supports, direct, between, steps.count) { reaches(supports, direct, support) }
  } by {
    witness(supports, direct, support, Steps { count: max(steps.count, 0) + 1 })
  }
}

pub proof fn witness(supports: [Support], direct: [Size], support: Size, steps: Steps) {
  require leads_to(supports, direct, support, steps.count)
  claim reaches(supports, direct, support)
}

// No chain leaves a set of supports that has all that its members rely on.
proof fn stays_inside(supports: [Support], direct: [Size], found: [Size]) {
  require are_below(found, supports.size)
  require every s in direct { found.has(s) }
  require every member in found {
    every s in supports[member].dependencies.marks { found.has(s) }
  }

  claim every target in 0..supports.size {
    every steps: Steps {
      if leads_to(supports, direct, target, steps.count) { found.has(target) }
    }
  }

  prove every steps: Steps {
    every target in 0..supports.size {
      if leads_to(supports, direct, target, steps.count) { found.has(target) }
    }
  } by {
    stays_inside_for(supports, direct, found, steps.count)
  }
}

proof fn stays_inside_for(supports: [Support], direct: [Size], found: [Size], steps: Int) {
  require are_below(found, supports.size)
  require every s in direct { found.has(s) }
  require every member in found {
    every s in supports[member].dependencies.marks { found.has(s) }
  }

  claim every target in 0..supports.size {
    if leads_to(supports, direct, target, steps) { found.has(target) }
  }

  if steps > 0 { stays_inside_for(supports, direct, found, steps - 1) }
}

// Whether the safeguard has the same marks in both reviews, and each mark that `one` has in the row
// of a support is in `other` too, where the safeguard relies on that support in `other`.
pub spec fn stays_within(one: Review, other: Review, safeguard: Size) -> Bool {
  safeguard < one.safeguards.size == other.safeguards.size
    and one.safeguards[safeguard].dependencies.marks
      == other.safeguards[safeguard].dependencies.marks
    and one.supports.size == other.supports.size
    and every between in 0..one.supports.size {
      if relies_on(other, safeguard, between) {
        every support in one.supports[between].dependencies.marks {
          other.supports[between].dependencies.marks.has(support)
        }
      }
    }
}

// Each chain in `one` is then in `other` too.
pub proof fn keeps_every_chain(one: Review, other: Review, safeguard: Size) {
  require stays_within(one, other, safeguard)

  claim every support: Size {
    if relies_on(one, safeguard, support) { relies_on(other, safeguard, support) }
  }

  keeps_chains_from(one, other, safeguard, one.safeguards[safeguard].dependencies.marks)
}

// So is each chain that begins at supports that the safeguard relies on.
pub proof fn keeps_chains_from(one: Review, other: Review, safeguard: Size, from: [Size]) {
  require stays_within(one, other, safeguard)
  require every support in from { relies_on(other, safeguard, support) }

  claim every support: Size {
    if reaches(one.supports, from, support) { reaches(other.supports, from, support) }
  }

  prove every steps: Steps {
    every support: Size {
      if leads_to(one.supports, from, support, steps.count) {
        reaches(other.supports, from, support)
      }
    }
  } by {
    keeps_chains_of(one, other, safeguard, from, steps.count)
  }
}

proof fn keeps_chains_of(one: Review, other: Review, safeguard: Size, from: [Size], steps: Int) {
  require stays_within(one, other, safeguard)
  require every support in from { relies_on(other, safeguard, support) }

  claim every support: Size {
    if leads_to(one.supports, from, support, steps) {
      leads_to(other.supports, from, support, steps) and relies_on(other, safeguard, support)
    }
  }

  relies_on_every_mark(other, safeguard)
  if steps > 0 { keeps_chains_of(one, other, safeguard, from, steps - 1) }
}

// A safeguard relies on its own marks, and on the marks of whatever it relies on.
pub proof fn relies_on_every_mark(review: Review, safeguard: Size) {
  require safeguard < review.safeguards.size

  claim every mark in review.safeguards[safeguard].dependencies.marks {
    relies_on(review, safeguard, mark)
  }

  claim every between in 0..review.supports.size {
    every mark in review.supports[between].dependencies.marks {
      if relies_on(review, safeguard, between) { relies_on(review, safeguard, mark) }
    }
  } by {
    extends(review.supports, review.safeguards[safeguard].dependencies.marks, between, mark)
  }
}

// A chain to a support, and a chain on from it, make one chain.
pub proof fn joins(supports: [Support], direct: [Size], between: Size, target: Size) {
  require between < supports.size, reaches(supports, direct, between)
  require reaches(supports, supports[between].dependencies.marks, target)

  claim reaches(supports, direct, target)

  prove every steps: Steps {
    if leads_to(supports, supports[between].dependencies.marks, target, steps.count) {
      reaches(supports, direct, target)
    }
  } by {
    joins_chains_of(supports, direct, between, steps.count)
  }
}

proof fn joins_chains_of(supports: [Support], direct: [Size], between: Size, steps: Int) {
  require between < supports.size, reaches(supports, direct, between)

  claim every target: Size {
    if leads_to(supports, supports[between].dependencies.marks, target, steps) {
      reaches(supports, direct, target)
    }
  }

  prove every row in 0..supports.size {
    every mark in supports[row].dependencies.marks {
      if reaches(supports, direct, row) { reaches(supports, direct, mark) }
    }
  } by {
    extends(supports, direct, row, mark)
  }

  if steps > 0 { joins_chains_of(supports, direct, between, steps - 1) }
}

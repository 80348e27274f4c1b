// What's lost when one support fails, or two, and the loss spreads along the marks.
//
// A list of Bools called `lost` has an item for each of the review's supports.
import ./analysis { are_traced }
import ./needs { Needs, RowNeeds, acts_as_plain, are_the_needs, is_counted }
import ./reliance { Reliance }
import ./review { Kind, Review, are_below, positions }
import ./sets { set_count }

pub spec fn are_all_lost(members: [Size], lost: [Bool]) -> Bool {
  every member in members { member < lost.size and lost[member] }
}

// A row gives way when any plain mark in it is lost, or every member of one of its counted sets.
pub spec fn gives_way(review: Review, kind: Kind, row: Size, lost: [Bool]) -> Bool {
  any support in 0..review.supports.size {
    acts_as_plain(review, kind, row, support) and support < lost.size and lost[support]
  }
    or any letter in 0..set_count {
      is_counted(review, kind, row, letter)
        and are_all_lost(review.sets(kind, row).members[letter], lost)
    }
}

// Whether two supports, or the same one, are among the lost, and the loss can spread no further.
pub spec fn is_settled(review: Review, first: Size, second: Size, lost: [Bool]) -> Bool {
  lost.size == review.supports.size and every support in 0..lost.size {
    if support == first or support == second or gives_way(review, :support, support, lost) {
      lost[support]
    }
  }
}

// Two failures, or the same one, take a support if the loss can't settle without it.
pub spec fn takes(review: Review, first: Size, second: Size, support: Size) -> Bool {
  every lost: List<Bool> {
    if is_settled(review, first, second, lost) { support < lost.size and lost[support] }
  }
}

// They remove a safeguard if the loss can't settle without its row giving way.
pub spec fn removes(review: Review, first: Size, second: Size, safeguard: Size) -> Bool {
  every lost: List<Bool> {
    if is_settled(review, first, second, lost) { gives_way(review, :safeguard, safeguard, lost) }
  }
}

// Whether these are all that the two failures take, and nothing else.
pub spec fn is_outage(review: Review, first: Size, second: Size, lost: [Bool]) -> Bool {
  is_settled(review, first, second, lost) and every support in 0..lost.size {
    if lost[support] { takes(review, first, second, support) }
  }
}

// Whether a set is counted, and has no member left.
pub fn is_defeated(members: [Size], lost: [Bool]) -> Bool {
  not members.is_empty() and members.all(member => lost[member])
}

fn are_unmet(needed: RowNeeds, lost: [Bool]) -> Bool {
  needed.plain.any(support => lost[support])
    or needed.sets.any(members => is_defeated(members, lost))
}

// For each support, the supports that have it marked.
fn users_of(review: Review) -> List<List<Size>> {
  var users = List.filled(review.supports.size, List<Size>())
  for user, support in review.supports {
    for used in support.supports { users[used].push(user) }
  }

  users
}

// What's lost if one more support fails, when the loss of `earlier` has settled.
fn spread(needed: Needs, users: [List<Size>], earlier: [Bool], failed: Size) -> List<Bool> {
  var lost = copy earlier, news: List<Size> = [failed]
  lost[failed] = true
  while news.pop() is some(support) {
    for user in users[support] {
      if not lost[user] and are_unmet(needed.supports[user], lost) {
        lost[user] = true
        news.push(user)
      }
    }
  }

  lost
}

pub data Outages {
  // For each support, the supports that its failure takes.
  taken: List<List<Bool>>,
  // For each safeguard, whether each support's failure removes it.
  removers: List<List<Bool>>,
  // The same once a first support has failed, by that support and then by safeguard. It only has
  // the safeguards that are then on a backup, so a review with no sets has none.
  second_removers: List<Map<Size, List<Bool>>>,
}

// Whether a list says which second failures remove the safeguard, along with the first. It begins
// at the first, since the pairs with earlier supports are in their lists.
pub spec fn are_its_removers(
  review: Review,
  first: Size,
  safeguard: Size,
  seconds: [Bool],
) -> Bool {
  seconds.size == review.supports.size - first and every second in first..review.supports.size {
    seconds[second - first] == removes(review, first, second, safeguard)
  }
}

pub spec fn are_the_outages(review: Review, losses: Outages) -> Bool {
  losses.taken.size == review.supports.size
    and losses.removers.size == review.safeguards.size
    and losses.second_removers.size == review.supports.size
    and every failed in 0..review.supports.size {
      is_outage(review, failed, failed, losses.taken[failed])
    }
    and every safeguard in 0..review.safeguards.size {
      losses.removers[safeguard].size == review.supports.size
        and every first in 0..review.supports.size {
          losses.removers[safeguard][first] == removes(review, first, first, safeguard)
            and (losses.removers[safeguard][first]
              or are_its_removers(
                review,
                first,
                safeguard,
                losses.removers_after(first, safeguard),
              ))
        }
    }
}

pub fn Outages.of(review: Review, reliances: [Reliance], needed: Needs) -> Outages {
  proved require are_traced(review, reliances) and are_the_needs(review, needed)

  claim are_the_outages(review, result)

  count = review.supports.size
  users = users_of(review)
  nothing = List.filled(count, false)
  taken = List.filled_by(count, failed => spread(needed, users, nothing, failed))
  removers = List.filled_by(review.safeguards.size, safeguard => {
    var found = List.filled(count, false)
    for failed in reliances[safeguard].supports {
      found[failed] = are_unmet(needed.safeguards[safeguard], taken[failed])
    }

    found
  })

  // For each support, the safeguards that rely on it and yet outlast it.
  var backed_up = List.filled(count, List<Size>())
  for safeguard, reliance in reliances {
    for failed in reliance.supports {
      if not removers[safeguard][failed] { backed_up[failed].push(safeguard) }
    }
  }

  second_removers = List.filled_by(count, first => {
    var found = Map<Size, List<Bool>>()
    if backed_up[first].is_empty() { return found }
    after_both =
      List.filled_by(count - first, gap => spread(needed, users, taken[first], first + gap))
    for safeguard in backed_up[first] {
      found[safeguard] = after_both.map(lost => are_unmet(needed.safeguards[safeguard], lost))
    }

    found
  })

  Outages { taken, removers, second_removers }
}

// For each support from `first` on, whether its failure removes a safeguard that has outlasted
// the first's.
pub fn Outages.removers_after(self, first: Size, safeguard: Size) -> [Bool] {
  if @second_removers[first].get(safeguard) is some(seconds) {
    seconds
  } else {
    @removers[safeguard][first..]
  }
}

// The supports whose failure alone takes every member of a set, in the table's order.
pub fn defeaters(review: Review, losses: Outages, members: [Size]) -> List<Size> {
  proved require are_the_outages(review, losses) and are_below(members, review.supports.size)

  claim every failed in 0..review.supports.size {
    result.has(failed) == every member in members { takes(review, failed, failed, member) }
  }

  positions(review.supports.size)
    .filter(failed => members.all(member => losses.taken[failed][member]))
}

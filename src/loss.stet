// What's lost when one support fails, or two, and the loss spreads along the marks.
//
// A list of Bools called `lost` has an item for each of the review's supports.
part loss_lemmas

import ./analysis { are_traced }
import ./needs { Needs, acts_as_plain, are_the_needs, is_counted }
import ./reliance { Reliance, relies_on }
import ./review { Kind, Review, are_below, positions }
import ./sets { set_count }

pub spec fn are_all_lost(members: [Size], lost: [Bool]) -> Bool {
  every member in members { member < lost.size and lost[member] }
}

// A row gives way when any plain mark in it is lost, or every member of one of its counted sets.
pub spec fn gives_way(review: Review, kind: Kind, row: Size, lost: [Bool]) -> Bool {
  opaque

  any support in 0..review.supports.size {
    acts_as_plain(review, kind, row, support) and support < lost.size and lost[support]
  }
    or any letter in 0..set_count {
      is_counted(review, kind, row, letter)
        and are_all_lost(review.sets(kind, row).members[letter], lost)
    }
}

// Whether two supports, or the same one, are among the lost, and the loss can spread no further.
pub spec fn is_settled(review: Review, first: Size, second: Size, lost: [Bool]) -> Bool {
  lost.size == review.supports.size and every support in 0..lost.size {
    if support == first or support == second or gives_way(review, :support, support, lost) {
      lost[support]
    }
  }
}

// Two failures, or the same one, take a support if the loss can't settle without it.
pub spec fn takes(review: Review, first: Size, second: Size, support: Size) -> Bool {
  opaque

  every lost: List<Bool> {
    if is_settled(review, first, second, lost) { support < lost.size and lost[support] }
  }
}

// They remove a safeguard if the loss can't settle without its row giving way.
pub spec fn removes(review: Review, first: Size, second: Size, safeguard: Size) -> Bool {
  opaque

  every lost: List<Bool> {
    if is_settled(review, first, second, lost) { gives_way(review, :safeguard, safeguard, lost) }
  }
}

spec fn are_all_taken(review: Review, first: Size, second: Size, lost: [Bool]) -> Bool {
  every support in 0..lost.size {
    if lost[support] { takes(review, first, second, support) }
  }
}

// Whether these are all that the two failures take, and nothing else.
pub spec fn is_the_loss(review: Review, first: Size, second: Size, lost: [Bool]) -> Bool {
  is_settled(review, first, second, lost) and are_all_taken(review, first, second, lost)
}

// Whether a set is counted, and has no member left.
pub fn is_defeated(members: [Size], lost: [Bool]) -> Bool {
  not members.is_empty() and members.all(member => lost[member])
}

fn is_lost(review: Review, needed: Needs, kind: Kind, row: Size, lost: [Bool]) -> Bool {
  proved require are_the_needs(review, needed) and lost.size == review.supports.size
  proved require kind is not :hazard and row < review.count(kind)

  claim result == gives_way(review, kind, row, lost)

  row_needs = needed.row(kind, row)
  row_needs.plain.any(support => lost[support])
    or is_defeated(row_needs.sets[0], lost)
    or is_defeated(row_needs.sets[1], lost)
    or is_defeated(row_needs.sets[2], lost)
}

spec fn are_the_users(review: Review, users: [List<Size>]) -> Bool {
  users.size == review.supports.size and every used in 0..users.size {
    every user: Size {
      users[used].has(user)
        == (user < users.size and review.supports[user].dependencies.marks.has(used))
    }
  }
}

// For each support, the supports that have it marked.
fn users_of(review: Review) -> List<List<Size>> {
  claim are_the_users(review, result)

  var users = List.filled(review.supports.size, List<Size>())
  for user, support in review.supports {
    for at, used in support.dependencies.marks {
      invariant users.size == review.supports.size and every each in 0..users.size {
        every row: Size {
          users[each].has(row)
            == ((row < user and review.supports[row].dependencies.marks.has(each))
              or (row == user and support.dependencies.marks[..at].has(each)))
        }
      }

      users[used].push(user)
    }
  }

  users
}

// Whether each support that should be lost, but isn't yet, will be looked at.
spec fn misses_none(review: Review, lost: [Bool], news: [Size], unchecked: [Size]) -> Bool {
  lost.size == review.supports.size and every user in 0..lost.size {
    if gives_way(review, :support, user, lost) and not lost[user] {
      unchecked.has(user)
        or any support in news { review.supports[user].dependencies.marks.has(support) }
    }
  }
}

// What two failures take, from what the first took. For a single failure, start from nothing.
fn spread(
  review: Review,
  needed: Needs,
  users: [List<Size>],
  first: Size,
  second: Size,
  earlier: [Bool],
) -> List<Bool> {
  proved require are_the_needs(review, needed) and are_the_users(review, users)
  proved require first < review.supports.size and second < review.supports.size
  proved require earlier.size == review.supports.size
  proved require is_the_loss(review, first, first, earlier)
    or (first == second and every each in earlier { not each })

  claim is_the_loss(review, first, second, result)

  prove every support in 0..earlier.size {
    if gives_way(review, :support, support, earlier) { earlier[support] }
  } by {
    has_a_lost_mark(review, :support, support, earlier)
  }

  // The two failures take all that the search starts with.
  prove every support in 0..earlier.size {
    if earlier[support] or support == second { takes(review, first, second, support) }
  }

  var lost = copy earlier, news: List<Size> = [second]
  lost[second] = true
  while news.pop() is some(support) {
    invariant misses_none(review, lost, news, []) and are_below(news, lost.size)
    invariant lost[first] and lost[second] and are_all_taken(review, first, second, lost)

    for at, user in users[support] {
      invariant misses_none(review, lost, news, users[support][at..]) and are_below(news, lost.size)

      if not lost[user] and is_lost(review, needed, :support, user, lost) {
        proof takes_what_gives_way(review, first, second, lost, user)
        spec before = lost
        lost[user] = true
        news.push(user)
        proof only_users_notice(review, before, lost, user)
      }
    }
  }

  lost
}

pub data Losses {
  // For each support, the supports that its failure takes.
  taken: List<List<Bool>>,
  // For each safeguard, whether each support's failure removes it.
  removers: List<List<Bool>>,
  // The same once a first support has failed, by that support and then by safeguard. It only has
  // the safeguards that are then on a backup, so a review with no sets has none.
  second_removers: List<Map<Size, List<Bool>>>,
}

// Whether a list says which second failures remove the safeguard, along with the first. It begins
// at the first, since the pairs with earlier supports are in their lists.
pub spec fn are_its_removers(
  review: Review,
  first: Size,
  safeguard: Size,
  seconds: [Bool],
) -> Bool {
  seconds.size == review.supports.size - first and every second in first..review.supports.size {
    seconds[second - first] == removes(review, first, second, safeguard)
  }
}

spec fn are_the_taken(review: Review, taken: [List<Bool>]) -> Bool {
  taken.size == review.supports.size
    and every failed in 0..taken.size { is_the_loss(review, failed, failed, taken[failed]) }
}

spec fn are_the_removers(review: Review, removers: [List<Bool>]) -> Bool {
  removers.size == review.safeguards.size and every safeguard in 0..removers.size {
    removers[safeguard].size == review.supports.size and every failed in 0..review.supports.size {
      removers[safeguard][failed] == removes(review, failed, failed, safeguard)
    }
  }
}

// Whether the safeguard relies on the support, and yet outlasts its failure.
spec fn is_backed_up(review: Review, failed: Size, safeguard: Size) -> Bool {
  relies_on(review, safeguard, failed) and not removes(review, failed, failed, safeguard)
}

spec fn are_the_second_removers(review: Review, first: Size, found: Map<Size, List<Bool>>) -> Bool {
  every safeguard in 0..review.safeguards.size {
    match found.get(safeguard) {
      some(seconds) => are_its_removers(review, first, safeguard, seconds)
      none => not is_backed_up(review, first, safeguard)
    }
  }
}

pub spec fn are_the_losses(review: Review, losses: Losses) -> Bool {
  are_the_taken(review, losses.taken)
    and are_the_removers(review, losses.removers)
    and losses.second_removers.size == review.supports.size
    and every first in 0..review.supports.size {
      are_the_second_removers(review, first, losses.second_removers[first])
    }
}

// Whether each support's failure removes one safeguard.
fn removers_of(
  review: Review,
  reliances: [Reliance],
  needed: Needs,
  taken: [List<Bool>],
  safeguard: Size,
) -> List<Bool> {
  proved require are_traced(review, reliances) and are_the_needs(review, needed)
  proved require are_the_taken(review, taken) and safeguard < review.safeguards.size

  claim result.size == review.supports.size and every failed in 0..result.size {
    result[failed] == removes(review, failed, failed, safeguard)
  }

  prove every failed in 0..review.supports.size {
    if removes(review, failed, failed, safeguard) { relies_on(review, safeguard, failed) }
  } by {
    only_removes_what_relies(review, failed, failed, safeguard)
  }

  var found = List.filled(review.supports.size, false)
  for at, failed in reliances[safeguard].supports {
    invariant found.size == review.supports.size and every each in 0..found.size {
      found[each]
        == (reliances[safeguard].supports[..at].has(each)
          and removes(review, each, each, safeguard))
    }

    proof the_loss_decides(review, failed, failed, taken[failed], safeguard)
    found[failed] = is_lost(review, needed, :safeguard, safeguard, taken[failed])
  }

  found
}

// For each support, the safeguards that rely on it and yet outlast it.
fn backed_up_against(
  review: Review,
  reliances: [Reliance],
  removers: [List<Bool>],
) -> List<List<Size>> {
  proved require are_traced(review, reliances) and are_the_removers(review, removers)

  claim result.size == review.supports.size and every failed in 0..result.size {
    every safeguard: Size {
      result[failed].has(safeguard) == is_backed_up(review, failed, safeguard)
    }
  }

  var found = List.filled(review.supports.size, List<Size>())
  for safeguard, reliance in reliances {
    invariant found.size == review.supports.size and every each in 0..found.size {
      every row: Size {
        found[each].has(row) == (row < safeguard and is_backed_up(review, each, row))
      }
    }

    for at, failed in reliance.supports {
      invariant found.size == review.supports.size and every each in 0..found.size {
        every row: Size {
          found[each].has(row)
            == ((row < safeguard or (row == safeguard and reliance.supports[..at].has(each)))
              and is_backed_up(review, each, row))
        }
      }

      if not removers[safeguard][failed] { found[failed].push(safeguard) }
    }
  }

  found
}

// Tries each second failure on the safeguards that the first has left on a backup.
fn second_removers_of(
  review: Review,
  needed: Needs,
  users: [List<Size>],
  first: Size,
  taken: [Bool],
  backed_up: [Size],
) -> Map<Size, List<Bool>> {
  proved require are_the_needs(review, needed) and are_the_users(review, users)
  proved require first < review.supports.size and is_the_loss(review, first, first, taken)
  proved require every safeguard: Size {
    backed_up.has(safeguard) == is_backed_up(review, first, safeguard)
  }

  claim are_the_second_removers(review, first, result)

  var found = Map<Size, List<Bool>>()
  if backed_up.is_empty() { return found }

  after_both = List.filled_by(review.supports.size - first, gap => {
    spread(review, needed, users, first, first + gap, taken)
  })

  for at, safeguard in backed_up {
    invariant every done in backed_up[..at] { found.has(done) }
    invariant every done, seconds in found { are_its_removers(review, first, done, seconds) }

    seconds = after_both.map(lost => is_lost(review, needed, :safeguard, safeguard, lost))
    prove every second in first..review.supports.size {
      seconds[second - first] == removes(review, first, second, safeguard)
    } by {
      the_loss_decides(review, first, second, after_both[second - first], safeguard)
    }

    found[safeguard] = seconds
  }

  found
}

pub fn Losses.of(review: Review, reliances: [Reliance], needed: Needs) -> Losses {
  proved require are_traced(review, reliances) and are_the_needs(review, needed)

  claim are_the_losses(review, result)

  count = review.supports.size
  users = users_of(review)
  nothing = List.filled(count, false)
  taken = List.filled_by(count, failed => spread(review, needed, users, failed, failed, nothing))
  removers = List.filled_by(review.safeguards.size, safeguard => {
    removers_of(review, reliances, needed, taken, safeguard)
  })

  backed_up = backed_up_against(review, reliances, removers)
  second_removers = List.filled_by(count, first => {
    second_removers_of(review, needed, users, first, taken[first], backed_up[first])
  })

  Losses { taken, removers, second_removers }
}

// For each support from `first` on, whether its failure removes a safeguard that has outlasted
// the first's.
pub fn removers_after(review: Review, losses: Losses, first: Size, safeguard: Size) -> [Bool] {
  proved require are_the_losses(review, losses)
  proved require first < review.supports.size and safeguard < review.safeguards.size
  proved require not removes(review, first, first, safeguard)

  claim are_its_removers(review, first, safeguard, result)

  if losses.second_removers[first].get(safeguard) is some(seconds) { return seconds }

  // It doesn't rely on the first, so that failure makes no difference.
  prove every second: Size {
    removes(review, first, second, safeguard) == removes(review, second, second, safeguard)
  } by {
    unrelated_changes_nothing(review, first, second, safeguard)
  }

  losses.removers[safeguard][first..]
}

// The supports whose failure alone takes every member of a set, in the table's order.
pub fn defeaters(review: Review, losses: Losses, members: [Size]) -> List<Size> {
  proved require are_the_losses(review, losses) and are_below(members, review.supports.size)

  claim every failed in 0..review.supports.size {
    result.has(failed) == every member in members { takes(review, failed, failed, member) }
  }

  positions(review.supports.size)
    .filter(failed => members.all(member => losses.taken[failed][member]))
}

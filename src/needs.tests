import ./samples { review_of }

test "a set is counted if it has two members" {
  var review = review_of([], ["Lights: Relay, Mains or Battery"])
  expect RowNeeds.of(review, :safeguard, 0) == RowNeeds { plain: [0], sets: [[1, 2], [], []] }

  review.put_mark(:safeguard, 0, 2, 1)
  expect RowNeeds.of(review, :safeguard, 0) == RowNeeds { plain: [0, 1, 2], sets: [[], [], []] }
}

test "a set isn't counted if a member relies on its row, by marks of any sort" {
  (behind_link, is_counted) = each(("East", false), ("East or Cell", false), ("Cell", true))
  review = review_of([], [], ["East: West or Grid, Ann or Bo", "West: Link", "Link: {behind_link}"])
  east = RowNeeds.of(review, :support, 0)
  expect east.plain == if is_counted { [] } else { [1, 2] }
  expect east.sets == [if is_counted { [1, 2] } else { [] }, [3, 4], []]
}

test "a set whose members rely on each other, but not on its row, is counted" {
  review = review_of([], [], ["Room: East or West", "East: West", "West: East"])
  expect RowNeeds.of(review, :support, 0).sets[0] == [1, 2]
}

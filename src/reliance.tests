import ./samples { Plan, review_of }

fn chain(review: Review, support: Size) -> Text {
  Reliance.of(review, 0).chain_to(support).map(each => review.name(:support, each)).join(" > ")
}

test "reliance follows supports to any depth, but not backward" {
  review = review_of([], ["Lights: Relay"], ["Relay: Charger", "Charger: Mains", "Pump: Mains"])
  expect Reliance.of(review, 0).links == [:direct, :through(0), :through(1), :unrelated]
  expect chain(review, 2) == "Relay > Charger > Mains"
}

test "supports may rely on each other, and the shortest chain is the one shown" {
  review = review_of([], ["Lights: A"], ["A: B, C", "B: C", "C: A, D"])
  expect chain(review, 0) == "A" and chain(review, 3) == "A > C > D"
}

test "each step of a chain is a mark that the reviewer made" (plan: Plan) {
  review = plan.each_review()
  for safeguard in 0..review.safeguards.size {
    reliance = Reliance.of(review, safeguard)
    for support in 0..review.supports.size {
      if not reliance.has(support) { continue }
      steps = reliance.chain_to(support)
      expect review.marks(:safeguard, safeguard).has(steps[0]) and steps.last() == some(support)
      for at in 1..steps.size { expect review.marks(:support, steps[at - 1]).has(steps[at]) }
    }
  }
}

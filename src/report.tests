import ./samples { Plan, review_of }

fn text_of(review: Review) -> Text {
  Report.of(Analysis.of(review)).to_text(Moment.epoch() + 9h + 5m)
}

test "a whole report, with the worst hazard first" {
  var review = review_of(
    ["Overrun: Lights, Barrier, Lookout", "Collision: Lights, Barrier, Horn, Radar", "Flood"],
    ["Lights: Relay", "Barrier: Mains", "Lookout: Ann", "Horn: Ann", "Radar"],
    ["Relay: Mains"],
  )
  review.toggle_maintenance(3)
  expect text_of(review) == """
    Weak spots as of 1970-01-01 09:05 UTC

    3 hazards: UNGUARDED (1), ONE FAILURE (1), TWO FAILURES (1)
    Checked: every failure of one or two of 3 listed supports.
    Out for maintenance: Horn
    Unassessed, so not counted: Radar

    Flood: UNGUARDED
      No safeguard is marked for it.

    Collision: ONE FAILURE
      Independent, 1 of 4: Lights
      Out for maintenance: Horn
      Unassessed, so not counted: Radar
      Single failures that remove every counted safeguard:
        Mains
          Lights → Relay → Mains
          Barrier → Mains

    Overrun: TWO FAILURES
      Independent, 2 of 3: Lights; Lookout
      Pairs of failures that remove every counted safeguard:
        Mains (Lights; Barrier) + Ann (Lookout)
      Shared supports that remove some of them:
        Mains
          Lights → Relay → Mains
          Barrier → Mains
      The other supports in those pairs:
        Ann
          Lookout → Ann

    """
}

test "an empty review isn't reported as safe" {
  expect text_of(Review.new()).contains("No hazards are listed.")
}

test "the count says when there may be more than three" {
  review = review_of(["Fire: A, B, C, D", "Flood: A, B, C"], ["A: P", "B: Q", "C: R", "D: S"])
  expect Analysis.of(review).findings.map(independent_count) == ["3+ of 4", "3 of 3"]
}

test "each weak spot and shared support is under its own hazard" (plan: Plan) {
  analysis = Analysis.of(plan.review())
  report = Report.of(analysis)
  for hazard, finding in analysis.findings {
    rest = report.lines[report.starts[hazard]..]
    lines = rest[..rest.find_where(line => line.text.is_empty()) else rest.size]
    expect lines[0].text == "Hazard {hazard}: {finding.verdict().title}"
    expect lines.count(line => line.text.contains(") + ")) == finding.pairs.size

    var involved = finding.singles + finding.shared
    for (a, b) in finding.pairs {
      involved.extend([a, b])
      expect lines.any(
        line => line.text.starts_with("Support {a} (") and line.text.contains("+ Support {b} (")
      )
    }

    for support in 0..analysis.review.supports.size {
      listings = lines.count(line => line.text == "Support {support}")
      expect listings == if involved.has(support) { 1 } else { 0 }
    }
  }
}

// The verdicts that share each rank, from the worst.
const ranks: List<List<Verdict>> = [
  [:unguarded, :unassessed],
  [:one_failure],
  [:two_failures],
  [:too_few],
  [:holds],
]

test "the report goes by rank, and within a rank by the table's order" (rows: List<[Bool; 4]>) {
  var review = review_of([], ["A: P", "B: Q", "Wall", "New"])
  review.toggle_relies_on_nothing(2)
  for hazard, marks in rows {
    review.add(:hazard, "Hazard {hazard}")
    for safeguard, is_marked in marks {
      if is_marked { review.toggle_mark(:hazard, hazard, safeguard) }
    }
  }

  analysis = Analysis.of(review)
  starts = Report.of(analysis).starts
  hazards = positions(rows.size)
  expect hazards.sorted_by(hazard => starts[hazard]) == ranks.flat_map(
    rank => hazards.filter(hazard => rank.has(analysis.findings[hazard].verdict()))
  )
}

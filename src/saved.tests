import ./samples { Plan, Spelling }

test "a review reads back as it was saved" (plan: Plan, names: List<Text>) {
  var review = plan.review()
  for index, name in names.first_items(review.supports.size) {
    review.rename(:support, index, name) catch _ {}  // A name that's refused leaves the old one.
  }

  expect decode(encode(review)) == review
}

fn file_with(safeguards: Str, supports: Str = `{"name": "Mains"}`) -> Text {
  `{"hazards": [], "safeguards": [` + safeguards + `], "supports": [` + supports + "]}"
}

test "a safeguard with no dependencies in the file is unassessed" {
  review = decode(file_with(each(`{"name": "A"}`, `{"name": "A", "relies_on": []}`)))
  expect not review.safeguards[0].is_assessed()
}

test "a support with an empty row in the file is unassessed, unless it relies on nothing" {
  (support, is_assessed) = each(
    (`{"name": "P"}`, false),
    (`{"name": "P", "relies_on": []}`, false),
    (`{"name": "P", "relies_on": [], "relies_on_nothing": true}`, true),
  )

  expect decode(file_with("", support)).supports[0].is_assessed() == is_assessed
}

test "a support that's named twice in a row is marked once" {
  review = decode(file_with(`{"name": "A", "relies_on": ["Mains", " mains"]}`))
  expect review.safeguards[0].supports == [0]
}

fn refusal(file: Str) -> Text {
  _ = decode(file) catch invalid { return invalid.reason }
  "accepted"
}

test "a mistake in the file is refused, and named" {
  expect refusal(file_with(`{"name": "A", "relies_on": ["Mian"]}`))
    == `the safeguard "A" names "Mian", which isn't a listed support`
  expect refusal(file_with(`{"name": "A", "relies_on": ["Mains"], "relies_on_nothing": true}`))
    == `the safeguard "A" has both relies_on and relies_on_nothing`
  expect refusal(file_with(`{"name": "A"}, {"name": "a"}`))
    == `the safeguard "a": A is already listed.`
  expect refusal(file_with("", `{"name": "P", "relies_on": ["P"]}`))
    == `the support "P" relies on itself`
  expect refusal(file_with(`{"name": "A", "relys_on": ["Mains"]}`)).contains("relys_on")
  expect refusal(file_with(`{"name": "A", "relies_on": ["Mains"], "relies_on": []}`))
    .contains("relies_on")
  expect refusal(each("", "\{}", "[]")) != "accepted"
}

// A file that lists these names as one kind of entry, and nothing else.
fn listing(kind: Kind, names: [Text]) -> SavedReview {
  var file = SavedReview { hazards: [], safeguards: [], supports: [] }
  for name in names {
    match kind {
      :hazard => file.hazards.push(SavedHazard { name })
      :safeguard => file.safeguards.push(SavedSafeguard { name })
      :support => file.supports.push(SavedSupport { name })
    }
  }

  file
}

test "a file is refused just when it lists a name twice, in any case and spacing" (
  kind: Kind,
  spellings: [Spelling; 3],
) {
  outcome = refusal(json.encode(listing(kind, spellings.map(each => each.typed()))))
  has_repeat = Set.of(spellings.map(each => each.name)).size < spellings.size
  expect if has_repeat { outcome.ends_with("is already listed.") } else { outcome == "accepted" }
}

test "a mark in the file finds its own name and no other, in any case and spacing" (
  kind: Kind,
  listed: Spelling,
  marked: Spelling,
) {
  var file = listing(kind.columns(), ["Other", listed.typed()])
  names: List<Text> = [marked.typed()]
  match kind {
    :hazard => file.hazards.push(SavedHazard { name: "Row", safeguards: names })
    :safeguard => file.safeguards.push(SavedSafeguard { name: "Row", relies_on: names })
    :support => file.supports[0].relies_on = names
  }

  if marked.name == listed.name {
    expect decode(json.encode(file)).marks(kind, 0) == [1]
  } else {
    expect refusal(json.encode(file)).contains("which isn't a listed")
  }
}

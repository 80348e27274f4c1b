import ./samples { Plan, Spelling, review_of }

test "a review reads back as it was saved" (plan: Plan, names: List<Text>) {
  var review = plan.each_review()
  for index, name in names.first_items(review.supports.size) {
    review.rename(:support, index, name) catch _ {}  // A name that's refused leaves the old one.
  }

  expect decode(encode(review)) == review
}

fn file_with(safeguards: Str, supports: Str = `{"name": "Mains"}`) -> Text {
  `{"hazards": [], "safeguards": [` + safeguards + `], "supports": [` + supports + "]}"
}

test "a safeguard with no dependencies in the file is unassessed" {
  review = decode(file_with(each(`{"name": "A"}`, `{"name": "A", "relies_on": []}`)))
  expect not review.safeguards[0].dependencies.is_assessed()
}

test "a support with an empty row in the file is unassessed, unless it relies on nothing" {
  (support, is_assessed) = each(
    (`{"name": "P"}`, false),
    (`{"name": "P", "relies_on": []}`, false),
    (`{"name": "P", "relies_on": [], "relies_on_nothing": true}`, true),
  )

  expect decode(file_with("", support)).supports[0].dependencies.is_assessed() == is_assessed
}

test "a support that's named twice in a row is marked once" {
  review = decode(file_with(`{"name": "A", "relies_on": ["Mains", " mains"]}`))
  expect review.safeguards[0].dependencies.marks == [0]
}

fn refusal(file: Str) -> Text {
  _ = decode(file) catch invalid { return invalid.reason }
  "accepted"
}

test "a mistake in the file is refused, and named" {
  expect refusal(file_with(`{"name": "A", "relies_on": ["Mian"]}`))
    == `the safeguard "A" names "Mian", which isn't a listed support`
  expect refusal(file_with(`{"name": "A", "relies_on": ["Mains"], "relies_on_nothing": true}`))
    == `the safeguard "A" has both relies_on and relies_on_nothing`
  expect refusal(file_with(`{"name": "A"}, {"name": "a"}`))
    == `the safeguard "a": A is already listed.`
  expect refusal(file_with("", `{"name": "P", "relies_on": ["P"]}`))
    == `the support "P" relies on itself`
  expect refusal(file_with(`{"name": "A", "relys_on": ["Mains"]}`)).contains("relys_on")
  expect refusal(file_with(`{"name": "A", "relies_on": ["Mains"], "relies_on": []}`))
    .contains("relies_on")
  expect refusal(each("", "\{}", "[]")) != "accepted"
}

test "sets read back with their letters, and members aren't saved in relies_on" {
  var review = review_of([], ["Lights: Relay, Mains or Battery"], ["Relay: Mains or Battery"])
  review.put_mark(:support, 0, 2, 2)
  expect decode(encode(review)) == review

  file = SavedReview.of(review)
  expect file.safeguards[0].relies_on == ["Relay"] and file.supports[0].relies_on.is_empty()
  expect json.encode(file).contains(`"one_of":[["Mains"],[],["Battery"]]`)
}

test "a review with no sets is saved without one_of" {
  expect not encode(review_of([], ["Lights: Relay"], ["Relay: Mains"])).contains("one_of")
}

const supplies = `{"name": "Mains"}, {"name": "Battery"}`

test "a set's members are found in any case and order, and a repeated one counts once" {
  row = each(
    `{"name": "Lights", "one_of": [[], ["battery", "Mains"]]}`,
    `{"name": "Lights", "one_of": [[], ["Mains", "Battery", "mains"], []]}`,
  )

  lights = decode(file_with(row, supplies)).safeguards[0]
  expect lights.dependencies.marks == [0, 1]
    and lights.dependencies.sets.members == [[], [0, 1], []]
}

test "empty lists leave a row unassessed, or relying on nothing" {
  expect not decode(file_with(`{"name": "A", "one_of": [[], []]}`)).safeguards[0].dependencies
    .is_assessed()
  expect decode(
    file_with(`{"name": "A", "one_of": [[]], "relies_on_nothing": true}`)
  ).safeguards[0].dependencies.relies_on_nothing
}

test "a mistake in a row's sets is refused, and named" {
  (fields, reason) = each(
    (`"one_of": [["Mains", "Battery"], [], [], []]`, "has more than three lists in one_of"),
    (`"one_of": [["Mains", "Battery"], ["mains"]]`, `names "mains" in two lists`),
    (`"one_of": [["Mains", "Battery"]], "relies_on": ["Mains"]`, `names "Mains" in two lists`),
    (`"one_of": [["Mains", "Cell"]]`, `names "Cell", which isn't a listed support`),
    (
      `"one_of": [[], [], ["Mains"]], "relies_on_nothing": true`,
      "has both one_of and relies_on_nothing",
    ),
  )

  row = `{"name": "P", ` + fields + "}"
  expect refusal(file_with(row, supplies)) == `the safeguard "P" ` + reason
  expect refusal(file_with("", "{supplies}, {row}")) == `the support "P" ` + reason
}

test "one_of is held to the same form as relies_on" {
  expect refusal(file_with("", `{"name": "P", "one_of": [["P", "Mains"]]}, ` + supplies))
    == `the support "P" relies on itself`

  row = `{"name": "P", "one_of": ` + each("null", "[null]", `["Mains"]`) + "}"
  expect refusal(file_with(row)).contains("one_of")
    and refusal(file_with("", row)).contains("one_of")
}

// A file that lists these names as one kind of entry, and nothing else.
fn listing(kind: Kind, names: [Text]) -> SavedReview {
  var file = SavedReview { hazards: [], safeguards: [], supports: [] }
  for name in names {
    match kind {
      :hazard => file.hazards.push(SavedHazard { name })
      :safeguard => file.safeguards.push(SavedSafeguard { name })
      :support => file.supports.push(SavedSupport { name })
    }
  }

  file
}

test "a file is refused just when it lists a name twice, in any case and spacing" (
  kind: Kind,
  spellings: [Spelling; 3],
) {
  outcome = refusal(json.encode(listing(kind, spellings.map(each => each.typed()))))
  has_repeat = Set.of(spellings.map(each => each.name)).size < spellings.size
  expect if has_repeat { outcome.ends_with("is already listed.") } else { outcome == "accepted" }
}

test "a mark in the file finds its own name and no other, in any case and spacing" (
  kind: Kind,
  listed: Spelling,
  marked: Spelling,
) {
  var file = listing(kind.columns(), ["Other", listed.typed()])
  names: List<Text> = [marked.typed()]
  match kind {
    :hazard => file.hazards.push(SavedHazard { name: "Row", safeguards: names })
    :safeguard => file.safeguards.push(SavedSafeguard { name: "Row", relies_on: names })
    :support => file.supports[0].relies_on = names
  }

  if marked.name == listed.name {
    expect decode(json.encode(file)).marks(kind, 0) == [1]
  } else {
    expect refusal(json.encode(file)).contains("which isn't a listed")
  }
}

import ./samples { Plan }

test "a review reads back as it was saved" (plan: Plan, names: List<Text>) {
  var review = plan.review()
  for index, name in names.first_items(review.supports.size) {
    review.rename(:support, index, name) catch _ {}  // A name that's refused leaves the old one.
  }

  expect decode(encode(review)) == review
}

fn file_with(safeguards: Str, supports: Str = `{"name": "Mains"}`) -> Text {
  `{"hazards": [], "safeguards": [` + safeguards + `], "supports": [` + supports + "]}"
}

test "a safeguard with no dependencies in the file is unassessed" {
  review = decode(file_with(each(`{"name": "A"}`, `{"name": "A", "relies_on": []}`)))
  expect not review.safeguards[0].is_assessed()
}

test "a support that's named twice in a row is marked once" {
  review = decode(file_with(`{"name": "A", "relies_on": ["Mains", " mains"]}`))
  expect review.safeguards[0].supports == [0]
}

fn refusal(file: Str) -> Text {
  _ = decode(file) catch invalid { return invalid.reason }
  "accepted"
}

test "a mistake in the file is refused, and named" {
  expect refusal(file_with(`{"name": "A", "relies_on": ["Mian"]}`))
    == `the safeguard "A" names "Mian", which isn't a listed support`
  expect refusal(file_with(`{"name": "A", "relies_on": ["Mains"], "relies_on_nothing": true}`))
    == `the safeguard "A" has both relies_on and relies_on_nothing`
  expect refusal(file_with(`{"name": "A"}, {"name": "a"}`))
    == `the safeguard "a": A is already listed.`
  expect refusal(file_with("", `{"name": "P", "relies_on": ["P"]}`))
    == `the support "P" relies on itself`
  expect refusal(file_with(`{"name": "A", "relys_on": ["Mains"]}`)).contains("relys_on")
  expect refusal(file_with(`{"name": "A", "relies_on": ["Mains"], "relies_on": []}`))
    .contains("relies_on")
  expect refusal(each("", "\{}", "[]")) != "accepted"
}

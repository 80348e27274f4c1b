test "a name is stored with its spacing tidied" {
  var review = Review.new()
  review.add(:support, "  Relay \t room ")
  expect review.count(:support) == 1 and review.name(:support, 0) == "Relay room"
}

test "a name can't be used twice for one kind of entry, however it's typed" {
  var review = Review.new()
  review.add(:support, "Café supply")
  again = each("Café supply", "CAFÉ  SUPPLY ", "cafe\u{301}\u{a0}supply")
  expect review.add(:support, again) fails BadName.taken("Café supply")
  review.add(:safeguard, again)
  expect review.count(:support) == 1 and review.count(:safeguard) == 1
}

test "a name has to be readable" {
  var review = Review.new()
  expect review.add(:hazard, each("", " \t")) fails BadName.blank
  expect review.add(:hazard, "Fire\x1b[2J") fails BadName.unprintable
}

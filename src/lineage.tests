import ./state { Rematches }

test "a game's earlier games go back to the first, and leave out later ones and other rematches" {
  var db = State {}
  db.rematches.insert("first", Rematches { codes: ["other", "second"] })
  db.rematches.insert("second", Rematches { codes: ["third"] })
  expect earlier_codes(db, "third") == ["second", "first"]
  expect earlier_codes(db, each("second", "other")) == ["first"]
  expect earlier_codes(db, each("first", "unrelated")).is_empty()
}

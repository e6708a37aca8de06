import ../share/fashion { Disguise, disguised }

// Some of these read like the names that `numbered` gives.
table Sample | text: Str {
  bo         | "Bo"
  zoe        | "Zoé Gray"
  first_zoe  | "Zoé Gray (1)"
  second_zoe | "Zoé Gray (2)"
  stacked    | "Zoé Gray (1) (3)"
}

test "no two players' names read the same, and only a clash brings numbers" (
  players: List<(Sample, Disguise)>,
) {
  typed = players.map(((sample, disguise)) => disguised(sample.text, disguise))
  var as_read = Set<Text>()
  for seat, shown in numbered(typed) {
    number = shown.strip_prefix(typed[seat]) else panic("a name is kept as it was typed")
    expect number == "" or number == " ({seat + 1})"
    as_read.add("{players[seat].0.text}{number}")
  }

  expect as_read.size == players.size
  if Set.of(players.map(it => it.0)).size == players.size { expect numbered(typed) == typed }
}

import ./dice { is_even }

test "a code is hard to guess, since any of 27 letters is as likely in each of its places" {
  drawn = List.filled_by(3000, _ => draw())
  for place in 0..12 {
    expect is_even(drawn.map(code => letters.find(code[place]) else panic("it's a letter")), 27)
  }

  expect Set.of(drawn).size == 3000
}

// The server answers about 70,000 wrong codes a second, and a lobby may stay open for good.
test "a year of guessing is unlikely to find any of a thousand lobbies" {
  drawn = List.filled_by(3000, _ => draw())
  var possible = 1.0
  for place in 0..drawn[0].size { possible *= F64(Set.of(drawn.map(code => code[place])).size) }
  guesses = 100_000.0 * 60.0 * 60.0 * 24.0 * 365.0
  expect 1000.0 * guesses / possible < 0.05
}

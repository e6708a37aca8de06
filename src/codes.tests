import ./dice { is_even }

test "a code is hard to guess, since any of 27 letters is as likely in each of its six places" {
  drawn = List.filled_by(3000, _ => draw())
  for place in 0..6 {
    expect is_even(drawn.map(code => letters.find(code[place]) else panic("it's a letter")), 27)
  }

  expect Set.of(drawn).size >= 2995
}

// A game's code is both its key and its invitation, so it's random, and easy to read aloud.

// There are no vowels, which might spell something, and nothing to mistake for 0 or 1.
const letters = "BCDFGHJKMNPQRSTVWXZ23456789"
const code_length = 6

pub fn draw() -> Text {
  var code = ""
  for _ in 0..code_length { code.push_char(Char(letters[Random.below(letters.size)])) }
  code
}

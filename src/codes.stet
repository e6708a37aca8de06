// A game's code is both its key and its invitation, so it's random, too long to find by trying, and
// easy to read aloud.

// There are no vowels, which might spell something, and nothing to mistake for 0 or 1.
const letters = "BCDFGHJKMNPQRSTVWXZ23456789"
const code_length = 12

pub fn draw() -> Text {
  // There are at least 27^12 codes, and the secure source could have given any of them.
  claim before Random.below(limit) { limit == letters.size and limit >= 27 }
  claim result.size >= 12 and Random.below.calls.size == result.size
  claim every at in 0..result.size {
    Random.below.calls[at].result is some(drawn) and letters.bytes.get(drawn) == result[at]
  }

  var code = ""
  for _ in 0..code_length { code.push_char(Char(letters[Random.below(letters.size)])) }
  code
}

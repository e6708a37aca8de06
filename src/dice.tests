import random

pub fn seeded(seed: Int) -> Dice {
  var rng = random.new(seed)
  Dice { rolls: List.filled_by(roll_count, _ => u16(rng.below(faces))) }
}

// Chooses what the next `roll` gives. These are in the order that they'll be used, and the rest
// are 0.
pub fn load(rolls: [Int]) {
  for at in reverse 0..roll_count { Random.below.answer_next(rolls.get(at) else 0) }
}

// Whether these look like fair draws from that many choices. Each has to come up as often as it
// should, to within five standard deviations, which fair draws miss about once in a million times.
pub fn is_even(drawn: [Int], choices: Int) -> Bool {
  expected = F64(drawn.size) / F64(choices)
  expect expected >= 50.0  // With fewer draws, a choice that never came up might pass.
  var counts = List.filled(choices, 0)
  for choice in drawn { counts[choice] += 1 }
  counts.all(count => (F64(count) - expected).abs() <= 5.0 * expected.sqrt())
}

test "real rolls show every face evenly, and differ each time" {
  var faces_seen = List<Int>()
  for _ in 0..500 { faces_seen.append(roll().rolls.map(face => Int(face))) }
  expect is_even(faces_seen, 840) and roll() != roll()
}

test "each answer comes from as many faces as any other" {
  limit = each(1..=8)
  var every_face = Dice { rolls: List.filled_by(faces, face => u16(face)) }
  var counts = List.filled(limit, 0)
  for _ in 0..faces { counts[every_face.below(limit)] += 1 }
  expect counts.min() == counts.max()
}

import random

pub fn seeded(seed: Int) -> Dice {
  var rng = random.new(seed)
  Dice { rolls: List.filled_by(roll_count, _ => u16(rng.below(faces))) }
}

test "each answer comes from as many faces as any other" {
  limit = each(1..=8)
  var every_face = Dice { rolls: List.filled_by(faces, face => u16(face)) }
  var counts = List.filled(limit, 0)
  for _ in 0..faces { counts[every_face.below(limit)] += 1 }
  expect counts.min() == counts.max()
}

// A transaction can't ask for random numbers, so a mutation rolls plenty beforehand. They come from
// the system's secure source, since a player could work out a seeded generator from their
// broadcasts.

// Every number up to 8 divides this, so `below` is fair for each of them.
const faces = 840

// A game of six uses up to 85.
const roll_count = 100

pub type Dice { rolls: List<u16> }

pub fn roll() -> Dice {
  // Each roll is an answer of its own from the secure source, which could have been any face.
  claim before Random.below(limit) { limit == 840 }
  claim result.rolls.size == 100 and Random.below.calls.size == 100
  claim every at, face in result.rolls { Random.below.calls[at].result == Int(face) }

  Dice { rolls: List.filled_by(roll_count, _ => u16(Random.below(faces))) }
}

pub fn Dice.below(edit self, limit: Int) -> Int {
  require 1 <= limit <= 8
  claim 0 <= result < limit
  claim result == (old self).draw(0, limit) and @is_after(old self, 1)

  Int(@rolls.pop() else panic("there are enough rolls for the largest game")) % limit
}

// What `below(limit)` returns once `used` other rolls have been used.
pub spec fn Dice.draw(self, used: Int, limit: Int) -> Int {
  require limit > 0

  Int(@rolls.get(@rolls.size - 1 - used) else 0) % limit
}

// These are the dice `was`, with that many rolls used up, so that none can be used again.
pub spec fn Dice.is_after(self, was: Dice, used: Int) -> Bool {
  0 <= used <= was.rolls.size and @rolls == was.rolls[..was.rolls.size - used]
}

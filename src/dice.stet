// A transaction can't ask for random numbers, so a mutation rolls plenty beforehand. They come from
// the system's secure source, since a player could work out a seeded generator from their
// broadcasts.

// Every number up to 8 divides this, so `below` is fair for each of them.
const faces = 840

// A game of six uses up to 85.
const roll_count = 100

pub type Dice { rolls: List<u16> }

pub fn roll() -> Dice {
  Dice { rolls: List.filled_by(roll_count, _ => u16(Random.below(faces))) }
}

pub fn Dice.below(edit self, limit: Int) -> Int {
  require 1 <= limit <= 8
  claim 0 <= result < limit

  Int(@rolls.pop() else panic("there are enough rolls for the largest game")) % limit
}

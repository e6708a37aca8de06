// What a robot shows. Its guesses and calls are in share/sleuthing.stet.
import ../share/fashion { is_new, Kind, Outfit }
import ./dice { Dice }

// Returns a kind for each broadcast, which is chosen without looking at later ones. A robot's nerve
// has it take none of its scoops, about a quarter, or about half.
pub fn plan(broadcasts: [Outfit], edit dice: Dice) -> List<Kind> {
  claim result.size == broadcasts.size and dice.is_after(old dice, 1 + broadcasts.size)
  claim every round, kind in result { is_planned(kind, broadcasts[..round + 1], old dice, 0) }

  nerve = dice.below(3)
  List.filled_by(
    broadcasts.size,
    round => choose(broadcasts[..round + 1], is_bold: dice.below(4) < nerve),
  )
}

// A choice comes from the robot's broadcasts so far and two rolls, and from nothing else.
pub spec fn is_planned(kind: Kind, so_far: [Outfit], dice: Dice, used: Int) -> Bool {
  kind == choose(so_far, is_bold: dice.draw(used + so_far.size, 4) < dice.draw(used, 3))
}

// The garment that has been in fashion longest fits the most delays, so it gives the least away.
fn choose(so_far: [Outfit], is_bold: Bool) -> Kind {
  oldest_first = Kind.all.sorted_by(kind => arrival(so_far, kind))
  oldest_first[if is_bold { oldest_first.size - 1 } else { 0 }]
}

// The round in which the latest garment of this kind came in.
fn arrival(so_far: [Outfit], kind: Kind) -> Int {
  for round in reverse 0..so_far.size {
    if is_new(so_far, round, kind) { return round }
  }

  0
}

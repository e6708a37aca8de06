// Where a new contest's secrets come from. None of this runs.
part of contest

pub spec fn Contest.is_drawn(self, wardrobe: Wardrobe, dice: Dice) -> Bool {
  @dealt.is_drawn(wardrobe, dice) and @are_picks_drawn(dice, deal.rolls_for(@picks.size))
}

spec fn Contest.are_picks_drawn(self, dice: Dice, used: Int) -> Bool {
  every seat, picks in @picks { are_drawn(picks, seat, @dealt, @is_robot, dice, used) }
}

// What a person shows in a round that they miss depends on one roll, and so not on their delay.
// What a robot shows also depends on its own broadcasts so far.
spec fn are_drawn(
  picks: Picks,
  seat: Int,
  dealt: Deal,
  is_robot: [Bool],
  dice: Dice,
  used: Int,
) -> Bool {
  if not (0 <= seat < min(is_robot.size, dealt.delays.size)) { return false }
  first_roll = used + rolls_for(is_robot[..seat])
  first_step = 3 - dealt.delays[seat]
  every round, pick in picks {
    if is_robot[seat] {
      so_far = dealt.history[first_step..=first_step + round]
      pick.is_chosen and robots.is_planned(pick.kind, so_far, dice, first_roll)
    } else {
      not pick.is_chosen and Int(pick.kind) == dice.draw(first_roll + round, 3)
    }
  }
}

// Each seat has a roll for each round, and a robot has one more for its nerve.
spec fn rolls_for(is_robot: [Bool]) -> Int {
  is_robot.sum(it => if it { 9 } else { 8 })
}

// Which roll decides each part of a deal. No roll decides two things, so the history says nothing
// of the delays. None of this runs, and it shares no helper with the code that it describes.
part of deal

// There are three for the first outfit, and two for each of the ten steps after it.
const history_rolls = 23

pub spec fn rolls_for(player_count: Int) -> Int { history_rolls + player_count + 3 }

pub spec fn Deal.is_drawn(self, wardrobe: Wardrobe, dice: Dice) -> Bool {
  is_history_drawn(@history, wardrobe, dice) and are_delays_drawn(@delays, dice, history_rolls)
}

spec fn is_history_drawn(history: [Outfit], wardrobe: Wardrobe, dice: Dice) -> Bool {
  first = history.first() else return false
  first.hat == dice.draw(0, wardrobe.hats.size)
    and first.coat == dice.draw(1, wardrobe.coats.size)
    and first.shoes == dice.draw(2, wardrobe.shoes.size)
    and every step in 1..history.size {
      is_step_drawn(history[step - 1], history[step], wardrobe, dice, 1 + 2 * step)
    }
}

// One roll picks the kind that changes, and the next picks among the other garments of that kind.
spec fn is_step_drawn(was: Outfit, now: Outfit, wardrobe: Wardrobe, dice: Dice, used: Int) -> Bool {
  match dice.draw(used, 3) {
    0 => now.hat == skipping(was.hat, dice.draw(used + 1, wardrobe.hats.size - 1))
    1 => now.coat == skipping(was.coat, dice.draw(used + 1, wardrobe.coats.size - 1))
    else => now.shoes == skipping(was.shoes, dice.draw(used + 1, wardrobe.shoes.size - 1))
  }
}

// Each seat has a roll. Three more pick a seat that's on time, another that's late, and how late.
spec fn are_delays_drawn(delays: [Delay], dice: Dice, used: Int) -> Bool {
  count = delays.size
  if count < 2 { return false }
  on_time = dice.draw(used + count, count)
  late = skipping(on_time, dice.draw(used + count + 1, count - 1))
  every seat, delay in delays {
    if seat == on_time {
      delay == 0
    } else if seat == late {
      delay == 1 + dice.draw(used + count + 2, 3)
    } else {
      delay == dice.draw(used + seat, 4)
    }
  }
}

// The number at this position in 0, 1, 2 and so on, once `taken` is left out.
spec fn skipping(taken: Int, position: Int) -> Int {
  if position >= taken { position + 1 } else { position }
}

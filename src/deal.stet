// The two secrets that a game begins with: the history of fashions, and each seat's delay.
part draws

import ../share/fashion { Kind, Outfit, Wardrobe }
import ../share/setup { max_players, min_players }
import ../share/timeline { Delay, history_size, max_delay }
import ./dice { Dice }

pub data Deal { history: List<Outfit>, delays: List<Delay> }
  where history.size == history_size and is_gradual(history) and delays.has(0)

fn is_gradual(history: [Outfit]) -> Bool {
  every step in 1..history.size { is_one_change(history[step - 1], history[step]) }
}

fn is_one_change(a: Outfit, b: Outfit) -> Bool {
  (a.hat == b.hat, a.coat == b.coat, a.shoes == b.shoes) is (false, true, true)
    | (true, false, true)
    | (true, true, false)
}

pub fn Deal.new(wardrobe: Wardrobe, player_count: Int, edit dice: Dice) -> Deal {
  require min_players <= player_count <= max_players
  claim result.delays.size == player_count
  claim result.delays.has(0) and result.delays.any(delay => delay > 0)
  claim every outfit in result.history { is_from(wardrobe, outfit) }
  claim result.is_drawn(wardrobe, old dice) and dice.is_after(old dice, rolls_for(player_count))

  history = make_history(wardrobe, edit dice)

  // allow(slow-guard): it looks at eleven outfits, once a game.
  Deal { history, delays: make_delays(player_count, edit dice) }
}

// Every step is drawn in the same way, from a start where every outfit is as likely. So one stretch
// of the history looks like any other, and a player's broadcasts alone say nothing of their delay.
fn make_history(wardrobe: Wardrobe, edit dice: Dice) -> List<Outfit> {
  claim result.size == history_size and is_gradual(result)
  claim every outfit in result { is_from(wardrobe, outfit) }
  claim is_history_drawn(result, wardrobe, old dice) and dice.is_after(old dice, history_rolls)

  var history: List<Outfit> = [any_outfit(wardrobe, edit dice)]
  for step in 1..history_size {
    invariant history.size == step and dice.is_after(old dice, 1 + 2 * step)
    invariant is_history_drawn(history, wardrobe, old dice)

    history.push(next_outfit(wardrobe, history[step - 1], edit dice))
  }

  history
}

spec fn is_from(wardrobe: Wardrobe, outfit: Outfit) -> Bool {
  0 <= outfit.hat < wardrobe.hats.size
    and 0 <= outfit.coat < wardrobe.coats.size
    and 0 <= outfit.shoes < wardrobe.shoes.size
}

fn any_outfit(wardrobe: Wardrobe, edit dice: Dice) -> Outfit {
  Outfit {
    hat: dice.below(wardrobe.hats.size),
    coat: dice.below(wardrobe.coats.size),
    shoes: dice.below(wardrobe.shoes.size),
  }
}

pub fn any_kind(edit dice: Dice) -> Kind { Kind.all[dice.below(Kind.all.size)] }

fn next_outfit(wardrobe: Wardrobe, last: Outfit, edit dice: Dice) -> Outfit {
  match any_kind(edit dice) {
    :hat => Outfit { ..last, hat: another(wardrobe.hats.size, last.hat, edit dice) }
    :coat => Outfit { ..last, coat: another(wardrobe.coats.size, last.coat, edit dice) }
    :shoes => Outfit { ..last, shoes: another(wardrobe.shoes.size, last.shoes, edit dice) }
  }
}

// Draws a position below `count` that isn't `taken`.
fn another(count: Int, taken: Int, edit dice: Dice) -> Int {
  drawn = dice.below(count - 1)
  if drawn < taken { drawn } else { drawn + 1 }
}

// One seat is on time and another is late, so there's always someone who gets the news first.
fn make_delays(player_count: Int, edit dice: Dice) -> List<Delay> {
  require min_players <= player_count <= max_players
  claim result.size == player_count and result.has(0) and result.any(delay => delay > 0)
  claim are_delays_drawn(result, old dice, 0) and dice.is_after(old dice, player_count + 3)

  var delays = List<Delay>()
  for _ in 0..player_count { delays.push(dice.below(max_delay + 1)) }
  on_time = dice.below(player_count)
  late = another(player_count, on_time, edit dice)
  delays[on_time] = 0
  delays[late] = 1 + dice.below(max_delay)
  delays
}

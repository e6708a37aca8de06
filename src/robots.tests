import ../share/sight { Alien }
import ../share/sleuthing { hat, with_hat }
import ./dice { seeded }

const broadcasts = [
  Outfit { hat: 0, coat: 0, shoes: 0 },
  Outfit { hat: 0, coat: 0, shoes: 1 },
  Outfit { hat: 1, coat: 0, shoes: 1 },
  Outfit { hat: 1, coat: 1, shoes: 1 },
]

test "a robot shows its oldest garment, or its newest if it's feeling bold" {
  expect choose(broadcasts[..3], is_bold: false) is :coat
  expect choose(broadcasts[..3], is_bold: true) is :hat
  expect choose(broadcasts, is_bold: false) is :shoes
}

test "a robot's choices don't depend on later broadcasts" (seed: Int, later: Outfit) {
  var dice = seeded(seed), same_dice = seeded(seed)
  expect plan(broadcasts[..] + [later], edit dice)[..4] == plan(broadcasts, edit same_dice)
}

// The first seat's Sight, in a game where only the hats change and only hats are shown.
fn seeing(received: [Int], shown: [List<Int>]) -> Sight {
  Sight {
    seat: 0,
    turn: shown[0].size,
    due: Moment.epoch(),
    broadcasts: received.map(with_hat),
    aliens: shown.map(hats => Alien { shown: hats.map(hat), has_moved: false, is_away: false }),
    my_pick: none,
    my_guesses: none,
    my_calls: List.filled(shown.size, none),
  }
}

test "a robot finds who is ahead of it and who is behind" {
  seen = seeing([2, 3, 4, 5], [[2, 3, 4, 5], [4, 5, 6, 7], [1, 2, 3, 4]])
  expect guesses(seen) is [2, 0, 3]
}

test "a robot calls just the delays that it's sure of, and keeps its earlier calls" {
  expect calls(seeing([2], [[], []])) == [none, none]

  // The rival is two or three ahead, and is on time either way.
  expect calls(seeing([1, 2, 3, 3, 3], [[1, 2, 3, 3], [3, 3, 3, 4]]))
    == [none, some(Call { round: 4, bet: 0 })]

  three_ahead = seeing([2, 3, 4, 5, 6], [[2, 3, 4, 5], [5, 6, 7, 8]])
  expect calls(three_ahead) == [some(Call { round: 4, bet: 3 }), some(Call { round: 4, bet: 0 })]
  earlier = Call { round: 1, bet: 2 }
  expect calls(Sight { ..three_ahead, my_calls: [earlier, none] })
    == [some(earlier), some(Call { round: 4, bet: 0 })]
}

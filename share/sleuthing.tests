import ./sight { Alien }

fn hat(index: Int) -> Garment { Garment { kind: :hat, index } }
fn with_hat(index: Int) -> Outfit { Outfit { hat: index, coat: 0, shoes: 0 } }

test "a rival who foresees your news fits at a positive lead" {
  (broadcasts, shown) = ([0, 1, 2, 3].map(with_hat), [2, 3, 4].map(hat))
  expect fit(broadcasts, shown, 2) == Fit { matches: 2, clashes: 0 }
  expect fit(broadcasts, shown, 0) == Fit { matches: 0, clashes: 3 }
  expect fit(broadcasts, shown, -2) == Fit { matches: 0, clashes: 1 }
}

test "whoever is furthest ahead has no delay" {
  expect delays_from([0, 2, -1]) is some([2, 0, 3])
  expect delays_from([0, -1, -3]) is some([0, 1, 3])
  expect delays_from([0, 0]) is some([0, 0])
  expect delays_from([0, 2, -2]) is none
}

// The first seat's Sight, in a game where only the hats change and only hats are shown.
fn seeing(received: [Int], shown: [List<Int>]) -> Sight {
  Sight {
    seat: 0,
    turn: shown[0].size,
    due: Moment.epoch(),
    broadcasts: received.map(with_hat),
    aliens: shown.map(hats => Alien { shown: hats.map(hat), has_moved: false, is_away: false }),
    my_pick: none,
    my_guesses: none,
    my_calls: List.filled(shown.size, none),
  }
}

test "a robot finds who is ahead of it and who is behind" {
  seen = seeing([2, 3, 4, 5], [[2, 3, 4, 5], [4, 5, 6, 7], [1, 2, 3, 4]])
  expect robot_guesses(seen) is [2, 0, 3]
}

test "a robot calls just the delays that it's sure of, and keeps its earlier calls" {
  expect robot_calls(seeing([2], [[], []])) == [none, none]

  // The rival is two or three ahead, and is on time either way.
  expect robot_calls(seeing([1, 2, 3, 3, 3], [[1, 2, 3, 3], [3, 3, 3, 4]]))
    == [none, some(Call { round: 4, bet: 0 })]

  three_ahead = seeing([2, 3, 4, 5, 6], [[2, 3, 4, 5], [5, 6, 7, 8]])
  expect robot_calls(three_ahead)
    == [some(Call { round: 4, bet: 3 }), some(Call { round: 4, bet: 0 })]
  earlier = Call { round: 1, bet: 2 }
  expect robot_calls(Sight { ..three_ahead, my_calls: [earlier, none] })
    == [some(earlier), some(Call { round: 4, bet: 0 })]
}

import ./sight { Alien }

fn hat(index: Int) -> Garment { Garment { kind: :hat, index } }
fn with_hat(index: Int) -> Outfit { Outfit { hat: index, coat: 0, shoes: 0 } }

test "a rival who foresees your news fits at a positive lead" {
  (broadcasts, shown) = ([0, 1, 2, 3].map(with_hat), [2, 3, 4].map(hat))
  expect fit(broadcasts, shown, 2) == Fit { matches: 2, clashes: 0 }
  expect fit(broadcasts, shown, 0) == Fit { matches: 0, clashes: 3 }
  expect fit(broadcasts, shown, -2) == Fit { matches: 0, clashes: 1 }
}

test "whoever is furthest ahead has no delay" {
  expect delays_from([0, 2, -1]) is some([2, 0, 3])
  expect delays_from([0, -1, -3]) is some([0, 1, 3])
  expect delays_from([0, 0]) is some([0, 0])
  expect delays_from([0, 2, -2]) is none
}

test "a robot finds who is ahead of it and who is behind" {
  shown = [[2, 3, 4, 5], [4, 5, 6, 7], [1, 2, 3, 4]]
  seen = Sight {
    seat: 0,
    turn: 4,
    due: Moment.epoch(),
    broadcasts: [2, 3, 4, 5].map(with_hat),
    aliens: shown.map(hats => Alien { shown: hats.map(hat), has_moved: false, is_away: false }),
    my_pick: none,
    my_guesses: none,
    my_calls: [],
  }

  expect robot_guesses(seen) is [2, 0, 3]
}

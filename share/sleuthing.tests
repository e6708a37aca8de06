pub fn hat(index: Int) -> Garment { Garment { kind: :hat, index } }
pub fn with_hat(index: Int) -> Outfit { Outfit { hat: index, coat: 0, shoes: 0 } }

test "a rival who foresees your news fits at a positive lead" {
  (broadcasts, shown) = ([0, 1, 2, 3].map(with_hat), [2, 3, 4].map(hat))
  expect fit(broadcasts, shown, 2) == Fit { matches: 2, clashes: 0 }
  expect fit(broadcasts, shown, 0) == Fit { matches: 0, clashes: 3 }
  expect fit(broadcasts, shown, -2) == Fit { matches: 0, clashes: 1 }
}

test "whoever is furthest ahead has no delay" {
  expect delays_from([0, 2, -1]) is some([2, 0, 3])
  expect delays_from([0, -1, -3]) is some([0, 1, 3])
  expect delays_from([0, 0]) is some([0, 0])
  expect delays_from([0, 2, -2]) is none
}

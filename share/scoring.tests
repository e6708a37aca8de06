test "points come from right guesses, rivals' wrong ones, and three scoops at most" {
  endings = [
    Ending { delay: 2, guesses: some([2, 0, 3]), scoops: 2 },
    Ending { delay: 0, guesses: some([1, 1, 3]), scoops: 7 },
    Ending { delay: 3, guesses: none, scoops: 0 },
  ]
  expect score(endings, 0) == Score { own_delay: 5, rivals: 4, fooling: 2, scoops: 2, calls: 0 }
  expect score(endings, 1) == Score { own_delay: 0, rivals: 2, fooling: 0, scoops: 3, calls: 0 }
  expect score(endings, 0).total() == 13 and score(endings, 2).total() == 0
}

test "equal totals share a place" {
  scores =
    [4, 6, 6, 0].map(rivals => Score { own_delay: 0, rivals, fooling: 0, scoops: 0, calls: 0 })
  expect List.filled_by(4, seat => place(scores, seat)) == [3, 1, 1, 4]
}

test "a right call wins less each round, and a wrong one always loses 8" {
  calls = List.filled_by(8, round => Call { round, bet: 2 })
  expect calls.map(call => call.points(2)) == [8, 7, 6, 5, 4, 3, 2, 1]
  expect calls.map(call => call.points(each(0, 1, 3))) == List.filled(8, -8)
}

// This counts rounds from 1, as players do.
fn called(bet: Delay, in_round: Int) -> Call? { Call { round: in_round - 1, bet } }

test "calls add to the guesses and the scoops, or take from them" {
  scores = score_all([
    Ending { delay: 0, guesses: some([0, 2]), scoops: 3, calls: [called(0, 2), called(2, 5)] },
    Ending { delay: 2, guesses: some([0, 2]), scoops: 3, calls: [called(0, 8), called(1, 3)] },
  ])
  expect scores.map(it => (it.calls, it.total())) == [(11, 21), (-7, 3)]
}

test "calls count without guesses, and can leave a total below zero" {
  scores = score_all([
    Ending { delay: 0, guesses: some([0, 3]), scoops: 0, calls: [none, none] },
    Ending { delay: 3, guesses: none, scoops: 0, calls: [called(1, 1), called(0, 1)] },
  ])
  expect scores.map(it => it.total()) == [7, -16]
  expect place(scores, 0) == 1 and place(scores, 1) == 2
}

test "a wrong call fools nobody, and a right one can decide the game" {
  scores = score_all([
    Ending { delay: 0, guesses: some([0, 1, 1]), scoops: 0, calls: [none, called(2, 4), none] },
    Ending { delay: 1, guesses: some([0, 1, 3]), scoops: 0, calls: [none, none, called(1, 4)] },
    Ending { delay: 1, guesses: some([0, 1, 1]), scoops: 0, calls: [none, none, none] },
  ])
  expect scores.map(it => it.total()) == [1, 12, 11]
  expect List.filled_by(3, seat => place(scores, seat)) == [3, 1, 2]
}

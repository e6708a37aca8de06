test "points come from right guesses, rivals' wrong ones, and three scoops at most" {
  endings = [
    Ending { delay: 2, guesses: some([2, 0, 3]), scoops: 2 },
    Ending { delay: 0, guesses: some([1, 1, 3]), scoops: 7 },
    Ending { delay: 3, guesses: none, scoops: 0 },
  ]
  expect score(endings, 0) == Score { own_delay: 5, rivals: 4, fooling: 2, scoops: 2 }
  expect score(endings, 1) == Score { own_delay: 0, rivals: 2, fooling: 0, scoops: 3 }
  expect score(endings, 0).total() == 13 and score(endings, 2).total() == 0
}

test "equal totals share a place" {
  scores = [4, 6, 6, 0].map(rivals => Score { own_delay: 0, rivals, fooling: 0, scoops: 0 })
  expect List.filled_by(4, seat => place(scores, seat)) == [3, 1, 1, 4]
}

#!/bin/sh
# Starts the built server on data that the last release without running scores saved. In it Ann beat
# Bo by 10 to 4, he hosted the rematch and beat her by 3 to 2, and she has opened a rematch of that.
set -eu
. "$(dirname "$0")/helpers.sh"
tar -xzf "$(dirname "$0")/before_running_score.tgz"
start_server

first='"C9JR4NH32TN7"' second='"M5DK43B2X27P"' lobby='"QT7MF9WT4HSF"'

# In the game $1, Ann has the seat $2 and Bo has $3.
expect_both_games() {
  anns="{\"seat\":$2,\"games\":2,\"wins\":1,\"points\":12}"
  bos="{\"seat\":$3,\"games\":2,\"wins\":1,\"points\":7}"
  request games/one "{\"code\":$1}" | grep -qF "\"tallies\":[$anns,$bos],\"counted\":2,\"missed\":0"
}

for name in ann bo; do
  sign_in "$name"
  request games/one "{\"code\":$first}" >first_page
  if grep tallies first_page; then
    echo "A game that isn't a rematch has a running score."
    exit 1
  fi

  expect_both_games "$second" 1 0
  expect_both_games "$lobby" 0 1
done

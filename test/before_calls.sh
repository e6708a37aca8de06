#!/bin/sh
# Starts the built server on data that the last release without calls saved. In it the admin and two
# robots have a lobby, a game in round 4 and a finished game.
set -eu
. "$(dirname "$0")/helpers.sh"
tar -xzf "$(dirname "$0")/before_calls.tgz"
start_server

lobby='"6DFTQ8M78K5T"' playing='"6G6XQ94S82KK"' finished='"TDQBCTX5XJ68"'

sign_in admin
request my_games/list '{}' | grep -q '"place":3,"points":8}'
for code in "$lobby" "$playing" "$finished" "$(request rematch/ask "{\"code\":$finished}")"; do
  request games/one "{\"code\":$code}" | grep -q '"has_calls":false'
done

# Plays the game $1 from the round $2, where a call is refused, and ends with nobody having made one.
play_on() {
  request turns/call "{\"code\":$1,\"round\":$2,\"about\":0,\"bet\":0}" | grep -q 'has no calls'
  show_hats "$1" "$2"
  request turns/guess "{\"code\":$1,\"delays\":[0,1,2]}"
  test "$(request games/one "{\"code\":$1}" | grep -o '"calls":\[\]' | wc -l)" -eq 3
}

play_on "$playing" 3
request lobby/start "{\"code\":$lobby}"
play_on "$lobby" 0

#!/bin/sh
# Plays all the rematches that one person may host in a day on the built server, with every seat
# taken, and compares the last running score with "Past games".
set -eu
. "$(dirname "$0")/helpers.sh"
start_as_admin

play() {
  request lobby/start "{\"code\":$1}"
  show_hats "$1" 0
  request turns/guess "{\"code\":$1,\"delays\":[0,1,2,3,0,1]}"
}

wardrobe='{"hats":["a","b"],"coats":["a","b"],"shoes":["a","b"]}'

code=$(request lobby/host "{\"title\":\"Gala\",\"pace\":\"live\",\"wardrobe\":$wardrobe}")
for _ in 1 2 3 4 5; do request lobby/add_robot "{\"code\":$code}"; done
play "$code"
for _ in $(seq 199); do
  code=$(request rematch/ask "{\"code\":$code}")
  play "$code" >/dev/null
done

request my_games/list '{}' | grep -oE '"place":[1-6],"points":-?[0-9]+' >past
wins=$(awk '/"place":1/ { wins++ } END { print wins + 0 }' past)
points=$(awk -F: '{ points += $3 } END { print points }' past)
request games/one "{\"code\":$code}" >last_page
grep -qF "{\"seat\":0,\"games\":200,\"wins\":$wins,\"points\":$points}" last_page
test "$(grep -o '"games":200' last_page | wc -l)" -eq 6

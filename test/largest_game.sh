#!/bin/sh
# Plays a whole game on the built server, with every seat taken and called, and the largest wardrobe.
set -eu
. "$(dirname "$0")/helpers.sh"
start_as_admin

rail=$(printf '"%030d",' 1 2 3 4 5 6 7 8)
rail="[${rail%,}]"
wardrobe="{\"hats\":$rail,\"coats\":$rail,\"shoes\":$rail}"

code=$(request lobby/host "{\"title\":\"Gala\",\"pace\":\"live\",\"wardrobe\":$wardrobe}")
for _ in 1 2 3 4 5; do request lobby/add_robot "{\"code\":$code}"; done
request lobby/start "{\"code\":$code}"
for seat in 0 1 2 3 4 5; do
  request turns/call "{\"code\":$code,\"round\":0,\"about\":$seat,\"bet\":3}"
done

show_hats "$code" 0
request games/one "{\"code\":$code}" >before_guessing
if grep -E 'delay|history' before_guessing; then
  echo "A secret was sent before the end."
  exit 1
fi

test "$(grep -o '"bet"' before_guessing | wc -l)" -eq 6  # The robots' calls are still sealed.

request turns/guess "{\"code\":$code,\"delays\":[0,1,2,3,0,1]}"
test "$(request games/one "{\"code\":$code}" | grep -o '"delay":[0-3]' | wc -l)" -eq 6

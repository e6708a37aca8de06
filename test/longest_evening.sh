#!/bin/sh
# Plays all the rematches that one person may host in a day on the built server, with every seat
# taken, and compares the last running score with "Past games".
set -eu
ADMIN_EMAIL=admin@example.com ADMIN_PASSWORD=a-long-password "$PROGRAM" >server.log 2>&1 &
server=$!
trap 'kill "$server"' EXIT
curl -fs --retry 30 --retry-connrefused --retry-delay 1 "$URL/healthz" >/dev/null

call() {
  curl -sS --fail-with-body --max-time 30 -b cookies -c cookies \
    -H "Content-Type: application/json" -H "Origin: $URL" \
    -H "Idempotency-Key: $(od -An -N16 -tx1 /dev/urandom | tr -d ' ')" \
    -d "$2" "$URL/_calls/$1"
}

play() {
  call lobby/start "{\"code\":$1}"
  for round in 0 1 2 3 4 5 6 7; do
    call turns/show "{\"code\":$1,\"round\":$round,\"kind\":\"hat\"}"
  done

  call turns/guess "{\"code\":$1,\"delays\":[0,1,2,3,0,1]}"
}

wardrobe='{"hats":["a","b"],"coats":["a","b"],"shoes":["a","b"]}'

call account/sign_in '{"email":"admin@example.com","password":"a-long-password"}'
code=$(call lobby/host "{\"title\":\"Gala\",\"pace\":\"live\",\"wardrobe\":$wardrobe}")
for _ in 1 2 3 4 5; do call lobby/add_robot "{\"code\":$code}"; done
play "$code"
for _ in $(seq 199); do
  code=$(call rematch/ask "{\"code\":$code}")
  play "$code" >/dev/null
done

call my_games/list '{}' | grep -oE '"place":[1-6],"points":-?[0-9]+' >past
wins=$(awk '/"place":1/ { wins++ } END { print wins + 0 }' past)
points=$(awk -F: '{ points += $3 } END { print points }' past)
call games/one "{\"code\":$code}" >last_page
grep -qF "{\"seat\":0,\"games\":200,\"wins\":$wins,\"points\":$points}" last_page
test "$(grep -o '"games":200' last_page | wc -l)" -eq 6

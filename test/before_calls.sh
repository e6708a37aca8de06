#!/bin/sh
# Starts the built server on data that the last release without calls saved. In it the admin and two
# robots have a lobby, a game in round 4 and a finished game.
set -eu
tar -xzf "$(dirname "$0")/before_calls.tgz"
"$PROGRAM" >server.log 2>&1 &
server=$!
trap 'kill "$server"' EXIT
curl -fs --retry 30 --retry-connrefused --retry-delay 1 "$URL/healthz" >/dev/null

call() {
  curl -sS --fail-with-body --max-time 30 -b cookies -c cookies \
    -H "Content-Type: application/json" -H "Origin: $URL" \
    -H "Idempotency-Key: $(od -An -N16 -tx1 /dev/urandom | tr -d ' ')" \
    -d "$2" "$URL/_calls/$1"
}

lobby='"6DFTQ8M78K5T"' playing='"6G6XQ94S82KK"' finished='"TDQBCTX5XJ68"'

call account/sign_in '{"email":"admin@example.com","password":"a-long-password"}'
call my_games/list '{}' | grep -q '"place":3,"points":8}'
for code in "$lobby" "$playing" "$finished" "$(call rematch/ask "{\"code\":$finished}")"; do
  call games/one "{\"code\":$code}" | grep -q '"has_calls":false'
done

# Plays the game $1 from the round $2, where a call is refused, and ends with nobody having made one.
play_on() {
  call turns/call "{\"code\":$1,\"round\":$2,\"about\":0,\"bet\":0}" | grep -q 'has no calls'
  for round in $(seq "$2" 7); do
    call turns/show "{\"code\":$1,\"round\":$round,\"kind\":\"hat\"}"
  done

  call turns/guess "{\"code\":$1,\"delays\":[0,1,2]}"
  test "$(call games/one "{\"code\":$1}" | grep -o '"calls":\[\]' | wc -l)" -eq 3
}

play_on "$playing" 3
call lobby/start "{\"code\":$lobby}"
play_on "$lobby" 0

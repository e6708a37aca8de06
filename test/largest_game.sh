#!/bin/sh
# Plays a whole game on the built server, with every seat taken and called, and the largest wardrobe.
set -eu
ADMIN_EMAIL=admin@example.com ADMIN_PASSWORD=a-long-password "$PROGRAM" >server.log 2>&1 &
server=$!
trap 'kill "$server"' EXIT
curl -fs --retry 30 --retry-connrefused --retry-delay 1 "$URL/healthz" >/dev/null

call() {
  curl -sS --fail-with-body --max-time 30 -b cookies -c cookies \
    -H "Content-Type: application/json" -H "Origin: $URL" \
    -H "Idempotency-Key: $(od -An -N16 -tx1 /dev/urandom | tr -d ' ')" \
    -d "$2" "$URL/_calls/$1"
}

rail=$(printf '"%030d",' 1 2 3 4 5 6 7 8)
rail="[${rail%,}]"
wardrobe="{\"hats\":$rail,\"coats\":$rail,\"shoes\":$rail}"

call account/sign_in '{"email":"admin@example.com","password":"a-long-password"}'
code=$(call lobby/host "{\"title\":\"Gala\",\"pace\":\"live\",\"wardrobe\":$wardrobe}")
for _ in 1 2 3 4 5; do call lobby/add_robot "{\"code\":$code}"; done
call lobby/start "{\"code\":$code}"
for seat in 0 1 2 3 4 5; do
  call turns/call "{\"code\":$code,\"round\":0,\"about\":$seat,\"bet\":3}"
done

for round in 0 1 2 3 4 5 6 7; do
  call turns/show "{\"code\":$code,\"round\":$round,\"kind\":\"hat\"}"
done

call games/one "{\"code\":$code}" >before_guessing
if grep -E 'delay|history' before_guessing; then
  echo "A secret was sent before the end."
  exit 1
fi

test "$(grep -o '"bet"' before_guessing | wc -l)" -eq 6  # The robots' calls are still sealed.

call turns/guess "{\"code\":$code,\"delays\":[0,1,2,3,0,1]}"
test "$(call games/one "{\"code\":$code}" | grep -o '"delay":[0-3]' | wc -l)" -eq 6

# What the scripts share. It has no #! line, so stet doesn't run it as a script of its own.

# Starts the built server on the data in this folder, if there is any, and stops it as the script ends.
start_server() {
  "$PROGRAM" >server.log 2>&1 &
  server=$!
  trap 'kill "$server"' EXIT
  curl -fs --retry 30 --retry-connrefused --retry-delay 1 "$URL/healthz" >/dev/null
}

# Starts it with no data but an admin, who then sends the requests.
start_as_admin() {
  export ADMIN_EMAIL=admin@example.com ADMIN_PASSWORD=a-long-password
  start_server
  sign_in admin
}

# Sends the JSON $2 to the export $1, as the page would, and prints the reply.
request() {
  curl -sS --fail-with-body --max-time 30 -b cookies -c cookies \
    -H "Content-Type: application/json" -H "Origin: $URL" \
    -H "Idempotency-Key: $(od -An -N16 -tx1 /dev/urandom | tr -d ' ')" \
    -d "$2" "$URL/_calls/$1"
}

sign_in() {
  request account/sign_in "{\"email\":\"$1@example.com\",\"password\":\"a-long-password\"}"
}

# Plays the game $1 against robots, from the round $2 to the last.
show_hats() {
  for round in $(seq "$2" 7); do
    request turns/show "{\"code\":$1,\"round\":$round,\"kind\":\"hat\"}"
  done
}

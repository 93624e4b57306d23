#!/bin/sh
# Sends the built server the largest post and flag that it allows, in four-byte characters, and reads
# the post back after the server has been killed.
set -eu

start() {
  ADMIN_EMAIL=admin@example.com ADMIN_PASSWORD=a-long-password "$PROGRAM" >>server.log 2>&1 &
  server=$!
  curl --silent --fail --retry 30 --retry-delay 1 --retry-connrefused "$URL/healthz" >/dev/null
}

call() {
  curl --silent --max-time 30 --cookie cookies --cookie-jar cookies --header "Origin: $URL" \
    --header 'Content-Type: application/json' --data "$2" "$URL/_calls/$1"
}

snails() { yes 🐌 | head -n "$1" | tr -d '\n'; }

trap 'kill "$server"' EXIT
start
call account/sign_in '{"email":"admin@example.com","password":"a-long-password"}' >/dev/null

wording="\"title\":\"$(snails 120)\",\"body\":\"$(snails 5000)\""
test "$(call topics/start "{\"board\":\"general\",$wording}")" = 1
call topics/reply "{\"topic_id\":1,\"body\":\"$(snails 5001)\"}" | grep -q '"kind":"invalid"'

# The flag gets as far as the forum's own rules, so it wasn't too large.
call flags/raise "{\"seen\":{\"id\":1,\"wording\":{$wording}},\"reason\":\"spam\",\"note\":\"$(snails 500)\"}" |
  grep -q "flag your own post"

kill -9 "$server"
wait "$server" || true
start
call topics/thread '{"id":1,"page":1}' | grep -qF "$wording"

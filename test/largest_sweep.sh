#!/bin/sh
# A member writes a day's 200 posts at the largest size, and is suspended and swept with the longest
# notes. The server is killed after the sweep and after the restoring, and has to remember each.
set -eu

start() {
  SMTP=log ADMIN_EMAIL=admin@example.com ADMIN_PASSWORD=a-long-password \
    "$PROGRAM" >>server.log 2>&1 &
  server=$!
  curl --silent --fail --retry 30 --retry-delay 1 --retry-connrefused "$URL/healthz" >/dev/null
}

restart() {
  kill -9 "$server"
  wait "$server" || true
  start
}

call() {
  curl --silent --max-time 30 --cookie cookies --cookie-jar cookies --header "Origin: $URL" \
    --header 'Content-Type: application/json' --data "$2" "$URL/_calls/$1"
}

sign_in() {
  call account/sign_in "{\"email\":\"$1@example.com\",\"password\":\"a-long-password\"}" >/dev/null
}

snails() { yes 🐌 | head -n "$1" | tr -d '\n'; }
count() { grep -oF "$1" | wc -l; }

trap 'kill "$server"' EXIT
start
sign_in admin
call people/invite '{"name":"sam","email":"sam@example.com","role":"member"}' >/dev/null
for _ in $(seq 30); do grep -q 'reset#' server.log && break || sleep 1; done
code=$(sed -n 's/.*reset#\([^"]*\)".*/\1/p' server.log)
call reset/set_password "{\"code\":\"$code\",\"password\":\"a-long-password\"}" >/dev/null

sign_in sam
topic="{\"board\":\"general\",\"title\":\"$(snails 120)\",\"body\":\"$(snails 5000)\"}"
for number in $(seq 200); do test "$(call topics/start "$topic")" = "$number"; done

sign_in admin
id=$(call people/list '{}' | sed 's/.*"id":"\([^"]*\)","name":"sam".*/\1/')
note="\"note\":\"$(snails 500)\""
call suspensions/suspend "{\"id\":\"$id\",\"term\":\"month\",\"note\":\"$(snails 501)\"}" |
  grep -q '"kind":"invalid"'
call suspensions/suspend "{\"id\":\"$id\",\"term\":\"month\",$note}" | grep -qx null
plan=$(call sweeps/plan "{\"id\":\"$id\",\"span\":\"ever\"}")
echo "$plan" | grep -qF '"post_count":200,"case_count":0'
call sweeps/sweep "{\"seen\":$plan,$note}" | grep -qx null

restart
call topics/list '{"search":""}' | grep -qF '"topics":[]'
test "$(call member_page/read "{\"id\":\"$id\"}" | count '"standing":"removed"')" -eq 20
sign_in sam
call suspensions/mine '{}' | grep -qF "$note"
test "$(call posts/mine '{}' | count "\"sweep_note\":\"$(snails 500)\"")" -eq 20

sign_in admin
call sweeps/restore "{\"id\":\"$id\",\"sweep_number\":1,$note}" | grep -qx null
restart
test "$(call topics/list '{"search":""}' | count '"author":"sam"')" -eq 25
call sweeps/plan "{\"id\":\"$id\",\"span\":\"ever\"}" | grep -qF '"post_count":200'

#!/bin/sh
# Times the built server's search of 200 of the longest topics. A search for 100 words has to cost
# about as much as one for a single word, since other requests wait while it runs.
set -eu

SMTP=log ADMIN_EMAIL=admin@example.com ADMIN_PASSWORD=a-long-password "$PROGRAM" >server.log 2>&1 &
server=$!
trap 'kill "$server"' EXIT
curl --silent --fail --retry 30 --retry-delay 1 --retry-connrefused "$URL/healthz" >/dev/null

# Prints how many seconds the call took.
call() {
  curl --silent --fail --max-time 30 --cookie cookies --cookie-jar cookies --header "Origin: $URL" \
    --header 'Content-Type: application/json' --data "$2" --output /dev/null \
    --write-out '%{time_total}\n' "$URL/_calls/$1"
}

best_search_time() {
  for _ in $(seq 7); do call topics/list "{\"search\":\"$1\"}"; done >times
  sort -n times | head -n 1
}

call account/sign_in '{"email":"admin@example.com","password":"a-long-password"}' >/dev/null

# Each topic ends with these 99 words, of one character each, and none has a "z".
words=$(for number in $(seq 99); do printf '\\u4e%02d ' "$number"; done)
body="$(yes é | head -n 4800 | tr -d '\n')$words"
for _ in $(seq 200); do
  call topics/start "{\"board\":\"general\",\"title\":\"Slugs\",\"body\":\"$body\"}" >/dev/null
done

short=$(best_search_time z)
long=$(best_search_time "${words}z")
echo "one word took $short s, and 100 took $long s"
awk "BEGIN { exit !($long < 20 * $short) }"

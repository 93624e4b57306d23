#!/bin/sh
# Times the built server's search of 200 of the longest topics. A search for 100 words has to cost
# about as much as one for a single word, since other requests wait while it runs.
set -eu
. "$(dirname "$0")/support/server.sh"

# Prints how many seconds the call took, and fails if it's refused.
timed_call() { call "$1" "$2" --fail --output /dev/null --write-out '%{time_total}\n'; }

best_search_time() {
  for _ in $(seq 7); do timed_call topics/list "{\"search\":\"$1\"}"; done >times
  sort -n times | head -n 1
}

start
sign_in admin

# Each topic ends with these 99 words, of one character each, and none has a "z".
words=$(for number in $(seq 99); do printf '\\u4e%02d ' "$number"; done)
body="$(yes é | head -n 4800 | tr -d '\n')$words"
for _ in $(seq 200); do
  timed_call topics/start "{\"board\":\"general\",\"title\":\"Slugs\",\"body\":\"$body\"}" >/dev/null
done

short=$(best_search_time z)
long=$(best_search_time "${words}z")
echo "one word took $short s, and 100 took $long s"
awk "BEGIN { exit !($long < 20 * $short) }"

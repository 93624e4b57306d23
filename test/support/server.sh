# What the scripts in test/ use to run the built server and call it. Each member's address is
# NAME@example.com, and "admin" is there from the start.

start() {
  SMTP=log ADMIN_EMAIL=admin@example.com ADMIN_PASSWORD=a-long-password \
    "$PROGRAM" >>server.log 2>&1 &
  server=$!
  trap 'kill "$server"' EXIT
  curl --silent --fail --retry 30 --retry-delay 1 --retry-connrefused "$URL/healthz" >/dev/null
}

restart() {
  kill -9 "$server"
  wait "$server" || true
  start
}

# Takes an export's name, its arguments as JSON, and any more options for curl. Prints the reply.
call() {
  export_name=$1 arguments=$2
  shift 2
  curl --silent --max-time 30 --cookie cookies --cookie-jar cookies --header "Origin: $URL" \
    --header 'Content-Type: application/json' --data "$arguments" "$@" "$URL/_calls/$export_name"
}

sign_in() {
  call account/sign_in "{\"email\":\"$1@example.com\",\"password\":\"a-long-password\"}" --fail >/dev/null
}

mailed_codes() { sed -n 's/.*reset#\([^"]*\)".*/\1/p' server.log; }

# A moderator has to be signed in. The new member chooses their password by the link in the log.
invite() {
  earlier=$(mailed_codes)
  call people/invite "{\"name\":\"$1\",\"email\":\"$1@example.com\",\"role\":\"member\"}" >/dev/null
  for _ in $(seq 30); do test "$(mailed_codes)" != "$earlier" && break || sleep 1; done
  code=$(mailed_codes | tail -n 1)
  call reset/set_password "{\"code\":\"$code\",\"password\":\"a-long-password\"}" >/dev/null
}

# Prints that many four-byte characters.
snails() { yes 🐌 | head -n "$1" | tr -d '\n'; }

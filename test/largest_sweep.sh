#!/bin/sh
# A member writes a day's 200 posts at the largest size, and is suspended and swept with the longest
# notes. The server is killed after the sweep and after the restoring, and has to remember each.
set -eu
. "$(dirname "$0")/support/server.sh"

count() { grep -oF "$1" | wc -l; }

start
sign_in admin
invite sam

sign_in sam
topic="{\"board\":\"general\",\"title\":\"$(snails 120)\",\"body\":\"$(snails 5000)\"}"
for number in $(seq 200); do test "$(call topics/start "$topic")" = "$number"; done

sign_in admin
id=$(call people/list '{}' | sed 's/.*"id":"\([^"]*\)","name":"sam".*/\1/')
note="\"note\":\"$(snails 500)\""
call suspensions/suspend "{\"id\":\"$id\",\"term\":\"month\",\"note\":\"$(snails 501)\"}" |
  grep -q '"kind":"invalid"'
call suspensions/suspend "{\"id\":\"$id\",\"term\":\"month\",$note}" | grep -qx null
plan=$(call sweeps/plan "{\"id\":\"$id\",\"span\":\"ever\"}")
echo "$plan" | grep -qF '"post_count":200,"case_count":0'
call sweeps/sweep "{\"seen\":$plan,$note}" | grep -qx null

restart
call topics/list '{"search":""}' | grep -qF '"topics":[]'
test "$(call member_page/read "{\"id\":\"$id\"}" | count '"standing":"removed"')" -eq 20
sign_in sam
call suspensions/mine '{}' | grep -qF "$note"
test "$(call posts/mine '{}' | count "\"sweep_note\":\"$(snails 500)\"")" -eq 20

sign_in admin
call sweeps/restore "{\"id\":\"$id\",\"sweep_number\":1,$note}" | grep -qx null
restart
test "$(call topics/list '{"search":""}' | count '"author":"sam"')" -eq 25
call sweeps/plan "{\"id\":\"$id\",\"span\":\"ever\"}" | grep -qF '"post_count":200'

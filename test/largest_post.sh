#!/bin/sh
# Sends the built server the largest post and flag that it allows, in four-byte characters, and reads
# the post back after the server has been killed. Then keeps a flagged edit of such a post, kills the
# server again, checks both flaggers' records, and tries to put the earlier text back. Then fills a
# page with the largest replies, each of which quotes that post. Last, edits the post again, and
# reverses the ruling and reverses it back.
set -eu
. "$(dirname "$0")/support/server.sh"

start
sign_in admin

wording="\"title\":\"$(snails 120)\",\"body\":\"$(snails 5000)\""
test "$(call topics/start "{\"board\":\"general\",$wording}")" = 1
call topics/reply "{\"topic_id\":1,\"body\":\"$(snails 5001)\"}" | grep -q '"kind":"invalid"'

# The flag gets as far as the forum's own rules, so it wasn't too large.
call flags/raise "{\"seen\":{\"id\":1,\"wording\":{$wording}},\"reason\":\"spam\",\"note\":\"$(snails 500)\"}" |
  grep -q "flag your own post"

restart
call topics/thread '{"id":1,"page":1}' | grep -qF "$wording"

invite ann
invite bo

edited="\"title\":\"$(snails 120)\",\"body\":\"$(snails 4999)🌱\""
sign_in ann
test "$(call topics/start "{\"board\":\"general\",$wording}")" = 2
sign_in admin
call flags/raise "{\"seen\":{\"id\":2,\"wording\":{$wording}},\"reason\":\"spam\",\"note\":\"\"}" | grep -qx null
sign_in ann
test "$(call posts/revise "{\"id\":2,\"change\":{\"was\":{$wording},\"now\":{$edited}}}")" = "{$edited}"
sign_in bo
call flags/raise "{\"seen\":{\"id\":2,\"wording\":{$edited}},\"reason\":\"spam\",\"note\":\"\"}" | grep -qx null
sign_in admin
seen="\"post_id\":2,\"number\":1,\"flag_count\":2,\"ruling_count\":0,\"wording_now\":{$edited}"
call moderation/rule "{\"seen\":{$seen},\"verdict\":\"keep_edit\",\"note\":\"\"}" | grep -qx null

restart
call overview/mine '{}' | grep -qF '"upheld":1,"rejected":0'
sign_in bo
call overview/mine '{}' | grep -qF '"upheld":0,"rejected":1'
sign_in ann
call posts/revise "{\"id\":2,\"change\":{\"was\":{$edited},\"now\":{$wording}}}" | grep -q "can't be put back"

reply="\"topic_id\":2,\"body\":\"$(snails 5000)\""
call topics/reply "{$reply,\"quoted\":{\"id\":2,\"wording\":{$wording}}}" | grep -q 'quoted has changed'
for number in $(seq 3 31); do
  call topics/reply "{$reply,\"quoted\":{\"id\":2,\"wording\":{$edited}}}" | grep -qF "\"post_id\":$number"
done

restart
sign_in bo
quote="\"words\":\"$(snails 200)…\",\"is_edited_since\":false"
test "$(call topics/thread '{"id":2,"page":1}' | grep -oF "$quote" | wc -l)" -eq 29

mended="\"title\":\"$(snails 120)\",\"body\":\"$(snails 4999)🌻\""
sign_in ann
test "$(call posts/revise "{\"id\":2,\"change\":{\"was\":{$edited},\"now\":{$mended}}}")" = "{$mended}"

reverse() {
  seen="\"post_id\":2,\"number\":1,\"flag_count\":2,\"ruling_count\":$1,\"wording_now\":{$mended}"
  call moderation/reverse "{\"seen\":{$seen},\"verdict\":\"$2\",\"note\":\"$(snails 500)\"}" | grep -qx null
}

sign_in admin
reverse 1 clear
call moderation/case_page '{"post_id":2,"number":1}' | grep -qF "\"texts_to_keep\":[{$edited}]"
reverse 2 keep_edit
sign_in bo
call overview/mine '{}' | grep -qF '"upheld":0,"rejected":1'

#!/bin/sh
# Fills one play's 8 GiB with old takes that only its issued lists hold. That needs as much free
# disk, so the gate doesn't run it. Run `stet build`, and then this from the project's top.
set -eu
work=$(mktemp -d)
PORT=${PORT:-8080}
PORT=$PORT DATA=$work/data tmp/main > "$work/log" 2>&1 &
server=$!
trap 'kill $server; wait $server; rm -rf "$work"' EXIT

site=http://127.0.0.1:$PORT
curl -fs --retry 10 --retry-connrefused -o /dev/null "$site/healthz"
field() { sed "s/.*\"$1\":\"\([^\"]*\)\".*/\1/"; }
token=$(curl -fs "$site/join" --json '{"name":"ann","password":"a long password"}' | field token)
api() { curl -sS -H "Authorization: Bearer $token" "$@"; }

play=$site/plays/$(api "$site/plays" --json '{"title":"Hamlet"}' | field id)
ghost=$play/descriptions/$(api "$play/descriptions" \
  --json '{"label":"Ghost","position":1,"importance":5,"earliest_ms":0,"latest_ms":9}' | field id)
api -f -X PUT "$play/pauses" --json '{"pauses":[{"start_ms":0,"end_ms":9}]}'

# Uploads a take of $1 bytes, and stops the script unless that gets status $2.
expect_upload() {
  truncate -s "$1" "$work/take"
  status=$(api -o /dev/null -w '%{http_code}' -T "$work/take" "$ghost/long?duration_ms=5")
  [ "$status" = "$2" ] || { echo "a take of $1 bytes got $status, not $2"; exit 1; }
}

expect_upload $(((100 << 20) + 1)) 413
for night in $(seq 81); do
  expect_upload $((100 << 20)) 204
  api -f -o /dev/null "$play/performances" --json "{\"name\":\"night-$night\"}"
done

# 8 GiB is 8,192 MiB, so 92 are left.
expect_upload $(((92 << 20) + 1)) 403
expect_upload $((92 << 20)) 204
echo "passed"

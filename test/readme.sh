#!/bin/bash
# Runs the interview in README.md against the built server, and checks that it prints what's shown.
set -eu
readme=$(dirname "$0")/../README.md
block() { sed -n "/^\`\`\`$1\$/,/^\`\`\`\$/{/^\`\`\`/!p}" "$readme"; }

ADMIN_NAME=boss ADMIN_PASSWORD='boss password' "$PROGRAM" > server.log 2>&1 &
server=$!
trap 'kill $server; wait $server' EXIT
curl -sf --retry 30 --retry-connrefused --retry-delay 1 "$URL/healthz" > /dev/null

block bash > example.sh
block text > shown.txt
test -s shown.txt
bash example.sh | diff shown.txt -

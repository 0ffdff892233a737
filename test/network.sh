#!/bin/sh
# Readiness is read from the service's own sockets.
set -eu
. "$(dirname "$0")/helpers.sh"

card 0 --trial startup:0s --trial idle:0s --ready "port:$PORT" -- "$samples/web.py" "$PORT"
expect_line out '^startup +A'
expect_line out '^idle +A'

# A stranger that listens on the port doesn't make the service ready.
timeout 60 "$samples/web.py" "$PORT" 2> stranger.log &
stranger=$!
trap 'kill "$stranger"' EXIT
curl -s --retry 30 --retry-delay 1 --retry-connrefused "$URL"
card 2 --ready "port:$PORT" --patience 500ms -- sleep 60
expect_line err "didn't show port:$PORT"

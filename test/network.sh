#!/bin/sh
# Readiness and work are read from the service's own sockets.
set -eu
. "$(dirname "$0")/helpers.sh"

card 0 --trial startup:0s --trial idle:0s --ready "port:$PORT" -- "$samples/web.py" "$PORT"
expect_line out '^startup +A'
expect_line out '^idle +A'

card 0 --trial busy:0s --ready "port:$PORT" --work "curl -sS $URL" -- "$samples/web.py" "$PORT"
expect_line out '^busy +A .*connection from the work command'

card 1 --trial busy:0s --ready "port:$PORT" --work "curl -sS $URL" -- \
  "$samples/web.py" "$PORT" careless
expect_line out '^busy +C'
expect_line out 'died of SIGTERM in the middle of its work'

# Each of these requests takes about a millisecond.
card 1 --trial busy:0s --patience 60s --ready "port:$PORT" --work "while curl -s $URL; do :; done" -- \
  python3 -m http.server --bind 127.0.0.1 "$PORT"
expect_line out '^busy +C +1 of 1'

card 1 --trial busy:0s --ready output:ready \
  --work 'curl -sS --unix-socket "$SCRATCH/app.sock" http://localhost/' -- python3 -uc '
import socket, time
listener = socket.socket(socket.AF_UNIX)
listener.bind("app.sock")
listener.listen()
print("ready")
connection = listener.accept()
time.sleep(60)'
expect_line out '^busy +C .*connection from the work command'
expect_line out 'left 1 stray file: app.sock'

# A stranger that listens on the port doesn't make the service ready.
timeout 60 "$samples/web.py" "$PORT" 2> stranger.log &
stranger=$!
trap 'kill "$stranger"' EXIT
curl -s --retry 30 --retry-delay 1 --retry-connrefused "$URL"
card 2 --ready "port:$PORT" --patience 500ms -- sleep 60
expect_line err "didn't show port:$PORT"

#!/bin/sh
# The work isn't over while any of its processes is left, however they hand it on to each other.
set -eu
. "$(dirname "$0")/helpers.sh"

# Each process starts the next and exits at once, after a pause that's drawn from its number. The
# last one makes the request.
cat > relay.sh <<'END'
[ "$1" != 0 ] || exec curl -s "$URL"
sleep "0.01$(($$ % 10))"
case $(($1 % 3)) in
  0) sh "$0" $(($1 - 1)) & ;;
  1) setsid sh "$0" $(($1 - 1)) & ;;
  2) (sh "$0" $(($1 - 1)) &) ;;
esac
END

card 0 $(seq -f '--trial=busy:%gms' 8) --ready output:ready --work-wait 0s \
  --work 'sleep 0.2; exec sh relay.sh 12' -- python3 -c '
import os, signal, socket, sys
signal.signal(signal.SIGTERM, lambda *_: os._exit(0))
listener = socket.create_server(("127.0.0.1", int(sys.argv[1])))
print("ready", flush=True)
connection = listener.accept()
while True: signal.pause()' "$PORT"
expect_line out '^busy +A +8 of 8 '
expect_line out '^Overall: A$'

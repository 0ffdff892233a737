#!/bin/sh
# The service isn't blamed for how the tester's own signals were set.
set -eu
. "$(dirname "$0")/helpers.sh"

# This runs the tester with the signal $SIGNAL set as $SETTING says.
cat > launcher <<'END'
#!/usr/bin/env python3
import os, signal, sys
number = signal.Signals["SIG" + os.environ["SIGNAL"].upper()]
if os.environ["SETTING"] == "ignored": signal.signal(number, signal.SIG_IGN)
else: signal.pthread_sigmask(signal.SIG_BLOCK, [number])
os.execv(os.environ["TESTER"], sys.argv)
END
chmod +x launcher
export TESTER="$PROGRAM" SIGNAL SETTING
PROGRAM=./launcher

# stops CODE SIGNAL grades a service that stops as soon as it gets that signal.
stops() {
  card "$1" --trial idle:0s --signal "$2" --ready output:ready -- sh -c '
    trap "exit 0" TERM INT HUP QUIT; echo ready; while :; do sleep 0.05; done'
}

for SETTING in blocked ignored; do
  for SIGNAL in int hup quit term; do
    if [ "$SETTING $SIGNAL" = 'ignored term' ]; then
      # This alone is passed on to the service, so it matters only if it's the signal to be sent.
      stops 2 term
      expect_line err 'started with SIGTERM ignored'
      stops 0 int
    else
      stops 0 "$SIGNAL"
    fi
  done
done

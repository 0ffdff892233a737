#!/bin/sh
# A second signal arrives as a separate one, and is reported only if it was sent.
set -eu
. "$(dirname "$0")/helpers.sh"

card 1 --trial idle:0s --trial idle:0s:200ms --ready output:ready -- "$samples/jumpy.py"
expect_line out '^idle +C +2 of 2 +1 '
expect_line out '^C: idle, 0s in, and again 200ms later'
expect_line out 'left 1 stray file: service.pid'
expect_no_line out '^C: idle, 0s in$'

# This leaves the first signal waiting for a while. Merged with it, the second would never come.
# The first run is sent only one, so there it doesn't wait for another.
card 0 --trial idle:0s:0s --grace 20s --ready output:ready -- python3 -uc '
import os, signal, sys, time
signal.pthread_sigmask(signal.SIG_BLOCK, [signal.SIGTERM])
print("ready")
time.sleep(1)
signal.sigwait([signal.SIGTERM])
if os.path.exists(sys.argv[1]): signal.sigwait([signal.SIGTERM])
else: os.mkdir(sys.argv[1])' "$PWD/once"
expect_line out '^idle +A +1 of 1 +1 '

card 0 --trial idle:0s:3s --ready output:ready -- sh -c 'echo ready; exec sleep 600'
expect_line out '^idle +A +1 of 1 +0 '

# The second signal is the chosen one too. It cuts this cleanup short, which one signal doesn't.
card 1 --trial idle:0s --trial idle:0s:200ms --signal int --ready file:up -- sh -c "
  trap 'trap - INT; for i in 1 2 3 4 5 6; do sleep 0.1; done; rm up; exit 0' INT
  : > up; while :; do sleep 0.05; done"
expect_line out '^idle +C +2 of 2 '
expect_failures <<'END'
C: idle, 0s in, and again 200ms later
  left 1 stray file: up
END

#!/bin/sh
# Each phase gets its own grade, and only from trials that landed in it.
set -eu
. "$(dirname "$0")/helpers.sh"

card 0 --rounds 1 --ready output:ready --keep data \
  --work 'touch "$SCRATCH/job"' --busy-file working -- "$samples/tidy.sh"
expect_line out '^startup +A'
expect_line out '^idle +A'
expect_line out '^busy +A .*busy file'
expect_line out '^Overall: A'

card 1 --rounds 1 --ready output:ready -- "$samples/late-trap.sh"
expect_line out '^startup +C'
expect_line out '^idle +A'
expect_line out '^busy +untested'
expect_line out "^busy, 2 trials: there's no --work command"
expect_line out 'left 1 stray file: service.pid'

# The report's command repeats the failure, and runs nothing else.
repeat_first_failure
expect_line out '^startup +C +1 of 1'
expect_line out 'left 1 stray file: service.pid'
expect_no_line out '^idle'

# A moment that's past the end of startup is retried, and then owned up to.
card 3 --trial startup:1s --ready output:ready -- "$samples/late-trap.sh"
expect_line out '^startup +untested +0 of 1'
expect_line out '3 missed moments retried'
expect_line out 'was ready before it could be signaled'

# A service that spins is never idle.
card 3 --trial idle:0s --patience 2s --ready output:ready -- sh -c 'echo ready; while :; do :; done'
expect_line out '^idle +untested'

# Nor is one whose child does.
card 3 --trial idle:0s --patience 2s --ready output:ready -- sh -c 'while :; do :; done & echo ready; wait'
expect_line out '^idle +untested'

# Nor is one whose children compute in turn, though nobody waits for them to add up their time.
card 3 --trial idle:0s --patience 3s --ready output:ready -- python3 -uc '
import os, signal, time
signal.signal(signal.SIGCHLD, signal.SIG_IGN)
print("ready")
while True:
    if os.fork() == 0:
        while time.process_time() < 0.06: pass
        os._exit(0)
    time.sleep(0.07)'
expect_line out '^idle +untested'

# A sign of readiness still counts after it has gone, so this is neither starting again nor unready.
shows_sign_briefly='touch up; sleep 1; rm up; exec sleep 600'
card 3 --trial startup:1500ms --ready file:up -- sh -c "$shows_sign_briefly"
expect_line out '^startup +untested'
expect_line out 'was ready before it could be signaled'

card 0 --trial idle:2s --ready file:up -- sh -c "$shows_sign_briefly"
expect_line out '^idle +A +1 of 1'

card 0 --trial idle:2s --ready "port:$PORT" -- python3 -c '
import socket, sys, time
with socket.create_server(("127.0.0.1", int(sys.argv[1]))): time.sleep(1)
time.sleep(600)' "$PORT"
expect_line out '^idle +A +1 of 1'

#!/bin/sh
# The tester clears away everything that its trials start, and nothing else.
set -eu
. "$(dirname "$0")/helpers.sh"

eventually() {
  for _ in $(seq 600); do
    if "$@"; then return; fi
    sleep 0.05
  done
  fail "gave up waiting for: $*"
}

has_no_leftovers() { [ -z "$(leftovers)" ]; }

# Starts a trial that will wait for a long time, and returns once its work is running.
start_stuck_trial() {
  rm -f started
  "$PROGRAM" --trial busy:0s --patience 60s --ready output:ready \
    --work '(setsid sleep 600 &); touch started; sleep 600' -- "$samples/runaway.sh" > out 2> err &
  tester=$!
  eventually test -e started
}

start_stuck_trial
[ -n "$(leftovers)" ] || fail "this script can't see the trial's processes"

# Another tester runs meanwhile, and has a child from before it started. Neither is blamed on its
# service, or killed with it.
TMPDIR=$PWD sh -c 'sleep 60 & echo $! > bystander; exec "$@"' sh \
  "$PROGRAM" --trial idle:0s --ready output:ready --keep service.lock -- "$samples/runaway.sh" \
  > other || true
kill "$(cat bystander)" || fail "a bystander was killed"
expect_line other 'left 1 process running'
! flock -n scratch/*/service.lock true || fail "the other tester's service was killed"

kill -TERM "$tester"
code=0
wait "$tester" || code=$?
[ "$code" = 143 ] || fail "an interrupted tester exited with $code"
expect_nothing_left

# A tester that's killed can't remove its folder, but the processes still go.
start_stuck_trial
kill -KILL "$tester"
wait "$tester" || true
eventually has_no_leftovers
rm -r scratch/*

# A survivor that keeps forking and exiting never has the same number for long.
card 1 --trial idle:0s --ready output:ready -- python3 -uc '
import os, signal, time
def hop(_signal, _frame):
    end = time.time() + 20
    while time.time() < end and os.fork() == 0:
        os.setsid()
        time.sleep(0.001)
    os._exit(0)
signal.signal(signal.SIGTERM, hop)
print("ready")
time.sleep(60)'
expect_line out '^idle +D'

# This one kills the process that would have adopted its orphans.
card 1 --trial idle:0s --ready output:ready -- sh -c '
  trap "setsid sleep 60 & kill -KILL $PPID" TERM; echo ready; while :; do sleep 0.05; done'
expect_line out '^idle +F'

#!/bin/sh
# The first run shows whether a service can be tested at all. One that can't is explained and isn't
# graded, and one that gets ready and then ignores its signal gets an F.
set -eu
. "$(dirname "$0")/helpers.sh"

card 2 --ready output:ready -- ./missing
expect_line err "can't run .*missing"

card 2 --ready output:ready -- sh -c 'echo no config >&2; exit 1'
expect_line err 'exited by itself'
expect_line err '\| no config'

card 2 --ready file:up --patience 300ms -- sleep 60
expect_line err "didn't show file:up within 300ms"

# One that puts itself in the background is cleared away too.
card 2 --ready output:ready -- sh -c 'setsid sleep 60 &'
expect_line err 'has to stay in the foreground'

# A service that crashes before it's ready in the first run can't be tested at all.
card 2 --ready output:ready -- sh -c 'kill -SEGV $$'
expect_line err 'exited by itself'
expect_no_report

# One that's never ready can't either, even if it then has to be killed.
card 2 --ready output:never --patience 300ms --grace 300ms -- "$samples/deaf.sh"
expect_line err "didn't show output:never"
expect_no_report

# One that's still loading when the patience runs out has its output quoted.
card 2 --ready file:up --patience 500ms -- sh -c 'echo loading; exec sleep 600'
expect_line err "didn't show file:up within 500ms"
expect_line err '\| loading'
expect_no_report

# So does one that exits while the tester is looking for its port.
for _ in $(seq 20); do
  card 2 --ready "port:$PORT" -- sh -c 'sleep 0.02; echo no config; exit 1'
  expect_line err '\| no config'
done

# This loses a signal that comes just after it's ready, as the first run's does.
card 1 --trial idle:1s --grace 1s --ready output:ready -- \
  sh -c "trap '' TERM; echo ready; sleep 0.5; trap - TERM; exec sleep 600"
expect_line out '^idle +A +1 of 1 '
expect_line out '^Overall: F$'
expect_failures <<'END'
F: uncounted, first run
  was still running after 1s, and had to be killed
  | ready
END
expect_repeatable

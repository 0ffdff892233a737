#!/bin/sh
# A crash or a hang fails the service even in a run that counts toward no phase.
set -eu
. "$(dirname "$0")/helpers.sh"

# on_first_job CODE ACTION grades a service that does ACTION on its first job, and is fine after.
on_first_job() {
  rm -rf once
  card "$1" --trial busy:0s --ready output:ready --busy-file working \
    --work 'if mkdir once 2> /dev/null; then touch "$SCRATCH/first"; else touch "$SCRATCH/job"; fi' \
    -- sh -c "trap 'rm -f job working; exit 0' TERM; echo ready
      while :; do [ -e first ] && $2; [ -e job ] && : > working; sleep 0.05; done"
}

on_first_job 1 'kill -SEGV $$'
expect_line out '^busy +A +1 of 1 '
expect_line out '^Overall: F \(1 missed moment retried\)$'
expect_failures <<'END'
F: uncounted, aiming for busy, 0s in
  died of SIGSEGV before it was signaled
  | ready
END

card 1 --trial idle:1s --ready output:ready -- \
  sh -c "echo ready; sleep 0.4; echo 'panic: no disk'; exit 2"
expect_line out '^idle +untested +0 of 1 '
expect_line out '^Overall: incomplete, at best F, with idle untested \(3 missed moments retried\)$'
expect_line out '^idle, 1 trial: the service exited before it was signaled$'
expect_failures <<'END'
F: uncounted, aiming for idle, 1s in
  exited with status 2 before it was signaled
  | ready
  | panic: no disk
END

# This holds up its parent, so it's still a zombie when the tester would have told it to stop.
card 1 --trial idle:300s --ready output:ready -- sh -c 'echo ready; sleep 0.5
  parent=$PPID; (sleep 0.3; kill -CONT $parent) & kill -STOP $parent; exit 2'
expect_line out '^  exited with status 2 before it was signaled$'

# This loses a signal that comes just after it's ready, as the first run's does.
card 1 --trial idle:1s --grace 1s --ready output:ready -- \
  sh -c "trap '' TERM; echo ready; sleep 0.5; trap - TERM; exec sleep 600"
expect_line out '^idle +A +1 of 1 '
expect_line out '^Overall: F$'
expect_failures <<'END'
F: uncounted, first run
  was still running after 1s, and had to be killed
  | ready
END
expect_repeatable

card 1 --trial busy:0s --ready output:ready --work 'touch "$SCRATCH/job"' -- \
  sh -c 'trap "[ -e job ] && kill -SEGV $$; exit 0" TERM; echo ready; while :; do sleep 0.05; done'
expect_line out '^busy +untested +0 of 1 '
expect_line out '^Overall: incomplete, at best F, with busy untested \(3 missed moments retried\)$'
expect_failures <<'END'
F: uncounted, aiming for busy, 0s in
  died of SIGSEGV
  | ready
END

# Exiting by itself with status 0 is only a missed moment.
on_first_job 0 'exit 0'
expect_line out '^Overall: A \(1 missed moment retried\)$'
expect_no_line out '^Failures'

card 3 --trial idle:1s --ready output:ready -- sh -c 'echo ready; sleep 0.4; exit 0'
expect_report <<'END'
phase  grade     counted  twice  slowest  evidence
idle   untested  0 of 1   0      -

Overall: untested (3 missed moments retried)

Untested

idle, 1 trial: the service exited before it was signaled
  | ready
END

# Nor is it failed for a bad status after the signal, or for litter.
card 3 --trial startup:500ms --ready output:ready -- \
  sh -c "trap 'exit 1' TERM; touch junk; sleep 0.2; echo ready; while :; do sleep 0.05; done"
expect_report <<'END'
phase    grade     counted  twice  slowest  evidence
startup  untested  0 of 1   0      -

Overall: untested (3 missed moments retried)

Untested

startup, 1 trial: the service was ready before it could be signaled
  | ready
END

# A tab in its output is quoted as a tab.
card 3 --trial startup:500ms --ready output:ready -- \
  sh -c "printf 'port\t8123\nready\n'; exec sleep 600"
expect_report <<END
phase    grade     counted  twice  slowest  evidence
startup  untested  0 of 1   0      -

Overall: untested (3 missed moments retried)

Untested

startup, 1 trial: the service was ready before it could be signaled
  | port$(printf '\t')8123
  | ready
END

# A service that crashes before it's ready in the first run can't be tested at all.
card 2 --ready output:ready -- sh -c 'kill -SEGV $$'
expect_line err 'exited by itself'
expect_no_report

# One that's never ready can't either, even if it then has to be killed.
card 2 --ready output:never --patience 300ms --grace 300ms -- "$samples/deaf.sh"
expect_line err "didn't show output:never"
expect_no_report

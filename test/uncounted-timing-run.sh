#!/bin/sh
# The run that times a job counts toward no phase, and is made only if it's needed.
set -eu
. "$(dirname "$0")/helpers.sh"

# This has a busy file from its job on. Its second launch also does $1 at its start, and $2 at its job.
write_numbered_service <<'END'
[ "$run" != 1 ] || eval "$1"
sleep 0.2
echo ready
until [ -e job ]; do sleep 0.02; done
trap 'exit 0' TERM
mv job working
[ "$run" != 1 ] || eval "$2"
while :; do sleep 0.05; done
END

# timed ON_START ON_JOB ARGUMENTS... fails each busy trial's check, so that its delay is listed.
timed() {
  on_start=$1 on_job=$2
  shift 2
  card 1 --ready output:ready --work 'touch "$SCRATCH/job"' --busy-file working --keep working \
    --check 'echo >> checks; [ "$PHASE" != busy ]' --patience 3s "$@" -- \
    sh "$PWD/service.sh" "$on_start" "$on_job"
}

expect_delays() {
  [ "$(sed -n 's/^F: busy, \([^ ]*\) in$/\1/p' out | xargs)" = "$1" ] || fail "expected delays of $1"
}

# A job that never ends is taken to last 2s. The timing run's litter isn't held against it.
timed : 'touch junk' --rounds 2
expect_delays '0s 1s'
expect_line out '^busy +F +4 of 4 '
expect_no_line out '^F: uncounted|^  left '
[ "$(wc -l < checks)" = 12 ] || fail "the timing run was checked"

# If the job can't be timed, the moments are 25 ms apart.
timed 'exec sleep 600' : --rounds 2
expect_delays '0s 25ms'
expect_line out '^F: uncounted, timing run$'
expect_line out "^  didn't get ready within 3s$"

timed : 'sleep 0.3; kill -SEGV $$' --rounds 2
expect_delays '0s 25ms'

# A failure in the timing run comes with a command that repeats it.
expect_line out '^F: uncounted, timing run$'
repeat_first_failure
expect_line out '^F: uncounted, aiming for busy, 2s in$'
expect_line out '^  died of SIGSEGV before it was signaled$'

# There's none if the author chose the moments, or if the only one is 0s.
timed : : --trial busy:10ms
expect_delays 10ms
expect_runs 2
timed : 'kill -SEGV $$' --rounds 1
expect_no_line out 'timing run'

# A crash in the timing run alone fails a service whose every phase gets an A.
card 1 --rounds 2 --ready output:ready --busy-file working \
  --work 'if mkdir once 2> /dev/null; then touch "$SCRATCH/first"; else touch "$SCRATCH/job"; fi' \
  -- sh -c "trap 'rm -f job working; exit 0' TERM; sleep 0.2; echo ready
    while :; do [ -e first ] && kill -SEGV \$\$; [ -e job ] && mv job working; sleep 0.05; done"
for phase in startup idle busy; do expect_line out "^$phase +A "; done
expect_line out '^Overall: F'
expect_failures <<'END'
F: uncounted, timing run
  died of SIGSEGV before it was signaled
  | ready
END

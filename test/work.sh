#!/bin/sh
# The work command's own process says what became of the work.
set -eu
. "$(dirname "$0")/helpers.sh"

drops_its_job="trap 'rm -f job working; exit 0' TERM; echo ready
  while :; do [ -e job ] && mv job working; sleep 0.05; done"

card 1 --trial busy:0s --ready output:ready --busy-file working --keep reply \
  --work 'touch "$SCRATCH/job"; sleep 0.8; [ -e "$SCRATCH/reply" ] || { echo "no reply"; exit 52; }' \
  -- sh -c "$drops_its_job"
expect_line out '^busy +C +1 of 1 '
expect_work 0 1 0
expect_failures <<'END'
C: busy, 0s in
  dropped its work: the work command exited with status 52
  | ready
  | work: no reply
END

# outlasting CODE ACTION WORK ARGUMENTS... grades a service that does ACTION when it's told to stop
# under load. The work command does WORK once the service and its survivors are gone.
outlasting() {
  code=$1 action=$2 work=$3
  shift 3
  card "$code" --trial busy:0s --ready output:ready --busy-file working --keep working --keep pid \
    --work 'pid=$(cat "$SCRATCH/pid"); touch "$SCRATCH/working"
      while [ -e "/proc/$pid" ]; do sleep 0.02; done; '"$work" \
    "$@" -- sh -c 'echo $$ > pid; trap "[ -e working ] || exit 0; $1" TERM; echo ready
      while :; do sleep 0.05; done' sh "$action"
}

# Neither a full pipe nor what it leaves running holds it up, and that isn't the service's.
outlasting 0 'exit 0' 'setsid sleep 600 & head -c 20000000 /dev/zero' --work-wait 10m
expect_work 1 0 0

for name in PIPE TERM KILL; do
  outlasting 1 'exit 0' "seq 5; kill -$name \$\$"
  printf '%s\n' 'C: busy, 0s in' "  dropped its work: the work command died of SIG$name" \
    '  | ready' '  | work: 3' '  | work: 4' '  | work: 5' | expect_failures
done

# Nothing is known of work that the tester had to kill.
for wait in 0s 100ms; do
  outlasting 0 'exit 0' 'sleep 1.5; exit 1' --work-wait "$wait"
  expect_work 0 0 1
done

# Nor of a command that ended before the signal, even if its child didn't.
for ending in 'exit 0' 'exit 1' 'sleep 600 & exit 1'; do
  card 0 --trial busy:500ms --ready output:ready --busy-file working \
    --work 'touch "$SCRATCH/job"; '"$ending" -- sh -c "$drops_its_job"
  expect_work 0 0 1
done

# Each trial is totaled, and a second signal is no excuse.
outlasting 1 'trap "exit 0" TERM; sleep 0.5; exit 0' 'mkdir once 2> /dev/null' --trial busy:0s:10ms
expect_work 1 1 0
expect_failures <<'END'
C: busy, 0s in, and again 10ms later
  dropped its work: the work command exited with status 1
  | ready
END

# The wait isn't part of the exit time, and what's done in it neither adds litter nor hides it.
outlasting 1 'touch junk; exit 0' 'sleep 1.2; echo done; mv "$SCRATCH/junk" "$SCRATCH/other"' \
  --grace 2s --work-wait 60s
expect_work 1 0 0
expect_failures <<'END'
C: busy, 0s in
  left 1 stray file: junk
  | ready
END

# Nor do the service's children get any of it.
outlasting 1 "(sleep 2; touch '$PWD/late') & exit 0" 'sleep 2.5; [ ! -e late ]' \
  --linger 100ms --work-wait 60s
expect_line out '^busy +D '
expect_work 1 0 0

# Listing the files leaves the folders' permissions as they were.
outlasting 0 'mkdir -p a/b/c; chmod 0 a/b/c; chmod 755 a/b; chmod 1511 a; chmod 550 .; exit 0' \
  'sleep 1; cd "$SCRATCH"; [ "$(stat --printf "%a " . a a/b a/b/c)" = "550 1511 755 0 " ]' \
  --keep a --work-wait 60s
expect_work 1 0 0

# An uncounted run doesn't wait, and has no outcome.
card 3 --trial busy:0s --patience 1s --ready output:ready --work 'sleep 600' --work-wait 10m -- \
  sh -c 'echo ready; exec sleep 600'
expect_no_line out '^Work:'

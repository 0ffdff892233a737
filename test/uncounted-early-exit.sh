#!/bin/sh
# A service that ends before it's signaled fails its uncounted run, unless its status is 0. Each way
# of ending is tried in each phase.
set -eu
. "$(dirname "$0")/helpers.sh"

# scripted CODE TRIAL FIRST LATER grades a service that does FIRST in its first run, and LATER in
# the rest. Its work is the file `job`.
scripted() {
  rm -rf once
  card "$1" --trial "$2" --ready output:ready --linger 10ms --patience 60s \
    --work 'touch "$SCRATCH/job"' --busy-file working -- sh -c "
    if mkdir '$PWD/once' 2> /dev/null; then $3; else $4; fi"
}

good='echo ready; exec sleep 600'

# early ACTION [FAULT] has every attempt do ACTION before its moment, with and without leaving a mess.
early() {
  for phase in startup idle busy; do
    case $phase in
      startup) reach=: ;;
      idle) reach='echo ready' ;;
      busy) reach='echo ready; until [ -e job ]; do sleep 0.02; done' ;;
    esac

    for mess in : 'touch junk; (setsid sleep 600 &)'; do
      if [ $# = 1 ]; then
        scripted 3 "$phase:300s" "$good" "$mess; $reach; $1"
        expect_failures < /dev/null
      else
        scripted 1 "$phase:300s" "$good" "$mess; $reach; $1"
        expect_line out "^Overall: incomplete, at best F, with $phase untested "
        {
          echo "F: uncounted, aiming for $phase, 300s in"
          echo "  $2 before it was signaled"
          [ "$phase" = startup ] || echo '  | ready'
        } | expect_failures
      fi

      expect_line out "^$phase +untested +0 of 1 "
      expect_line out '^Overall: .* \(3 missed moments retried\)$'
    done
  done
}

early 'exit 0'

# After a signal, status 143 and death by SIGTERM would pass, and SIGKILL would be the tester's.
for status in 1 143; do early "exit $status" "exited with status $status"; done
for name in SEGV TERM KILL; do early "kill -$name \$\$" "died of SIG$name"; done

# on_first_job CODE ACTION grades a service that does ACTION on its first job, and is fine after.
on_first_job() {
  rm -rf once
  card "$1" --trial busy:0s --ready output:ready --busy-file working \
    --work 'if mkdir once 2> /dev/null; then touch "$SCRATCH/first"; else touch "$SCRATCH/job"; fi' \
    -- sh -c "trap 'rm -f job working; exit 0' TERM; echo ready
      while :; do [ -e first ] && $2; [ -e job ] && : > working; sleep 0.05; done"
}

on_first_job 1 'kill -SEGV $$'
expect_line out '^busy +A +1 of 1 '
expect_line out '^Overall: F \(1 missed moment retried\)$'
expect_failures <<'END'
F: uncounted, aiming for busy, 0s in
  died of SIGSEGV before it was signaled
  | ready
END

card 1 --trial idle:1s --ready output:ready -- \
  sh -c "echo ready; sleep 0.4; echo 'panic: no disk'; exit 2"
expect_line out '^idle +untested +0 of 1 '
expect_line out '^Overall: incomplete, at best F, with idle untested \(3 missed moments retried\)$'
expect_line out '^idle, 1 trial: the service exited before it was signaled$'
expect_failures <<'END'
F: uncounted, aiming for idle, 1s in
  exited with status 2 before it was signaled
  | ready
  | panic: no disk
END

# This holds up its parent, so it's still a zombie when the tester would have told it to stop.
card 1 --trial idle:300s --ready output:ready -- sh -c 'echo ready; sleep 0.5
  parent=$PPID; (sleep 0.3; kill -CONT $parent) & kill -STOP $parent; exit 2'
expect_line out '^  exited with status 2 before it was signaled$'

# Exiting by itself with status 0 is only a missed moment.
on_first_job 0 'exit 0'
expect_line out '^Overall: A \(1 missed moment retried\)$'
expect_no_line out '^Failures'

card 3 --trial idle:1s --ready output:ready -- sh -c 'echo ready; sleep 0.4; exit 0'
expect_report <<'END'
phase  grade     counted  twice  slowest  evidence
idle   untested  0 of 1   0      -

Overall: untested (3 missed moments retried)

Untested

idle, 1 trial: the service exited before it was signaled
  | ready
END

#!/bin/sh
# Each way that an uncounted run can end is tried in each phase, and gets the right report.
set -eu
. "$(dirname "$0")/helpers.sh"

# scripted CODE TRIAL FIRST LATER grades a service that does FIRST in its first run, and LATER in
# the rest. Its work is the file `job`.
scripted() {
  rm -rf once
  card "$1" --trial "$2" --ready output:ready --linger 10ms --patience 60s \
    --work 'touch "$SCRATCH/job"' --busy-file working -- sh -c "
    if mkdir '$PWD/once' 2> /dev/null; then $3; else $4; fi"
}

good='echo ready; exec sleep 600'

# early ACTION [FAULT] has every attempt do ACTION before its moment, with and without leaving a mess.
early() {
  for phase in startup idle busy; do
    case $phase in
      startup) reach=: ;;
      idle) reach='echo ready' ;;
      busy) reach='echo ready; until [ -e job ]; do sleep 0.02; done' ;;
    esac

    for mess in : 'touch junk; (setsid sleep 600 &)'; do
      if [ $# = 1 ]; then
        scripted 3 "$phase:300s" "$good" "$mess; $reach; $1"
        expect_failures < /dev/null
      else
        scripted 1 "$phase:300s" "$good" "$mess; $reach; $1"
        expect_line out "^Overall: incomplete, at best F, with $phase untested "
        {
          echo "F: uncounted, aiming for $phase, 300s in"
          echo "  $2 before it was signaled"
          [ "$phase" = startup ] || echo '  | ready'
        } | expect_failures
      fi

      expect_line out "^$phase +untested +0 of 1 "
      expect_line out '^Overall: .* \(3 missed moments retried\)$'
    done
  done
}

early 'exit 0'

# After a signal, status 143 and death by SIGTERM would pass, and SIGKILL would be the tester's.
for status in 1 143; do early "exit $status" "exited with status $status"; done
for name in SEGV TERM KILL; do early "kill -$name \$\$" "died of SIG$name"; done

#!/bin/sh
# Every trial ends up on the card once, and one that hits on a retry counts like any other.
set -eu
. "$(dirname "$0")/helpers.sh"

# by_run CODE MISSES ARGUMENTS... grades a service that numbers its runs, of which the ungraded one
# is 0. Those in MISSES exit at once, and the others leave a file that's named after them.
by_run() {
  code=$1 misses=$2
  shift 2
  : > runs
  card "$code" --ready output:ready "$@" -- sh -c '
    run=$(wc -l < "$1"); echo >> "$1"
    case " $2 " in *" $run "*) exit ;; esac
    touch "run-$run"; echo ready; exec sleep 600' sh "$PWD/runs" "$misses"
}

expect_runs() { [ "$(wc -l < runs)" = "$1" ] || fail "expected $1 runs, not $(wc -l < runs)"; }

# The first trial is good, and the second is bad on its last attempt.
by_run 1 '2 3 4' --trial idle:0s --trial idle:1ms --keep run-1
expect_line out '^idle +C +2 of 2 '
expect_line out '^Overall: C \(3 missed moments retried\)'
expect_line out '^C: idle, 1ms in$'
expect_line out 'left 1 stray file: run-5$'
expect_runs 6

# A bad hit isn't tried again, though the next run would be good.
by_run 1 1 --trial idle:0s --keep run-3
expect_line out '^idle +C +1 of 1 '
expect_line out 'left 1 stray file: run-2$'
expect_runs 3

# A trial that misses four times is owned up to once, and the next one is still run.
by_run 0 '1 2 3 4' --trial idle:0s --trial idle:1ms --keep run-5
expect_line out '^idle +A +1 of 2 '
expect_line out '^idle, 1 trial: the service exited before it was signaled'
expect_runs 6

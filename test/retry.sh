#!/bin/sh
# Every trial ends up on the card once, and one that hits on a retry counts like any other.
set -eu
. "$(dirname "$0")/helpers.sh"

write_numbered_service <<'END'
case " $1 " in *" $run "*) exit ;; esac
touch "run-$run"
echo ready
exec sleep 600
END

# by_run CODE MISSES ARGUMENTS... grades a service whose runs in MISSES exit at once. The others leave
# a file that's named after their number.
by_run() {
  code=$1 misses=$2
  shift 2
  card "$code" --ready output:ready "$@" -- sh "$PWD/service.sh" "$misses"
}

# The first trial is good, and the second is bad on its last attempt.
by_run 1 '2 3 4' --trial idle:0s --trial idle:1ms --keep run-1
expect_line out '^idle +C +2 of 2 '
expect_line out '^Overall: C \(3 missed moments retried\)'
expect_line out '^C: idle, 1ms in$'
expect_line out 'left 1 stray file: run-5$'
expect_runs 6

# A bad hit isn't tried again, though the next run would be good.
by_run 1 1 --trial idle:0s --keep run-3
expect_line out '^idle +C +1 of 1 '
expect_line out 'left 1 stray file: run-2$'
expect_runs 3

# A trial that misses four times is owned up to once, and the next one is still run.
by_run 0 '1 2 3 4' --trial idle:0s --trial idle:1ms --keep run-5
expect_line out '^idle +A +1 of 2 '
expect_line out '^idle, 1 trial: the service exited before it was signaled'
expect_runs 6

write_numbered_service <<'END'
status=$(printf '%s\n' $1 | sed -n "$((run + 1))p")
[ "$run" != 0 ] || sleep 2
echo "run $run"
[ "${status:--}" = - ] || exit "$status"
touch junk
echo ready
exec sleep 600
END

# by_status STATUSES ARGUMENTS... grades a service whose runs exit at once with those statuses in
# turn. For a `-`, and once they're used up, it gets ready and leaves a file.
by_status() {
  statuses=$1
  shift
  card 1 --ready output:ready "$@" -- sh "$PWD/service.sh" "$statuses"
}

# Each trial lists its first failed attempt alone, and a later hit that fails is listed too.
by_status '- 0 2 3 - 4' --trial idle:0s --trial idle:1ms:5ms
expect_line out '^idle +C +2 of 2 '
expect_line out '^Overall: F \(4 missed moments retried\)$'
expect_failures <<'END'
F: uncounted, aiming for idle, 0s in
  exited with status 2 before it was signaled
  | run 2
F: uncounted, aiming for idle, 1ms in
  exited with status 4 before it was signaled
  | run 5
C: idle, 0s in
  left 1 stray file: junk
  | run 4
  | ready
C: idle, 1ms in, with no chance for a second signal
  left 1 stray file: junk
  | run 6
  | ready
END
expect_runs 7

# The first planned trial aims for 1s or so, and its retry for half of that. The retry's delay is given.
by_status '- 0 2' --rounds 1 --keep junk
expect_line out '^F: uncounted, aiming for startup, [5-9][0-9][0-9]ms in$'
expect_line out "^  repeat: .* --trial=startup:$(sed -n 's/^F: .*, \(.*\) in$/\1/p' out) "

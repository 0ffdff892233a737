#!/bin/sh
# A command that prints a lot is graded on what it does, and one that prints forever is still killed.
set -eu
. "$(dirname "$0")/helpers.sh"

# stretched SECONDS prints that time limit. It's for a machine that pipes a gigabyte to cat in 0.6s,
# so it's stretched if this one is slower, or crowded just now.
stretched() {
  began=$(date +%s%N)
  head -c 1000000000 /dev/zero | cat > /dev/null
  took_ms=$((($(date +%s%N) - began) / 1000000))
  echo "$(($1 * 1000 * (took_ms > 600 ? took_ms : 600) / 600))ms"
}

# checked CODE PATIENCE CHECK
checked() {
  card "$1" --ready output:ready --trial idle:0s --patience "$2" --check "$3" -- \
    sh -c 'echo ready; exec sleep 600'
}

# worked CODE WAIT WORK has the work command do WORK once the service is gone.
worked() {
  card "$1" --ready output:ready --trial busy:0s --busy-file working --keep working \
    --work-wait "$2" --work 'touch "$SCRATCH/working"; sleep 0.2; '"$3" -- \
    sh -c "trap 'exit 0' TERM; echo ready; while :; do sleep 0.05; done"
}

in_large_writes='dd if=/dev/zero bs=1M count=1000 status=none'

for check in 'head -c 1000000000 /dev/zero' "$in_large_writes"; do
  checked 0 "$(stretched 3)" "$check"
  expect_line out '^idle +A '
done

checked 1 "$(stretched 3)" 'head -c 1000000000 /dev/zero; echo; echo torn; exit 4'
expect_line out '^idle +F '
expect_line out 'the check exited with status 4$'
expect_line out '\| check: torn$'

checked 1 1s yes
expect_line out '^idle +F '
expect_line out 'the check was still running after 1s$'

worked 1 "$(stretched 2)" 'head -c 700000000 /dev/zero; echo; echo cut off; exit 1'
expect_line out '^busy +C '
expect_work 0 1 0
expect_line out 'the work command exited with status 1$'
expect_line out '\| work: cut off$'

worked 0 "$(stretched 2)" 'head -c 700000000 /dev/zero'
expect_line out '^busy +A '
expect_work 1 0 0

worked 0 500ms 'exec yes'
expect_line out '^busy +A '
expect_work 0 0 1

# Nor is the service taken to have hung because it prints a lot as it starts or stops.
card 0 --ready output:ready --trial idle:0s --patience "$(stretched 4)" --grace "$(stretched 7)" -- \
  sh -c "trap '$in_large_writes; exit 0' TERM; $in_large_writes; echo ready
    while :; do sleep 0.05; done"
expect_line out '^idle +A '

# One that does nothing but print can still be caught idle.
card 0 --ready output:ready --trial idle:0s -- sh -c 'echo ready; exec yes'
expect_line out '^idle +A +1 of 1 '

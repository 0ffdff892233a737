#!/bin/sh
# The check runs once in every counted trial, and anything but a pass is an F.
set -eu
. "$(dirname "$0")/helpers.sh"

# The check gets the tester's values, and not these.
export PHASE=inherited WORK=inherited

# Neither command's time, files or processes are held against the service.
card 0 --trial busy:0s --trial idle:0s --grace 2s --ready output:ready --busy-file working \
  --work 'touch "$SCRATCH/job"; sleep 1.3; [ -e "$SCRATCH/reply" ] || { echo "no reply"; exit 52; }' \
  --keep reply --check 'sleep 600 & touch "$SCRATCH/junk"
    case "$PHASE:$WORK" in busy:finished) grep -q ok "$SCRATCH/reply";; idle:) sleep 1.2;; *) exit 1;; esac' \
  -- sh -c 'stop=; trap stop=yes TERM; echo ready; until [ "$stop" ]; do
    if [ -e job ]; then mv job working; sleep 0.4; echo ok > reply; rm working; else sleep 0.05; fi; done'
expect_line out '^idle +A +1 of 1 '
expect_line out '^busy +A +1 of 1 '
expect_work 1 0 0

# unknown_work TRIAL WORK ARGUMENTS...
unknown_work() {
  trial=$1 work=$2
  shift 2
  card 0 --trial "$trial" --ready output:ready --busy-file working --work "$work" "$@" \
    --check '[ "$WORK" = unknown ]' -- sh -c "trap 'rm -f job working; exit 0' TERM; echo ready
      while :; do [ -e job ] && mv job working; sleep 0.05; done"
  expect_line out '^busy +A +1 of 1 '
  expect_work 0 0 1
}

unknown_work busy:0s 'touch "$SCRATCH/job"; sleep 1.5; exit 1' --work-wait 100ms
unknown_work busy:500ms 'touch "$SCRATCH/job"; exit 1'

# The trials after a failed check still run.
card 1 --trial busy:100ms --trial idle:0s --ready output:ready --busy-file working --keep state \
  --work 'touch "$SCRATCH/job"' \
  --check 'grep -q end "$SCRATCH/state" || { echo "torn: $(cat "$SCRATCH/state")"; exit 1; }' \
  -- sh -c "trap 'rm -f job working; exit 0' TERM; echo 'begin end' > state; echo ready
    while :; do
      if [ -e job ]; then echo begin > state; mv job working; sleep 0.4; echo end >> state; rm working
      else sleep 0.05; fi
    done"
expect_line out '^idle +A +1 of 1 '
expect_line out '^busy +F +1 of 1 '
expect_work 0 0 1
expect_failures <<'END'
F: busy, 100ms in
  failed its check: the check exited with status 1
  | ready
  | check: torn: begin
END

# fails CHECK FAULT
fails() {
  card 1 --trial idle:0s --patience 2s --ready output:ready --check "$1" -- \
    sh -c 'echo ready; exec sleep 600'
  expect_no_line out '^Work:'
  printf '%s\n' 'F: idle, 0s in' "  failed its check: the check $2" '  | ready' | expect_failures
}

fails 'sleep 600' 'was still running after 2s'
fails 'yes ""' 'was still running after 2s'
fails 'setsid sleep 600 & exit 143' 'exited with status 143'
for name in SEGV TERM KILL; do fails "kill -$name \$\$" "died of SIG$name"; done
expect_repeatable

# A check can't hide litter.
card 1 --trial idle:0s --ready output:ready --check 'rm "$SCRATCH/junk"' -- \
  sh -c 'touch junk; echo ready; exec sleep 600'
printf '%s\n' 'C: idle, 0s in' '  left 1 stray file: junk' '  | ready' | expect_failures

# However the service ends, the check runs here, once for each trial. By then the service, its
# survivor and the work command have all let go of their lock.
for action in 'exit 0' 'kill -SEGV $$' : 'setsid sleep 600 & kill -KILL $PPID'; do
  rm -rf once checked
  card 1 --trial startup:200ms --trial idle:0s --trial busy:0s --ready output:ready --grace 500ms \
    --linger 10ms --busy-file working --work-wait 0s \
    --work 'exec 9> lock; flock -s 9; setsid sleep 600 & touch "$SCRATCH/working"; wait' \
    --check 'flock -n lock echo "$PHASE:$WORK" >> checked' -- sh -c '
      if mkdir "$1/once" 2> /dev/null; then echo ready; exec sleep 600; fi
      exec 9> "$1/lock"; flock -s 9; trap "$2" TERM; setsid sleep 600 &
      for _ in $(seq 16); do sleep 0.05; done; echo ready; while :; do sleep 0.05; done' \
    sh "$PWD" "$action"
  printf '%s\n' startup: idle: busy:unknown | diff - checked || fail "$action: wrong checks"
done

# An uncounted run isn't checked.
card 3 --trial busy:0s --ready output:ready --work 'exit 1' --check 'touch ran; exit 1' -- \
  sh -c 'echo ready; exec sleep 600'
[ ! -e ran ] || fail "an uncounted run was checked"
expect_report <<'END'
phase  grade     counted  twice  slowest  evidence
busy   untested  0 of 1   0      -

Overall: untested (3 missed moments retried)

Untested

busy, 1 trial: the work was over before the service could be caught at it
  | ready
END

# So a check can't save a service that needs two signals from failing its first run.
card 1 --trial idle:0s:200ms --grace 2s --ready output:ready --check : -- \
  sh -c 'trap "trap - TERM" TERM; echo ready; while :; do sleep 0.02; done'
expect_line out '^F: uncounted, first run$'

#!/bin/sh
# A service that hangs or crashes when it's signaled fails even an uncounted run. Each way of taking
# the signal is tried in the first run and in an attempt that missed its moment.
set -eu
. "$(dirname "$0")/helpers.sh"

write_numbered_service <<'END'
if [ "$run" != "$1" ]; then echo ready; exec sleep 600; fi
trap "echo stopping; $2" TERM
echo ready
while :; do sleep 0.05; done
END

# in_run CODE RUN ACTION grades a service that does ACTION when it's told to stop in that run, and is
# good in the rest. Run 0 is the first, 1 to 4 miss the busy phase, and 5 hits the idle one.
in_run() {
  card "$1" --trial busy:0s --trial idle:0s --ready output:ready --work : --grace 2s --linger 10ms \
    -- sh "$PWD/service.sh" "$2" "$3"
  expect_line out '^idle +A +1 of 1 '
  expect_line out '^busy +untested +0 of 1 '
}

# passes ACTION
passes() {
  for run in 0 4; do
    in_run 3 "$run" "$1"
    expect_line out '^Overall: incomplete, at best A, with busy untested \(3 missed'
    expect_failures < /dev/null
  done
}

# fails ACTION FAULT
fails() {
  for run in 0 4; do
    in_run 1 "$run" "$1"
    expect_line out '^Overall: incomplete, at best F, with busy untested \(3 missed'
    expect_line out '^  repeat: .* --trial=busy:0s '
    if [ "$run" = 0 ]; then heading='first run'; else heading='aiming for busy, 0s in'; fi
    printf '%s\n' "F: uncounted, $heading" "  $2" '  | ready' '  | stopping' | expect_failures
  done
}

# All but the first would lower the grade of a counted run.
passes 'trap - TERM; kill -TERM $$'
passes 'sleep 1.05; exit 139'
passes 'exec 9> lock; flock 9; setsid sleep 600 & exit 0'

fails : 'was still running after 2s, and had to be killed'
for name in SEGV INT KILL; do fails "kill -$name \$\$" "died of SIG$name"; done

# A crash is reported though no attempt ever counts.
card 1 --trial busy:0s --ready output:ready --work 'touch "$SCRATCH/job"' -- \
  sh -c 'trap "[ -e job ] && kill -SEGV $$; exit 0" TERM; echo ready; while :; do sleep 0.05; done'
expect_line out '^busy +untested +0 of 1 '
expect_line out '^Overall: incomplete, at best F, with busy untested \(3 missed moments retried\)$'
expect_failures <<'END'
F: uncounted, aiming for busy, 0s in
  died of SIGSEGV
  | ready
END

# A bad status after the signal doesn't fail an uncounted run, and nor does litter.
card 3 --trial startup:500ms --ready output:ready -- \
  sh -c "trap 'exit 1' TERM; touch junk; sleep 0.2; echo ready; while :; do sleep 0.05; done"
expect_report <<'END'
phase    grade     counted  twice  slowest  evidence
startup  untested  0 of 1   0      -

Overall: untested (3 missed moments retried)

Untested

startup, 1 trial: the service was ready before it could be signaled
  | ready
END

# The first run gives the children their time too. Here one of them releases something outside the
# scratch folder, without which the service can't start again.
releases_late='mkdir "$1/taken" || exit; trap "(sleep 0.2; rmdir \"$1/taken\") & exit" TERM
  echo ready; while :; do sleep 0.05; done'
card 0 --trial idle:0s --linger 30s --ready output:ready -- sh -c "$releases_late" sh "$PWD"
expect_line out '^idle +A +1 of 1'

# So does an attempt that missed its moment.
card 3 --trial startup:1s --trial idle:0s --linger 30s --ready output:ready -- \
  sh -c "$releases_late" sh "$PWD"
expect_line out 'was ready before it could be signaled'
expect_line out '^idle +A +1 of 1'

#!/bin/sh
# A service that hangs while starting fails, even if it then stops properly.
set -eu
. "$(dirname "$0")/helpers.sh"

mkdir prepared
echo quiet > prepared/settings
card 1 --from prepared --trial idle:0s --trial idle:10ms --patience 2s --check 'touch prepared/stuck' \
  --ready output:ready -- sh -c '[ -e stuck ] || echo ready; exec sleep 600'
expect_line out '^idle +A +1 of 2 '
expect_line out '^Overall: F$'
expect_line out "^idle, 1 trial: the service didn't get ready$"
expect_line out '^  repeat: .* --trial=idle:10ms '
expect_failures <<'END'
F: uncounted, aiming for idle, 10ms in
  didn't get ready within 2s
END

write_numbered_service <<'END'
if [ "$run" = 0 ]; then echo ready; exec sleep 600; fi
trap "$1" TERM
echo loading
while :; do sleep 0.05; done
END

# stalls CODE TRIAL ACTION grades a service that never gets ready after its first run, and does
# ACTION when it's told to stop. The trial isn't retried.
stalls() {
  card "$1" --trial "$2" --ready output:ready --work 'sleep 600' --patience 2s --grace 2s -- \
    sh "$PWD/service.sh" "$3"
  expect_runs 2
}

# fails ACTION [FAULT] tries each kind of trial that waits for the service.
fails() {
  for phase in startup idle busy; do
    stalls 1 "$phase:300s" "$1"
    expect_line out "^Overall: incomplete, at best F, with $phase untested$"
    {
      echo "F: uncounted, aiming for $phase, 300s in"
      echo "  didn't get ready within 2s"
      [ $# = 1 ] || echo "  $2"
      echo '  | loading'
    } | expect_failures
  done
}

fails 'exit 0'
fails 'kill -SEGV $$' 'died of SIGSEGV'
fails : 'was still running after 2s, and had to be killed'

# One that's signaled before its time is up hasn't hung.
stalls 0 startup:500ms 'exit 0'
expect_line out '^startup +A +1 of 1 '

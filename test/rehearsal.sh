#!/bin/sh
# A service that can't be tested is explained, and isn't graded.
set -eu
. "$(dirname "$0")/helpers.sh"

card 2 --ready output:ready -- ./missing
expect_line err "can't run .*missing"

card 2 --ready output:ready -- sh -c 'echo no config >&2; exit 1'
expect_line err 'exited by itself'
expect_line err '\| no config'

card 2 --ready file:up --patience 300ms -- sleep 60
expect_line err "didn't show file:up within 300ms"

# One that puts itself in the background is cleared away too.
card 2 --ready output:ready -- sh -c 'setsid sleep 60 &'
expect_line err 'has to stay in the foreground'

# A run that isn't graded gives the children their time too. Here one of them releases something
# outside the scratch folder, without which the service can't start again.
releases_late='mkdir "$1/taken" || exit; trap "(sleep 0.2; rmdir \"$1/taken\") & exit" TERM
  echo ready; while :; do sleep 0.05; done'
card 0 --trial idle:0s --linger 30s --ready output:ready -- sh -c "$releases_late" sh "$PWD"
expect_line out '^idle +A +1 of 1'

# So does one whose moment was missed.
card 3 --trial startup:1s --trial idle:0s --linger 30s --ready output:ready -- \
  sh -c "$releases_late" sh "$PWD"
expect_line out 'was ready before it could be signaled'
expect_line out '^idle +A +1 of 1'

#!/bin/sh
# A service that can't be tested is explained, and isn't graded.
set -eu
. "$(dirname "$0")/helpers.sh"

card 2 --ready output:ready -- ./missing
expect_line err "can't run .*missing"

card 2 --ready output:ready -- sh -c 'echo no config >&2; exit 1'
expect_line err 'exited by itself'
expect_line err '\| no config'

card 2 --ready file:up --patience 300ms -- sleep 60
expect_line err "didn't show file:up within 300ms"

# One that puts itself in the background is cleared away too.
card 2 --ready output:ready -- sh -c 'setsid sleep 60 &'
expect_line err 'has to stay in the foreground'

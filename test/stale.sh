#!/bin/sh
# A file that the tester copied is never taken for the service's sign.
set -eu
. "$(dirname "$0")/helpers.sh"

mkdir -p prepared/run
echo old > prepared/run/up

card 2 --from prepared --trial idle:0s --keep current --ready file:current/up -- \
  sh -c 'ln -s run current; exec sleep 600'
expect_line err 'run/up'
[ ! -s out ] || fail "a report was printed"

#!/bin/sh
# The report quotes a service's output as it was printed.
set -eu
. "$(dirname "$0")/helpers.sh"

# A tab in its output is quoted as a tab.
card 3 --trial startup:500ms --ready output:ready -- \
  sh -c "printf 'port\t8123\nready\n'; exec sleep 600"
expect_report <<END
phase    grade     counted  twice  slowest  evidence
startup  untested  0 of 1   0      -

Overall: untested (3 missed moments retried)

Untested

startup, 1 trial: the service was ready before it could be signaled
  | port$(printf '\t')8123
  | ready
END

#!/bin/sh
# Processes that come and go while /proc is being read don't upset the tester.
set -eu
. "$(dirname "$0")/helpers.sh"

# This never gets ready, so its processes and their descriptors are scanned until patience runs out.
card 2 --ready "port:$PORT" --patience 5s -- sh -c 'while :; do /bin/true & /bin/true; wait; done'
expect_line err "didn't show port:$PORT"

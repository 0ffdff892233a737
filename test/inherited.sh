#!/bin/sh
# The service isn't blamed for how the tester's own signals were set.
set -eu
. "$(dirname "$0")/helpers.sh"

# A service would inherit this, and one that leaves the signal alone could then never be stopped.
trap '' TERM
card 2 --trial idle:0s --ready output:ready -- sh -c 'echo ready; exec sleep 600'
expect_line err 'started with SIGTERM ignored'

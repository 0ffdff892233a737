#!/bin/sh
# A service that hangs while starting fails, even if it then stops properly.
set -eu
. "$(dirname "$0")/helpers.sh"

mkdir prepared
echo quiet > prepared/settings
card 1 --from prepared --trial idle:0s --trial idle:10ms --patience 2s --check 'touch prepared/stuck' \
  --ready output:ready -- sh -c '[ -e stuck ] || echo ready; exec sleep 600'
expect_line out '^idle +A +1 of 2 '
expect_line out '^Overall: F$'
expect_line out "^idle, 1 trial: the service didn't get ready$"
expect_line out '^  repeat: .* --trial=idle:10ms '
expect_failures <<'END'
F: uncounted, aiming for idle, 10ms in
  didn't get ready within 2s
END

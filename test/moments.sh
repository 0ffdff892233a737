#!/bin/sh
# The busy trials are spread over the whole of a job.
set -eu
. "$(dirname "$0")/helpers.sh"

# This one's ledger is half written for all but the start of its job.
card 1 --rounds 2 --ready output:ready --keep ledger --busy-file working \
  --work 'touch "$SCRATCH/job"' \
  --check 'cd "$SCRATCH"; [ ! -e ledger ] || tail -n 1 ledger | grep -qx end' -- sh -c "
  trap 'rm -f job working; exit 0' TERM; sleep 0.1; echo ready
  while :; do
    if [ -e job ]; then
      mv job working; sleep 0.1; sleep 0.1; echo begin >> ledger
      for i in 1 2 3 4 5 6 7 8; do sleep 0.1; done; echo end >> ledger; rm working
    else sleep 0.05; fi
  done"
expect_line out '^startup +A '
expect_line out '^idle +A '
expect_line out '^busy +F '
expect_line out '^F: busy, [4-9][0-9][0-9]ms in$'
expect_line out '^  failed its check: '
expect_no_line out '^F: busy, 0s in'

#!/bin/sh
# The README's commands catch the samples that lose something, and pass a server that doesn't.
set -eu
. "$(dirname "$0")/helpers.sh"

request="curl -fsS localhost:$PORT"
requests="while :; do $request; s=\$?; case \$s in 0) ;; 7) exit 0;; *) exit \$s;; esac; done"

# A request that hadn't been read yet is reset, which curl reports as 56.
for work in "$request" "$requests"; do
  card 1 --trial busy:100ms --ready "port:$PORT" --work "$work" -- "$samples/hasty.py" "$PORT"
  expect_line out '^busy +C '
  expect_line out '^  dropped its work: the work command exited with status 5[26]$'
  expect_work 0 1 0
done

card 0 --trial busy:100ms --trial busy:700ms --ready "port:$PORT" --work "$requests" -- \
  "$samples/web.py" "$PORT"
expect_work 2 0 0

# torn CODE ARGUMENTS...
torn() {
  card "$@" --trial startup:100ms --trial idle:0s --trial busy:0s --ready output:ready \
    --keep ledger --work 'touch "$SCRATCH/job"' --busy-file working -- "$samples/torn.sh"
}

torn 0
torn 1 --check 'cd "$SCRATCH"; [ ! -e ledger ] || tail -n 1 ledger | grep -qx end'
expect_failures <<'END'
F: busy, 0s in
  failed its check: the check exited with status 1
  | ready
END

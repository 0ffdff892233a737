#!/bin/sh
# A service that leaves a great deal behind.
set -eu
. "$(dirname "$0")/helpers.sh"

card 1 --trial idle:0s --patience 60s --ready output:ready --keep data -- sh -c '
  mkdir data junk
  (cd data && seq 10000 | xargs touch)
  (cd junk && seq 10000 | xargs touch)
  for _ in $(seq 300); do setsid sleep 600 & done
  echo ready
  wait'
expect_line out 'left 300 processes running: .* and 295 more'
expect_line out 'left 10,?001 stray files: junk, junk/1, '

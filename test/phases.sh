#!/bin/sh
# Each phase gets its own grade, and only from trials that landed in it.
set -eu
. "$(dirname "$0")/helpers.sh"

card 3 --rounds 1 --patience 2s --ready output:ready --keep data -- "$samples/tidy.sh"
expect_line out '^startup +A'
expect_line out '^idle +A'
expect_line out '^busy +untested'

card 1 --rounds 1 --patience 2s --ready output:ready -- "$samples/late-trap.sh"
expect_line out '^startup +C'
expect_line out '^idle +A'

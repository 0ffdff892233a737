#!/bin/sh
# With --from, every run starts with its own copy of the prepared folder, which isn't litter.
set -eu
. "$(dirname "$0")/helpers.sh"

mkdir -p prepared/data
echo one > prepared/count
echo quiet > prepared/.settings
printf 'begin\nend\n' > 'prepared/data/my table'
describe() { find prepared -printf '%p %y %m %s %n %T@ %C@\n' | sort; }
describe > before

# This service can't start twice in one copy.
consumes='grep -qx one count && [ -e .settings ] && [ -e "data/my table" ] || exit 9
  echo two > count; rm "data/my table"; echo ready; exec sleep 600'
card 0 --from prepared --trial idle:0s --trial idle:10ms --ready output:ready \
  --check 'grep -qx two "$SCRATCH/count" && grep -qx one prepared/count && [ -e "prepared/data/my table" ]' \
  -- sh -c "$consumes"
expect_line out '^idle +A +2 of 2 '

# Each attempt at a missed moment gets a copy too.
card 3 --from prepared --trial startup:500ms --ready output:ready -- sh -c "$consumes"
expect_report <<'END'
phase    grade     counted  twice  slowest  evidence
startup  untested  0 of 1   0      -

Overall: untested (3 missed moments retried)

Untested

startup, 1 trial: the service was ready before it could be signaled
  | ready
END

# A new file is litter even in a copied folder, and the command that's printed repeats that.
litters='echo more >> "data/my table" && touch data/junk || exit 9; echo ready; exec sleep 600'
card 1 --from prepared --trial idle:0s --ready output:ready -- sh -c "$litters"
printf '%s\n' 'C: idle, 0s in' '  left 1 stray file: data/junk' '  | ready' | expect_failures
expect_repeatable

card 0 --from ./prepared/ --trial idle:0s --keep data --ready output:ready -- sh -c "$litters"
expect_line out '^idle +A +1 of 1 '

# The work command and the check see the run's own copy.
card 0 --from prepared --trial startup:200ms --trial busy:0s --busy-file working \
  --work 'touch "$SCRATCH/job"; until grep -qx two "$SCRATCH/count"; do sleep 0.05; done' \
  --check 'if [ "$WORK" = finished ]; then grep -qx two "$SCRATCH/count"; else grep -qx one "$SCRATCH/count"; fi' \
  --ready output:ready -- sh -c 'stop=; trap stop=yes TERM; grep -qx one count || exit 9; sleep 0.6
    echo ready; until [ "$stop" ]; do
      if [ -e job ]; then mv job working; sleep 0.5; echo two > count; rm working; else sleep 0.05; fi
    done'
expect_line out '^startup +A +1 of 1 '
expect_line out '^busy +A +1 of 1 '
expect_work 1 0 0

card 1 --from prepared --trial idle:0s --check 'tail -n 1 "$SCRATCH/data/my table" | grep -qx end' \
  --ready output:ready -- sh -c "trap 'echo begin >> \"data/my table\"; exit 0' TERM
    [ -d data ] || exit 9; echo ready; while :; do sleep 0.05; done"
printf '%s\n' 'F: idle, 0s in' '  failed its check: the check exited with status 1' '  | ready' |
  expect_failures

# A copied path may become something of another kind, but what's new below it is litter.
card 1 --from "$PWD/prepared" --trial idle:0s --ready output:ready -- sh -c '
  rm -r count data; mkdir count; touch count/new; ln -s count data; echo ready; exec sleep 600'
expect_line out 'left 1 stray file: count/new$'

# The folder itself may be named through a link, or be empty.
ln -s prepared current
card 0 --from current --trial idle:0s --ready output:ready -- sh -c "$consumes"
mkdir empty
card 0 --from prepared/../empty --trial idle:0s --ready output:ready -- \
  sh -c '[ -z "$(ls -A)" ] || exit 9; echo ready; exec sleep 600'

card 2 --from empty --ready output:ready -- sh -c "$consumes"
expect_line err 'exited by itself.* it starts in a copy of the prepared folder,'

describe | diff before - || fail "the prepared folder was changed"

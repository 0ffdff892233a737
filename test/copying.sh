#!/bin/sh
# A large copy takes none of the service's time, and can be interrupted.
set -eu
. "$(dirname "$0")/helpers.sh"

# Holes take long to read, but need no room.
mkdir -p prepared/many
(cd prepared/many && seq 10000 | xargs touch)
echo first > prepared/table
truncate -s 4G prepared/table
echo middle >> prepared/table
truncate -s 8G prepared/table

card 0 --from prepared --trial idle:0s --patience 1s --ready output:ready -- \
  sh -c 'sleep 0.1; echo ready; exec sleep 600'
expect_line out '^idle +A +1 of 1 '

# The service has had all of the trial's delay, and its table still has its holes.
card 0 --from prepared --trial startup:1500ms --patience 60s --ready output:ready --keep waited \
  --check 'cd "$SCRATCH" && [ -e waited ] && [ "$(ls many | wc -l)" = 10000 ] &&
    [ "$(stat -c %s table)" = $((8 << 30)) ] && [ "$(du -m table | cut -f1)" -lt 100 ] &&
    [ "$(head -c 5 table)" = first ] && [ "$(tail -c 4G table | head -c 6)" = middle ]' -- sh -c '
    if mkdir "$1/once" 2> /dev/null; then echo ready; else sleep 0.3; touch waited; fi
    exec sleep 600' sh "$PWD"
expect_line out '^startup +A +1 of 1 '

truncate -s 1T prepared/table
"$PROGRAM" --from prepared --ready output:ready -- touch "$PWD/launched" > out 2> err &
tester=$!
for _ in $(seq 1200); do
  if [ -e scratch/*/table ]; then break; fi
  sleep 0.05
done
kill -TERM "$tester"
code=0
wait "$tester" 2> /dev/null || code=$?
[ "$code" = 143 ] || fail "the interrupted tester ended with $code"
expect_no_report
[ ! -e launched ] || fail "the interrupted tester went on"
expect_nothing_left

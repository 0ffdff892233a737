#!/bin/sh
# Odd signs of readiness are seen too.
set -eu
. "$(dirname "$0")/helpers.sh"

# The text needn't be UTF-8.
latin1=$(printf 'pr\352t')
card 0 --trial idle:0s --ready "output:$latin1" -- sh -c 'echo "$1"; exec sleep 600' sh "$latin1"

# While something else has its folder's name, a file just isn't there yet.
card 0 --trial idle:0s --ready file:run/up --keep run -- sh -c '
  touch run; sleep 0.3; rm run; mkdir run; touch run/up; exec sleep 600'

#!/bin/sh
# Odd signs of readiness are seen too.
set -eu
. "$(dirname "$0")/helpers.sh"

# The text needn't be UTF-8.
latin1=$(printf 'pr\352t')
card 0 --trial idle:0s --ready "output:$latin1" -- sh -c 'echo "$1"; exec sleep 600' sh "$latin1"

# While something else has its folder's name, a file just isn't there yet, be it a sign or a busy file.
for obstacle in 'ln -s run run' 'ln -s nowhere run' 'mkfifo run' 'touch f; ln -s f run' 'touch run'; do
  card 0 --trial idle:0s --ready file:run/up --busy-file run/working --keep '*' -- sh -c "
    $obstacle; sleep 0.3; rm run; mkdir run; touch run/up; exec sleep 600"
  card 0 --trial idle:0s --ready output:ready --busy-file run/working --keep '*' -- sh -c "
    $obstacle; echo ready; exec sleep 600"
done

# The way to it may lead out of the scratch folder.
card 0 --trial idle:0s --ready file:run/up --keep run -- sh -c '
  rm -f "$1/up"; ln -s "$1" run; sleep 0.3; touch run/up; exec sleep 600' sh "$PWD"

# A link on the way may be removed just as it's being followed.
card 0 --trial idle:0s --patience 60s --ready file:run/up --keep run -- python3 -c '
import os, time
for _ in range(3000):
    os.symlink("nowhere", "run")
    time.sleep(0.0005)
    os.remove("run")
    time.sleep(0.0005)
os.mkdir("run")
open("run/up", "w")
time.sleep(600)'

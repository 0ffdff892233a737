#!/bin/sh
# Takes jobs as tidy.sh does, and writes each to its ledger in two parts. Told to stop, it tidies up
# and exits with status 0, even between the two.
trap 'rm -f job working; exit 0' TERM INT
sleep 0.2
echo ready

while :; do
  if [ -e job ]; then
    echo begin >> ledger
    mv job working
    sleep 0.4
    echo end >> ledger
    rm working
  else
    sleep 0.05
  fi
done

#!/bin/sh
# Makes its pid file long before it sets its trap, so a signal during startup leaves the file behind.
echo $$ > service.pid
for step in 1 2 3 4 5 6 7 8; do sleep 0.05; done

stop=
trap 'stop=yes' TERM INT
echo ready
until [ "$stop" ]; do sleep 0.05; done
rm service.pid

#!/bin/sh
# Ignores every request to stop.
trap '' TERM INT
sleep 0.2
echo ready
exec sleep 600

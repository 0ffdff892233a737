#!/bin/sh
# Starts a helper that forks twice and takes a session of its own, and never stops it. The helper
# has inherited the service's lock, so the next start would find that still held.
stop=
trap 'stop=yes' TERM INT
exec 9> service.lock
flock 9
(setsid sleep 600 &)
sleep 0.2
echo ready
until [ "$stop" ]; do sleep 0.05; done

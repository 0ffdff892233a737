#!/bin/sh
# A busy trial counts only when the service itself shows that it's working.
set -eu
. "$(dirname "$0")/helpers.sh"

computes_on_request='trap "rm -f job; exit" TERM; echo ready
  until [ -e job ]; do sleep 0.05; done; while :; do :; done'

under_load() {
  card "$1" --trial busy:0s --patience "$2" --ready output:ready --work "$3" -- \
    sh -c "$computes_on_request"
}

# What the work command leaves running is cleared away, and isn't blamed on the service.
under_load 0 30s '(setsid sleep 600 &); touch "$SCRATCH/job"'
expect_line out '^busy +A .*was computing'

under_load 3 2s 'sleep 600'
expect_line out '^busy +untested'
expect_line out 'nothing showed that the service was in this phase'

under_load 3 10s 'echo no such queue; exit 1'
expect_line out '^busy +untested'
expect_line out '3 missed moments retried'
expect_line out '\| work: no such queue'

# Without a work command there's nothing to be busy with.
card 3 --trial busy:0s --ready output:ready -- sh -c 'echo ready; exec sleep 600'
expect_report <<'END'
phase  grade     counted  twice  slowest  evidence
busy   untested  0 of 1   0      -

Overall: untested

Untested

busy, 1 trial: there's no --work command
END

# A busy file that was there all along proves nothing.
card 3 --trial busy:0s --patience 1s --ready output:ready --work 'sleep 600' --busy-file working -- \
  sh -c 'touch working; echo ready; exec sleep 600'
expect_line out '^busy +untested'

# Nor does a load that was there all along.
card 3 --trial busy:0s --patience 1s --ready output:ready --work 'sleep 600' -- \
  sh -c 'echo ready; while :; do :; done'
expect_line out '^busy +untested'

# Nor does an event loop's housekeeping, which takes under 1% of a core unless something wakes it.
card 3 --trial busy:0s --ready output:ready --work 'sleep 0.8' -- python3 -c '
import ctypes, os, signal, time
libc = ctypes.CDLL(None)
poller, event = libc.epoll_create1(0), ctypes.create_string_buffer(16)
signal.signal(signal.SIGTERM, lambda *_: os._exit(0))
print("ready", flush=True)
while True:
    libc.epoll_wait(poller, event, 1, 1000)
    start = time.process_time()
    while time.process_time() - start < 0.008: pass'
expect_line out '^busy +untested +0 of 1 '

# The work command's own load isn't the service's.
card 3 --trial busy:0s --patience 1s --ready output:ready --work 'while :; do :; done' -- \
  sh -c 'echo ready; exec sleep 600'
expect_line out '^busy +untested'

# Each of these holds both ends of a connection to itself, and the two never meet.
cat > alone.py <<'END'
import socket, sys, time
listener = socket.socket(getattr(socket, sys.argv[1]))
listener.bind("" if sys.argv[1] == "AF_UNIX" else ("127.0.0.1", 0))
listener.listen()
client = socket.socket(listener.family)
client.connect(listener.getsockname())
accepted = listener.accept()
print("ready", flush=True)
time.sleep(600)
END
for family in AF_INET AF_UNIX; do
  card 3 --trial busy:0s --patience 3s --ready output:ready --work "python3 alone.py $family" -- \
    python3 "$PWD/alone.py" "$family"
  expect_line out 'nothing showed that the service was in this phase'
  expect_line out '\| work: ready'
done

# Nor do they if each keeps making quick ones. With a second argument, it first calls that port.
cat > churn.py <<'END'
import socket, sys, time
listener = socket.create_server(("127.0.0.1", int(sys.argv[1])))
print("ready", flush=True)
for port in sys.argv[2:]:
    with socket.create_connection(("127.0.0.1", int(port))): time.sleep(0.3)
    time.sleep(600)
while True:
    with socket.create_connection(listener.getsockname()), listener.accept()[0]: time.sleep(0.02)
END
churns() {
  card 3 --trial "$1" --patience 2s --ready output:ready --work "python3 churn.py 0 $2" -- \
    python3 "$PWD/churn.py" "$PORT"
  expect_line out 'nothing showed that the service was in this phase'
}
churns busy:0s ''

# One call doesn't make the service's later connections the work command's.
churns busy:1s "$PORT"

# Evidence that has gone by the moment doesn't count.
card 3 --trial busy:1s --ready output:ready --busy-file working --work 'touch "$SCRATCH/job"' -- \
  sh -c 'echo ready; until [ -e job ]; do sleep 0.02; done
    mv job working; sleep 0.3; rm working; exec sleep 600'
expect_line out 'the work was over before the service could be caught at it'

#!/bin/sh
# A service gets the same report whether or not its first thread has exited.
set -eu
. "$(dirname "$0")/helpers.sh"

# It listens, takes a connection, and holds off every signal until its work is done. It leaves a
# child with a lock. Both processes do all that in a second thread.
cat > service.py <<'END'
import ctypes, fcntl, os, socket, sys, threading, time
from signal import *

def in_second_thread(run):
    threading.Thread(target=run).start()
    if sys.argv[2] == "exits": ctypes.CDLL(None).pthread_exit(None)
    time.sleep(600)

def serve():
    time.sleep(0.5)
    listener = socket.create_server(("127.0.0.1", int(sys.argv[1])))
    listener.setblocking(False)
    connections = []
    while SIGTERM not in sigpending():
        try: connections.append(listener.accept())
        except BlockingIOError: time.sleep(0.05)
    time.sleep(1)
    pthread_sigmask(SIG_SETMASK, [])

pthread_sigmask(SIG_BLOCK, valid_signals())
fcntl.flock(os.open("lock", os.O_CREAT), fcntl.LOCK_EX)
in_second_thread(serve if os.fork() else lambda: time.sleep(600))
END

for first_thread in stays exits; do
  card 1 --trial idle:0s --trial busy:0s --grace 60s --ready "port:$PORT" --keep lock \
    --work "curl -s $URL" -- python3 "$PWD/service.py" "$PORT" "$first_thread"
  expect_line out '^idle +D +1 of 1'
  expect_line out '^busy +D +1 of 1 .*connection from the work command'
  [ "$(grep -c '^  left 1 lock held: lock ' out)" = 2 ] || fail "$first_thread: a lock was missed"
  expect_no_line out 'with no handler'
done

#!/bin/sh
# A service responds to the tester as it does to a plain kill.
set -eu
. "$(dirname "$0")/helpers.sh"

# Python's main thread doesn't wake if the signal is given to one of the others.
card 0 $(seq -f '--trial=idle:%gms' 0 10 70) --grace 2s --ready output:ready -- python3 -c '
import signal, threading
stop = threading.Event()
signal.signal(signal.SIGTERM, lambda *_: stop.set())
for _ in range(16): threading.Thread(target=stop.wait).start()
print("ready", flush=True)
stop.wait()'
expect_line out '^idle +A +8 of 8 '

# This notes whatever a plain kill wouldn't do to it, in any run. Its argument says how it shows that
# it's busy. Told to stop, it leaves its phase at once, which mustn't keep the trial from counting.
cat > witness.py <<'END'
import ctypes, os, signal, socket, sys, threading, time

notes, way, port = sys.argv[1:]
libc = ctypes.CDLL(None)
stop = threading.Event()

def note(what):
    with open(notes, "a") as file: print(what, file=file)

def wait_for_events():
    libc.epoll_wait(libc.epoll_create1(0), ctypes.create_string_buffer(16), 1, -1)
    note("a wait in another thread was broken")

def work():
    while way in ["slow", "quick"]:
        with listener.accept()[0] as connection:
            connection.recv(4096)
            if way == "slow": stop.wait()
            connection.sendall(b"HTTP/1.0 204 No Content\r\n\r\n")
    while not os.path.exists("job"): time.sleep(0.01)
    os.rename("job", "working")
    while way == "load": pass

# A second signal in the middle of stop.set() would wait forever for that call's own lock.
actions = iter([stop.set])
signal.signal(signal.SIGTERM, lambda *_: next(actions, lambda: None)())
signal.signal(signal.SIGCONT, lambda *_: note("it was sent SIGCONT"))
listener = socket.create_server(("127.0.0.1", int(port)))
for run in [wait_for_events] * 8 + [work]: threading.Thread(target=run, daemon=True).start()
if os.path.exists(os.path.dirname(notes) + "/slow-start"): stop.wait()
print("ready", flush=True)
stop.wait()
if os.path.exists("working"): os.remove("working")
os._exit(0)
END

# undisturbed WAY TRIAL ARGUMENTS... runs that trial with one signal and with two, twice each.
undisturbed() {
  way=$1 trial=$2
  shift 2
  : > notes
  card 0 --trial "$trial" --trial "$trial" --trial "$trial:1ms" --trial "$trial:1ms" --patience 60s \
    --ready output:ready "$@" -- python3 "$PWD/witness.py" "$PWD/notes" "$way" "$PORT"
  expect_line out "^${trial%%:*} +A +4 of 4 "
  [ ! -s notes ] || fail "$way, $trial: $(sort -u notes)"
}

undisturbed file idle:0s
undisturbed file busy:0s --work 'touch "$SCRATCH/job"' --busy-file working
undisturbed load busy:0s --work 'touch "$SCRATCH/job"; sleep 600' --work-wait 0s
undisturbed slow busy:0s --work "curl -s $URL; :"
undisturbed quick busy:0s --work "while curl -s $URL; do :; done"

# The first trial's check has the service wait for its signal before it gets ready.
card 0 --trial idle:0s --trial startup:1s --trial startup:1s --trial startup:1s:1ms \
  --check 'touch slow-start' --ready output:ready -- python3 "$PWD/witness.py" "$PWD/notes" file "$PORT"
expect_line out '^startup +A +3 of 3 '
[ ! -s notes ] || fail "startup: $(sort -u notes)"

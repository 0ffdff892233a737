#!/bin/sh
# The busy trials are spread over the whole of a job.
set -eu
. "$(dirname "$0")/helpers.sh"

# This one's ledger is half written for all but the start of its job.
card 1 --rounds 2 --ready output:ready --keep ledger --busy-file working \
  --work 'touch "$SCRATCH/job"' \
  --check 'cd "$SCRATCH"; [ ! -e ledger ] || tail -n 1 ledger | grep -qx end' -- sh -c "
  trap 'rm -f job working; exit 0' TERM; sleep 0.1; echo ready
  while :; do
    if [ -e job ]; then
      mv job working; sleep 0.1; sleep 0.1; echo begin >> ledger
      for i in 1 2 3 4 5 6 7 8; do sleep 0.1; done; echo end >> ledger; rm working
    else sleep 0.05; fi
  done"
expect_line out '^startup +A '
expect_line out '^idle +A '
expect_line out '^busy +F '
expect_line out '^F: busy, [4-9][0-9][0-9]ms in$'
expect_line out '^  failed its check: '
expect_no_line out '^F: busy, 0s in'

# This takes a job of 1.6 s from a file or a connection. Told to stop in the middle of one, it notes
# which half it had reached.
cat > halves.py <<'END'
import os, signal, socket, sys, time

folder, port = sys.argv[1:]
began = None

def stop(*_):
    if began:
        with open(f"{folder}/halves", "a") as file:
            print("first" if time.time() - began < 0.7 else "second", file=file)
    os._exit(0)

signal.signal(signal.SIGTERM, stop)
listener = socket.create_server(("127.0.0.1", int(port)))
listener.settimeout(0.01)
time.sleep(0.2)
print("ready", flush=True)
while True:
    try: connection = listener.accept()[0]
    except TimeoutError:
        if not os.path.exists("job"): continue
        os.rename("job", "working")
        connection = open("working")
    with connection:
        began = time.time()
        time.sleep(1.6)
        began = None
    if os.path.exists("working"): os.remove("working")
END

expect_both_halves() {
  : > halves
  card 0 --rounds 2 --ready output:ready --keep working --work-wait 0s "$@" -- \
    python3 "$PWD/halves.py" "$PWD" "$PORT"
  [ "$(xargs < halves)" = 'first first second second' ] || fail "it was stopped in: $(cat halves)"
}

# The job ends with the busy file if there is one, and otherwise with the work command.
expect_both_halves --busy-file working --work 'touch "$SCRATCH/job"; sleep 600'
expect_both_halves --work "sleep 1; curl -s $URL; :"

# That's its own process, unless it leaves the job to a child.
expect_both_halves --work "sleep 600 & curl -s $URL; :"
expect_both_halves --work "(sleep 0.2; curl -s $URL) &"

#!/bin/sh
# Whenever a command's time is running out, the tester takes its output about as promptly as cat
# would, however it's written, and is at rest while there's none.
set -eu
. "$(dirname "$0")/helpers.sh"

# This adds a line to `verdicts`. It takes turns between the tester and cat, so that a slow or a
# crowded machine holds both up alike.
cat > probe.py <<'END'
import fcntl, os, random, statistics, subprocess, sys, time

verdicts, keeper = sys.argv[1:]
def stat(pid): return open(f"/proc/{pid}/stat").read().rsplit(")", 1)[1].split()
tester = stat(keeper)[1]
faults = []

# This is more than the pipe holds, so it's over only once the reader has made room.
def time_to_print(pipe, piece):
    count = fcntl.fcntl(pipe, fcntl.F_GETPIPE_SZ) // len(piece) + 1
    began = time.perf_counter()
    for _ in range(count): os.write(pipe, piece)
    return time.perf_counter() - began

draw = random.Random(1)
with subprocess.Popen(["cat"], stdin=subprocess.PIPE, stdout=subprocess.DEVNULL) as cat:
    for kind, longest_pause in [("a steady stream", 0.0002), ("bursts", 0.004)]:
        samples = []
        for _ in range(100):
            piece = b"\n" * int(2 ** draw.uniform(11, 17))
            pause = draw.uniform(0, longest_pause)
            took = []
            for pipe in [1, cat.stdin.fileno()]:
                os.write(pipe, piece[:4096])
                time.sleep(pause)
                took.append(time_to_print(pipe, piece))
            samples.append((took[0] - took[1], took[1]))
        delay, usual = map(statistics.median, zip(*samples))
        if delay > max(0.00015, usual):
            faults.append(f"held up {kind} by {delay * 1e6:.0f}us a pipeful")

def cpu_time(): return sum(map(int, stat(tester)[11:13])) / os.sysconf("SC_CLK_TCK")
def expect_rest(state):
    before, began = cpu_time(), time.monotonic()
    time.sleep(0.4)
    load = (cpu_time() - before) / (time.monotonic() - began)
    if load > 1 / 3: faults.append(f"used {load:.0%} of a core with the output {state}")

expect_rest("silent")
os.close(1)
os.close(2)
expect_rest("closed")
with open(verdicts, "a") as file: print(", ".join(faults) or "ok", file=file)
END

# The parent of a command's shell is its keeper, whose own parent is the tester.
probe="python3 '$PWD/probe.py' '$PWD/verdicts' \$PPID"

# The first run is plain. After that, the service does $1 as it starts, and $2 when it's told to stop.
write_numbered_service <<'END'
[ "$run" != 0 ] || set -- : :
trap "$2; exit 0" TERM
eval "$1"
echo ready
while :; do sleep 0.05; done
END

# probed WHO TRIAL STARTING STOPPING ARGUMENTS...
probed() {
  who=$1 trial=$2 starting=$3 stopping=$4
  shift 4
  : > verdicts
  card 0 --trial "$trial" --ready output:ready --patience 2m --grace 4m --linger 2m --work-wait 2m \
    "$@" -- sh "$PWD/service.sh" "$starting" "$stopping"
  [ "$(cat verdicts)" = ok ] || echo "$who: the tester $(cat verdicts)" >> faults
}

# probed_work WHO STOPPING has the work command print once the service has made the file `stopping`.
probed_work() {
  probed "$1" busy:0s : "$2" --busy-file working --keep working --keep stopping \
    --work 'cd "$SCRATCH"; touch working; until [ -e stopping ]; do sleep 0.05; done; exec '"$probe"
}

: > faults
probed 'the check' idle:0s : : --check "exec $probe"
probed_work 'the work, after the service' 'touch stopping'
probed_work 'the work, beside a stopping service' \
  "touch stopping; until [ -s '$PWD/verdicts' ]; do sleep 0.05; done"
probed 'a starting service' idle:0s "$probe" :
probed 'a startup trial' startup:2s "$probe; while :; do sleep 0.05; done" :
probed 'a stopping service' idle:0s : "exec $probe"
probed 'a lingering child' idle:0s : "$probe & :"
[ ! -s faults ] || fail "$(cat faults)"

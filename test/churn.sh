#!/bin/sh
# Processes that come and go while /proc is being read don't upset the tester.
set -eu
. "$(dirname "$0")/helpers.sh"

# This never gets ready, so its processes and their descriptors are scanned until patience runs out.
card 2 --ready "port:$PORT" --patience 5s -- sh -c 'while :; do /bin/true & /bin/true; wait; done'
expect_line err "didn't show port:$PORT"

# Nor do files that come and go, or change their kind, while the scratch folder is being listed.
cat > churn.py <<'END'
import os, shutil
os.chdir(os.environ["SCRATCH"])
def make(kind, name):
    if kind == 0: os.makedirs(f"{name}/below")
    if kind == 1: open(name, "w").close()
    if kind == 2: os.symlink("0/below", name)
for turn in range(10**9):
    for number in range(8):
        name = f"{number}"
        if os.path.isdir(name) and not os.path.islink(name): shutil.rmtree(name)
        elif os.path.lexists(name): os.remove(name)
        make([0, 0, 1, 0, 2][(turn + number) % 5], name)
    open("working", "w").close()
END
set --
for _ in $(seq 20); do set -- "$@" --trial busy:0s; done
card 0 "$@" --ready output:ready --work 'python3 churn.py' --work-wait 0s --busy-file working \
  --keep '*' -- sh -c 'trap exit\ 0 TERM; echo ready; while :; do sleep 0.05; done'
expect_work 0 0 20

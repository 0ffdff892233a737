#!/bin/sh
# A large tree of any shape is graded in good time. This takes about a minute, so the gate leaves it
# out. Run it in an empty folder, with the built program's path in PROGRAM.
set -eu
. "$(dirname "$0")/../test/helpers.sh"

# in_time SCRIPT ARGUMENTS... grades a service that runs SCRIPT.
in_time() {
  script=$1
  shift
  timeout -s KILL 60 "$PROGRAM" --trial idle:0s --patience 60s --ready output:ready "$@" -- python3 -uc '
import os, time
def nest(top):
    os.chdir(os.environ["SCRATCH"])
    for name in [top] + ["in"] * 2999:
        os.mkdir(name)
        os.chdir(name)
'"$script"'
print("ready")
time.sleep(600)' > out 2> err || [ $? = 1 ] || fail "$script: there was no report within a minute"
  expect_nothing_left
}

in_time 'nest("junk")'
expect_line out 'left 3,?000 stray files: junk, junk/in, '

# Lasting data may be as deep, and be declared in any way.
in_time 'nest("junk"); nest("data"); open("a.db", "w")' --keep '**/*.db' --keep 'logs/*' --keep other
expect_line out 'left 3,?000 stray files: junk, junk/in, '

in_time 'nest("data"); os.chdir(os.environ["SCRATCH"]); os.symlink("data", "current"); os.mkdir("junk")' \
  --keep current
expect_line out 'left 1 stray file: junk$'

# Or it may be behind a great many links.
in_time '
for number in range(3000):
    open(f"{number}.blob", "w"), open(f"{number}.tmp", "w")
    os.symlink(f"{number}.blob", f"{number}.db")' --keep '*.db'
expect_line out 'left 3,?000 stray files: 0.tmp, 1.tmp, '

# A prepared folder may be as deep, and none of it is litter.
python3 -c '
import os
for name in ["prepared"] + ["in"] * 3000:
    os.mkdir(name)
    os.chdir(name)
open("table", "w")'
in_time 'os.mkdir("in/junk")' --from prepared
expect_line out 'left 1 stray file: in/junk$'

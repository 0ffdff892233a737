#!/bin/sh
# The evidence isn't read until every thread of the service has stopped.
set -eu
. "$(dirname "$0")/helpers.sh"

# A thread can't stop while it's starting a process. This one's process makes the busy file, and then
# waits at a named pipe. The argument says which thread takes the job, while the other sleeps.
service='
import os, sys, threading, time

def take_job():
    while not os.path.exists("job"): time.sleep(0.01)
    os.posix_spawn("/bin/true", ["true"], {}, file_actions=[
        (os.POSIX_SPAWN_OPEN, 8, "working", os.O_CREAT, 0o600),
        (os.POSIX_SPAWN_OPEN, 9, "gate", os.O_RDONLY, 0)])
    rest()

def rest(): time.sleep(600)

os.mkfifo("gate")
with open("pid", "w") as file: print(os.getpid(), file=file)
first, second = (take_job, rest) if sys.argv[1] == "first" else (rest, take_job)
threading.Thread(target=second).start()
print("ready")
first()'

# This waits for SIGSTOP, does $1, and lets the held thread go. The kernel gives that signal to the
# first thread, so either that one has stopped by then, or it's held and the signal is pending.
work() {
  echo 'cd "$SCRATCH"; touch job
    until grep -qE "^(State:.T|ShdPnd:.*40000$)" /proc/"$(cat pid)"/status; do sleep 0.01; done
    sleep 0.3; '"$1"'; : > gate'
}

under_load() {
  card "$1" --trial busy:0s --patience 60s --ready output:ready --busy-file working --keep '*' \
    --work "$(work "$2")" -- python3 -uc "$service" "$thread"
}

for thread in first second; do
  under_load 3 'rm working'
  expect_line out '^busy +untested'
  expect_line out 'the work was over before the service could be caught at it'

  # If it's still busy once both have stopped, the trial counts.
  under_load 1 :
  expect_line out '^busy +C +1 of 1'
done

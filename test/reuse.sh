#!/bin/sh
# A stranger that inherits the number of one of the service's processes is left alone, and isn't
# taken for the service. The tester is held still while the numbers change hands.
set -eu
. "$(dirname "$0")/helpers.sh"

# A number is got back by using up all the others.
if [ "$(cat /proc/sys/kernel/pid_max)" -gt 131072 ]; then
  echo "this machine has too many process numbers to go through" > "$SKIP_FILE"
  exit 0
fi

# The first run just gets ready. The next has a child, and both exit once there's a file `go`.
# Any retry exits at once.
cat > service.sh <<'END'
if mkdir "$1/once" 2> /dev/null; then echo ready; exec sleep 600; fi
if [ -e "$1/go" ]; then exit; fi
trap 'touch "$1/signaled"' TERM
sleep 600 &
echo $$ $! > "$1/numbers"
echo ready
sleep 0.5
touch "$1/waiting"
until [ -e "$1/go" ]; do sleep 0.02; done
kill $!
wait
END

cat > swap.py <<'END'
"""swap.py FOLDER CUE COMMAND...: runs the tester, and swaps the service for strangers on cue."""
import os, signal, subprocess, sys, threading, time

folder, cue, *command = sys.argv[1:]

def wait_until(condition):
    deadline = time.time() + 60
    while not condition():
        if time.time() > deadline: sys.exit("gave up waiting")
        time.sleep(0.01)

def state(pid):
    with open(f"/proc/{pid}/stat") as file: return file.read().rpartition(") ")[2][0]

def use_a_number():
    thread = threading.Thread()
    thread.start()
    thread.join()
    return thread.native_id

def start_stranger(wanted):
    """Forks, and returns the child's number. If it's wanted, that child leads a group and stays."""
    pid = os.fork()
    if pid == 0:
        if os.getpid() in wanted:
            os.setsid()
            os.execvp("sleep", ["sleep", "300"])
        os._exit(0)
    if pid not in wanted: os.waitpid(pid, 0)
    return pid

def take_numbers(wanted, strangers):
    deadline = time.time() + 90
    while wanted:
        if time.time() > deadline:
            with open(os.environ["SKIP_FILE"], "w") as file:
                print("other programs kept taking the process numbers", file=file)
            sys.exit(77)
        last = use_a_number()
        while any(0 < number - last < 100 for number in wanted):
            last = start_stranger(wanted)
            if last in wanted:
                wanted.remove(last)
                strangers.append(last)

# Linux doesn't hand out a number below 300 twice.
while use_a_number() < 500: pass

strangers = []
tester = subprocess.Popen(command)
try:
    wait_until(lambda: os.path.exists(f"{folder}/{cue}"))
    tester.send_signal(signal.SIGSTOP)
    os.waitpid(tester.pid, os.WUNTRACED)
    with open(f"{folder}/numbers") as file: numbers = {int(word) for word in file.read().split()}
    open(f"{folder}/go", "w").close()
    take_numbers(numbers, strangers)

    tester.send_signal(signal.SIGCONT)
    print("exit code", tester.wait(30))
    for pid in strangers:
        wait_until(lambda: state(pid) not in "RD")
        print("left alone" if state(pid) == "S" else f"a stranger is in state {state(pid)}")
finally:
    for pid in strangers: os.kill(pid, signal.SIGKILL)
    tester.kill()
END

# swapped CUE TRIAL
swapped() {
  mkdir "$1"
  code=0
  python3 swap.py "$PWD/$1" "$1" "$PROGRAM" --trial "$2" --grace 10m --patience 60s \
    --ready output:ready -- sh "$PWD/service.sh" "$PWD/$1" > out 2> err || code=$?
  [ "$code" != 77 ] || exit 0
  [ "$code" = 0 ] || fail "$1: the swap failed"
  [ "$(grep -c '^left alone$' out)" = 2 ] || fail "$1: the strangers weren't both left alone"
  expect_nothing_left
}

# The service exits between its first signal and its second.
swapped signaled idle:0s:5m
expect_line out '^idle +A +1 of 1 +0 '
expect_line out '^exit code 0$'

# It exits before its moment, and the tester then tells it to stop all the same.
swapped waiting idle:5m
expect_line out 'the service exited before it was signaled'
expect_line out '^exit code 3$'

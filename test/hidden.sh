#!/bin/sh
# Leftovers that are easy to overlook are found too.
set -eu
. "$(dirname "$0")/helpers.sh"

# leaves SCRIPT ARGUMENTS... grades a service that runs SCRIPT before it's ready, and never tidies up.
leaves() {
  script=$1
  shift
  card 1 --trial idle:0s --ready output:ready "$@" -- python3 -uc '
import ctypes, fcntl, os, signal, threading, time

def in_child(prepare, then=lambda: time.sleep(600)):
    done, tell = os.pipe()
    if os.fork() == 0:
        prepare()
        os.write(tell, b".")
        then()
    os.read(done, 1)

def touch(name): open(name, "w").close()
'"$script"'
print("ready")
time.sleep(600)'
}

leaves 'touch(".hidden"); os.mkdir("empty"); os.mkfifo("pipe"); os.symlink("nowhere", "dangling")'
expect_line out 'left 4 stray files: \.hidden, dangling, empty, pipe$'

# A name needn't be UTF-8, whether it's litter or lasting data.
leaves 'os.mkdir(b"kept\xff"); touch(b"kept\xff/x"); os.mkdir(b"kept\xfe"); touch(b"kept\xfe/x")' \
  --keep "$(printf 'kept\377')"
expect_line out 'left 2 stray files: kept'

leaves 'in_child(os.setsid, then=lambda: os.kill(os.getpid(), signal.SIGSTOP))'
expect_line out '^idle +D'
expect_line out 'left 1 process running'

# A process whose first thread has exited looks like a zombie.
leaves '
in_child(lambda: threading.Thread(target=time.sleep, args=[600]).start(),
         then=lambda: ctypes.CDLL(None).pthread_exit(None))'
expect_line out '^idle +D'
expect_line out 'left 1 process running: python'

# Each survivor's locks are found, fcntl ones too, and even on a file that has been removed.
leaves '
def lock(name): fcntl.lockf(os.open(name, os.O_CREAT | os.O_WRONLY), fcntl.LOCK_EX)
in_child(lambda: lock("a.lock"))
in_child(lambda: lock("b.lock"))
os.remove("b.lock")' --keep a.lock
expect_line out 'left 2 locks held: .*a\.lock \(by pid'
expect_line out 'left 2 locks held: .*a removed file \(by pid'

# So are those of a survivor whose first thread has exited.
leaves '
def prepare():
    fcntl.flock(os.open("a.lock", os.O_CREAT), fcntl.LOCK_EX)
    threading.Thread(target=time.sleep, args=[600]).start()
in_child(prepare, then=lambda: ctypes.CDLL(None).pthread_exit(None))' --keep a.lock
expect_line out 'left 1 lock held: a\.lock \(by pid'

#!/bin/sh
# A blocked signal counts as handled only if the service meant to block it.
set -eu
. "$(dirname "$0")/helpers.sh"

# dies_under_load CODE SCRIPT grades a service that always ends by dying of SIGTERM. Its
# take_job(SIGNALS) waits for a job, blocks those signals, and shows that it's busy.
dies_under_load() {
  card "$1" --trial busy:0s --grace 60s --patience 60s --ready output:ready \
    --work 'touch "$SCRATCH/job"' --busy-file working --keep job --keep working -- python3 -uc '
import os, threading, time
from signal import *

def take_job(blocked):
    print("ready")
    while not os.path.exists("job"): time.sleep(0.01)
    pthread_sigmask(SIG_BLOCK, blocked)
    open("working", "w").close()

def compute(seconds):
    end = time.process_time() + seconds
    while time.process_time() < end: pass
'"$2"
}

# The C library does this around each new thread. Here it's drawn out, so that it's sure to be hit.
dies_under_load 1 '
take_job([])
while True:
    pthread_sigmask(SIG_BLOCK, valid_signals())
    compute(0.002)
    pthread_sigmask(SIG_SETMASK, [])'
expect_line out 'died of SIGTERM in the middle of its work'

# The kernel gives the signal to any thread that will take it.
dies_under_load 1 '
threading.Thread(target=time.sleep, args=[600]).start()
take_job([SIGTERM])
time.sleep(600)'
expect_line out 'died of SIGTERM in the middle of its work'

# This takes the signal and raises it again, as a handler might.
dies_under_load 0 '
take_job([SIGTERM])
sigwait([SIGTERM])
pthread_sigmask(SIG_SETMASK, [])
raise_signal(SIGTERM)'

# Any handler counts, even one that only raises the signal again, as Node's and Go's own do.
dies_under_load 0 '
signal(SIGTERM, lambda *_: (signal(SIGTERM, SIG_DFL), raise_signal(SIGTERM)))
take_job([])
time.sleep(600)'

# These hold off every signal until their work is done.
for rest_of_work in 'time.sleep(2)' 'compute(1)'; do
  dies_under_load 0 "
take_job(valid_signals())
while SIGTERM not in sigpending(): pass
$rest_of_work
pthread_sigmask(SIG_SETMASK, [])"
done

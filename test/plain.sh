#!/bin/sh
# A service responds to the tester as it does to a plain kill.
set -eu
. "$(dirname "$0")/helpers.sh"

# Python's main thread doesn't wake if the signal is given to one of the others.
card 0 $(seq -f '--trial=idle:%gms' 0 10 70) --grace 2s --ready output:ready -- python3 -c '
import signal, threading
stop = threading.Event()
signal.signal(signal.SIGTERM, lambda *_: stop.set())
for _ in range(16): threading.Thread(target=stop.wait).start()
print("ready", flush=True)
stop.wait()'
expect_line out '^idle +A +8 of 8 '

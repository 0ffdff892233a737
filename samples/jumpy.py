#!/usr/bin/env python3
"""Tidies up after one signal, but its handler works only once, so a second one cuts that short."""
import os
import signal
import sys
import time


def stop(number, _frame):
    signal.signal(number, signal.SIG_DFL)
    time.sleep(0.8)
    os.remove("service.pid")
    sys.exit()


signal.signal(signal.SIGTERM, stop)
with open("service.pid", "w") as pid_file:
    print(os.getpid(), file=pid_file)
time.sleep(0.2)
print("ready", flush=True)
while True:
    time.sleep(1)

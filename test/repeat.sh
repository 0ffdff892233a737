#!/bin/sh
# Every command that a report prints repeats its own failure, when a shell runs it.
set -eu
. "$(dirname "$0")/helpers.sh"

# Its litter tells which signals it got, whether it had work, and what its arguments were.
cat > 'odd service.py' <<'END'
#!/usr/bin/env python3
import os, signal, sys, time, zlib

stops = [signal.SIGTERM, signal.SIGHUP]
signal.pthread_sigmask(signal.SIG_BLOCK, stops)
open("it's lasting", "w").close()
print("it's up", flush=True)
while not (first := signal.sigtimedwait(stops, 0.05)):
    if os.path.exists("job"): os.rename("job", "working")
second = signal.sigtimedwait(stops, 2)
state = "busy" if os.path.exists("working") else "idle"
signals = "-".join(signal.Signals(got.si_signo).name for got in [first, second] if got)
open(f"{state}-{signals}-{zlib.crc32(ascii(sys.argv[1:]).encode())}", "w").close()
END
chmod +x 'odd service.py'

set -- '' --help '$HOME `id` * \' "\"it's\"" "$(printf 'caf\351')"
arguments=$(python3 -c 'import sys, zlib; print(zlib.crc32(ascii(sys.argv[1:]).encode()))' "$@")
card 1 --trial idle:0s --trial idle:5ms:10ms --trial busy:1500us --trial busy:0s:1ms \
  --ready "output:it's up" --work 'touch "$SCRATCH/job"' --busy-file working --signal hup \
  --keep working --keep "it's *" --grace 1m30s --patience 60s -- './odd service.py' "$@"
mv out report

# expect_repeat HEADING LITTER runs the command that's under that heading in the report.
expect_repeat() {
  LC_ALL=C sed -n "/^$1\$/,/^  repeat: /p" report > failure
  expect_line failure "^  left 1 stray file: $2-$arguments\$"

  code=0
  sh -c "$(LC_ALL=C sed -n 's/^  repeat: //p' failure)" > out 2> err || code=$?
  [ "$code" = 1 ] || fail "the command to repeat '$1' exited with $code"
  LC_ALL=C sed -n '/^[A-F]: /,$p' out | cmp - failure || fail "'$1' wasn't repeated, or not alone"
  expect_nothing_left
}

expect_repeat 'C: idle, 0s in' idle-SIGHUP
expect_repeat 'C: idle, 5ms in, and again 10ms later' idle-SIGHUP-SIGHUP
expect_repeat 'C: busy, 1.5ms in' busy-SIGHUP
expect_repeat 'C: busy, 0s in, and again 1ms later' busy-SIGHUP-SIGHUP

#!/bin/sh
# Wherever the tester is interrupted, it clears up, prints no report and ends by that signal.
set -eu
. "$(dirname "$0")/helpers.sh"

# The service has a child in another session, and makes the file $1 when it reaches stage $2. It
# stays at that stage, and so does the tester.
cat > service.sh <<'END'
cue=$1 stage=$2
if [ "$stage" != first-run ] && mkdir "$cue.once" 2> /dev/null; then
  echo ready
  exec sleep 600
fi
setsid sleep 600 &
case $stage in
  first-run) touch "$cue"; exec sleep 600 ;;
  shutdown) trap 'touch "$cue"' TERM ;;
  linger) trap '(sleep 0.3; touch "$cue") & exit' TERM ;;
  work | check) trap 'touch stopped; exit' TERM ;;
esac
echo ready
while :; do sleep 0.05; done
END

# A terminal sends its signals to the whole process group.
interrupt='
import os, signal, subprocess, sys, time
name, cue, *command = sys.argv[1:]
number = signal.Signals[name]
signal.signal(number, signal.SIG_DFL)
tester = subprocess.Popen(command, start_new_session=True)
try:
    deadline = time.time() + 60
    while not os.path.exists(cue) and time.time() < deadline: time.sleep(0.01)
    assert os.path.exists(cue), "the stage was never reached"
    os.killpg(tester.pid, number)
    assert tester.wait(30) == -number, f"the tester ended with {tester.returncode}"
finally:
    tester.kill()'

for stage in first-run shutdown linger; do
  for signal in SIGINT SIGTERM SIGHUP; do
    cue=$PWD/$stage-$signal
    python3 -c "$interrupt" "$signal" "$cue" "$PROGRAM" --trial idle:0s --ready output:ready \
      --patience 5m --grace 5m --linger 5m -- sh "$PWD/service.sh" "$cue" "$stage" > out 2> err ||
      fail "$signal during the $stage"
    expect_no_report "$signal during the $stage"
    expect_nothing_left
  done
done

# The work command and the check make the cue themselves, once the service has stopped.
for stage in work check; do
  for signal in SIGINT SIGTERM SIGHUP; do
    cue=$PWD/$stage-$signal
    stay='cd "$SCRATCH"; touch working; until [ -e stopped ]; do sleep 0.05; done
      setsid sleep 600 & sleep 0.5; touch "'$cue'"; sleep 600'
    if [ "$stage" = work ]; then wait=5m work=$stay; else wait=0s work='touch "$SCRATCH/working"'; fi
    python3 -c "$interrupt" "$signal" "$cue" "$PROGRAM" --trial busy:0s --ready output:ready \
      --busy-file working --work "$work" --work-wait "$wait" --check "$stay" --patience 5m \
      --linger 10ms -- sh "$PWD/service.sh" "$cue" "$stage" > out 2> err ||
      fail "$signal during the $stage"
    expect_no_report "$signal during the $stage"
    expect_nothing_left
  done
done

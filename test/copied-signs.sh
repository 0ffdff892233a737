#!/bin/sh
# A file that the tester copied is never taken for the service's sign.
set -eu
. "$(dirname "$0")/helpers.sh"

mkdir -p prepared/run
echo old > prepared/run/up

card 2 --from prepared --trial idle:0s --keep current --ready file:current/up -- \
  sh -c 'ln -s run current; exec sleep 600'
expect_line err 'run/up'
expect_no_report

# Each of these leaves the copied file at current/up, and does nothing to show a sign of its own.
cat > ways <<'END'
ln -s run current
ln -s "$SCRATCH/run" current
ln -s run other; ln -s other current
ln -s "../${SCRATCH##*/}/./run" current
mv run current
mv run other; ln -s other current
END

# And these reach it by a link of its own, or after changing it.
cat ways - > ready-ways <<'END'
mkdir current; ln -s ../run/up current/up
mkdir current; ln run/up current/up
echo starting > run/up; ln -s run current
END

while read -r way; do
  for trial in startup:5s idle:0s busy:0s; do
    # In the first run, the sign is the service's own.
    rm -rf once
    card 2 --from prepared --trial "$trial" --work : --keep '*' --ready file:current/up -- sh -c "
      if mkdir '$PWD/once' 2> /dev/null; then mkdir current; touch current/up; else $way; fi
      exec sleep 600" < /dev/null
    expect_line err "^report-card: can't use the prepared folder: \"prepared/run/up\": it's the --ready"
    expect_no_report "$way"
  done
done < ready-ways

# on_job CODE PATIENCE ACTION grades a service that does ACTION when it gets its job.
on_job() {
  card "$1" --from prepared --trial busy:0s --patience "$2" --ready output:ready --keep '*' \
    --work 'touch "$SCRATCH/job"; sleep 600' --work-wait 0s --busy-file current/up -- \
    sh -c "echo ready; until [ -e job ]; do sleep 0.02; done; $3; exec sleep 600" < /dev/null
}

# Nor is it a sign of work.
while read -r way; do
  on_job 3 1s "$way"
  expect_line out '^busy +untested '
done < ways

# A job that came from the prepared folder may be moved into place as the busy file.
on_job 1 10s 'mkdir current; mv run/up current/up'
expect_line out '^busy +C +1 of 1 .*busy file'

# A sign that the service makes still counts, even beside a copied file or as a link to their folder.
own_sign() {
  card 0 --from prepared --trial idle:0s --keep '*' --ready "file:$1" -- sh -c "$2; exec sleep 600"
}
own_sign current/new 'ln -s run current; touch current/new'
own_sign current 'ln -s run current'
own_sign up 'rm run/up; echo new > up'
own_sign up 'mv run/up up'

# An old pid file can't be the sign, though the service would write it again.
echo 4242 > prepared/service.pid
card 2 --from prepared --trial idle:0s --ready file:service.pid -- \
  sh -c 'echo $$ > service.pid; exec sleep 600'
expect_line err 'service\.pid'
expect_no_report

# A copied busy file doesn't show that the service is at rest either.
echo 'job 7' > prepared/working
card 3 --from prepared --trial idle:0s --patience 2s --busy-file working --ready output:ready -- \
  sh -c 'echo ready; exec sleep 600'
expect_report <<'END'
phase  grade     counted  twice  slowest  evidence
idle   untested  0 of 1   0      -

Overall: untested

Untested

idle, 1 trial: nothing showed that the service was in this phase
  | ready
END

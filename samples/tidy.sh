#!/bin/sh
# A well-behaved service. It takes a job when the file `job` appears, has the file `working` while
# it does that job, and keeps lasting data in data/. Told to stop, it finishes its job and tidies up.
stop=
trap 'stop=yes' TERM INT
echo $$ > service.pid
mkdir data
sleep 0.4
echo ready

until [ "$stop" ]; do
  if [ -e job ]; then
    mv job working
    sleep 0.4
    echo done >> data/log
    rm working
  else
    sleep 0.05
  fi
done

rm service.pid

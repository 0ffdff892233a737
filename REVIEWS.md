# Reviews

## 2027-01-06, at ffaff6d

Tried on the built program, as root only:
- `--from` with odd names (not UTF-8, 255 bytes, newlines, nested alike), 20,000 files, a 10 GB file,
  a sparse file, a folder that changes during the copy, and a folder or `$TMPDIR` named through links.
- `--keep` with odd patterns and thousands of links, and the longest waits that the options take.
- Services that remove or replace their folder, signal their group or their parent, close their
  output or print a gigabyte, or leave locks on removed files, pipes and folders.
- README.md's `tidy.sh` run and its request loop, a Node server, each stop signal, and the tester
  under nohup, on a terminal and as its own service.

### Bugs

**1. A prepared folder with 8 KB of data takes eight minutes, if a file in it is large and sparse.**

    mkdir prepared; echo hi > prepared/data.mdb; truncate -s 100G prepared/data.mdb
    report-card --from prepared --ready output:ready -- sh -c 'sleep 0.3; echo ready; exec sleep 60'

It should take seconds: `cp -a` copies that folder in 4 ms. Databases that map a file of a fixed size,
and disk images, have such files. It took 471 s on ext4, which is about 35 s before each launch. With
just `--trial idle:0s` it took 65 s. The grades were right. README.md and NOTES.md give no such limit.

**2. A process can outlive the tester even if it wasn't "only just started".** This one is minor.

    cat > service.sh <<'END'
    #!/bin/sh
    trap 'setsid sleep 9.321 & sleep 2; kill -9 $PPID; exit' TERM
    echo ready; while :; do sleep .05; done
    END
    chmod +x service.sh
    sh -c 'sleep 1 & exec report-card --trial idle:0s --ready output:ready -- ./service.sh'
    pgrep -fx 'sleep 9.321'

Nothing should be left, by rule 5 in NOTES.md. README.md excused only a process that had just been
started when the service killed its parent, and these had run for two seconds. The `sleep`s of both
runs were still there after the tester ended. The grade was an F, for "died of SIGKILL", with no word
of a survivor. README.md now gives the gap as it is.

### Known gaps, for the owner to decide

Each of these follows README.md or NOTES.md, and was seen. Those that NOTES.md calls settled are left out.

- **A service that sometimes hangs while starting can pass.** One that never got ready in one of its
  seven launches, but died of the signal, got `Overall: A` and exit code 0, with "the service didn't
  get ready" under Untested. Should that be a hang, under rule 4?
- **So can a crash that isn't the main process's.** A service whose worker was made to die of SIGSEGV
  on the way out got an A. So did one that answered the first run's signal with status 139, as a
  wrapper script reports a crash.
- **A server that drops its requests gets an A with the obvious loops.** A Node server with no handler
  got "1 finished" with `while curl -fsS …; do :; done`, and "1 unknown" with `while :; do curl …; done`.
  Both gave exit code 0.
- **`--ready output:ready` matches "already".** A service that printed "data folder already exists,
  recovering", three seconds before "ready", was counted as idle during its recovery.
- **Startup is timed in the first run alone.** A service that started in 50 ms then, and in 450 ms
  later, got an A with 6 of 6, though a signal from 100 to 400 ms in would have left a file.
- **Idle can count under load.** A service that forks a child for 7 ms of computing every 10 ms, with
  SIGCHLD ignored, was "ready and quiet".
- **Busy can count with no work.** With `--work 'sleep 3'`, a service that began computing by itself
  was counted as busy.
- **The work command can hide a stray file during `--linger`.** One that removed the busy file 0.3 s
  in turned a C into an A, once the service also had a child that took 0.4 s to exit.
- **A stale pid file in the prepared folder is never reported,** though the service rewrites it and
  leaves it behind. If it's also the `--ready` file, the folder is refused, which is NOTES.md's open
  question.
- **Copied files get new times, in the order of their names.** An `index` that was a day newer than
  its `table` came out older, so a service that compares them would take it to be stale.
- **Suspending the tester lowers a grade.** Stopping it for 1.5 s gave a B to a half-second exit, with
  `--grace 2s`.

One message could do harm too. With `--from`, a service that exits in its first run gets "it starts in
a copy of the prepared folder, so give it absolute paths". An author who follows that for the data's
path points the service at the original.

## 2027-01-07, at 794a4da

This one looked where the last didn't. Tried on the built program, as root only:
- What the pause does to a service: threaded Python and C ones, event loops, and up to 4,000 threads.
- Go and Java servers, 1,000 children, 4,000 sockets, a crowded processor, and just 64 descriptors.
- What the commands inherit, odd statuses and fatal signals, core dumps, and killing the tester's group.
- Odd links, devices, far-off file times, `.git` and `.env` in a prepared folder, odd spellings of
  `--from` and `$TMPDIR`, options given twice, and repeat commands with odd times.
- Which moments the trials really reach, and a service that hides its descriptors.

### Bugs

**1. A threaded service that stops properly gets an F for hanging.**

    cat > pool.py <<'END'
    import signal, threading
    stop = threading.Event()
    signal.signal(signal.SIGTERM, lambda *_: stop.set())
    for _ in range(4): threading.Thread(target=stop.wait).start()
    print("ready", flush=True)
    stop.wait()
    END
    report-card --ready output:ready -- python3 "$PWD/pool.py"

Idle should be an A. Sent a plain SIGTERM, as by `docker stop`, this exited promptly with status 0 in
100 tries of 100. The tester gave idle an F in seven tests of seven, each with one to three trials of
"was still running after 5s, and had to be killed". One worker thread is enough, and a C service whose
main thread sleeps until its handler sets a flag got an F too. Sending SIGSTOP, SIGTERM and SIGCONT by
hand hung it in 72 tries of 100. The pause is settled, but its only stated limit is that a service has
to retry after EINTR, which this one does. Nothing tells the author that the hang comes from the test.

**2. A service with nothing to do passes the busy phase, on load that the tester gave it.**

    cat > tick.c <<'END'
    #include <signal.h>
    #include <sys/epoll.h>
    #include <time.h>
    #include <unistd.h>
    static void stop(int number) { _exit(0); }
    int main(void) {
      struct epoll_event event;
      int poller = epoll_create1(0);
      signal(SIGTERM, stop);
      usleep(200000);
      write(1, "ready\n", 6);
      for (;;) {
        epoll_wait(poller, &event, 1, 1000);
        for (clock_t start = clock(); clock() - start < 5000;) {}  // 5 ms of housekeeping
      }
    }
    END
    gcc -o tick tick.c
    report-card --ready output:ready --work 'sleep 2' -- ./tick

Busy should be untested, with exit code 3, by SPEC.md and rule 2. The work command never reaches the
service, which uses 0.5% of a core when it's left alone, and waits again after EINTR as README.md asks.
In three tests of three, busy got an A with 6 of 6, for "was computing while the work command ran".
The report said "Work: 6 finished", and the exit code was 0. With 2 ms of housekeeping, busy was
untested. Unlike the service in the last review's gap, this one never gets busy by itself.

**3. A `--keep` that matches 50,000 links adds 80 s to a trial.** This one is minor.

    cat > links.py <<'END'
    import os, time
    os.makedirs("data/blobs"); os.mkdir("data/names")
    for n in range(50000):
        open(f"data/blobs/{n}", "w").close(); os.symlink(f"../blobs/{n}", f"data/names/{n}")
    print("ready", flush=True); time.sleep(600)
    END
    report-card --trial idle:0s --keep 'data/names/*' --ready output:ready -- python3 "$PWD/links.py"

It should take about as long as with `--keep data`, which is 9 s. It took 89 s for that one trial, and
16 s with 20,000 links. The grade was right.

### Gaps, for the owner to decide

Each of these was seen, and none is ruled out by README.md or NOTES.md.

- **Only the first 50 ms of a job are tried by default.** A service whose one-second job left its
  ledger half written from 100 ms on got `Overall: A`, with a `--check` that catches that.
  `--trial busy:150ms` gave an F. Neither README.md nor the report says where the busy moments fall.
- **A slow first run can leave most of the startup untried.** A service that took 8 s more in its first
  run, as one that compiles itself does, and 300 ms later, got an A with 6 of 6 after 18 retries.
  Without the slow run it got a C, for a file that it leaves from 50 ms on. The test also took 56 s.
- **A second `--check` silently replaces the first.** `--check false --check true` got an A, though
  `--keep` and `--trial` add up when they're repeated.
- **`--ready port:` never sees a service that hides its descriptors.** NOTES.md gives that gap only for
  locks. With root's overrides dropped, a listening service that had turned off `PR_SET_DUMPABLE` got
  code 2 and "the service didn't show port:8125".

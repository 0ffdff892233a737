# Reviews

## 2027-01-06, at ffaff6d

Tried on the built program, as root only:
- `--from` with odd names (not UTF-8, 255 bytes, newlines, nested alike), 20,000 files, a 10 GB file,
  a sparse file, a folder that changes during the copy, and a folder or `$TMPDIR` named through links.
- `--keep` with odd patterns and thousands of links, and the longest waits that the options take.
- Services that remove or replace their folder, signal their group or their parent, close their
  output or print a gigabyte, or leave locks on removed files, pipes and folders.
- README.md's `tidy.sh` run and its request loop, a Node server, each stop signal, and the tester
  under nohup, on a terminal and as its own service.

### Bugs

**1. A prepared folder with 8 KB of data takes eight minutes, if a file in it is large and sparse.**

    mkdir prepared; echo hi > prepared/data.mdb; truncate -s 100G prepared/data.mdb
    report-card --from prepared --ready output:ready -- sh -c 'sleep 0.3; echo ready; exec sleep 60'

It should take seconds: `cp -a` copies that folder in 4 ms. Databases that map a file of a fixed size,
and disk images, have such files. It took 471 s on ext4, which is about 35 s before each launch. With
just `--trial idle:0s` it took 65 s. The grades were right. README.md and NOTES.md give no such limit.

**2. A process can outlive the tester even if it wasn't "only just started".** This one is minor.

    cat > service.sh <<'END'
    #!/bin/sh
    trap 'setsid sleep 9.321 & sleep 2; kill -9 $PPID; exit' TERM
    echo ready; while :; do sleep .05; done
    END
    chmod +x service.sh
    sh -c 'sleep 1 & exec report-card --trial idle:0s --ready output:ready -- ./service.sh'
    pgrep -fx 'sleep 9.321'

Nothing should be left, by rule 5 in NOTES.md. README.md excused only a process that had just been
started when the service killed its parent, and these had run for two seconds. The `sleep`s of both
runs were still there after the tester ended. The grade was an F, for "died of SIGKILL", with no word
of a survivor. README.md now gives the gap as it is.

### Known gaps, for the owner to decide

Each of these follows README.md or NOTES.md, and was seen. Those that NOTES.md calls settled are left out.

- **A service that sometimes hangs while starting can pass.** One that never got ready in one of its
  seven launches, but died of the signal, got `Overall: A` and exit code 0, with "the service didn't
  get ready" under Untested. Should that be a hang, under rule 4?
- **So can a crash that isn't the main process's.** A service whose worker was made to die of SIGSEGV
  on the way out got an A. So did one that answered the first run's signal with status 139, as a
  wrapper script reports a crash.
- **A server that drops its requests gets an A with the obvious loops.** A Node server with no handler
  got "1 finished" with `while curl -fsS …; do :; done`, and "1 unknown" with `while :; do curl …; done`.
  Both gave exit code 0.
- **`--ready output:ready` matches "already".** A service that printed "data folder already exists,
  recovering", three seconds before "ready", was counted as idle during its recovery.
- **Startup is timed in the first run alone.** A service that started in 50 ms then, and in 450 ms
  later, got an A with 6 of 6, though a signal from 100 to 400 ms in would have left a file.
- **Idle can count under load.** A service that forks a child for 7 ms of computing every 10 ms, with
  SIGCHLD ignored, was "ready and quiet".
- **Busy can count with no work.** With `--work 'sleep 3'`, a service that began computing by itself
  was counted as busy.
- **The work command can hide a stray file during `--linger`.** One that removed the busy file 0.3 s
  in turned a C into an A, once the service also had a child that took 0.4 s to exit.
- **A stale pid file in the prepared folder is never reported,** though the service rewrites it and
  leaves it behind. If it's also the `--ready` file, the folder is refused, which is NOTES.md's open
  question.
- **Copied files get new times, in the order of their names.** An `index` that was a day newer than
  its `table` came out older, so a service that compares them would take it to be stale.
- **Suspending the tester lowers a grade.** Stopping it for 1.5 s gave a B to a half-second exit, with
  `--grace 2s`.

One message could do harm too. With `--from`, a service that exits in its first run gets "it starts in
a copy of the prepared folder, so give it absolute paths". An author who follows that for the data's
path points the service at the original.

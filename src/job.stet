// Runs one of the author's commands in a process group of its own, and clears away all that it
// starts.
import error
import exec
import net
import tasks
import unix
import ./family { Family }
import ./grading { Exit }
import ./output { Output }
import ./proc
import ./scratch { Scratch }

// How long a process gets to disappear after SIGKILL.
pub const kill_wait = 10s

// At a relaxed pace, how long the tester sleeps when no command has printed anything.
const output_nap = 500us

// At a prompt pace, a read of less than this is a trickle, and is followed by a nap that's too
// short for one to fill a pipe. Waking for each short line would slow the command that prints them.
const trickle_bytes = 1024
const trickle_nap = 20us

// How often the tester looks for the end of a command that it's finishing or killing. Every run
// waits for that, and it usually takes only a few milliseconds.
const exit_interval = 1ms

// The most that a pipe can hold, unless root has raised the system's limit.
const pipe_capacity = 1 << 20

// How a wait reads output. A `prompt` one wakes as soon as there's any, so it's the one to use
// while a command's time is running out. A `relaxed` one sleeps on, even if a command has filled
// its pipe.
pub type Pace = prompt | relaxed

// How many bytes a read found, and the pipe that more may come from, unless that has been closed.
pub data Reading { size: Int = 0, open_pipe: net.ConnId? = none }

pub type Job {
  child: exec.Child,
  pipe: net.ConnId,
  pub family: Family,
  pub readonly output: Output,
}

// Has orphans come to this program if a service kills its own keeper, so that `kill_strays` can
// reach them. That's only safe if this program has no children from before it began, as it may
// after a shell's exec, since their orphans would come too.
pub fn adopt_strays() {
  claim before Exec.adopt_orphans() {
    last proc.all returned listing
      and last Process.pid returned tester
      and not listing.any(process => process.parent == tester)
  }

  own_pid = Process.pid()
  if proc.all().any(process => process.parent == own_pid) { return }
  if Exec.adopt_orphans() is :failed(cause) { fail error.other("can't adopt orphans: {cause}") }
}

pub fn kill_strays() {
  tasks.uncanceled(forever, () => exec.stop_adopted(:kill, 0s)) catch cause {
    // :invalid means that `adopt_strays` chose not to adopt any.
    if cause is not :invalid {
      fail error.other("stray processes couldn't be killed: {cause}")
    }
  }
}

// Starts `words` in `folder`, with `variables` added to the environment.
pub fn Job.start(
  words: [Text],
  folder: Path?,
  variables: [exec.Variable],
  awaited_output: Text? = none,
) -> Job {
  require not words.is_empty()

  // The keeper waits forever, so that the tester sees the survivors before anything kills them.
  options = exec.Start {
    output: :pipe,
    error: :same_as_output,
    group: :tree(forever),
    folder,
    env: copy variables,
  }

  child = match exec.start(exec.any_program(words[0], words[1..]), options) {
    :started(started) => started
    :not_runnable => fail error.other("can't run {words[0]}: it isn't a program")
    :failed(cause) => fail error.other("can't run {words[0]}: {cause}")
  }

  pipe = Exec.stream(child, :output) else panic("the output is a pipe")
  family = find_family(child)
  Job { child, pipe, family, output: Output.new(awaited_output) }
}

// Starts the work command or the check. It runs where the tester was run, so that its own files
// aren't taken for the service's, and finds the service's folder in $SCRATCH.
pub fn Job.start_shell(command: Str, scratch: Scratch, variables: [exec.Variable] = []) -> Job {
  scratch_variable = exec.Variable { name: "SCRATCH", value: scratch.name }
  Job.start(["/bin/sh", "-c", "--", command], none, [scratch_variable] + variables)
}

fn find_family(child: exec.Child) -> Family {
  if Family.of(Exec.pid(child)) is some(family) and not Exec.has_ended(child) { return family }

  // That's normal for a quick command, but otherwise its leftovers would go unseen.
  if tasks.limit_waits(kill_wait, () => Exec.wait_without_reaping(child)) is not :exited {
    fail error.other("can't follow the command's processes in /proc")
  }

  Family.extinct()
}

// Reads what the command has printed so far, without waiting.
pub fn Job.read_output(edit self) -> Reading {
  var chunk = List<u8>(), open_pipe: net.ConnId? = none
  while Net.read_some(@pipe, edit chunk, pipe_capacity - chunk.size) is :ok(count) {
    if count == 0 {
      open_pipe = @pipe
      break
    }
  }

  if not chunk.is_empty() { @output.add(chunk) }
  Reading { size: chunk.size, open_pipe }
}

// Whether the command and everything that it started have exited.
pub fn Job.has_ended(self) -> Bool { Exec.has_ended(@child) }

// Whether the command's own process is still running.
pub fn Job.is_running(self) -> Bool { @family.living_founder() is not none }

// Gives the command's own process up to `limit` to end, and then kills whatever is left.
pub fn Job.finish(edit self, limit: Duration) -> Exit {
  claim Job.sweep called

  // It has an ending of its own only if it was seen to have ended before anything was killed.
  claim before Job.is_running(_) { Job.sweep never called and kill_strays never called }
  claim if succeeds {
    last Job.is_running returned was_running
      and last Job.sweep returned some(ending)
      and result == if was_running { :hung } else { ending }
  }

  has_exited = @wait_for_exit(limit, exit_interval, () => Reading {}) catch e {
    _ = @sweep()
    fail e
  }

  exit = @sweep() else panic("nothing has swept the command yet")
  kill_strays()
  if has_exited { exit } else { :hung }
}

// Lets time pass, and keeps reading the output. `read_other` does the same for any command that's
// running beside it.
pub fn Job.wait(edit self, time: Duration, pace: Pace, read_other: fn() -> Reading) {
  deadline = Clock.monotonic() + time
  while Clock.monotonic() < deadline {
    readings = [@read_output(), read_other()]
    size = readings.sum(reading => reading.size)
    left = deadline - Clock.monotonic()
    match pace {
      :prompt if size == 0 => wait_for_output(readings, left)
      :relaxed if size == 0 => _ = tasks.sleep(min(output_nap, left))
      else => {
        // During any other kind of sleep, each write would still wake this process.
        if pace is :prompt and size < trickle_bytes { Timer.block_core(min(trickle_nap, left)) }
        _ = tasks.sleep(0s)  // This lets an interruption arrive.
      }
    }

    if tasks.is_canceled() { fail error.other("interrupted") }
  }
}

// Sleeps for `limit`, or until a pipe that was open has output or closes. `tasks.limit_waits` would
// round the limit to milliseconds, which is too coarse for the gap between two signals.
fn wait_for_output(readings: [Reading], limit: Duration) {
  pipes = readings.filter_map(reading => reading.open_pipe)
  if pipes.is_empty() {
    _ = Timer.sleep(limit)
  } else {
    _ = tasks.race(() => Net.wait_for_any(pipes, []), () => Timer.sleep(limit))
  }
}

// Returns whether the command's own process ended within `limit`. It looks once every `interval`.
pub fn Job.wait_for_exit(
  edit self,
  limit: Duration,
  interval: Duration,
  read_other: fn() -> Reading,
) -> Bool {
  claim if succeeds {
    last Job.is_running returned was_running and result == not was_running
  }

  deadline = Clock.monotonic() + limit
  while @is_running() {
    if Clock.monotonic() >= deadline { return false }
    @wait(min(interval, deadline - Clock.monotonic()), :prompt, read_other)
  }

  true
}

// Kills whatever is left, and returns how the command's own process ended. Returns none if the job
// had been swept already.
pub fn Job.sweep(edit self) -> Exit? {
  claim if succeeds { Job.kill_family returned _ and exec.wait_for_end called }
  claim if succeeds { exec.wait_for_end never returned :timed_out }

  // The group is signaled only while the keeper is there to say whose it is.
  claim before Exec.signal(_, sent, _) { last Exec.has_ended returned false and sent is :kill }

  tasks.uncanceled(forever, () => {
    @kill_family()

    // A process that keeps forking and exiting can outrun a scan of /proc, but not its keeper.
    if not @has_ended() { _ = Exec.signal(@child, :kill, true) }
    _ = @read_output()
    match tasks.limit_waits(kill_wait, () => exec.wait_for_end(@child)) {
      :exited(code) => some(Exit.status(code))
      :killed(signal) => some(Exit.signal(signal))
      :gone => none
      :timed_out => fail error.other("the command's processes couldn't all be killed")
    }
  })
}

fn Job.kill_family(edit self) {
  claim if succeeds {
    Family.refresh called and not @family.members.any(member => member.is_alive())
  }

  deadline = Clock.monotonic() + kill_wait
  loop {
    @family.refresh()
    survivor = @family.living().first() else return
    if Clock.monotonic() > deadline {
      fail error.other("process {survivor.id.pid} ({survivor.name}) couldn't be killed")
    }

    @family.kill()
    _ = tasks.sleep(exit_interval)
  }
}

// One run of the service, in a scratch folder of its own.
import error
import exec
import io
import tasks
import ./connections
import ./copies { Copies }
import ./evidence { BusyFile, Load, Look, Meter, Work }
import ./family { Family }
import ./grading { Dismissal, Exit, WorkEnding }
import ./job { Job }
import ./options { Options }
import ./prepared
import ./proc
import ./scratch { Scratch }
import ./worker { Worker }

// How often the tester looks at a service that it's waiting for.
pub const poll_interval = 2ms

pub type Service {
  pub readonly options: Options,
  pub readonly scratch: Scratch,
  pub readonly copies: Copies,
  pub job: Job,
  launched: MonotonicTime,
  pub readonly was_ready: Bool = false,
  meter: Meter = Meter.new(),
  worker: Worker? = none,
}
  claim every method { identical(@options, old @options) }
  claim every method { identical(@scratch, old @scratch) }
  claim every method { identical(@copies, old @copies) }

  // A service that has been ready never looks as if it were starting again.
  claim every method {
    if old @was_ready { @was_ready }
  }

  // Nor is its work forgotten.
  claim every method {
    if old @worker is not none { @worker is not none }
  }

pub spec fn Service.has_had_work(self) -> Bool { @worker is not none }

// Launches the service and calls `use`. However that ends, the service's processes and its folder
// are gone afterward.
pub fn with_service<T: Owned, E>(options: Options, use: fn(edit Service) -> T fails E) -> T {
  claim after launch(_, _, _) returned _ { Service.sweep called }

  // The service is launched once, and only when its own folder has been filled.
  claim launch.calls.size <= 1
  claim before launch(_, folder, copied) {
    last copies.fill(given, filled) returned made
      and identical(given, options)
      and identical(filled, folder)
      and identical(made, copied)
  }

  claim before io.with_temp_folder(_) { options.from is none or prepared.check_is_apart returned _ }

  if options.from is some(from) { prepared.check_is_apart(from.path()) }
  io.with_temp_folder(path => {
    scratch = Scratch.at(path)
    var service = launch(options, scratch, copies.fill(options, scratch)) catch e {
      scratch.make_removable()
      fail e
    }

    outcome = use(edit service) catch e {
      service.sweep()
      fail e
    }

    service.sweep()
    outcome
  })
}

fn launch(options: Options, scratch: Scratch, take copies: Copies) -> Service {
  claim if succeeds { identical(result.options, options) }
  claim if succeeds { identical(result.copies, old copies) }
  claim if succeeds { not result.was_ready and not result.has_had_work() }

  // The author means ./service from where the tester was run, and not from the scratch folder.
  var words: List<Text> = options.command
  if words[0].has('/') and not words[0].starts_with("/") {
    words[0] = "{io.real_path(".")}/{words[0]}"
  }

  variables = [
    exec.Variable { name: "SCRATCH", value: scratch.name },
    exec.Variable { name: "TMPDIR", value: scratch.name },
  ]

  awaited: Text? = if options.ready is :output(text) { text } else { none }
  job = Job.start(words, scratch.path, variables, awaited)
  Service { options, scratch, copies, job, launched: Clock.monotonic() }
}

fn Service.sweep(edit self) {
  claim if succeeds {
    Job.sweep.calls.size == if @has_had_work() { 2 } else { 1 }
  }

  claim if succeeds { job.kill_strays returned _ }

  _ = @job.sweep()
  @stop_work()
  job.kill_strays()
  @scratch.make_removable()
}

pub fn Service.start_work(edit self, look_before: Look) {
  claim if succeeds {
    @worker is some(worker) and worker.look_before == look_before
  }

  @worker = Worker.start(@options, @scratch, @job.family.members, look_before)
}

pub fn Service.stop_work(edit self) {
  claim before Job.sweep(swept) { old @worker is some(worker) and identical(swept, worker.job) }

  if edit @worker is some(worker) { _ = worker.job.sweep() }
}

// Holds the work command still until `resume_work`, so that it can neither end nor hang up. The
// service itself is never paused, since that would break some of its waits, and give the signal to
// whichever of its threads woke first.
pub fn Service.pause_work(self) {
  claim before Family.pause(paused) {
    @worker is some(worker) and identical(paused, worker.job.family)
  }

  if @worker is some(worker) { worker.job.family.pause() }
}

pub fn Service.resume_work(self) {
  claim before Family.resume(resumed) {
    @worker is some(worker) and identical(resumed, worker.job.family)
  }

  if @worker is some(worker) { worker.job.family.resume() }
}

// Whether the work command's own process is still running.
pub fn Service.is_work_running(self) -> Bool { @worker is some(worker) and worker.job.is_running() }

// Gives the work command its time to end. Returns none if the service was given no work.
pub fn Service.finish_work(edit self, outlasted_signal: Bool) -> WorkEnding? {
  claim if succeeds { (result is not none) == (old self).has_had_work() }
  claim if succeeds and result is some(work) {
    work.outlasted_signal == outlasted_signal
      and last Job.finish returned exit
      and work.exit == exit
  }

  edit worker = @worker else return none
  worker.finish(@options.work_wait, outlasted_signal)
}

pub fn Service.last_work_output(self) -> List<Text> {
  if @worker is some(worker) { worker.job.output.last_lines() } else { [] }
}

pub fn Service.age(self) -> Duration { Clock.monotonic() - @launched }

// Whether its main process is still running.
pub fn Service.is_running(self) -> Bool { @job.is_running() }

// Lets time pass, and keeps reading the output, so that a full pipe doesn't hold the service up.
pub fn Service.wait(edit self, time: Duration) {
  deadline = Clock.monotonic() + time
  while Clock.monotonic() < deadline {
    var has_printed = @job.read_output()
    if edit @worker is some(worker) and worker.job.read_output() { has_printed = true }
    nap = if has_printed { 0s } else { min(deadline - Clock.monotonic(), 500us) }
    if tasks.sleep(nap) is not :woke { fail error.other("interrupted") }
  }
}

// Whether it has ever shown its sign of being ready.
pub fn Service.has_been_ready(edit self) -> Bool {
  claim if succeeds { result == @was_ready }
  claim if succeeds and not old @was_ready {
    match @options.ready {
      :output(_) => Job.read_output called and result == @job.output.has_awaited
      :file(path) => last Copies.finds_ready_file(_, _, sought) returned found
        and sought == path
        and result == found
      :tcp_port(number) =>
        last Service.listens_on(_, sought) returned found and sought == number and result == found
    }
  }

  _ = @job.read_output()
  if not @was_ready {
    @was_ready = match @options.ready {
      :output(_) => @job.output.has_awaited
      :file(path) => @copies.finds_ready_file(@scratch, path)
      :tcp_port(number) => @listens_on(number)
    }
  }

  @was_ready
}

// Another program that listens on the same port doesn't count.
fn Service.listens_on(edit self, port: Int) -> Bool {
  @job.family.refresh()
  connections.listens_on(@job.family.members, port)
}

// Does the slow part of a look ahead of it, and returns the load.
pub fn Service.survey(edit self) -> Load {
  load = @measure_load()
  if edit @worker is some(worker) { worker.follow(@job.family.members) }
  load
}

// Measures the load of all its processes.
fn Service.measure_load(edit self) -> Load {
  if not @has_been_ready() { return :unclear }
  @job.family.refresh()
  var cpu_time = 0s
  for member in @job.family.members { cpu_time += member.cpu_time }
  is_runnable = @job.family.members.any(member => {
    proc.threads(member.id.pid).any(thread => thread.state == 'R')
  })

  @meter.measure(@age(), cpu_time, is_runnable)
}

// This is quick, so that what it sees is still true an instant later.
pub fn Service.look(edit self, load: Load) -> Look {
  claim if succeeds {
    Service.has_been_ready called and result.has_been_ready == @was_ready
  }

  claim if succeeds {
    result.load == load and (result.work is not none) == @has_had_work()
  }

  claim if succeeds and result.busy_file is :present {
    @options.busy_file is some(path) and Copies.look_at_busy_file(_, _, path) returned :present
  }

  work: Work? = if edit @worker is some(worker) { worker.look(@job.family.members) } else { none }
  busy_file: BusyFile = match @options.busy_file {
    none => :undeclared
    some(path) => @copies.look_at_busy_file(@scratch, path)
  }

  Look { has_been_ready: @has_been_ready(), load, busy_file, work }
}

// The main process and its threads at one moment, which say how it would take a signal.
pub data Stance { main: proc.Stat, threads: List<proc.Stat> }

// Returns none if the main process has exited.
pub fn Service.stance(self) -> Stance? {
  main = try @job.family.living_founder()
  Stance { main, threads: proc.threads_with_waits(main.id.pid) }
}

// Sends the signal that tells it to stop, and returns whether it was still there to get it.
pub fn Service.tell_to_stop(self) -> Bool { @job.family.signal_founder(@options.signal.kind) }

pub fn Service.has_yet_to_take_signal(self) -> Bool {
  @job.family.living_founder() is some(main)
    and proc.is_pending(main.id.pid, @options.signal.kind.number)
}

// Returns whether its main process exited within that time.
pub fn Service.wait_for_exit(edit self, limit: Duration) -> Bool {
  deadline = Clock.monotonic() + limit
  while @is_running() {
    if Clock.monotonic() >= deadline { return false }
    @wait(min(poll_interval, deadline - Clock.monotonic()))
  }

  true
}

// Gives its children their time to exit, once its main process is gone.
pub fn Service.wait_for_children(edit self) {
  deadline = @age() + @options.linger
  while not @job.has_ended() and @age() < deadline { @wait(poll_interval) }
}

// Kills whatever the service has left running, and returns how its main process ended.
pub fn Service.clear_away(edit self) -> Exit {
  claim before Job.sweep(swept) { identical(swept, old @job) }
  claim if succeeds { last Job.sweep returned some(ending) and result == ending }

  exit = @job.sweep() else panic("nothing has swept the service yet")
  job.kill_strays()
  exit
}

// Stops a run that counts toward no phase. It gets as long as a graded one, since killing it or its
// children could leave something outside its folder that would spoil the next trial.
pub fn Service.dismiss(edit self, has_stalled: Bool = false) -> Dismissal {
  claim if succeeds { (result.stalled_for is not none) == has_stalled }
  claim if succeeds { result.was_signaled == Service.tell_to_stop returned true }
  claim if succeeds { result.signal == @options.signal.kind.number }

  // A service that had to be killed has hung, and any other is judged on how it really ended.
  claim if succeeds and Service.kill_main called { result.exit == :hung }
  claim if succeeds and Service.kill_main never called {
    last Job.sweep returned some(ending) and result.exit == ending
  }

  was_signaled = @tell_to_stop()
  has_hung = was_signaled and not @wait_for_exit(@options.grace)
  if has_hung { @kill_main() }
  @stop_work()
  @wait_for_children()
  exit = @job.sweep() else panic("nothing has swept the service yet")
  Dismissal {
    signal: u8(@options.signal.kind.number),
    grace: @options.grace,
    was_signaled,
    stalled_for: if has_stalled { @options.patience } else { none },
    exit: if has_hung { :hung } else { exit },
    last_output: @job.output.last_lines(),
  }
}

// Kills the main process alone, as a supervisor would once the grace period is over.
pub fn Service.kill_main(edit self) {
  if @job.family.signal_founder(:kill) { _ = @wait_for_exit(job.kill_wait) }
}

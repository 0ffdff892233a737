// One run of the service, in a scratch folder of its own.
import exec
import io
import ./connections
import ./copies { Copies }
import ./evidence { BusyFile, Load, Look, Meter, Work }
import ./family { Family }
import ./grading { Dismissal, Exit, WorkEnding }
import ./job { Job, Reading }
import ./options { Options }
import ./prepared
import ./proc
import ./scratch { Scratch }
import ./worker { Worker }

part service/looks, service/stopping

// How often the tester looks at a service that it's waiting for.
pub const poll_interval = 2ms

pub type Service {
  pub readonly options: Options,
  pub readonly scratch: Scratch,
  pub readonly copies: Copies,
  pub job: Job,
  launched: MonotonicTime,
  pub readonly was_ready: Bool = false,
  meter: Meter = Meter.new(),
  worker: Worker? = none,
}
  claim every method { identical(@options, old @options) }
  claim every method { identical(@scratch, old @scratch) }
  claim every method { identical(@copies, old @copies) }

  // A service that has been ready never looks as if it were starting again.
  claim every method {
    if old @was_ready { @was_ready }
  }

  // Nor is its work forgotten.
  claim every method {
    if old @worker is not none { @worker is not none }
  }

pub spec fn Service.has_had_work(self) -> Bool { @worker is not none }

// Launches the service and calls `use`. However that ends, the service's processes and its folder
// are gone afterward.
pub fn with_service<T: Owned, E>(options: Options, use: fn(edit Service) -> T fails E) -> T {
  claim after launch(_, _, _) returned _ { Service.sweep called }

  // The service is launched once, and only when its own folder has been filled.
  claim launch.calls.size <= 1
  claim before launch(_, folder, copied) {
    last copies.fill(given, filled) returned made
      and identical(given, options)
      and identical(filled, folder)
      and identical(made, copied)
  }

  claim before io.with_temp_folder(_) { options.from is none or prepared.check_is_apart returned _ }

  if options.from is some(from) { prepared.check_is_apart(from.path()) }
  io.with_temp_folder(path => {
    scratch = Scratch.at(path)
    var service = launch(options, scratch, copies.fill(options, scratch)) catch e {
      scratch.make_removable()
      fail e
    }

    outcome = use(edit service) catch e {
      service.sweep()
      fail e
    }

    service.sweep()
    outcome
  })
}

fn launch(options: Options, scratch: Scratch, take copies: Copies) -> Service {
  claim if succeeds { identical(result.options, options) }
  claim if succeeds { identical(result.copies, old copies) }
  claim if succeeds { not result.was_ready and not result.has_had_work() }

  // The author means ./service from where the tester was run, and not from the scratch folder.
  var words: List<Text> = options.command
  if words[0].has('/') and not words[0].starts_with("/") {
    words[0] = "{io.real_path(".")}/{words[0]}"
  }

  variables = [
    exec.Variable { name: "SCRATCH", value: scratch.name },
    exec.Variable { name: "TMPDIR", value: scratch.name },
  ]

  awaited: Text? = if options.ready is :output(text) { text } else { none }
  job = Job.start(words, scratch.path, variables, awaited)
  Service { options, scratch, copies, job, launched: Clock.monotonic() }
}

fn Service.sweep(edit self) {
  claim if succeeds {
    Job.sweep.calls.size == if @has_had_work() { 2 } else { 1 }
  }

  claim if succeeds { job.kill_strays returned _ }

  _ = @job.sweep()
  @stop_work()
  job.kill_strays()
  @scratch.make_removable()
}

pub fn Service.start_work(edit self, look_before: Look) {
  claim if succeeds {
    @worker is some(worker) and worker.look_before == look_before
  }

  @worker = Worker.start(@options, @scratch, @job.family.members, look_before)
}

pub fn Service.stop_work(edit self) {
  claim before Job.sweep(swept) { old @worker is some(worker) and identical(swept, worker.job) }

  if edit @worker is some(worker) { _ = worker.job.sweep() }
}

// Whether the work command's own process is still running.
pub fn Service.is_work_running(self) -> Bool { @worker is some(worker) and worker.job.is_running() }

// Gives the work command its time to end. Returns none if the service was given no work.
pub fn Service.finish_work(edit self, outlasted_signal: Bool) -> WorkEnding? {
  claim if succeeds { (result is not none) == (old self).has_had_work() }
  claim if succeeds and result is some(work) {
    work.outlasted_signal == outlasted_signal
      and last Job.finish returned exit
      and work.exit == exit
  }

  edit worker = @worker else return none
  worker.finish(@options.work_wait, outlasted_signal)
}

pub fn Service.last_work_output(self) -> List<Text> {
  if @worker is some(worker) { worker.job.output.last_lines() } else { [] }
}

pub fn Service.age(self) -> Duration { Clock.monotonic() - @launched }

// Whether its main process is still running.
pub fn Service.is_running(self) -> Bool { @job.is_running() }

// Lets time pass, and keeps reading its output and the work command's.
pub fn Service.wait(edit self, time: Duration) {
  @job.wait(time, :prompt, () => read_work_output(edit @worker))
}

// Lets time pass between two looks for a phase. Once it's ready, the pace is relaxed, or a service
// that prints without end would never be quiet enough to count as idle, and work that prints a lot
// could be over before its moment.
pub fn Service.wait_to_look(edit self, time: Duration) {
  @job.wait(time, if @was_ready { :relaxed } else { :prompt }, () => read_work_output(edit @worker))
}

// Returns whether its main process exited within that time.
pub fn Service.wait_for_exit(edit self, limit: Duration) -> Bool {
  @job.wait_for_exit(limit, poll_interval, () => read_work_output(edit @worker))
}

fn read_work_output(edit worker: Worker?) -> Reading {
  if edit worker is some(started) { started.job.read_output() } else { Reading {} }
}

// The runs that count toward no phase: the first run, the timing run, and any attempt that missed
// its moment.
import unix
import ./approach
import ./card { Miss, MissReason, UncountedFailure, UncountedRun }
import ./grading { Dismissal }
import ./options { Options }
import ./plan { Trial }
import ./proc
import ./service { Service, poll_interval, with_service }

// The first run or the timing run, each of which is made to time something.
pub data Run { kind: UncountedRun, finding: Finding, dismissal: Dismissal }
pub type Finding = timed(Duration) | missed(Miss)

// `job_time` is none if the job wasn't timed, or couldn't be.
pub data Timings { startup_time: Duration, job_time: Duration?, runs: List<Run> }

pub data WontStart { problem: Text, last_output: List<Text> = [] }

// The timing run is stopped at this trial's moment, so that this repeats any failure in it.
const timing_trial = Trial { phase: :busy, delay: plan.longest_job }

// Whether any uncounted run has failed so far.
pub spec fn has_failed_a_dismissal() -> Bool {
  any Service.dismiss(_) returned dismissal { dismissal.has_failed() }
}

// Makes the first run, and the timing run if that's needed. Fails if the service can't be tested.
pub fn time_service(options: Options) -> Timings {
  // How each run ended is passed on.
  claim if succeeds {
    every Service.dismiss(_) returned ended { result.runs.any(run => run.dismissal == ended) }
  }

  claim if succeeds {
    result.runs.any(run => run.dismissal.has_failed()) == has_failed_a_dismissal()
  }

  // The first run is made even if the author chose the trials, to see that the service starts.
  check_signal(options)
  first = make_run(options, :first)
  startup_time = match first.finding {
    :timed(took) => took
    :missed(miss) => fail wont_start(options, miss)
  }

  // With one round, the only busy moment is the job's start.
  needs_timing = options.trials.is_empty() and options.work is not none and options.rounds > 1
  if not needs_timing {
    return Timings { startup_time, job_time: none, runs: [first] }
  }

  timing = make_run(options, :timing)
  job_time: Duration? = if timing.finding is :timed(length) { length } else { none }
  Timings { startup_time, job_time, runs: [first, timing] }
}

fn make_run(options: Options, kind: UncountedRun) -> Run {
  proved require kind is :first | :timing

  claim if succeeds { Service.wait_for_children returned _ }

  // How it ended is passed on, and it has failed if it hung while starting or stopping.
  claim if succeeds {
    every Service.dismiss(_) returned ended { result.dismissal == ended }
  }

  claim if succeeds { result.dismissal.has_failed() == has_failed_a_dismissal() }
  claim if succeeds and (Service.kill_main called or watch failed MissReason.never_ready) {
    result.dismissal.has_failed()
  }

  with_service(options, (edit service) => {
    took = watch(edit service, kind) catch MissReason(reason) {
      (miss, dismissal) = give_up(edit service, reason)
      return Run { kind, finding: :missed(miss), dismissal }
    }

    Run { kind, finding: :timed(took), dismissal: service.dismiss() }
  })
}

// Returns the time that this kind of run is made to measure.
fn watch(edit service: Service, kind: UncountedRun) -> Duration {
  if kind is :timing { watch_job(edit service) } else { watch_startup(edit service) }
}

// Stops a run that missed what it was waiting for, and returns the miss and how the service ended.
pub fn give_up(edit service: Service, reason: MissReason) -> (Miss, Dismissal) {
  _ = service.job.read_output()  // If it has just exited, this says why.
  work_output = service.last_work_output().map(line => "work: {line}")
  miss = Miss { reason, last_output: service.job.output.last_lines() + work_output }
  (miss, service.dismiss(has_stalled: reason is :never_ready))
}

// Returns none if the run didn't fail. Every trial's command makes a first run, so `first_trial`
// repeats a failure in that.
pub fn Run.failure(self, first_trial: Trial) -> UncountedFailure? {
  if not @dismissal.has_failed() { return none }
  trial = if @kind is :timing { timing_trial } else { first_trial }
  UncountedFailure { trial, dismissal: @dismissal, run: @kind }
}

// A child is started with the other stop signals as usual, but it would inherit an ignored SIGTERM,
// and be blamed for not hearing it.
fn check_signal(options: Options) {
  if options.signal is :term
      and proc.stat(Process.pid()) is some(tester)
      and tester.ignores(options.signal.kind.number) {
    fail WontStart {
      problem: "the tester was started with SIGTERM ignored, which the service would inherit. Try `env --default-signal=TERM`",
    }
  }
}

// Returns the time that the service took to get ready.
fn watch_startup(edit service: Service) -> Duration {
  approach.wait_until_ready(edit service)
  took = service.age()
  if not service.is_running() { fail MissReason.exited }
  took
}

fn wont_start(options: Options, miss: Miss) -> WontStart {
  problem = if miss.reason is :never_ready {
    "the service didn't show {options.ready} within {options.patience}"
  } else {
    folder = if options.from is none { "an empty folder" } else { "a copy of the prepared folder" }
    "the service exited by itself. It has to stay in the foreground, and it starts in {folder}, so give it absolute paths"
  }

  WontStart { problem, last_output: miss.last_output }
}

// Returns the time from the first evidence of a job to its end, or `longest_job` if that's less.
fn watch_job(edit service: Service) -> Duration {
  approach.reach(edit service, :busy)
  began = service.age()
  was_command_running = service.is_work_running()
  while service.age() < began + plan.longest_job and is_at_job(edit service, was_command_running) {
    service.wait_to_look(poll_interval)
  }

  length = min(service.age() - began, plan.longest_job)
  _ = service.wait_for_exit(began + timing_trial.delay - service.age())
  length
}

// A work command ends with its own process, unless that left the whole job to its children.
fn is_at_job(edit service: Service, was_command_running: Bool) -> Bool {
  look = approach.look_now(edit service)
  if look.busy_file is not :undeclared { return look.busy_file is :present }
  if was_command_running { return service.is_work_running() }
  look.work is some(work) and not work.is_over
}

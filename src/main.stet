// report-card --ready SIGN [OPTIONS] -- SERVICE [ARGUMENTS]
import cli
import error
import io
import sockets
import system
import tasks
import unix
import ./card { Card }
import ./check
import ./family { Family }
import ./grading { Phase }
import ./job
import ./options { Options }
import ./plan { Trial }
import ./prepared
import ./report
import ./service { Service }
import ./trial
import ./uncounted
import ./worker { Worker }

// A signal that the tester sends by number always goes with the process's start time.
claim never uses ProcessControl.signal except [ProcessControl.signal_exact]

// No other code may signal a process, or adopt one that would later be killed as a stray.
claim never uses ProcessControl.signal except [
  Family.signal_founder,
  Family.kill,
  Family.pause,
  Family.resume,
]

claim never uses Exec.signal except [job.Job.sweep, job.kill_strays]
claim never uses Exec.adopt_orphans except [job.adopt_strays]

// Only the work command is ever paused.
claim never uses Family.pause except [Service.pause_work, Worker.follow]
claim never uses Family.resume except [Service.resume_work, Worker.follow]

// Every command is started for a service, and is swept away with it or before it.
claim never uses job.Job.start except [service.launch, Service.start_work, check.run]
claim never uses service.launch except [service.with_service]

// Every run is the first run, the timing run or an attempt at a trial.
claim never uses service.with_service except [uncounted.make_run, trial.run]

fn choose_trials(options: Options, startup_time: Duration, job_time: Duration?) -> List<Trial> {
  claim if succeeds and not options.trials.is_empty() { result == options.trials }
  claim if succeeds and options.trials.is_empty() {
    last plan.trials(rounds, _, length) returned planned
      and rounds == options.rounds
      and length == job_time
      and result == planned
  }

  are_chosen = not options.trials.is_empty()
  if are_chosen { options.trials } else { plan.trials(Int(options.rounds), startup_time, job_time) }
}

fn run_trials(options: Options, trials: [Trial], earlier_runs: [uncounted.Run]) -> Card {
  // Each trial is on the card once, under its own phase and with its own second signal.
  claim if succeeds {
    every phase: Phase, gap: Duration? {
      result.count_of(phase, gap) == trials.count(each => each.phase == phase and each.gap == gap)
    }
  }

  // No shutdown that was watched is left off the card.
  claim if succeeds {
    every trial.watch_shutdown(_, _, _) returned shutdown {
      result.hits.any(hit => hit.shutdown == shutdown)
    }
  }

  // Nor is a failure in an uncounted run, and none is made up.
  claim if succeeds {
    result.uncounted_failures.is_empty()
      == not (earlier_runs.any(earlier => earlier.dismissal.has_failed())
        or uncounted.has_failed_a_dismissal())
  }

  claim if succeeds and Service.kill_main called { result.verdict() == :failed }
  claim if succeeds and trial.has_given_up_on_a_startup() { result.verdict() == :failed }
  claim if succeeds and options.check is not none { trial.has_checked_every_shutdown() }

  claim if succeeds {
    every planned in trials { Trial.attempts(planned, _) called }
  }

  claim before trial.run(_, attempts, _) { last Trial.attempts returned made and made == attempts }

  // A retry aims earlier, unless the author chose the moment.
  claim before Trial.attempts(_, keeps_moment) { keeps_moment == not options.trials.is_empty() }

  are_chosen = not options.trials.is_empty()
  var card = Card {
    uncounted_failures: earlier_runs.filter_map(earlier => earlier.failure(trials[0])),
  }

  for index, planned in trials {
    if Terminal.is_terminal(:error) {
      io.print_error("trial {index + 1} of {trials.size}: {planned}")
    }

    trial.run(options, planned.attempts(keeps_moment: are_chosen), edit card)
  }

  card
}

fn tester_name() -> Text {
  if Process.program_name() is :ok(name) { name } else { "report-card" }
}

fn run(options: Options) -> u8 {
  claim if succeeds {
    every trial.watch_shutdown(_, _, _) returned shutdown { shutdown.grade() == :a or result == 1 }
  }

  // With --check, no counted trial goes unchecked, and the run fails unless every check passed.
  claim if succeeds and options.check is not none {
    every trial.watch_shutdown(_, _, _) returned shutdown {
      shutdown.check is some(check) and (check.exit is :status(0) or result == 1)
    }
  }

  // A crash or a hang in an uncounted run makes the overall grade an F, and the exit code 1.
  claim if succeeds {
    last run_trials returned card
      and (not uncounted.has_failed_a_dismissal() or (card.overall_grade() == :f and result == 1))
  }

  claim if succeeds and Service.kill_main called { result == 1 }

  claim if succeeds {
    last choose_trials returned trials and run_trials(_, trials, _) returned _
  }

  claim before service.launch(given, _, _) { identical(given, options) }

  // The service is sent nothing that a supervisor wouldn't send it.
  claim before Family.signal_founder(_, sent) { sent is :term | :int | :hup | :quit | :kill }

  // Each failure is printed with the command for its own trial, second signal and all.
  claim if succeeds {
    last run_trials returned card
      and last tester_name returned tester
      and last report.text returned text
      and io.printed() == system.raw_name_bytes(text)
      and every hit in card.hits {
        hit.shutdown.grade() == :a or text.contains(options.command_to_repeat(tester, hit.trial))
      }
      and every failed in card.uncounted_failures {
        text.contains(options.command_to_repeat(tester, failed.trial))
      }
  }

  tester = tester_name()
  folder = io.real_path(".")
  job.adopt_strays()

  timings = uncounted.time_service(options)
  chosen = choose_trials(options, timings.startup_time, timings.job_time)
  card = run_trials(options, chosen, timings.runs)
  text = report.text(card, folder, failed => options.command_to_repeat(tester, failed))

  // An argument that isn't UTF-8 has to be printed as it was given, or it couldn't be repeated.
  io.write_stdout(system.raw_name_bytes(text))
  card.verdict().exit_code
}

fn complain(message: Str) -> u8 { io.report(2, "report-card: {system.unquoted_line(message)}") }

fn run_and_explain(options: Options) -> u8 {
  run(options) catch e {
    if tasks.is_canceled() { return complain("interrupted") }
    match e {
      uncounted.WontStart(failure) => {
        code = complain(failure.problem)
        for line in failure.last_output { io.print_error("  | {line}") }
        code
      }
      prepared.Unusable(failure) => complain("can't use the prepared folder: {failure.problem}")
      io.Error(failure) => complain("{failure}")
      error.Error(failure) => complain("{failure}")
    }
  }
}

fn main() -> u8 {
  // A good trial never hides a bad one from whoever reads only the exit code.
  claim every trial.watch_shutdown(_, _, _) returned shutdown {
    shutdown.grade() == :a or result != 0
  }

  // A service that had to be killed never passes, whichever run that was in.
  claim Service.kill_main never called or result != 0

  // Nor does one that crashed in an uncounted run, before the signal or after it.
  claim not uncounted.has_failed_a_dismissal() or result != 0

  // Nor does one that the tester gave up waiting for while it was starting.
  claim not trial.has_given_up_on_a_startup() or result != 0

  // Nor does it pass with a phase that was only ever missed.
  claim every run_trials(_, _, _) returned card {
    result != 0 or every (missed, _) in card.untested {
      card.hits.any(hit => hit.evidence.phase == missed.phase)
    }
  }

  options = Options.read() catch e { return cli.report(e) }
  (code, received) = sockets.until_signal([:int, :term, :hup], 60s, () => run_and_explain(options))
  if received is some(signal) { Signals.exit_with_signal(signal) }
  code
}

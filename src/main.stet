// report-card --ready SIGN [OPTIONS] -- SERVICE [ARGUMENTS]
import cli
import error
import io
import sockets
import system
import tasks
import ./card { Card }
import ./grading { Phase }
import ./options { Options }
import ./plan
import ./rehearsal
import ./trial

// A signal that the tester sends by number always goes with the process's start time.
claim never uses ProcessControl.signal except [ProcessControl.signal_exact]

fn run(options: Options) -> u8 {
  startup_time = rehearsal.time_startup(options)
  var card = Card {}
  for planned in plan.trials(Int(options.rounds), startup_time) {
    trial.run(options, planned.attempts(keeps_moment: false), edit card)
  }

  for phase in Phase.all {
    Console.print("{phase.name} {card.grade(phase)?.letter else "untested"}")
  }

  card.verdict().exit_code
}

fn complain(message: Str) -> u8 { io.report(2, "report-card: {system.unquoted_line(message)}") }

fn run_and_explain(options: Options) -> u8 {
  run(options) catch e {
    if tasks.is_canceled() { return complain("interrupted") }
    match e {
      rehearsal.WontStart(failure) => {
        code = complain(failure.problem)
        for line in failure.last_output { io.print_error("  | {line}") }
        code
      }
      io.Error(failure) => complain("{failure}")
      error.Error(failure) => complain("{failure}")
    }
  }
}

fn main() -> u8 {
  options = cli.read<Options>("report-card") catch e { return cli.report(e) }
  (code, received) = sockets.until_signal([:int, :term, :hup], 60s, () => run_and_explain(options))
  if received is some(signal) { Signals.exit_with_signal(signal) }
  code
}

// report-card --ready SIGN [OPTIONS] -- SERVICE [ARGUMENTS]
import cli
import error
import io
import sockets
import system
import tasks
import ./options { Options }
import ./rehearsal

// A signal that the tester sends by number always goes with the process's start time.
claim never uses ProcessControl.signal except [ProcessControl.signal_exact]

fn run(options: Options) -> u8 {
  Console.print("ready after {rehearsal.time_startup(options)}")
  0
}

fn complain(message: Str) -> u8 { io.report(2, "report-card: {system.unquoted_line(message)}") }

fn run_and_explain(options: Options) -> u8 {
  run(options) catch e {
    if tasks.is_canceled() { return complain("interrupted") }
    match e {
      rehearsal.WontStart(failure) => {
        code = complain(failure.problem)
        for line in failure.last_output { io.print_error("  | {line}") }
        code
      }
      io.Error(failure) => complain("{failure}")
      error.Error(failure) => complain("{failure}")
    }
  }
}

fn main() -> u8 {
  options = cli.read<Options>("report-card") catch e { return cli.report(e) }
  (code, received) = sockets.until_signal([:int, :term, :hup], 60s, () => run_and_explain(options))
  if received is some(signal) { Signals.exit_with_signal(signal) }
  code
}

// A first run of the service, which checks that it starts at all, and times its startup.
import unix
import ./grading { Dismissal }
import ./options { Options }
import ./proc
import ./service { Service, poll_interval, with_service }

pub data Rehearsal { startup_time: Duration, dismissal: Dismissal }
pub data WontStart { problem: Text, last_output: List<Text> = [] }

// A child is started with the other stop signals as usual, but it would inherit an ignored SIGTERM,
// and be blamed for not hearing it.
fn check_signal(options: Options) {
  if options.signal is :term
      and proc.stat(Process.pid()) is some(tester)
      and tester.ignores(options.signal.kind.number) {
    fail WontStart {
      problem: "the tester was started with SIGTERM ignored, which the service would inherit. Try `env --default-signal=TERM`",
    }
  }
}

pub fn run(options: Options) -> Rehearsal {
  claim if succeeds { Service.wait_for_children returned _ }

  // How it ended is passed on, and it has failed if it had to be killed.
  claim if succeeds {
    every Service.dismiss(_) returned ended { result.dismissal == ended }
  }

  claim if succeeds and Service.kill_main called { result.dismissal.has_failed() }

  check_signal(options)
  (is_ready, took, is_running, last_output, dismissal) = with_service(options, (edit service) => {
    while not service.has_been_ready()
        and service.is_running()
        and service.age() < options.patience {
      service.wait(poll_interval)
    }

    (
      service.has_been_ready(),
      service.age(),
      service.is_running(),
      service.job.output.last_lines(),
      service.dismiss(),
    )
  })

  if is_ready and is_running { return Rehearsal { startup_time: took, dismissal } }

  problem = if is_running {
    "the service didn't show {options.ready} within {options.patience}"
  } else {
    folder = if options.from is none { "an empty folder" } else { "a copy of the prepared folder" }
    "the service exited by itself. It has to stay in the foreground, and it starts in {folder}, so give it absolute paths"
  }

  fail WontStart { problem, last_output }
}

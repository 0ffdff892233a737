// A first run of the service, which checks that it starts at all, and times its startup.
import unix
import ./options { Options }
import ./proc
import ./service { Service, poll_interval, with_service }

pub data WontStart { problem: Text, last_output: List<Text> = [] }

// A child is started with the other stop signals as usual, but it would inherit an ignored SIGTERM,
// and be blamed for not hearing it.
fn check_signal(options: Options) {
  if options.signal is :term
      and proc.stat(Process.pid()) is some(tester)
      and tester.ignores(options.signal.kind.number) {
    fail WontStart {
      problem: "the tester was started with SIGTERM ignored, which the service would inherit. Try `env --default-signal=TERM`",
    }
  }
}

pub fn time_startup(options: Options) -> Duration {
  claim if succeeds { Service.wait_for_children returned _ }

  check_signal(options)
  (is_ready, took, is_running, last_output) = with_service(options, (edit service) => {
    while not service.has_been_ready()
        and service.is_running()
        and service.age() < options.patience {
      service.wait(poll_interval)
    }

    seen = (
      service.has_been_ready(),
      service.age(),
      service.is_running(),
      service.job.output.last_lines(),
    )

    _ = service.dismiss()
    seen
  })

  if is_ready and is_running { return took }

  problem = if is_running {
    "the service didn't show {options.ready} within {options.patience}"
  } else {
    "the service exited by itself. It has to stay in the foreground, and it starts in an empty folder, so give it absolute paths"
  }

  fail WontStart { problem, last_output }
}

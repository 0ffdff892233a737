// A first run of the service, which checks that it starts at all, and times its startup.
import ./options { Options }
import ./service { poll_interval, with_service }

pub data WontStart { problem: Text, last_output: List<Text> }

pub fn time_startup(options: Options) -> Duration {
  (is_ready, took, is_running, last_output) = with_service(options, (edit service) => {
    while not service.has_been_ready()
        and service.is_running()
        and service.age() < options.patience {
      service.wait(poll_interval)
    }

    (service.has_been_ready(), service.age(), service.is_running(), service.job.output.last_lines())
  })

  if is_ready and is_running { return took }

  problem = if is_running {
    "the service didn't show {options.ready} within {options.patience}"
  } else {
    "the service exited by itself. It has to stay in the foreground, and it starts in an empty folder, so give it absolute paths"
  }

  fail WontStart { problem, last_output }
}

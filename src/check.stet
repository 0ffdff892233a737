// Runs the author's check on the data that a service has left.
import exec
import ./grading { CheckEnding, Phase, WorkOutcome }
import ./job { Job }
import ./options { Options }
import ./scratch { Scratch }

// Clears away all that the check starts. Returns none if there's no check.
pub fn run(options: Options, scratch: Scratch, phase: Phase, work: WorkOutcome?) -> CheckEnding? {
  claim if succeeds { (result is none) == (options.check is none) }
  claim if succeeds and result is some(ending) {
    last Job.finish returned exit and ending.exit == exit
  }

  claim Job.start.calls.size <= 1
  claim after Job.start(_, _, _, _) returned _ { Job.sweep called }

  command = try options.check
  variables = [
    exec.Variable { name: "PHASE", value: phase.name },
    exec.Variable { name: "WORK", value: work?.name else "" },
  ]

  var job = Job.start_shell(command, scratch, variables)
  exit = job.finish(options.patience)
  CheckEnding { patience: options.patience, exit, last_output: job.output.last_lines() }
}

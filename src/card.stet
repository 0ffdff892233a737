// What the trials showed, and the grades that they add up to.
import ./evidence { Evidence }
import ./grading { Dismissal, Grade, Phase, Shutdown }
import ./plan { Trial }

// A trial whose signal landed in the phase that it aimed for.
pub type Hit {
  pub readonly trial: Trial,
  pub readonly evidence: Evidence,
  pub readonly shutdown: Shutdown,
  pub readonly last_output: List<Text>,
}
  claim @evidence.phase == @trial.phase and @shutdown.phase == @trial.phase

pub fn Hit.new(
  trial: Trial,
  evidence: Evidence,
  take shutdown: Shutdown,
  take last_output: List<Text> = [],
) -> Hit {
  proved require evidence.phase == trial.phase and shutdown.phase == trial.phase

  Hit { trial, evidence, shutdown, last_output }
}

// Why a moment was missed. A wait that used up all the patience isn't made again.
pub table MissReason | is_retried: Bool | description: Str {
  already_ready      | true             | "the service was ready before it could be signaled"
  exited             | true             | "the service exited before it was signaled"
  work_ended         | true             | "the work was over before the service could be caught at it"
  no_work            | false            | "there's no --work command"
  never_ready        | false            | "the service didn't get ready"
  never_seen         | false            | "nothing showed that the service was in this phase"
}

pub data Miss { reason: MissReason, last_output: List<Text> = [] }

pub type UncountedRun = first | timing | attempt

// A failure in a run that counts toward no phase. The command for `trial` repeats it.
pub data UncountedFailure { trial: Trial, dismissal: Dismissal, run: UncountedRun = :attempt }

// `untested` has the trials whose every attempt missed, each with its last miss.
pub data Card {
  hits: List<Hit> = [],
  untested: List<(Trial, Miss)> = [],
  uncounted_failures: List<UncountedFailure> = [],
  retries: Int = 0,
}

// How many trials of this kind are on the card, whether hit or untested.
pub spec fn Card.count_of(self, phase: Phase, gap: Duration?) -> Int {
  @hits.count(hit => hit.trial.phase == phase and hit.trial.gap == gap)
    + @untested.count(((trial, _)) => trial.phase == phase and trial.gap == gap)
}

// Returns none if the phase is untested.
pub fn Card.grade(self, phase: Phase) -> Grade? {
  // Only a trial with evidence of this phase counts, and a good one never hides a bad one.
  claim (result is none) == not @hits.any(hit => hit.evidence.phase == phase)
  claim if result is some(grade) {
    @hits.any(hit => hit.evidence.phase == phase and hit.shutdown.grade() == grade)
  }

  claim every hit in @hits {
    if hit.evidence.phase == phase {
      result is some(grade) and not hit.shutdown.grade().is_worse_than(grade)
    }
  }

  grading.worst(@hits_in(phase).map(hit => hit.shutdown.grade()))
}

// Returns none if nothing was counted and nothing failed.
pub fn Card.overall_grade(self) -> Grade? {
  claim if not @uncounted_failures.is_empty() { result == :f }
  claim every hit in @hits {
    result is some(grade) and not hit.shutdown.grade().is_worse_than(grade)
  }

  if not @uncounted_failures.is_empty() { return :f }
  grading.worst(Phase.all.filter_map(phase => @grade(phase)))
}

pub fn Card.hits_in(self, phase: Phase) -> List<Hit> {
  @hits.filter(hit => hit.trial.phase == phase)
}

// Returns the phases that were aimed for, and never hit.
pub fn Card.untested_phases(self) -> List<Phase> {
  Phase.all.filter(
    phase => @grade(phase) is none and @untested.any(((trial, _)) => trial.phase == phase)
  )
}

pub table Verdict | exit_code: u8 {
  passed          | 0
  failed          | 1
  incomplete      | 3
}

pub fn Card.verdict(self) -> Verdict {
  claim (result == :failed)
    == (not @uncounted_failures.is_empty() or @hits.any(hit => hit.shutdown.grade() != :a))
  claim if result == :passed {
    every (trial, _) in @untested { @hits.any(hit => hit.evidence.phase == trial.phase) }
  }

  if not @uncounted_failures.is_empty() { return :failed }
  if @hits.any(hit => hit.shutdown.grade() != :a) { return :failed }
  if @untested_phases().is_empty() { :passed } else { :incomplete }
}

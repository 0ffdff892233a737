// The grading scale: which faults a shutdown has, and the grade that they earn.

pub table Phase {
  startup
  idle
  busy
}

// These go from best to worst.
pub table Grade | letter: Str {
  a             | "A"
  b             | "B"
  c             | "C"
  d             | "D"
  f             | "F"
}

pub fn Grade.is_worse_than(self, other: Grade) -> Bool { Int(self) > Int(other) }

// Each fault's grade is the best that a shutdown with that fault can get.
pub table Fault | grade: Grade {
  hung          | :f
  crashed       | :f
  failed_check  | :f
  survivors     | :d
  locks         | :d
  bad_status    | :c
  cut_off       | :c
  dropped_work  | :c
  litter        | :c
  slow          | :b
}

// `hung` means that a command's time ran out, and the tester had to kill it.
pub type Exit = status(Int) | signal(Int) | hung

pub table WorkOutcome {
  finished
  dropped
  unknown
}

// How the work command's own process ended.
pub data WorkEnding {
  outlasted_signal: Bool,  // false if it had ended before the service's first signal
  exit: Exit,
  last_output: List<Text> = [],
}

pub fn WorkEnding.outcome(self) -> WorkOutcome {
  claim (result is not :unknown) == (@outlasted_signal and @exit is :status(_) | :signal(_))
  claim if result is not :unknown { (result is :finished) == (@exit is :status(0)) }

  if not @outlasted_signal or @exit is :hung { return :unknown }
  if @exit == :status(0) { :finished } else { :dropped }
}

// How the check's own process ended.
pub data CheckEnding { patience: Duration, exit: Exit, last_output: List<Text> = [] }

// What the tester asked of a service, how the service exited, and what it left behind.
pub data Shutdown {
  phase: Phase,
  signal: u8,
  grace: Duration,
  had_handler: Bool = true,  // whether it was catching the signal, or blocking it on purpose
  was_signaled_twice: Bool = false,
  exit: Exit = :status(0),
  took: Duration = 0s,
  litter: List<Text> = [],
  locks: List<Text> = [],
  survivors: List<Text> = [],
  work: WorkEnding? = none,    // none outside the busy phase
  check: CheckEnding? = none,  // none without --check
}

pub fn Shutdown.work_outcome(self) -> WorkOutcome? { @work.map(work => work.outcome()) }

// A service may clean up and then raise the signal again, or report it as a shell does, by adding
// 128. Neither is a fault.
pub fn Shutdown.has(self, fault: Fault) -> Bool {
  signal = Int(@signal)
  match fault {
    :hung => @exit is :hung
    :crashed => @exit is :signal(number) and number != signal
    :failed_check => @check is some(check) and check.exit != :status(0)
    :survivors => not @survivors.is_empty()
    :locks => not @locks.is_empty()
    :bad_status => @exit is :status(code) and code != 0 and code != 128 + signal
    :cut_off => @phase is :busy and not @had_handler and @exit == :signal(signal)
    :dropped_work => @work_outcome() == :dropped
    :litter => not @litter.is_empty()
    :slow => @exit is not :hung and @took > @grace / 2
  }
}

// Returns the faults, with the worst first.
pub fn Shutdown.faults(self) -> List<Fault> {
  claim every fault: Fault { result.has(fault) == @has(fault) }

  Fault.all.filter(fault => @has(fault))
}

pub fn Shutdown.grade(self) -> Grade {
  // It's the grade of the worst fault, or an A if there's none.
  claim every fault: Fault {
    if @has(fault) { not fault.grade.is_worse_than(result) }
  }

  claim result == :a or Fault.all.any(fault => @has(fault) and fault.grade == result)

  // Whatever the scale says, an A is never given for a mess, and a tidy exit always gets one.
  claim if result == :a {
    @litter.is_empty() and @locks.is_empty() and @survivors.is_empty()
  }

  claim if result == :a { @took <= @grace / 2 }
  claim if result == :a {
    match @exit {
      :status(code) => code == 0 or code == 128 + Int(@signal)
      :signal(number) => number == Int(@signal)
      :hung => false
    }
  }

  claim if result == :a and @work is some(work) and work.outlasted_signal {
    work.exit is :status(0) | :hung
  }

  claim if result != :f and @check is some(check) { check.exit is :status(0) }

  // The scale, as README.md gives it.
  claim (result == :f)
    == (@exit is :hung
      or (@exit is :signal(number) and number != Int(@signal))
      or @has(:failed_check))
  claim if result != :f {
    (result == :d) == not (@survivors.is_empty() and @locks.is_empty())
  }

  claim if not @litter.is_empty() { result.is_worse_than(:b) }
  claim if @phase is :busy and not @had_handler and @exit is :signal(_) { result.is_worse_than(:b) }
  claim if @work_outcome() == :dropped { result.is_worse_than(:b) }

  claim if @exit == :status(0)
      and @took <= @grace / 2
      and not @has(:dropped_work)
      and not @has(:failed_check) {
    if @litter.is_empty() and @locks.is_empty() and @survivors.is_empty() { result == :a }
  }

  worst(@faults().map(fault => fault.grade)) else :a
}

// How the service's main process ended in a run that counts toward no phase.
pub data Dismissal {
  signal: u8,
  grace: Duration,
  was_signaled: Bool,             // false if it had already ended
  stalled_for: Duration? = none,  // the tester's patience, if that ran out while it was starting
  exit: Exit,
  last_output: List<Text> = [],
}

pub fn Dismissal.has_failed(self) -> Bool { @stalled_for is not none or @has_ended_badly() }

pub fn Dismissal.has_ended_badly(self) -> Bool {
  claim if not @was_signaled { result == (@exit != :status(0)) }

  // After the signal, it fails for just what would have got an F in a counted run with no check.
  claim every counted: Shutdown {
    if @was_signaled
        and counted.exit == @exit
        and counted.signal == @signal
        and counted.check is none {
      result == (counted.grade() == :f)
    }
  }

  match @exit {
    :status(code) => not @was_signaled and code != 0
    :signal(number) => not @was_signaled or number != Int(@signal)
    :hung => true
  }
}

// Returns none if there are no grades, since no evidence isn't a pass.
pub fn worst(grades: [Grade]) -> Grade? {
  claim (result is none) == grades.is_empty()
  claim if result is some(found) {
    grades.has(found) and every grade in grades { not grade.is_worse_than(found) }
  }

  grades.max_by(grade => Int(grade))
}

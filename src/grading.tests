fn tidy(phase: Phase = :idle) -> Shutdown { Shutdown { phase, signal: 15, grace: 4s } }

fn grade_of_exit(exit: Exit) -> Grade { Shutdown { ..tidy(), exit }.grade() }

test grade_of_exit {
  :status(0)   => :a
  :status(143) => :a
  :signal(15)  => :a
  :status(1)   => :c
  :status(130) => :c
  :signal(11)  => :f
  :signal(9)   => :f
  :hung        => :f
}

test "an exit is slow once it has used over half of the grace period" {
  expect Shutdown { ..tidy(), took: 2s }.grade() == :a
  expect Shutdown { ..tidy(), took: 2001ms }.grade() == :b
  expect Shutdown { ..tidy(), took: 4s, exit: :hung }.faults() == [:hung]
}

test "dying with no handler is a fault only in the middle of work" {
  phase = each(Phase.all)
  shutdown = Shutdown { ..tidy(phase), exit: :signal(15), had_handler: false }
  expect shutdown.grade() == if phase is :busy { :c } else { :a }
  expect Shutdown { ..shutdown, had_handler: true }.grade() == :a
}

test "the worst fault sets the grade, and all of them are listed" {
  messy = Shutdown { ..tidy(), litter: ["a.pid"], took: 3s }
  expect messy.grade() == :c
  expect Shutdown { ..messy, locks: ["a.lock"] }.grade() == :d
  expect Shutdown { ..messy, survivors: ["sleep"] }.grade() == :d
  expect Shutdown { ..messy, survivors: ["sleep"] }.faults() == [:survivors, :litter, :slow]
}

fn outcome_of(outlasted_signal: Bool, exit: Exit) -> WorkOutcome {
  WorkEnding { outlasted_signal, exit }.outcome()
}

test outcome_of {
  true, :status(0)   => :finished
  true, :status(52)  => :dropped
  true, :status(143) => :dropped
  true, :signal(15)  => :dropped
  true, :signal(9)   => :dropped
  true, :hung        => :unknown
  false, :status(0)  => :unknown
  false, :status(52) => :unknown
  false, :signal(13) => :unknown
}

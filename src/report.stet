// Words the report card.
import printf
import unicode
import unix
import ./card { Card, Hit, Miss, UncountedFailure }
import ./grading { Dismissal, Exit, Fault, Phase, Shutdown, WorkOutcome }
import ./plan { Trial }

// `repeat` returns the command that runs one trial again, from the folder `run_from`.
pub fn text(card: Card, run_from: Str, repeat: fn(Trial) -> Text) -> Text {
  claim every hit in card.hits {
    hit.shutdown.grade() == :a or result.contains(repeat(hit.trial))
  }

  claim every failed in card.uncounted_failures { result.contains(repeat(failed.trial)) }

  summary = grades(card) + "\n{overall(card)}\n{work_totals(card)}"
  summary + failures(card, run_from, repeat) + misses(card)
}

fn failures(card: Card, run_from: Str, repeat: fn(Trial) -> Text) -> Text {
  claim every hit in card.hits {
    hit.shutdown.grade() == :a or result.contains(repeat(hit.trial))
  }

  claim every failed in card.uncounted_failures { result.contains(repeat(failed.trial)) }

  bad_hits = card.hits.filter(hit => hit.shutdown.grade() != :a)
  entries = card.uncounted_failures.map(failed => (uncounted_failure(failed), failed.trial))
    + bad_hits.map(hit => (failure(hit), hit.trial))
  if entries.is_empty() { return "" }
  var report = "\nFailures (repeat them from {run_from})\n"
  for done, (account, trial) in entries {
    invariant every (_, earlier) in entries[..done] { report.contains(repeat(earlier)) }

    heading = "\n{account}  repeat: "
    command = repeat(trial)
    entry = heading + command + "\n"
    proof contains_middle(heading, command, "\n")
    report.add(entry)
  }

  report
}

proof fn contains_middle(head: [u8], middle: [u8], tail: [u8]) {
  claim (head + middle + tail).contains(middle)
}

fn misses(card: Card) -> Text {
  var report = ""
  if not card.untested.is_empty() { report.add("\nUntested\n") }
  for (phase, miss), count in alike_misses(card) {
    trials = count.with_noun("trial", "trials")
    report.add("\n{phase.name}, {trials}: {miss.reason.description}\n{quoted(miss.last_output)}")
  }

  report
}

fn alike_misses(card: Card) -> Map<(Phase, Miss), Int> {
  var counts = Map<(Phase, Miss), Int>()
  for (trial, miss) in card.untested { counts.increment((trial.phase, miss)) }
  counts
}

fn grades(card: Card) -> Text {
  var rows: List<List<Text>> = [["phase", "grade", "counted", "twice", "slowest", "evidence"]]
  for phase in Phase.all {
    hits = card.hits_in(phase)
    planned = hits.size + card.untested.count(((trial, _)) => trial.phase == phase)
    if planned == 0 { continue }

    var evidence = List<Text>()
    for hit in hits { evidence.push_unique(copy hit.evidence.description) }
    rows.push([
      phase.name,
      card.grade(phase)?.letter else "untested",
      "{hits.size} of {planned}",
      "{hits.count(hit => hit.shutdown.was_signaled_twice)}",
      hits.map(hit => hit.shutdown.took).max().map(took => in_ms(took)) else "-",
      evidence.join("; "),
    ])
  }

  unicode.format_table(rows, [])
}

fn overall(card: Card) -> Text {
  untested = card.untested_phases().map(phase => phase.name).join(" and ")
  var line = match card.overall_grade() {
    none => "Overall: untested"
    some(worst) if untested.is_empty() => "Overall: {worst.letter}"
    some(worst) => "Overall: incomplete, at best {worst.letter}, with {untested} untested"
  }

  if card.retries > 0 {
    line.add(" ({card.retries.with_noun("missed moment", "missed moments")} retried)")
  }

  line
}

fn work_totals(card: Card) -> Text {
  outcomes = card.hits.filter_map(hit => hit.shutdown.work_outcome())
  if outcomes.is_empty() { return "" }
  totals = WorkOutcome.all.map(kind => "{outcomes.count(outcome => outcome == kind)} {kind.name}")
  "Work: {totals.join(", ")}\n"
}

fn failure(hit: Hit) -> Text {
  var lines = "{hit.shutdown.grade().letter}: {moment(hit.trial)}{second_signal(hit)}\n"
  for fault in hit.shutdown.faults() { lines.add("  {explain(fault, hit.shutdown)}\n") }
  lines.add(quoted(hit.last_output))
  if hit.shutdown.has(:dropped_work) and hit.shutdown.work is some(work) {
    lines.add(quoted(work.last_output, "work: "))
  }

  if hit.shutdown.has(:failed_check) and hit.shutdown.check is some(check) {
    lines.add(quoted(check.last_output, "check: "))
  }

  lines
}

fn uncounted_failure(failed: UncountedFailure) -> Text {
  dismissal = failed.dismissal
  run = match failed.run {
    :first => "first run"
    :timing => "timing run"
    :attempt => "aiming for {moment(failed.trial)}"
  }

  var lines = "F: uncounted, {run}\n"
  if dismissal.stalled_for is some(patience) { lines.add("  didn't get ready within {patience}\n") }
  if dismissal.has_ended_badly() { lines.add("  {bad_ending(dismissal)}\n") }
  lines + quoted(dismissal.last_output)
}

fn bad_ending(dismissal: Dismissal) -> Text {
  match dismissal.exit {
    :hung => hang(dismissal.grace)
    _ if dismissal.was_signaled => ending(dismissal.exit)
    else => "{ending(dismissal.exit)} before it was signaled"
  }
}

fn moment(trial: Trial) -> Text { "{trial.phase.name}, {trial.delay} in" }

fn second_signal(hit: Hit) -> Text {
  gap = hit.trial.gap else return ""
  if hit.shutdown.was_signaled_twice {
    ", and again {gap} later"
  } else {
    ", with no chance for a second signal"
  }
}

fn explain(fault: Fault, shutdown: Shutdown) -> Text {
  match fault {
    :hung => hang(shutdown.grace)
    :crashed | :bad_status => ending(shutdown.exit)
    :failed_check => {
      check = shutdown.check else panic("only a check that was run can fail")
      how = if check.exit is :hung {
        "was still running after {check.patience}"
      } else {
        ending(check.exit)
      }

      "failed its check: the check {how}"
    }
    :survivors => "left {listing(shutdown.survivors, "process running", "processes running")}"
    :locks => "left {listing(shutdown.locks, "lock held", "locks held")}"
    :cut_off => "{ending(shutdown.exit)} in the middle of its work, with no handler"
    :dropped_work => {
      work = shutdown.work else panic("only work that was given can be dropped")
      "dropped its work: the work command {ending(work.exit)}"
    }
    :litter => "left {listing(shutdown.litter, "stray file", "stray files")}"
    :slow => "took {in_ms(shutdown.took)}, which is over half of its {shutdown.grace}"
  }
}

fn hang(grace: Duration) -> Text { "was still running after {grace}, and had to be killed" }

fn ending(exit: Exit) -> Text {
  match exit {
    :status(code) => "exited with status {code}"
    :signal(number) => "died of {signal_name(number)}"
    :hung => "didn't exit"
  }
}

fn signal_name(number: Int) -> Text {
  kind = unix.SignalKind.of_number(number) else return "signal {number}"
  "SIG{kind.name.upper_ascii()}"
}

const listed_names = 5

// The service chose these names, so they mustn't be able to add a line or control the terminal.
fn listing(names: [Text], singular: Str, plural: Str) -> Text {
  shown = names.first_items(listed_names).map(name => printf.replace_control_chars(name))
  rest = if names.size > shown.size { " and {names.size - shown.size} more" } else { "" }
  "{names.size.with_noun(singular, plural)}: {shown.join(", ")}{rest}"
}

fn quoted(lines: [Text], label: Str = "") -> Text {
  lines.map(line => "  | {label}{line}\n").join("")
}

fn in_ms(time: Duration) -> Text { "{time.ms()}ms" }

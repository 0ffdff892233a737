// The command line.
import cli
import shlex
import unix
import ./litter { Lasting, ScratchPath }
import ./plan { Trial }

// Tells a service to stop while it's starting, idle and busy, and grades how it exits.
pub data Options {
  ready: Sign,  // how to tell that the service is ready: output:TEXT, file:PATH or port:NUMBER
  from: cli.File?,  // a prepared folder, whose contents are copied into the service's for each run
  work: Command?,  // a shell command that makes work. $SCRATCH is the service's folder
  work_wait: WaitOrZero = 2s,  // how long the work command has to end once the service is gone
  // a shell command that succeeds if the data is sound. It gets $SCRATCH, $PHASE and $WORK
  check: Command?,
  busy_file: ScratchPath?,  // a file that the service has only while it's busy
  keep: List<Lasting>,  // a file, folder or pattern that's lasting data and not litter
  signal: StopSignal = :term,  // the signal that tells it to stop
  grace: Wait = 5s,  // how long it has to exit before it's killed
  linger: Wait = 500ms,  // how long its children have to exit after it does
  patience: Wait = 10s,  // how long to wait for it to be ready, quiet or busy, and for the check
  rounds: Rounds = 3,  // how many moments to try in each phase
  trials: List<Trial>,  // run just this trial, as named in a report
  // the service and its arguments, after --. It starts in a new folder, empty but for --from
  command: Words,
}

pub Options is cli.Cli {
  ready as "--ready SIGN",
  from as "--from FOLDER",
  work as "--work COMMAND",
  work_wait as "--work-wait TIME",
  check as "--check COMMAND",
  busy_file as "--busy-file PATH",
  keep as "--keep PATH",
  signal as "--signal",
  trials as "--trial TRIAL",
  command as "SERVICE"
}

type Wait = Duration where it > 0s, "must be longer than 0s"
type WaitOrZero = Duration where it >= 0s, "can't be negative"
type Rounds = u16 where it > 0, "must be at least 1"
type Command = Text where not it.is_blank(), "can't be empty or only whitespace"
type Words = List<Text> where it.size > 0

// Reads the command line. A repeated option takes its last value, but a command that was dropped in
// that way would never be run, so that's refused.
pub fn Options.read() -> Options {
  options = cli.read<Options>("report-card")
  if is_repeated("--work") { fail cli.invalid("report-card", "--work was given twice") }
  if is_repeated("--check") { fail cli.invalid("report-card", "--check was given twice") }
  options
}

// A value that looks like an option has to be joined to its name, so it isn't counted here.
fn is_repeated(name: Str) -> Bool {
  var count = 0
  for word in Env.args() {
    if word == "--" { break }
    if word == name or word.starts_with("{name}=") { count += 1 }
  }

  count > 1
}

// Returns a shell command that runs just this trial, with everything else as it is in these
// options. `tester` is this program's name.
pub fn Options.command_to_repeat(self, tester: Str, trial: Trial) -> Text {
  defaults = Options {
    ready: @ready,
    from: none,
    work: none,
    check: none,
    busy_file: none,
    keep: [],
    trials: [],
    command: @command,
  }

  var words: List<Text> = [
    shlex.quote(tester),
    option("trial", "{trial}"),
    option("ready", "{@ready}"),
  ]
  if @from is some(folder) { words.push(option("from", folder.text())) }
  if @work is some(work) { words.push(option("work", work)) }
  if @work_wait != defaults.work_wait { words.push(option("work-wait", "{@work_wait}")) }
  if @check is some(check) { words.push(option("check", check)) }
  if @busy_file is some(path) { words.push(option("busy-file", path.name)) }
  for lasting in @keep { words.push(option("keep", lasting.path)) }
  if @signal != defaults.signal { words.push(option("signal", @signal.name)) }
  if @grace != defaults.grace { words.push(option("grace", "{@grace}")) }
  if @linger != defaults.linger { words.push(option("linger", "{@linger}")) }
  if @patience != defaults.patience { words.push(option("patience", "{@patience}")) }
  words.push("--")
  for word in @command { words.push(shlex.quote(word)) }
  words.join(" ")
}

// With the =, a value may begin with a dash.
fn option(name: Str, value: Str) -> Text { "--{name}={shlex.quote(value)}" }

pub table StopSignal | kind: unix.SignalKind {
  term               | :term
  int                | :int
  hup                | :hup
  quit               | :quit
}

// A sign that a service is ready. Each can be read without disturbing the service.
pub type Sign = output(Text) | file(ScratchPath) | tcp_port(TcpPort)
type TcpPort = Int where 1 <= it <= 65_535

pub Sign is Shown {
  fn text(self) -> Text {
    match self {
      :output(text) => "output:{text}"
      :file(path) => "file:{path}"
      :tcp_port(number) => "port:{number}"
    }
  }
}

pub Sign is FromText {
  misfit = "must be output:TEXT, port:NUMBER, or file:PATH with a path inside the scratch folder"

  fn read(text: Str) -> Sign? {
    match text.cut(':') {
      ("output", some(awaited)) if not awaited.is_empty() => :output(awaited)
      ("file", some(path)) => :file(try ScratchPath.parse(path))
      ("port", some(number)) => :tcp_port(try TcpPort.of(try number.to_int()))
      else => none
    }
  }
}

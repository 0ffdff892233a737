import system { FakeEnv }
import ./grading

fn parsed(line: Str) -> Options {
  words = shlex.split(line) else panic("the line is quoted properly")
  with Env = FakeEnv { arguments: copy words[1..], trusts_arguments: true } { Options.read() }
}

test "the command to repeat a trial keeps every setting, and quotes it for a shell" {
  trial = Trial { phase: :busy, delay: 25ms, gap: 1ms }
  settings = `--ready='output:is up' --from='./my data/' --work='a | b' --work-wait=0s --check='[ -s "$SCRATCH/a.db" ]' --busy-file=run/busy --keep='*.db' --keep=data --signal=int --grace=1.5s --linger=1s --patience=60s`
  given = parsed("card --trial idle:0s --rounds 9 {settings} -- sh -c 'echo \"$A\"' --help")
  command = given.command_to_repeat("./my card", trial)
  expect command == "'./my card' --trial=busy:25ms:1ms {settings} -- sh -c 'echo \"$A\"' --help"
  expect parsed(command).trials == [trial]
}

test "only the tester's own commands are refused for being repeated" {
  given = parsed(
    "card --ready port:80 --work a --work-wait 1s --work-wait 3s --check=--check -- svc --check --work"
  )
  expect given.work == "a" and given.check == "--check" and given.work_wait == 3s
}

// No argument can hold a NUL.
type Argument = Text where not it.has(0)

// Options, with the paths as text, so that they can be generated and compared.
data Settings {
  ready: Argument,
  from: Argument?,
  work: Argument?,
  check: Argument?,
  busy_file: Argument?,
  keep: List<Argument>,
  signal: StopSignal,
  waits: (Wait, Wait, Wait, WaitOrZero),
  command: List<Argument>,
}

fn Settings.of(options: Options) -> Settings {
  Settings {
    ready: "{options.ready}",
    from: options.from.map(folder => copy folder.text()),
    work: options.work.map(work => copy work),
    check: options.check.map(check => copy check),
    busy_file: options.busy_file.map(path => copy path.name),
    keep: options.keep.map(lasting => copy lasting.path),
    signal: options.signal,
    waits: (options.grace, options.linger, options.patience, options.work_wait),
    command: options.command.map(word => copy word),
  }
}

// Only a command line can make a cli.File.
fn folder_named(name: Str) -> cli.File? {
  (parsed("card --ready port:80 --from={shlex.quote(name)} -- service").from) catch _ { none }
}

// Leaves out whatever the command line would refuse.
fn Settings.options(self, kind_of_sign: Str) -> Options {
  Options {
    ready: Sign.read("{kind_of_sign}:{@ready}") else :tcp_port(80),
    from: folder_named(@from else ""),
    work: Command.of(@work else ""),
    check: Command.of(@check else ""),
    busy_file: ScratchPath.parse(@busy_file else ""),
    keep: @keep.filter_map(path => Lasting.parse(path)),
    signal: @signal,
    grace: @waits.0,
    linger: @waits.1,
    patience: @waits.2,
    work_wait: @waits.3,
    trials: [],
    command: if @command.is_empty() { ["service"] } else { @command.map(word => copy word) },
  }
}

test "the command to repeat any trial reads back as the same settings" (
  settings: Settings,
  phase: grading.Phase,
  delay: u32,
  gap: u32?,
) {
  given = settings.options(each("output", "file", "port"))
  trial = Trial { phase, delay: 1us * Int(delay), gap: gap.map(micros => 1us * Int(micros)) }
  read_back = parsed(given.command_to_repeat("card", trial))
  expect read_back.trials == [trial]
  expect Settings.of(read_back) == Settings.of(given)
}

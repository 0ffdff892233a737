// Reads what Linux's /proc says about processes. A process may exit between any two reads, so each
// reader has an answer for one that's gone.
import io
import unix

// A process's number is used again after it exits, so it takes the start time too to name one.
pub data Identity { pid: Int, started: Int }

// A line of /proc/PID/stat.
pub data Stat {
  id: Identity,
  parent: Int,
  name: Text = "",
  state: u8 = 'S',
  session: Int = 0,
  threads: Int = 1,
  cpu_time: Duration = 0s,  // its own, and that of the children that it has waited for
  caught_signals: u64 = 0,  // a bit for each signal that has a handler
  ignored_signals: u64 = 0,
  blocked_signals: u64 = 0,     // each thread has its own, and a process shows its first thread's
  is_in_sigwait: Bool = false,  // only `threads_with_waits` reads this
}

// /proc counts time in these units on every processor that Stet builds for.
const clock_tick = 10ms

// A process whose first thread has exited shows as a zombie while its other threads run on.
pub fn Stat.is_alive(self) -> Bool { @state is not 'Z' | 'X' or @threads > 1 }

pub fn Stat.catches(self, signal: Int) -> Bool { has_signal(@caught_signals, signal) }
pub fn Stat.ignores(self, signal: Int) -> Bool { has_signal(@ignored_signals, signal) }
pub fn Stat.blocks(self, signal: Int) -> Bool { has_signal(@blocked_signals, signal) }

fn has_signal(mask: u64, signal: Int) -> Bool {
  require 1 <= signal <= 64

  ((mask >> (signal - 1)) & 1) == 1
}

fn parse_stat(line: [u8]) -> Stat? {
  // A process chooses its own name, which may have spaces and parentheses in it.
  (pid, some(after_pid)) = line.cut_bytes(" (") else return none
  (name, some(after_name)) = after_pid.cut_last(')') else return none
  fields = after_name.words().list()

  var cpu_time = 0s
  for number in 14..=17 { cpu_time += clock_tick * try stat_field(fields, number) }
  Stat {
    id: Identity { pid: try pid.to_int(), started: try stat_field(fields, 22) },
    parent: try stat_field(fields, 4),
    name: name.utf8_lossy(),
    state: try (try fields.first()).first(),
    session: try stat_field(fields, 6),
    threads: try stat_field(fields, 20),
    cpu_time,
    caught_signals: try u64.of(try stat_field(fields, 34)),
    ignored_signals: try u64.of(try stat_field(fields, 33)),
    blocked_signals: try u64.of(try stat_field(fields, 32)),
  }
}

// Fields are numbered as in proc(5), where the first one after the name is 3.
fn stat_field(after_name: [[u8]], number: Int) -> Int? { (try after_name.get(number - 3)).to_int() }

// ESRCH, which is what a read gets if the process exits after its file has been opened.
const no_such_process = 3

// Whether the latest call failed because the process has exited, or hides its details from this
// user.
fn is_out_of_sight(error: io.Error) -> Bool {
  error.reason is :missing | :denied or FileInfo.take_cause(error.reason)?.number == no_such_process
}

pub fn read_if_visible(path: Path) -> List<u8>? {
  io.read(path) catch e {
    if is_out_of_sight(e) { return none } else { fail e }
  }
}

// Returns the names in a folder that are numbers.
fn numbers_in(folder: Path) -> List<Int> {
  names = io.list_names(folder) catch e {
    if is_out_of_sight(e) { return [] } else { fail e }
  }

  names.filter_map(name => name.to_int())
}

fn read_stat(path: Path) -> Stat? {
  parse_stat(try read_if_visible(path)) else fail io.error(path, :invalid)
}

// Returns whichever process has this number now.
pub fn stat(pid: Int) -> Stat? { read_stat("/proc/{pid}/stat") }

// Returns every process. They're read one at a time, so the list isn't true of any one instant.
pub fn all() -> List<Stat> { numbers_in("/proc").filter_map(pid => stat(pid)) }

pub fn threads(pid: Int) -> List<Stat> {
  numbers_in("/proc/{pid}/task").filter_map(thread => read_stat("/proc/{pid}/task/{thread}/stat"))
}

// Like `threads`, and also finds which of them are in sigwait.
pub fn threads_with_waits(pid: Int) -> List<Stat> {
  threads(pid).map(thread => {
    wait = read_if_visible("/proc/{pid}/task/{thread.id.pid}/wchan")
    Stat { ..thread, is_in_sigwait: wait is some(name) and name.contains("sigtimedwait") }
  })
}

// Whether the process has been sent this signal and has yet to take it.
pub fn is_pending(pid: Int, signal: Int) -> Bool {
  path: Path = "/proc/{pid}/status"
  status = read_if_visible(path) else return false
  has_signal(pending_signals(status) else fail io.error(path, :invalid), signal)
}

// Returns the mask of signals 1 to 32. It's empty if the process is too far gone to have one.
fn pending_signals(status: [u8]) -> u64? {
  line = status.split('\n').first_where(line => line.starts_with("ShdPnd:")) else return 0
  u64.of(try line.last_items(8).parse_digits(16))
}

// Returns the process's arguments with spaces between them, or none if it has none to show.
pub fn command_line(pid: Int) -> Text? {
  bytes = try read_if_visible("/proc/{pid}/cmdline")
  line = bytes.utf8_lossy().replace("\u{0}", " ")
  if line.is_blank() { none } else { copy line.trim() }
}

// A process's open descriptor, and a thread that shows it.
pub type Descriptor { pid: Int, thread: Int, number: Int }

// The threads share their descriptors, but one that has exited shows none, even if it's the first.
pub fn descriptors(pid: Int) -> List<Descriptor> {
  for thread in numbers_in("/proc/{pid}/task").sorted() {
    numbers = numbers_in("/proc/{pid}/task/{thread}/fd")
    if not numbers.is_empty() {
      return numbers.map(number => Descriptor { pid, thread, number })
    }
  }

  []
}

// The kernel makes this link, and it leads to whatever the process has open.
fn Descriptor.link(self) -> Path {
  link: Path = "/proc/{@pid}/task/{@thread}/fd/{@number}"
  link.any_links()
}

pub fn Descriptor.file(self) -> io.Stat? {
  io.stat(@link()) catch e {
    if is_out_of_sight(e) { none } else { fail e }
  }
}

// Returns none if the file has been removed.
pub fn Descriptor.path(self) -> Text? {
  io.real_path(@link()) catch e {
    if is_out_of_sight(e) { return none } else { fail e }
  }
}

// This asks the descriptor and not /proc/locks, which names the process that took a lock. That one
// may be long gone, while a child that inherited the descriptor keeps the lock held.
pub fn Descriptor.holds_lock(self) -> Bool {
  read_if_visible("/proc/{@pid}/task/{@thread}/fdinfo/{@number}") is some(info) and lists_lock(info)
}

fn lists_lock(fdinfo: [u8]) -> Bool {
  fdinfo.split('\n').any(line => {
    line.starts_with("lock:") and ["FLOCK", "POSIX", "OFDLCK"].any(kind => line.contains(kind))
  })
}

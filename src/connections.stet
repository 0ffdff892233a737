// Finds the sockets that some processes hold, without connecting to anything.
import ./proc { Stat }

// An accepted Unix socket shows its listener's name, and a client's end has no name.
type Socket =
  | tcp_listener(port: Int)
  | tcp(local_port: Int, remote_port: Int)
  | unix_listener
  | unix_accepted
  | unix_client

// Sockets by their inode numbers.
type Sockets = Map<Int, Socket>

// A socket, and the descriptor by which a process was holding it.
type Handle { inode: Int, descriptor: proc.Descriptor }

fn Handle.is_still_held(self) -> Bool {
  @descriptor.file() is some(file) and file.kind is :socket and file.inode == @inode
}

fn handles_of(processes: [Stat]) -> List<Handle> {
  var handles = List<Handle>()
  for process in processes {
    for descriptor in proc.descriptors(process.id.pid) {
      if descriptor.file() is some(file) and file.kind is :socket {
        handles.push(Handle { inode: file.inode, descriptor })
      }
    }
  }

  handles
}

pub fn holds_any(processes: [Stat]) -> Bool { not handles_of(processes).is_empty() }

fn held_by(processes: [Stat]) -> Sockets {
  handles = handles_of(processes)
  if handles.is_empty() { Map() } else { among(all_sockets(), handles) }
}

fn among(sockets: Sockets, handles: [Handle]) -> Sockets {
  inodes = Set.of(handles.map(handle => handle.inode))
  sockets.filter((inode, _) => inodes.has(inode))
}

// The tables list every socket on the machine, so they take milliseconds to read.
fn all_sockets() -> Sockets {
  Map.of_pairs(
    rows("/proc/net/tcp", parse_tcp)
      + rows("/proc/net/tcp6", parse_tcp)
      + rows("/proc/net/unix", parse_unix)
  )
}

// A table is missing if the kernel was built without its protocol.
fn rows(table: Path, parse: fn([u8]) -> (Int, Socket)?) -> List<(Int, Socket)> {
  contents = proc.read_if_visible(table) else return []
  contents.split('\n').filter_map(line => parse(line))
}

const tcp_listening = "0A"
const unix_listening = "00010000"
const unix_connected = "03"

fn parse_tcp(line: [u8]) -> (Int, Socket)? {
  [_, local, remote, state, _, _, _, _, _, inode, ..] = line.words().list() else return none
  socket: Socket = if state == tcp_listening {
    :tcp_listener(try port_of(local))
  } else {
    :tcp(try port_of(local), try port_of(remote))
  }

  (try inode.to_int(), socket)
}

fn port_of(address: [u8]) -> Int? {
  (_, port) = address.cut(':')
  (try port).parse_digits(16)
}

fn parse_unix(line: [u8]) -> (Int, Socket)? {
  fields = line.words().list()
  [_, _, _, flags, _, state, inode, ..] = fields else return none
  if flags == unix_listening { return (try inode.to_int(), :unix_listener) }
  if state != unix_connected { return none }
  has_name = fields.size > 7
  (try inode.to_int(), if has_name { :unix_accepted } else { :unix_client })
}

// On a machine with a lot of traffic, the counts of its sockets may never hold still.
const most_readings = 3

// A process may start to listen while the tables are being read, so they're read again if any TCP
// socket has come into use meanwhile.
pub fn listens_on(processes: [Stat], port: Int) -> Bool {
  for _ in 0..most_readings {
    counts = tcp_counts()
    if held_by(processes).any((_, socket) => socket == :tcp_listener(port)) { return true }
    if tcp_counts() == counts { break }
  }

  false
}

// How many sockets are listening or connected, over IPv4 and IPv6. These are quick to read.
fn tcp_counts() -> (Int?, Int?) {
  (tcp_in_use("/proc/net/sockstat"), tcp_in_use("/proc/net/sockstat6"))
}

fn tcp_in_use(table: Path) -> Int? {
  contents = try proc.read_if_visible(table)
  line = try contents.split('\n').first_where(line => line.starts_with("TCP"))
  (try line.words().get(2)).to_int()
}

// Returns the server's connections from the client. /proc doesn't say who is at the other end of a
// Unix socket, so there it's enough that the server has accepted one since it held `before`, and
// that the client holds one too.
fn served(server: Sockets, client: Sockets, before: Sockets) -> Sockets {
  client_ends = Set.of(client.values())
  server.filter((inode, socket) => match socket {
    :tcp(local_port, remote_port) => client_ends.has(:tcp(remote_port, local_port))
    :unix_accepted => not before.has(inode) and client_ends.has(:unix_client)
    :tcp_listener(_) | :unix_listener | :unix_client => false
  })
}

// Whether the client has a connection to where the server listens, even one that the server has
// closed.
fn is_calling(server: Sockets, client: Sockets) -> Bool {
  server_ends = Set.of(server.values())
  client.any((_, socket) => match socket {
    :tcp(_, remote_port) => server_ends.has(:tcp_listener(remote_port))
    :unix_client => server_ends.has(:unix_listener)
    :tcp_listener(_) | :unix_listener | :unix_accepted => false
  })
}

// Follows the connections from one client to one server.
pub type Tracker {
  before: Sockets,
  pub readonly has_called: Bool = false,  // whether the client was ever seen to call the server
  identified: List<Handle> = [],          // the server's ends of its connections from the client
  last_held: Set<Int>? = none,            // both sides' inodes, if the latest `observe` listed them
}

// Call this before the client starts.
pub fn Tracker.new(server: [Stat]) -> Tracker { Tracker { before: held_by(server) } }

// Looks up where both sides' sockets lead, which takes milliseconds.
pub fn Tracker.identify(edit self, server: [Stat], client: [Stat]) {
  known = all_sockets()
  client_ends = among(known, handles_of(client))
  handles = handles_of(server)
  server_ends = among(known, handles)
  found = served(server_ends, client_ends, @before)
  @identified = handles.filter(handle => found.has(handle.inode))
  if is_calling(server_ends, client_ends) { @has_called = true }
}

// The two kinds of evidence that the server holds a connection from the client.
pub type Contact =
  | identified   // it still holds one that `identify` found
  | just_opened  // each side holds a new socket, and the client has called the server before

// Returns the evidence of a connection right now, and notes the sockets for the next call.
pub fn Tracker.observe(edit self, server: [Stat], client: [Stat]) -> Contact? {
  held_before = @last_held.take()
  client_ends = handles_of(client)
  if @holds_identified(client_ends) { return :identified }
  if not @has_called { return none }

  server_ends = handles_of(server)
  @last_held = Set.of((client_ends + server_ends).map(end => end.inode))
  if both_have_new(server_ends, client_ends, try held_before) { :just_opened } else { none }
}

fn Tracker.holds_identified(self, client_ends: [Handle]) -> Bool {
  not client_ends.is_empty() and @identified.any(end => end.is_still_held())
}

// A quick request is over before it can be identified, so this is all that shows of it.
fn both_have_new(server_ends: [Handle], client_ends: [Handle], held_before: Set<Int>) -> Bool {
  client_ends.any(end => not held_before.has(end.inode))
    and server_ends.any(end => not held_before.has(end.inode) and end.is_still_held())
}

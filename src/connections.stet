// Finds the sockets that some processes hold, without connecting to anything.
import ./proc { Stat }

// An accepted Unix socket shows its listener's name, and a client's end has no name.
pub type Socket =
  | tcp_listener(port: Int)
  | tcp(local_port: Int, remote_port: Int)
  | unix_accepted
  | unix_client

// Sockets by their inode numbers.
pub type Sockets = Map<Int, Socket>

pub fn held_by(processes: [Stat]) -> Sockets {
  var inodes = Set<Int>()
  for process in processes {
    for descriptor in proc.descriptors(process.id.pid) {
      if descriptor.file() is some(file) and file.kind is :socket { inodes.add(file.inode) }
    }
  }

  // The tables list every socket on the machine, so they're slow to read.
  if inodes.is_empty() { return Map() }
  known = rows("/proc/net/tcp", parse_tcp)
    + rows("/proc/net/tcp6", parse_tcp)
    + rows("/proc/net/unix", parse_unix)
  Map.of_pairs(known.filter(((inode, _)) => inodes.has(inode)))
}

// A table is missing if the kernel was built without its protocol.
fn rows(table: Path, parse: fn([u8]) -> (Int, Socket)?) -> List<(Int, Socket)> {
  contents = proc.read_if_visible(table) else return []
  contents.split('\n').filter_map(line => parse(line))
}

const tcp_listening = "0A"
const unix_connected = "03"

fn parse_tcp(line: [u8]) -> (Int, Socket)? {
  [_, local, remote, state, _, _, _, _, _, inode, ..] = line.words().list() else return none
  socket: Socket = if state == tcp_listening {
    :tcp_listener(try port_of(local))
  } else {
    :tcp(try port_of(local), try port_of(remote))
  }

  (try inode.to_int(), socket)
}

fn port_of(address: [u8]) -> Int? {
  (_, port) = address.cut(':')
  (try port).parse_digits(16)
}

fn parse_unix(line: [u8]) -> (Int, Socket)? {
  fields = line.words().list()
  [_, _, _, _, _, state, inode, ..] = fields else return none
  if state != unix_connected { return none }
  has_name = fields.size > 7
  (try inode.to_int(), if has_name { :unix_accepted } else { :unix_client })
}

pub fn listens_on(sockets: Sockets, port: Int) -> Bool {
  sockets.any((_, socket) => socket == :tcp_listener(port))
}

// Whether the server holds a connection from the client. /proc doesn't say who is at the other end
// of a Unix socket, so there it's enough that the server has accepted one since it held `before`,
// and that the client holds one too.
pub fn is_serving(server: Sockets, client: Sockets, before: Sockets) -> Bool {
  client_ends = Set.of(client.values())
  server.any((inode, socket) => match socket {
    :tcp(local_port, remote_port) => client_ends.has(:tcp(remote_port, local_port))
    :unix_accepted => not before.has(inode) and client_ends.has(:unix_client)
    :tcp_listener(_) | :unix_client => false
  })
}

// Follows the descendants of a command through /proc, and kills them.
//
// Each command runs below a keeper: the process that tracks a child started with `group: :tree`.
// The keeper adopts orphans, so a descendant stays below it even if it forks twice and starts a
// session of its own.
import unix
import ./proc { Identity, Stat }

// The founder is the command's own process. `members` has it and its descendants, as of the last
// `refresh`.
pub type Family {
  keeper: Identity? = none,
  pub readonly founder: Identity? = none,
  pub readonly members: List<Stat> = [],
}

// The family of a command that had ended before the tester could look at it.
pub fn Family.extinct() -> Family { Family {} }

// Returns the family of a process that this program has just started below a keeper, or none if
// that process is gone.
pub fn Family.of(pid: Int) -> Family? {
  claim if succeeds and result is some(family) {
    last proc.stat returned some(keeper)
      and last Process.pid returned tester
      and keeper.parent == tester
      and family.keeper == keeper.id
  }

  founder = try proc.stat(pid)
  keeper = try proc.stat(founder.parent)

  // If the number had been reused, this would be some stranger's parent.
  if keeper.parent != Process.pid() { return none }
  Family { keeper: keeper.id, founder: founder.id, members: [founder] }
}

// Reads the founder afresh, and returns none once it has exited.
pub fn Family.living_founder(self) -> Stat? {
  // A successor to the founder's number is never taken for it.
  claim if succeeds and result is some(found) { @founder == found.id and found.is_alive() }

  // Nor is a founder that's still running overlooked.
  claim if succeeds and @founder is some(id) {
    last proc.stat(pid) returned read
      and pid == id.pid
      and (if read is some(now) and now.id == id and now.is_alive() { result == now })
  }

  id = try @founder
  process = try proc.stat(id.pid)
  if process.id == id and process.is_alive() { process } else { none }
}

pub fn Family.refresh(edit self) { @follow(proc.all(), pid => proc.stat(pid)) }

// Finds the members again. `listing` only suggests where to look, since a number in it may have
// changed hands while it was being made. `look_up` reads whichever process has a number now.
fn Family.follow<E>(edit self, listing: [Stat], look_up: fn(Int) -> Stat? fails E) {
  var children = Map<Int, List<Int>>()
  for process in listing {
    children.get_or_insert(process.parent, []).push(process.id.pid)
  }

  // Known members are kept even if the service has killed its keeper.
  var found = List<Stat>()
  var known = @members.map(member => member.id)
  if @keeper is some(keeper) { known.push(keeper) }
  for id in known {
    if look_up(id.pid) is some(process) and process.id == id { found.push(process) }
  }

  var seen = Set.of(found.map(process => process.id)), next = 0
  while next < found.size {
    parent = found[next].id
    next += 1
    for pid in children.get(parent.pid) else continue {
      child = look_up(pid) else continue
      if child.parent != parent.pid or seen.has(child.id) { continue }

      // The parent had its number before the child was read. If it still does, then it had it
      // throughout, and this is its child and not a stranger's.
      if look_up(parent.pid)?.id != parent { break }
      seen.add(child.id)
      found.push(child)
    }
  }

  @members = found.filter(process => process.id != @keeper)
}

pub fn Family.living(self) -> List<Stat> { @members.filter(member => member.is_alive()) }

// The kernel is given the start time along with the number, so a process that has exited can't be
// mistaken for its successor. Returns whether the signal was sent.
fn send(id: Identity, signal: unix.SignalKind) -> Bool {
  ProcessControl.signal_exact(id.pid, id.started, signal) is :done
}

pub fn Family.signal_founder(self, signal: unix.SignalKind) -> Bool {
  claim before ProcessControl.signal_exact(pid, started, sent) {
    @founder == Identity { pid, started } and sent == signal
  }

  @founder is some(id) and send(id, signal)
}

// A member that can't be killed is still there at the next `refresh`.
pub fn Family.kill(self) {
  claim before ProcessControl.signal_exact(pid, started, sent) {
    @members.any(member => member.id == Identity { pid, started }) and sent is :kill
  }

  for member in @members { _ = send(member.id, :kill) }
}

// Stops the members until `resume`.
pub fn Family.pause(self) {
  claim before ProcessControl.signal_exact(pid, started, _) {
    @members.any(member => member.id == Identity { pid, started })
  }

  for member in @members { _ = send(member.id, :stop) }
}

// Children go first, since a parent such as sudo stops itself if it finds that its child has.
pub fn Family.resume(self) {
  claim before ProcessControl.signal_exact(pid, started, _) {
    @members.any(member => member.id == Identity { pid, started })
  }

  for member in reverse @members { _ = send(member.id, :cont) }
}

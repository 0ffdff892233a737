// A model of a machine with so few process numbers that they're reused all the time.
type Pid = Int where 3 <= it <= 6
type Event = keeper_forks(Pid) | forks(Pid, Pid) | stranger_starts(Pid) | exits(Pid)

const init = 1
const keeper = 2

// `descendants` is the truth that the tester has to work out.
type Model { processes: Map<Int, Stat> = Map(), descendants: Set<Identity> = Set(), time: Int = 0 }

fn Model.new() -> Model {
  var model = Model {}
  model.processes[init] = Stat { id: Identity { pid: init, started: 0 }, parent: 0 }
  model.processes[keeper] = Stat { id: Identity { pid: keeper, started: 0 }, parent: init }
  model
}

fn Model.is_ours(self, pid: Int) -> Bool {
  pid == keeper or (@processes.get(pid) is some(process) and @descendants.has(process.id))
}

fn Model.fork(edit self, parent: Int, pid: Int) {
  if @processes.has(pid) or not @processes.has(parent) { return }
  @time += 1
  id = Identity { pid, started: @time }
  if @is_ours(parent) { @descendants.add(id) }
  @processes[pid] = Stat { id, parent }
}

fn Model.exit(edit self, pid: Int) {
  adopter = if @is_ours(pid) and pid != keeper { keeper } else { init }
  _ = @processes.swap_remove(pid)
  for _, edit process in @processes {
    if process.parent == pid { process.parent = adopter }
  }
}

fn Model.apply(edit self, events: [Event]) {
  for event in events {
    match event {
      :keeper_forks(pid) => @fork(keeper, pid)
      :stranger_starts(pid) => @fork(init, pid)
      :forks(parent, pid) => @fork(parent, pid)
      :exits(pid) => @exit(pid)
    }
  }
}

fn new_family() -> Family { Family { keeper: Identity { pid: keeper, started: 0 } } }

// Refreshes the family, while the next batch of `meanwhile` happens before each read.
fn Model.refresh(edit self, edit family: Family, meanwhile: [List<Event>] = []) {
  listing = @processes.values()
  var reads = 0
  family.follow(listing, pid => {
    if meanwhile.get(reads) is some(events) { @apply(events) }
    reads += 1
    copy @processes.get(pid)
  })
}

fn pids(family: Family) -> List<Int> { family.members.map(member => member.id.pid).sorted() }

test "no stranger joins, and every descendant is found once things are still" (
  rounds: List<(List<Event>, List<List<Event>>)>,
) {
  var model = Model.new(), family = new_family()
  for (before, meanwhile) in rounds {
    model.apply(before)
    model.refresh(edit family, meanwhile)
    expect family.members.all(member => model.descendants.has(member.id))
  }

  model.refresh(edit family)
  expect pids(family) == [3, 4, 5, 6].filter(pid => model.is_ours(pid))
}

test "a stranger's child doesn't join when the stranger takes a member's number mid-scan" {
  var model = Model.new(), family = new_family()
  model.apply([:keeper_forks(3), :forks(3, 4)])
  var meanwhile = List.filled(each(0..5), List<Event>())
  meanwhile.push([:exits(3), :exits(4), :stranger_starts(3), :forks(3, 4)])
  model.refresh(edit family, meanwhile)
  expect family.members.all(member => model.descendants.has(member.id))
}

test "members are still followed after their keeper is killed" {
  var model = Model.new(), family = new_family()
  model.apply([:keeper_forks(3)])
  model.refresh(edit family)
  model.exit(keeper)
  model.apply([:forks(3, 4), :stranger_starts(5)])
  model.refresh(edit family)
  expect pids(family) == [3, 4]
}

// Finds the processes and locks that a service has left behind once its main process is gone.
import unix
import ./proc { Stat }
import ./service { Service, poll_interval }

// How long to keep looking for a process that the keeper has and /proc doesn't show.
const search_time = 2s

// Gives the service's children their time to exit, and describes those that are still running.
pub fn survivors(edit service: Service) -> List<Text> {
  service.wait_for_children()
  gives_up_at = service.age() + search_time
  loop {
    service.job.family.refresh()
    living = service.job.family.living()
    if not living.is_empty() or service.job.has_ended() {
      return living.map(process => describe(process))
    }

    if service.age() >= gives_up_at { return ["one that keeps changing its process number"] }
    service.wait(poll_interval)
  }
}

fn describe(process: Stat) -> Text {
  command = proc.command_line(process.id.pid) else process.name
  session = if process.session == Process.identity().session { "" } else { ", in another session" }
  "{command.first_bytes(60)} (pid {process.id.pid}{session})"
}

// Describes the file locks that the survivors hold, in the scratch folder or anywhere else. Call it
// after `survivors`, which finds them.
pub fn locks(service: Service) -> List<Text> {
  scratch = "{service.scratch.name}/"
  var locked = Set<(Int, Int)>(), described = List<Text>()
  for process in service.job.family.living() {
    pid = process.id.pid
    for descriptor in proc.descriptors(pid) {
      if not descriptor.holds_lock() { continue }
      file = descriptor.file() else continue
      if not locked.add((file.device, file.inode)) { continue }
      path = descriptor.path() else "a removed file"
      described.push("{path.trim_prefix(scratch)} (by pid {pid})")
    }
  }

  described
}

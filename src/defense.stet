// Decides whether a service meant to keep a signal from killing it on the spot.
import ./proc { Stat }

// `unclear` means that the signal is blocked, but perhaps only for an instant.
pub type Defense = absent | deliberate | unclear

const sigchld = 17

// Takes the threads of a process. Blocking a signal is how a service takes it from sigwait
// or signalfd, or puts it off until its work is done. But C libraries and shells also block it
// while they start a thread or a process, and they always block SIGCHLD along with it.
pub fn against(signal: Int, threads: [Stat]) -> Defense {
  running = threads.filter(thread => thread.state is not 'Z' | 'X')
  if running.any(thread => thread.catches(signal)) { return :deliberate }

  // The kernel gives a signal to any thread that will take it. It hides the block on those that a
  // thread is waiting for in sigwait, and doesn't say which they are.
  is_held_off = running.all(thread => thread.blocks(signal) or thread.is_in_sigwait)
  if running.is_empty() or not is_held_off { return :absent }
  if running.any(thread => thread.blocks(sigchld)) { :unclear } else { :deliberate }
}

// This is far more than it takes to start a thread or a process, and a few of /proc's steps.
const lasting_cpu_time = 50ms

// Whether a process has carried on since it was signaled, which settles an unclear defense. One
// that blocked the signal for an instant dies before it next sleeps. The time that has passed says
// nothing, since a crowded machine may not have let it run.
pub fn has_carried_on(when_signaled: Stat, now: Stat, threads: [Stat]) -> Bool {
  // A first thread that had already exited never sleeps, and isn't a sign that the rest are dying.
  is_first_gone = when_signaled.state == 'Z'
  watched = ([now] + threads).filter(thread => not (is_first_gone and thread.id == now.id))
  is_asleep = not watched.is_empty() and watched.all(thread => thread.state == 'S')
  is_asleep or now.cpu_time - when_signaled.cpu_time >= lasting_cpu_time
}

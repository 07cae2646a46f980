// Keeps the gate looking. The kernel's events only make it look sooner: every decision comes from a
// scan, so nothing is lost on a network share that has no events, or when their queue overflows.

import file_watch { TreeWatch }
import system
import tasks
import ./gate { Gate }

// How often to check whether a job has been closed or reopened.
const closures_poll = 1s

// Runs until the process is ended, which is safe at any moment.
pub fn run(edit gate: Gate) {
  var watch: TreeWatch? = none, look_trouble = Trouble {}, watch_trouble = Trouble {}
  while not tasks.is_canceled() {
    // The watch begins before the look, so that no change falls between the two.
    if watch is none {
      watch = file_watch.watch_tree(gate.drop, []) catch e {
        watch_trouble.report("can't watch for changes, so only polling: {e}")
        none
      }
    }

    gate.look() catch e {
      look_trouble.report("can't check the jobs, and will keep trying: {e}")
      _ = tasks.sleep(gate.timing.poll)
      continue
    }

    look_trouble = Trouble {}
    wait_for_work(edit gate, edit watch)
  }
}

fn wait_for_work(edit gate: Gate, edit watch: TreeWatch?) {
  // A copy makes thousands of events, and this lets them gather.
  _ = tasks.sleep(min(gate.timing.quiet / 4, 500ms))

  due = Clock.monotonic() + gate.time_to_next_look()
  while not tasks.is_canceled() {
    // With no time at all, waiting events aren't read.
    time = max(min(due - Clock.monotonic(), closures_poll), 1ms)
    if wait_for_change(edit gate, edit watch, time) { return }
    if Clock.monotonic() >= due or gate.have_closures_changed() { return }
  }
}

// Returns false if the time ran out with no change reported.
fn wait_for_change(edit gate: Gate, edit watch: TreeWatch?, time: Duration) -> Bool {
  if edit watch is some(tree) {
    changes = tasks.limit_waits(time, () => tree.next()) catch _ {
      watch = none  // The next round starts another, and reports it if that fails too.
      gate.notice_change("")
      _ = tasks.sleep(time)
      return true
    }

    for change in changes else [] { gate.notice_change(system.decode_file_name(change.name)) }
    changes is not none
  } else {
    _ = tasks.sleep(time)
    false
  }
}

// Logs a failure that keeps coming back just once.
type Trouble { last_message: Text = "" }

fn Trouble.report(edit self, message: Str) {
  if message != @last_message { Log.line("{system.unquoted_line(message)}") }
  @last_message = message
}

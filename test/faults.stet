// Counts a thread's page faults, for the scripts beside this file.

import io
import system { Disk }
import vic { RangeError }

const stat_file = "/proc/thread-self/stat"
const stat_size = 1024

// Returns how many times the system mapped a page for this thread while `work` ran.
pub fn count_during(work: fn() fails RangeError) -> Int {
  file = io.open(stat_file) catch e { panic("{e}") }
  var before = List.filled(stat_size, u8(0))
  var after = List.filled(stat_size, u8(0))

  // The first readings map the buffers.
  read_stat(file, edit after)
  read_stat(file, edit before)
  read_stat(file, edit before)
  work() catch e { panic("{e}") }
  read_stat(file, edit after)
  fault_count(after) - fault_count(before)
}

// Returns the exit code of a script that makes this check, or skips it if the system can't count.
pub fn check_or_skip<E>(check: fn() -> Bool fails E) -> u8 {
  if io.exists(stat_file) {
    return if check() { 0 } else { 1 }
  }

  skip_file = Env.get("SKIP_FILE") else return 1
  io.save("{skip_file}", "this system doesn't count a thread's page faults")
  0
}

// Reads this thread's statistics without allocating or waiting. `io.read_text` can wait, which lets
// the scheduler tidy the heap, and the page faults of that would be blamed on the guest.
fn read_stat(file: io.File, edit stat: [u8]) {
  if Disk.read_at(file.handle, 0, edit stat) is :failed(e) { panic("{stat_file}: {e}") }
}

// Returns how many times the system had mapped a page for the thread, when `stat` was read.
fn fault_count(stat: [u8]) -> Int {
  (_, after_name) = stat.utf8_lossy().cut_last(')')
  after_name?.words().get(7)?.to_int() else panic("{stat_file} has no count of faults")
}

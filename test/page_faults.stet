// Checks that a guest's entry and exit never wait for the system to map a page.

import io
import vic { Config, Controller, Ending }

const stat_file = "/proc/thread-self/stat"

// Returns how many times the system has had to map a page for this thread.
fn count_faults() -> Int {
  stat = io.read_text(stat_file) catch e { panic("{e}") }
  (_, after_name) = stat.cut_last(')')
  after_name?.words().get(7)?.to_int() else panic("{stat_file} has no count of faults")
}

fn expect_done(take ending: Ending) {
  if take ending is :refused(reason, interrupt) { panic("{interrupt.vector} is {reason}") }
}

// Delivers one interrupt at each level, and returns how many page faults that took.
fn faults_in_guest(config: Config) -> Int {
  var controller = Controller.new(config)
  _ = count_faults()  // The first reading maps the memory that a reading needs.
  before = count_faults()
  for level in 0..config.levels {
    controller.raise(0, level * config.vectors_per_level)
    interrupt = controller.acknowledge(0) else panic("nothing was offered")
    expect_done(controller.end_of_interrupt(0, interrupt))
  }

  count_faults() - before
}

fn main() -> u8 {
  // This maps the code.
  _ = faults_in_guest(Config { levels: 2, vectors_per_level: 2, processors: 1 })

  faults = faults_in_guest(Config { levels: 16, vectors_per_level: 1 << 20, processors: 1 })
  Console.print("the guest's calls took {faults} page faults")
  if faults == 0 { 0 } else { 1 }
}

// Checks that on several cores, a guest's first calls never wait for the system to map a page.

import cores
import vic { Config, Controller }
import vic/multicore { Processors }
import ./faults

// All of its vectors are at one level, so no core's interrupt preempts another's.
fn run_guest(core: Int, processors: Int) {
  vector = 80 + core
  for number in 0..processors {
    _ = Processors.offered(number)
    _ = Processors.raise(number, vector)
    multicore.move_pending(number, (number + 1) % processors, vector)
    if Processors.acknowledge(number) is some(interrupt) {
      :done = Processors.end_of_interrupt(number, interrupt) else panic("it didn't end")
    }
  }
}

fn check(processors: Int) {
  controller = Controller.new(Config { levels: 16, vectors_per_level: 16, processors })
  with Processors = multicore.share(controller) {
    cores.each(2, core => {
      count = faults.count_during(() => run_guest(core, processors))
      if count > 0 {
        panic("with {processors} processors, core {core} took {count} page faults")
      }
    })
  }
}

// The controllers are shared one after another, since each gets new locks.
fn check_all() -> Bool {
  for processors in [2, 128, 300] { check(processors) }
  true
}

fn main() -> u8 { faults.check_or_skip(check_all) }

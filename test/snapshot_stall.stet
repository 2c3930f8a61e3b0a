// Checks, on real threads, that snapshots of a busy processor don't stall its guest.
//
// It counts the guest's rounds for each snapshot, so the machine's speed doesn't matter. A guest
// that had to wait while each snapshot was built would manage about one, and one that doesn't
// manages thousands.

import cores
import vic { Config, Controller }
import vic/multicore { Processors }

const rounds = 500_000
const min_rounds_per_snapshot = 100
const max_snapshots = rounds / min_rounds_per_snapshot

// The guest says that it has finished by a raise on a second processor, which has its own lock.
const busy = 0
const signals = 1
const guest_finished = 0

// Returns how many rounds it ran.
fn run_guest() -> Int {
  for round in 0..rounds {
    Processors.set_mask(busy, round % 3)
    if Processors.offered(busy) is none { panic("nothing was offered") }
  }

  _ = Processors.raise(signals, guest_finished)
  rounds
}

// Takes snapshots until the guest has finished, and returns how many it took.
fn run_debugger() -> Int {
  for count in 0..max_snapshots {
    if Processors.offered(signals) is not none { return count }
    if multicore.snapshot(busy).pending.size != 65_536 { panic("a snapshot is incomplete") }
  }

  max_snapshots
}

fn main() -> u8 {
  var controller = Controller.new(Config { levels: 256, vectors_per_level: 256, processors: 2 })
  for vector in 0..65_536 { controller.raise(busy, vector) }
  with Processors = multicore.share(controller) {
    counts =
      cores.map([true, false], is_guest => if is_guest { run_guest() } else { run_debugger() })
    Console.print("the guest ran {counts[0]} rounds during {counts[1]} snapshots")
    if counts[1] < max_snapshots { 0 } else { 1 }
  }
}

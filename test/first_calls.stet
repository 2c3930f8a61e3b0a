// Checks that on several cores, a guest's first calls never wait for the system to map a page.
//
// A page may be needed for a lock, for the stack, for code that hasn't run yet, or for a lock that
// has been read many times in a row. So each case has its own process, and `prepare_core` is its
// only warm-up.

import cores
import exec
import tasks
import vic { Config, Controller }
import vic/multicore { Processors }
import ./faults
import /tests/endings { expect_done_or_stale }

// The guest runs this many calls below where its core started.
const depth = 100
const polls = 200

locked port Prepared = Tally { add, count }

type Tally { cores: Size = 0 }

fn Tally.add(edit self) { @cores += 1 }

fn Tally.count(self) -> Size { @cores }

// Does what README.md asks of each core.
fn prepare(core_count: Int) {
  multicore.prepare_core()
  if core_count > 64 {
    Prepared.add()
    while Prepared.count() < core_count and tasks.sleep(1ms) is :woke {}
  }
}

// Makes every call of the port. The claims have to be in a program, because the package alone
// can't say who provides the port.
fn call_port(number: Int, vector: Int) {
  claim never allocates
  claim never frees

  _ = Processors.offered(number)
  _ = Processors.raise(number, vector)
  if Processors.acknowledge(number) is some(interrupt) {
    expect_done_or_stale(Processors.hand_back(number, interrupt))
  }

  if Processors.acknowledge(number) is some(interrupt) {
    expect_done_or_stale(Processors.end_of_interrupt(number, interrupt))
  }

  for is_on in [true, false] {
    _ = Processors.set_asserted(number, vector, is_on)
    _ = Processors.set_disabled(number, vector, is_on)
  }

  Processors.set_mask(number, Processors.mask(number))
  _ = Processors.running(number)
  _ = Processors.is_pending(number, vector)
  _ = Processors.is_asserted(number, vector)
  _ = Processors.is_disabled(number, vector)
  Processors.reset(number)
  _ = Processors.raise(number, -1) catch _ { false }
}

// All of its vectors are at one level, so no core's interrupt preempts another's.
fn run_guest(core: Int, processors: Int) {
  vector = 80 + core % 16
  for number in 0..processors {
    for _ in 0..polls { _ = Processors.offered(number) }
    _ = Processors.raise(number, vector)
    multicore.move_pending(number, (number + 1) % processors, vector)
    multicore.move_pending(number, processors, vector) catch _ {}
    call_port(number, vector)
  }
}

fn run_below(calls: Size, core: Int, processors: Int) {
  if calls == 0 { return run_guest(core, processors) }
  run_below(calls - 1, core, processors)  // allow(may-not-terminate): It goes `depth` deep.
  _ = Processors.mask(0)                  // Without this, the recursion could be made a loop.
}

// The controllers are shared one after another, since each gets new locks.
fn check(core_count: Int) {
  for processors in [2, 128, 300, 1, 1000] {
    controller = Controller.new(Config { levels: 16, vectors_per_level: 16, processors })
    with Processors = multicore.share(controller), Prepared = Tally {} {
      cores.each(core_count, core => {
        prepare(core_count)
        count = faults.count_during(() => run_below(depth, core, processors))
        if count > 0 {
          Console.print("  {processors} processors, core {core}: {count} page faults")
        }
      })
    }
  }
}

fn check_all() -> Bool {
  var passes = true
  for core_count in [1, 2, 4, 16, 80] {
    report = exec.output("/proc/self/exe {core_count}")
    if not report.is_empty() {
      Console.print("{core_count} cores\n{report}")
      passes = false
    }
  }

  passes
}

fn main() -> u8 {
  [core_count] = Env.args() else return faults.check_or_skip(check_all)
  check(core_count.to_int() else panic("bad count of cores"))
  0
}

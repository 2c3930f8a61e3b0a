// Checks that a guest's entry, exit and reset never wait for the system to map a page. No claim can
// say that, so it counts the page faults of every call, on layouts from the smallest to very large.

import exec
import vic { Acknowledged, Config, Controller }
import vic/multicore { Processors }
import ./faults
import ./guest_calls { GuestCalls, Shared }
import /tests/endings { expect_done, expect_stale }

const processors = 2

// A page has the bits of several times this many vectors.
const stride = 4096

// A place for the interrupt that's active at each level.
type Slots = [Acknowledged?]

// Reaches all of a processor's memory, and reads its state along the way. It nests an interrupt at
// each level, hands them all back, and then delivers those and others from all over the range of
// vectors, which it also asserts and disables for a while, and moves to another processor and back.
// Last, it resets the processor inside a handler, and gives up the stale interrupt in each way.
fn run_guest(edit controller: any GuestCalls, number: Int, config: Config, edit held: Slots) {
  claim never allocates
  claim never frees

  controller.set_mask(number, 0)
  for level in 0..config.levels {
    _ = controller.raise(number, level * config.vectors_per_level)
    if replace(edit held[level], controller.acknowledge(number)) is some(other) {
      panic("{other.vector} is still held")
    }
  }

  if controller.mask(number) != 0 { panic("the mask has changed") }
  for level in reverse 0..config.levels {
    if controller.running(number)?.level != u32(level) { panic("level {level} isn't running") }
    expect_done(controller.hand_back(number, held[level].take() else panic("it wasn't offered")))
  }

  for vector in 0..config.levels * config.vectors_per_level by stride {
    was_pending = controller.is_pending(number, vector)
    if controller.raise(number, vector) == was_pending { panic("{vector} was misread") }
    for is_on in [true, false] {
      _ = controller.set_asserted(number, vector, is_on)
      _ = controller.set_disabled(number, vector, is_on)
      if controller.is_asserted(number, vector) != is_on { panic("a line was misread") }
      if controller.is_disabled(number, vector) != is_on { panic("a vector was misread") }
    }
  }

  neighbor = (number + 1) % processors
  for (from, to) in [(number, neighbor), (neighbor, number)] {
    for vector in 0..config.levels * config.vectors_per_level by stride {
      if not controller.move_pending(from, to, vector) { panic("{vector} didn't move") }
    }
  }

  while controller.offered(number) is not none {
    interrupt = controller.acknowledge(number) else panic("an offer was withdrawn")
    expect_done(controller.end_of_interrupt(number, interrupt))
  }

  for hands_back in [false, true] {
    _ = controller.raise(number, 0)
    last = controller.acknowledge(number) else panic("it wasn't offered")
    controller.reset(number) catch _ { panic("the reset failed") }
    expect_stale(
      if hands_back {
        controller.hand_back(number, last)
      } else {
        controller.end_of_interrupt(number, last)
      }
    )
  }
}

// Runs each processor's guest, and returns how many page faults that took.
fn faults_in(edit controller: any GuestCalls, config: Config) -> Int {
  var held = List<Acknowledged?>()
  for _ in 0..config.levels { held.push(none) }

  count = faults.count_during(() => {
    for number in 0..processors { run_guest(edit controller, number, config, edit held) }
  })

  for slot in take held {
    if take slot is some(interrupt) { panic("{interrupt.vector} is still held") }
  }

  count
}

fn faults_with(levels: Int, vectors_per_level: Int, is_shared: Bool) -> Int {
  config = Config { levels, vectors_per_level, processors }
  var controller = Controller.new(config)
  if not is_shared { return faults_in(edit controller, config) }
  var shared = Shared {}
  with Processors = multicore.share(controller) { faults_in(edit shared, config) }
}

// Each case gets its own process, since one that reused another's memory would find it mapped.
fn check_all() -> Bool {
  deep = List.filled_by(21, power => (1 << power, 1))
  wide = List.filled_by(26, power => (16, 1 << power))
  var passes = true
  for (levels, vectors_per_level) in deep + wide {
    plain = exec.output("/proc/self/exe plain {levels} {vectors_per_level}").trim()
    shared = exec.output("/proc/self/exe shared {levels} {vectors_per_level}").trim()
    if plain != "0" or shared != "0" {
      Console.print("{levels} x {vectors_per_level}: {plain} page faults, and {shared} if shared")
      passes = false
    }
  }

  passes
}

fn main() -> u8 {
  [kind, levels, vectors_per_level] = Env.args() else return faults.check_or_skip(check_all)
  _ = faults_with(2, 2, kind == "shared")  // This maps the code.
  count = faults_with(
    levels.to_int() else panic("bad levels"),
    vectors_per_level.to_int() else panic("bad vectors_per_level"),
    kind == "shared",
  )
  Console.print("{count}")
  0
}

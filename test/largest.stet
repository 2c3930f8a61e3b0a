// Runs the most vectors that a configuration allows, a great many that are disabled, a very deep
// nest and a great many processors.

import vic { Acknowledged, Config, Controller }
import vic/multicore { Processors }
import /tests/endings { expect_done, expect_stale }

// Ends every pending interrupt, and returns their vectors in the order that they were offered.
fn drain(edit controller: Controller) -> List<u32> {
  var order = List<u32>()
  while controller.acknowledge(0) is some(interrupt) {
    order.push(interrupt.vector)
    expect_done(controller.end_of_interrupt(0, interrupt))
  }

  order
}

fn most_vectors() {
  config = Config { levels: 65_535, vectors_per_level: 65_537, processors: 1 }
  var controller = Controller.new(config)
  in_order: List<u32> = [0xfffe_fffe, 0xffff_fffe, 0x8000_0000, 0, 65_536]
  for vector in reverse in_order { controller.raise(0, vector) }
  if controller.snapshot()[0].pending.map(interrupt => interrupt.vector) != in_order {
    panic("bad snapshot")
  }

  if drain(edit controller) != in_order { panic("they were offered in the wrong order") }

  // Each vector that's disabled passes the offer to the next.
  for vector in reverse in_order { controller.set_asserted(0, vector, true) }
  for vector in in_order {
    if controller.offered(0)?.vector != vector { panic("{vector}'s line wasn't offered") }
    controller.set_disabled(0, vector, true)
  }

  if controller.offered(0) is not none { panic("a disabled vector was offered") }

  with Processors = multicore.share(controller) {
    state = multicore.snapshot(0)
    for list in [state.pending, state.masked, state.asserted, state.disabled] {
      if list.map(interrupt => interrupt.vector) != in_order { panic("bad shared snapshot") }
    }

    // After a reset, each line that's deasserted passes the offer to the next.
    Processors.reset(0)
    for vector in in_order {
      if Processors.offered(0)?.vector != vector { panic("the reset lost {vector}'s line") }
      _ = Processors.set_asserted(0, vector, false)
    }

    for vector in in_order { _ = Processors.raise(0, vector) }
    if not in_order.all(vector => Processors.is_pending(0, vector)) { panic("a raise was lost") }
    Processors.reset(0)
    if not multicore.snapshot(0).pending.is_empty() { panic("the reset left something pending") }
  }
}

// Each vector that's moved passes the offer to the next.
fn move_most_vectors() {
  config = Config { levels: 65_535, vectors_per_level: 65_537, processors: 2 }
  var controller = Controller.new(config)
  in_order: List<u32> = [0xfffe_fffe, 0xffff_fffe, 0x8000_0000, 0, 65_536]
  for vector in in_order { controller.raise(0, vector) }
  for vector in in_order {
    if controller.offered(0)?.vector != vector { panic("{vector} wasn't next") }
    if not controller.move_pending(0, 1, vector) { panic("{vector} didn't move") }
  }

  with Processors = multicore.share(controller) {
    multicore.prepare_core()
    if Processors.offered(0) is not none { panic("a vector was left behind") }
    for vector in in_order {
      if Processors.offered(1)?.vector != vector { panic("{vector} didn't arrive") }
      if not multicore.move_pending(1, 0, vector) { panic("{vector} didn't move back") }
    }

    if Processors.offered(1) is not none { panic("a vector was left behind") }
    if not in_order.all(vector => Processors.is_pending(0, vector)) { panic("a move lost one") }
  }
}

// This would take many minutes if an acknowledge had to step over each disabled vector.
fn many_disabled() {
  var controller = Controller.new(Config { levels: 4096, vectors_per_level: 4096, processors: 1 })
  most_urgent = 4095 * 4096
  for vector in 1..1 << 24 {
    if vector == most_urgent { continue }
    controller.set_disabled(0, vector, true)
    controller.set_asserted(0, vector, true)
  }

  for _ in 0..100_000 {
    for vector in [0, most_urgent] { controller.raise(0, vector) }
    if drain(edit controller) != [u32(most_urgent), 0] { panic("the wrong ones were offered") }
  }
}

// Acknowledges an interrupt at each level, and returns them with the most recent last.
fn nest(edit controller: Controller, levels: Int) -> List<Acknowledged> {
  var held = List<Acknowledged>()
  for vector in 0..levels {
    controller.raise(0, vector) catch e { panic("{e}") }
    taken = controller.acknowledge(0) catch e { panic("{e}") }
    held.push(take taken else panic("{vector} didn't preempt"))
  }

  if controller.snapshot()[0].active.size != levels { panic("the nest has the wrong depth") }
  held
}

// One full nest is made stale, and given up while a second one is active.
fn deep_nest() {
  levels = 1_000_000
  var controller = Controller.new(Config { levels, vectors_per_level: 1, processors: 1 })
  stale = nest(edit controller, levels)
  controller.reset(0) catch e { panic("{e}") }
  var held = nest(edit controller, levels)
  for interrupt in take stale { expect_stale(controller.hand_back(0, interrupt)) }

  held.reverse()
  for interrupt in take held { expect_done(controller.end_of_interrupt(0, interrupt)) }
}

fn many_processors() {
  processors = 100_000
  var controller = Controller.new(Config { levels: 16, vectors_per_level: 16, processors })
  for number in 0..processors { controller.raise(number, number % 256) }
  for number, state in controller.snapshot() {
    if state.offered?.vector != u32(number % 256) {
      panic("processor {number} has the wrong offer")
    }
  }

  // One interrupt visits every processor.
  with Processors = multicore.share(controller) {
    multicore.prepare_core()
    for to in 1..processors {
      if not multicore.move_pending(to - 1, to, 0) { panic("it didn't reach processor {to}") }
    }

    if not Processors.is_pending(processors - 1, 0) { panic("a move lost it") }
  }
}

fn main() {
  most_vectors()
  move_most_vectors()
  many_disabled()
  deep_nest()
  many_processors()
}

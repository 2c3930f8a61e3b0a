// Times the calls of a guest's entry and exit. Build it with optimization, and run it with no
// arguments.

import random
import vic { Config, Controller }
import extra/timing
import /tests/endings { expect_done }

// One interrupt's whole life. Nothing else is pending, so the search for the next one runs to the
// end of the bitmap, which is its worst case.
fn deliver(edit controller: Controller, vector: Int) -> u32 {
  controller.raise(0, vector)
  offer = controller.offered(0) else panic("nothing was offered")
  interrupt = controller.acknowledge(0) else panic("nothing was acknowledged")
  expect_done(controller.end_of_interrupt(0, interrupt))
  offer.vector
}

fn time_layout(levels: Int, vectors_per_level: Int) {
  config = Config { levels, vectors_per_level, processors: 2 }
  var controller = Controller.new(config), rng = random.new(1)
  vectors = timing.inputs(List.filled_by(256, _ => rng.below(levels * vectors_per_level)))

  // Processor 0 has nothing to offer, and processor 1 has something.
  numbers = timing.inputs([0, 1])
  controller.raise(1, 0)
  report = timing.run((edit bench) => {
    bench.time("offered", numbers, number => controller.offered(number))
    bench.time("whole interrupt", vectors, vector => deliver(edit controller, vector))
  })

  Console.print("{levels} levels of {vectors_per_level}\n{report.text()}\n")
}

fn main() {
  for (levels, vectors_per_level) in [(16, 16), (32, 32), (256, 256), (1024, 1024)] {
    time_layout(levels, vectors_per_level)
  }
}

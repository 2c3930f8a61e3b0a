// Checks that asking for the offer takes no longer with many vectors than with few. No other check
// would notice if `offered` searched for its answer, since the answer would be the same.

import vic { Config, Controller }
import extra/timing

// A search would be hundreds of times slower, so this leaves plenty of room for noise.
const max_slowdown = 20.0

// Vector 0 is at the lowest level, so a search would pass over nearly all of the others.
fn controller_of(size: Int, is_raised: Bool) -> Controller {
  var controller = Controller.new(Config { levels: size, vectors_per_level: size, processors: 1 })
  if is_raised { controller.raise(0, 0) }
  expected: u32? = if is_raised { 0 } else { none }
  if controller.offered(0)?.vector != expected { panic("it has the wrong offer") }
  controller
}

fn is_constant_time(is_raised: Bool) -> Bool {
  small = controller_of(16, is_raised)
  large = controller_of(4096, is_raised)
  numbers = timing.inputs([0])
  report = timing.run((edit bench) => {
    bench.time("16 levels of 16", numbers, number => small.offered(number))
    bench.time("4,096 levels of 4,096", numbers, number => large.offered(number))
  })

  Console.print("with {if is_raised { "vector 0" } else { "nothing" }} pending\n{report.text()}")

  // The fastest round is the one that other programs disturbed least.
  [on_small, on_large] = report.cases else panic("a case wasn't timed")
  on_large.best() <= max_slowdown * on_small.best()
}

fn main() -> u8 {
  if is_constant_time(is_raised: true) and is_constant_time(is_raised: false) { 0 } else { 1 }
}

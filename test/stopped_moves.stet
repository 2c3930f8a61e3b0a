// Stops a task that's moving an interrupt back and forth, with a real limit on processor time.

import tasks
import vic { Config, Controller }
import vic/multicore { Processors }

const stops = 100

fn move_forever() {
  loop {
    multicore.move_pending(0, 1, 80)
    multicore.move_pending(1, 0, 80)
  }
}

// Returns how many processors have the interrupt once the task has been stopped.
fn holders_after_stop() -> Int {
  controller = Controller.new(Config { levels: 16, vectors_per_level: 16, processors: 2 })
  with Processors = multicore.share(controller) {
    _ = Processors.raise(0, 80)
    limits = tasks.Limits { cpu: :total(50ms) }
    tasks.isolated(limits: limits, () => move_forever()) catch tasks.StopReport(report) {
      if report.reason != :cpu { panic("it was stopped for another reason: {report}") }
    }

    // A raise would hang if the task had kept a lock.
    for number in [0, 1] {
      if not Processors.raise(number, 33) { panic("33 was already pending") }
    }

    [0, 1].count(number => Processors.is_pending(number, 80))
  }
}

fn main() -> u8 {
  good = List.filled_by(stops, _ => holders_after_stop()).count(holders => holders == 1)
  Console.print("it was pending on exactly one processor after {good} of {stops} stops")
  if good == stops { 0 } else { 1 }
}

// Stops a task that's moving an interrupt back and forth, with a real limit on processor time.

import cores
import tasks
import vic { Config, Controller }
import vic/multicore { Processors }

const stops = 100

fn move_forever() {
  loop {
    multicore.move_pending(0, 1, 80)
    multicore.move_pending(1, 0, 80)
  }
}

fn move_until_stopped() {
  limits = tasks.Limits { cpu: :total(50ms) }
  tasks.isolated(limits: limits, () => move_forever()) catch tasks.StopReport(report) {
    if report.reason != :cpu { panic("it was stopped for another reason: {report}") }
  }
}

// Returns how many processors have the interrupt once each core's task has been stopped.
fn holders_after_stop(core_count: Int) -> Int {
  controller = Controller.new(Config { levels: 16, vectors_per_level: 16, processors: 2 })
  with Processors = multicore.share(controller) {
    _ = Processors.raise(0, 80)
    cores.each(core_count, core => {
      move_until_stopped()

      // A raise would hang if the task had kept a lock.
      for number in [0, 1] {
        if not Processors.raise(number, core) { panic("{core} was already pending") }
      }
    })

    [0, 1].count(number => Processors.is_pending(number, 80))
  }
}

fn main() -> u8 {
  for core_count in [1, 2] {
    good = List.filled_by(stops, _ => holders_after_stop(core_count)).count(holders => holders == 1)
    Console.print("on {core_count} cores, one processor had it after {good} of {stops} stops")
    if good != stops { return 1 }
  }

  0
}

// Makes every kind of shared move on four cores. test/move_heap.sh also runs it, to watch the heap.

import cores
import tasks
import vic { Config, Controller }
import vic/multicore { Processors }

// Processors that are 256 apart share a lock, and there's no processor 258.
const numbers = [0, 1, 256, 257, 258]
const rounds = 2000

// The script counts each use of the heap below this function, which it knows by name.
fn run_watched(takes_snapshot: Bool) {
  var moved = 0
  for _ in 0..rounds {
    for from in numbers {
      for to in numbers {
        for vector in [80, 81, 256] {
          if (multicore.move_pending(from, to, vector) catch _ { false }) { moved += 1 }
        }
      }
    }
  }

  if moved == 0 { panic("nothing moved") }
  if takes_snapshot and multicore.snapshot(0).pending.size > 1 { panic("80 was duplicated") }
}

fn run_core(takes_snapshot: Bool) {
  multicore.prepare_core()
  run_watched(takes_snapshot)
}

fn main() {
  takes_snapshot = Env.args() is ["snapshot"]
  var controller = Controller.new(Config { levels: 16, vectors_per_level: 16, processors: 258 })
  controller.raise(0, 80)

  // An isolated call has a heap and limits of its own, so two of the cores use one.
  limits = tasks.Limits { cpu: :total(1m), memory: 64 << 20 }
  with Processors = multicore.share(controller) {
    cores.each(4, core => if core < 2 {
      run_core(takes_snapshot)
    } else {
      tasks.isolated(limits: limits, () => run_core(takes_snapshot))
    })
  }
}

// Uses all that a guest's calls will, so that it's mapped and allocated beforehand. Each step
// relies on how today's runtime works, and test/first_calls.stet and test/move_heap.sh check that
// they're enough.

part of multicore

import tasks
import ./layout { max_count }
import ./vic { Config }

const stack_bytes = 64 * 1024

// Once a lock has been read about 64 times in a row, the runtime has each of its readers write to a
// word of that core's own, which has to be mapped too.
const reads_per_lock = 128

// Each core calls this once before it runs a guest, so that the guest's calls don't allocate or
// wait for pages to be mapped. `share` can't do it, since the locks and the cores' stacks are made
// later. It changes no processor, and it allocates. With more than 64 cores, all of them have to
// finish it before any runs a guest, since a call may read a page that another core has yet to map.
pub fn prepare_core() uses Processors, tasks {
  map_stack()
  map_code()
  allocate_lock_list()
  map_locks()
}

// Writes to the stack below its caller.
fn map_stack() uses Processors {
  var room = [u64(0); stack_bytes / 8]
  var asserted = [u64(0)], disabled = [u64(0)], stack = [Interrupt { vector: 0, level: 0 }]

  // There's no processor -1. The call only keeps the compiler from leaving `room` out.
  _ = Processors.copy_to(-1, edit room, edit asserted, edit disabled, edit stack) catch _ { return }
}

// Rehearses each of a guest's calls on a scratch controller.
fn map_code() uses tasks {
  config = Config { levels: 1, vectors_per_level: 1, processors: 2 }
  scratch = Controller.new(config) catch _ { panic("the configuration is valid") }

  // allow(per-core-state): No other core should see these calls.
  with Processors = share(scratch) {
    make_each_call() catch _ {}  // Its numbers are all in range.
  }
}

// A call that changes nothing runs other code, so most are made a second time.
fn make_each_call() fails RangeError uses Processors {
  Processors.set_mask(0, Processors.mask(0))
  for is_on in [true, true, false] {
    _ = Processors.set_asserted(0, 0, is_on)
    _ = Processors.set_disabled(0, 0, is_on)
  }

  for _ in 0..2 { _ = Processors.raise(1, 0) }
  for _ in 0..2 { move_pending(1, 0, 0) }
  _ = Processors.offered(0)
  _ = Processors.running(0)
  _ = Processors.is_pending(0, 0)
  _ = Processors.is_asserted(0, 0)
  _ = Processors.is_disabled(0, 0)
  if Processors.acknowledge(0) is some(interrupt) {
    Processors.hand_back(0, interrupt).drop_after_rehearsal()
  }

  for _ in 0..2 {
    if Processors.acknowledge(0) is some(interrupt) {
      Processors.end_of_interrupt(0, interrupt).drop_after_rehearsal()
    }
  }

  Processors.reset(0)
}

// A core's first `atomic` block allocates a list of locks, which later ones reuse.
fn allocate_lock_list() uses Processors {
  // There's no vector -1, so the move takes its locks and then fails, having changed nothing.
  move_pending(0, 1, -1) catch _ {}
}

fn map_locks() uses Processors {
  // The port doesn't say how many processors it has, but it refuses the number after the last.
  for number in 0..max_count {
    for _ in 0..reads_per_lock {
      _ = Processors.layout(number) catch _ { return }
    }
  }
}

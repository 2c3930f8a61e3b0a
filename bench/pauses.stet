// Times the calls that take longer with more vectors, each on its worst input and with cold
// caches. They go through the port, so each time is also how long a lock is held. Build it with
// optimization, and run it with no arguments. It takes about 7 GB of memory.

import /multicore { Processors }
import /snapshot { Buffers }
import /vic { Acknowledged, Config, Controller }
import /tests/endings { expect_done }

const samples = 25

// 512 MB, which is more than the caches hold.
const scratch_words = 1 << 26

// Returns how long a call takes once other work has pushed its memory out of the caches.
fn time_cold(edit scratch: [u64], call: fn()) -> Duration {
  for edit word in scratch { word += 1 }
  start = Clock.monotonic()
  call()
  Clock.monotonic() - start
}

fn report(name: Str, times: [Duration]) {
  sorted = times.sorted().map(time => time.micros())
  Console.print("  {name}: slowest {sorted[samples - 1]} us, median {sorted[samples / 2]} us")
}

fn raise(vector: Int) {
  _ = Processors.raise(0, vector) catch e { panic("{e}") }
}

fn set_asserted(vector: Int, is_asserted: Bool) {
  _ = Processors.set_asserted(0, vector, is_asserted) catch e { panic("{e}") }
}

fn set_disabled(vector: Int, is_disabled: Bool) {
  _ = Processors.set_disabled(0, vector, is_disabled) catch e { panic("{e}") }
}

fn acknowledge() -> Acknowledged {
  taken = Processors.acknowledge(0) catch e { panic("{e}") }
  take taken else panic("nothing was offered")
}

// Only the most urgent vector is pending, so the search for the next one covers them all.
fn time_acknowledge(most_urgent: Int, edit scratch: [u64]) -> Duration {
  raise(most_urgent)
  time_cold(edit scratch, () => { expect_done(Processors.end_of_interrupt(0, acknowledge())) })
}

// These three make the same search. Disabled vectors aren't in it, so they couldn't lengthen it.
fn time_deassert(most_urgent: Int, edit scratch: [u64]) -> Duration {
  set_asserted(most_urgent, true)
  time_cold(edit scratch, () => set_asserted(most_urgent, false))
}

fn time_disable(most_urgent: Int, edit scratch: [u64]) -> Duration {
  set_asserted(most_urgent, true)
  time = time_cold(edit scratch, () => set_disabled(most_urgent, true))
  set_asserted(most_urgent, false)
  set_disabled(most_urgent, false)
  time
}

fn time_move(most_urgent: Int, edit scratch: [u64]) -> Duration {
  raise(most_urgent)
  time = time_cold(edit scratch, () => {
    multicore.move_pending(0, 1, most_urgent) catch e { panic("{e}") }
  })

  Processors.reset(1) catch e { panic("{e}") }
  time
}

// A reset always writes the same words. With no line asserted, its search covers them all too.
fn time_reset(edit scratch: [u64]) -> Duration {
  time_cold(edit scratch, () => Processors.reset(0) catch e { panic("{e}") })
}

// This is the call in which `multicore.snapshot` holds the lock.
fn time_copy(edit buffers: Buffers, edit scratch: [u64]) -> Duration {
  time_cold(edit scratch, () => {
    _ = Processors.copy_to(
      0,
      edit buffers.raised,
      edit buffers.asserted,
      edit buffers.disabled,
      edit buffers.stack,
    ) catch e {
      panic("{e}")
    }
  })
}

fn time_layout(levels: Int, vectors_per_level: Int, edit scratch: [u64]) {
  config = Config { levels, vectors_per_level, processors: 2 }
  controller = Controller.new(config)
  var buffers = Buffers.new(controller.layout)
  most_urgent = (levels - 1) * vectors_per_level
  Console.print("{levels} levels of {vectors_per_level}")
  with Processors = multicore.share(controller) {
    report("acknowledge", List.filled_by(samples, _ => time_acknowledge(most_urgent, edit scratch)))
    report("deassert", List.filled_by(samples, _ => time_deassert(most_urgent, edit scratch)))
    report("disable", List.filled_by(samples, _ => time_disable(most_urgent, edit scratch)))
    report("move", List.filled_by(samples, _ => time_move(most_urgent, edit scratch)))
    report("reset", List.filled_by(samples, _ => time_reset(edit scratch)))

    // A snapshot has the most to copy when every level is active.
    var held = List<Acknowledged>()
    for level in 0..levels {
      raise(level * vectors_per_level)
      held.push(acknowledge())
      raise(level * vectors_per_level)  // This cuts short the next acknowledge's search.
    }

    report("snapshot", List.filled_by(samples, _ => time_copy(edit buffers, edit scratch)))
    held.reverse()
    for interrupt in take held { expect_done(Processors.end_of_interrupt(0, interrupt)) }
  }
}

fn main() {
  var scratch = List.filled(scratch_words, u64(0))
  square = [(256, 256), (4096, 4096), (65_535, 65_537)]
  deep = [(1 << 16, 1), (1 << 24, 1), (16_843_009, 255)]
  for (levels, vectors_per_level) in square[..] + deep {
    time_layout(levels, vectors_per_level, edit scratch)
  }
}

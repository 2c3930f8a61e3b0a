import cores
import sim
import tasks
import vic { Acknowledged, Config, Controller, Ending, Interrupt, Snapshot }
import vic/multicore { Processors }
import /test/endings { expect_done, expect_done_or_stale, expect_refused, expect_stale }

fn new_controller() -> Controller {
  Controller.new(Config { levels: 16, vectors_per_level: 16, processors: 2 })
}

// These helpers can't fail, since their callers hold interrupts.

fn enter(number: Int, vector: Int) -> Acknowledged {
  expect Processors.raise(number, vector) catch e { panic("{e}") }
  taken = Processors.acknowledge(number) catch e { panic("{e}") }
  take taken else panic("nothing was offered")
}

fn reset(number: Int) {
  Processors.reset(number) catch e { panic("{e}") }
}

fn snapshot(number: Int) -> Snapshot {
  multicore.snapshot(number) catch e { panic("{e}") }
}

fn end(number: Int, take interrupt: Acknowledged, hands_back: Bool) -> Ending {
  if hands_back {
    Processors.hand_back(number, interrupt)
  } else {
    Processors.end_of_interrupt(number, interrupt)
  }
}

test "a reset leaves its processor as new, and stale interrupts can be given up in any order" {
  fresh = new_controller().snapshot()[0]
  with Processors = multicore.share(new_controller()) {
    expect Processors.raise(1, 96)
    Processors.set_mask(1, 2)
    outer = enter(0, 80)
    inner = enter(0, 224)
    expect Processors.raise(0, 33) catch e { panic("{e}") }
    Processors.set_mask(0, 3) catch e { panic("{e}") }
    reset(0)
    expect snapshot(0) == fresh and snapshot(1).mask == 2 and snapshot(1).offered?.vector == 96
    expect_stale(Processors.end_of_interrupt(0, outer))
    expect_stale(Processors.hand_back(0, inner))
    expect snapshot(0) == fresh
  }
}

test "a stale interrupt leaves alone the same vector that was acknowledged since" {
  with Processors = multicore.share(new_controller()) {
    first = enter(0, 80)
    reset(0)
    second = enter(0, 80)
    reset(0)
    third = enter(0, 80)
    expect_stale(Processors.end_of_interrupt(0, first))
    expect_stale(Processors.hand_back(0, second))
    expect snapshot(0).active == [Interrupt { vector: 80, level: 5 }]
    expect snapshot(0).pending.is_empty()
    expect_done(Processors.end_of_interrupt(0, third))
  }
}

test "only its own processor takes a stale interrupt" {
  hands_back = each(false, true)
  other = multicore.share(new_controller())
  with Processors = multicore.share(new_controller()) {
    var interrupt = enter(0, 80)
    reset(0)
    for number in [1, 2] {
      interrupt = expect_refused(end(number, interrupt, hands_back), :wrong_processor)
    }

    with Processors = other {
      interrupt = expect_refused(end(0, interrupt, hands_back), :wrong_processor)
    }

    expect_stale(end(0, interrupt, hands_back))
  }
}

test "an interrupt outlives a reset of another processor, or of one that doesn't exist" {
  with Processors = multicore.share(new_controller()) {
    interrupt = enter(1, 80)
    reset(0)
    expect Processors.reset(2) fails :no_such_processor(2)
    expect Processors.reset(-1) fails :no_such_processor(-1)
    expect_done(Processors.end_of_interrupt(1, interrupt))
  }
}

fn lose_interrupt() {
  interrupt = Processors.acknowledge(0) else return
  panic("{interrupt.vector} is lost")
}

test "a reset frees a processor from an interrupt that a panic lost" {
  sim.allow_panics(1)
  with Processors = multicore.share(new_controller()) {
    expect Processors.raise(0, 224)
    expect tasks.isolated(() => lose_interrupt()) fails tasks.StopReport { .. }
    expect Processors.raise(0, 80)
    expect Processors.offered(0) is none
    Processors.reset(0)
    expect not Processors.is_pending(0, 80)
    expect Processors.raise(0, 80)
    expect Processors.offered(0)?.vector == 80
  }
}

test "a raise that races with a reset is wiped or left pending, and nobody sees half a reset" {
  with Processors = multicore.share(new_controller()) {
    interrupt = enter(0, 80)
    expect Processors.raise(0, 33) catch e { panic("{e}") }
    Processors.set_mask(0, 3) catch e { panic("{e}") }
    simulate(only: [], () => cores.each(3, core => match core {
      0 => reset(0)
      1 => expect Processors.raise(0, 224) catch e { panic("{e}") }
      else => {
        state = snapshot(0)
        seen = (state.mask, state.active.size, state.pending.count(entry => entry.vector == 33))
        expect seen == (3, 1, 1) or seen == (0, 0, 0)
      }
    }))

    expect_stale(Processors.end_of_interrupt(0, interrupt))
    state = snapshot(0)
    expect state.mask == 0 and state.active.is_empty() and state.offered == state.pending.first()
    expect state.pending.is_empty() or state.pending == [Interrupt { vector: 224, level: 14 }]
  }
}

// The guest takes whatever it's offered and hands it back, which is never refused.
fn bounce() {
  for _ in 0..2 {
    interrupt = Processors.acknowledge(0) else return
    expect_done_or_stale(Processors.hand_back(0, interrupt))
  }
}

test "a hand-back that races with a reset never revives its interrupt" {
  fresh = new_controller().snapshot()[0]
  with Processors = multicore.share(new_controller()) {
    expect Processors.raise(0, 80)
    simulate(only: [], () => cores.each(2, core => if core == 0 { bounce() } else { reset(0) }))
    expect snapshot(0) == fresh
  }
}

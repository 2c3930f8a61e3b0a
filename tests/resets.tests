import cores
import sim
import tasks
import vic { Interrupt }
import vic/multicore { Processors }
import ./endings { expect_done, expect_done_or_stale, expect_refused, expect_stale }
import ./subject { Subject, new_controller }

with Processors = multicore.share(new_controller())

test "a reset leaves its processor as new, and stale interrupts can be given up in any order" {
  var subject = Subject.new(is_shared: each(false, true))
  outer = subject.enter(0, 80)
  inner = subject.enter(0, 224)
  expect subject.raise(0, 33)
  subject.set_mask(0, 3)
  expect subject.raise(1, 96)
  subject.set_mask(1, 2)
  subject.reset(0)

  after = subject.snapshots()
  expect after[0] == new_controller().snapshot()[0]
  expect after[1].mask == 2 and after[1].offered?.vector == 96
  expect_stale(subject.end_of_interrupt(0, outer))
  expect_stale(subject.hand_back(0, inner))
  expect subject.snapshots() == after
}

test "a stale interrupt leaves alone the same vector that was acknowledged since" {
  var subject = Subject.new(is_shared: each(false, true))
  first = subject.enter(0, 80)
  subject.reset(0)
  second = subject.enter(0, 80)
  subject.reset(0)
  third = subject.enter(0, 80)
  expect_stale(subject.end_of_interrupt(0, first))
  expect_stale(subject.hand_back(0, second))
  expect subject.running(0)?.vector == 80 and not subject.is_pending(0, 80)
  expect subject.snapshot(0).active == [Interrupt { vector: 80, level: 5 }]
  expect subject.pending(0).is_empty()
  expect_done(subject.end_of_interrupt(0, third))
}

test "only its own processor takes a stale interrupt" {
  is_shared = each(false, true)
  hands_back = each(false, true)

  // If the other processors are reset too, their counts of resets match its own processor's.
  resets_others = each(false, true)
  var subject = Subject.new(is_shared)
  var interrupt = subject.enter(0, 80)
  subject.reset(0)
  if resets_others { subject.reset(1) }
  for number in [1, 2] {
    ending = subject.end_or_hand_back(number, interrupt, hands_back)
    interrupt = expect_refused(ending, :wrong_processor)
  }

  with Processors = multicore.share(new_controller()) {
    var other = Subject.new(is_shared)
    if resets_others { other.reset(0) }
    interrupt = expect_refused(other.end_or_hand_back(0, interrupt, hands_back), :wrong_processor)
  }

  expect_stale(subject.end_or_hand_back(0, interrupt, hands_back))
}

test "an interrupt outlives a reset of another processor, or of one that doesn't exist" {
  var subject = Subject.new(is_shared: each(false, true))
  interrupt = subject.enter(1, 80)
  before = subject.snapshots()
  subject.reset(0)
  expect subject.try_reset(2) fails :no_such_processor(2)
  expect subject.try_reset(-1) fails :no_such_processor(-1)
  expect subject.snapshots() == before
  expect_done(subject.end_of_interrupt(1, interrupt))
}

test "sharing a controller keeps a stale interrupt stale, and a live one live" {
  var controller = new_controller()
  controller.raise(0, 80)
  stale = controller.acknowledge(0) else panic("nothing was offered")
  live = {
    controller.reset(0)
    controller.raise(0, 80)
    controller.acknowledge(0) else panic("nothing was offered")
  } catch e {
    panic("{e}")
  }

  with Processors = multicore.share(controller) {
    var subject = Subject.new(is_shared: true)
    expect_stale(subject.hand_back(0, stale))
    expect subject.active(0) == [80] and subject.pending(0).is_empty()
    expect_done(subject.hand_back(0, live))
    expect subject.active(0).is_empty() and subject.offered(0)?.vector == 80
  }
}

fn lose_interrupt() {
  interrupt = Processors.acknowledge(0) else return
  panic("{interrupt.vector} is lost")
}

test "a reset frees a processor from an interrupt that a panic lost" {
  sim.allow_panics(1)
  expect Processors.raise(0, 224)
  expect tasks.isolated(() => lose_interrupt()) fails tasks.StopReport { .. }
  expect Processors.raise(0, 80)
  expect Processors.offered(0) is none
  Processors.reset(0)
  expect not Processors.is_pending(0, 80)
  expect Processors.raise(0, 80)
  expect Processors.offered(0)?.vector == 80
}

// Acknowledges an interrupt, and then uses processor time for as long as it's active.
fn hold_forever() {
  interrupt = Processors.acknowledge(0) else return
  while (Processors.running(0) catch e { panic("{e}") }) is not none {}
  expect_stale(Processors.end_of_interrupt(0, interrupt))
}

test "a reset frees a processor from an interrupt that a limit on processor time lost" {
  sim.allow_panics(1)
  var controller = new_controller()
  controller.raise(0, 80)
  var preempted = controller.acknowledge(0) else panic("nothing was offered")
  controller.raise(0, 224) catch e { panic("{e}") }
  with Processors = multicore.share(controller) {
    var subject = Subject.new(is_shared: true)
    expect tasks.isolated(
      limits: tasks.Limits { cpu: :total(50ms) },
      () => hold_forever(),
    ) fails tasks.StopReport { reason: :cpu, .. }
    expect subject.active(0) == [80, 224]
    preempted = expect_refused(subject.end_of_interrupt(0, preempted), :out_of_order)

    subject.reset(0)
    expect_stale(subject.end_of_interrupt(0, preempted))
    subject.raise(0, 33)
    expect subject.offered(0)?.vector == 33
  }
}

test "a raise that races with a reset is wiped or left pending, and nobody sees half a reset" {
  var subject = Subject.new(is_shared: true)
  interrupt = subject.enter(0, 80)
  expect subject.raise(0, 33)
  subject.set_mask(0, 3)
  simulate(only: [], () => cores.each(3, core => match core {
    0 => expect Processors.reset(0) succeeds
    1 => expect Processors.raise(0, 224)
    else => {
      state = subject.snapshot(0)
      seen = (state.mask, state.active.size, state.pending.count(entry => entry.vector == 33))
      expect seen == (3, 1, 1) or seen == (0, 0, 0)
    }
  }))

  expect_stale(subject.end_of_interrupt(0, interrupt))
  state = subject.snapshot(0)
  expect state.mask == 0 and state.active.is_empty() and state.offered == state.pending.first()
  expect state.pending.is_empty() or state.pending == [Interrupt { vector: 224, level: 14 }]
}

// The guest takes whatever it's offered and hands it back, which is never refused.
fn bounce() {
  for _ in 0..2 {
    interrupt = Processors.acknowledge(0) else return
    expect_done_or_stale(Processors.hand_back(0, interrupt))
  }
}

test "a hand-back that races with a reset never revives its interrupt" {
  expect Processors.raise(0, 80)
  simulate(only: [], () => cores.each(2, core => if core == 0 {
    bounce()
  } else {
    Processors.reset(0)
  }))

  expect multicore.snapshot(0) == new_controller().snapshot()[0]
}

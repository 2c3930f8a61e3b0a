import cores
import vic/multicore { Processors }
import ./subject { Subject, new_controller }
import ./endings { expect_done }

with Processors = multicore.share(new_controller())

fn expect_other_is_idle(subject: Subject) {
  expect subject.snapshot(1).pending.is_empty() and not subject.is_asserted(1, 80)
}

test "an asserted line is offered again after each end of interrupt, until it's deasserted" {
  var subject = Subject.new(is_shared: each(false, true))
  expect not subject.is_asserted(0, 80)
  expect subject.set_asserted(0, 80, true)
  expect not subject.set_asserted(0, 80, true)
  expect subject.is_asserted(0, 80)
  expect_other_is_idle(subject)

  first = subject.expect_acknowledge(0, 80)
  expect subject.active(0) == [80] and subject.pending(0) == [80] and subject.offered(0) is none
  expect_other_is_idle(subject)
  expect_done(subject.end_of_interrupt(0, first))
  expect subject.offered(0)?.vector == 80
  expect_other_is_idle(subject)

  second = subject.expect_acknowledge(0, 80)
  expect subject.set_asserted(0, 80, false)
  expect not subject.set_asserted(0, 80, false)
  expect subject.active(0) == [80] and not subject.is_asserted(0, 80)
  expect_other_is_idle(subject)
  expect_done(subject.end_of_interrupt(0, second))
  expect subject.pending(0).is_empty()
  expect_other_is_idle(subject)
}

test "deasserting takes back the line's request, and never a raise" {
  var subject = Subject.new(is_shared: each(false, true))
  subject.set_asserted(0, 80, true)
  subject.raise(0, 33)
  expect subject.offered(0)?.vector == 80
  subject.set_asserted(0, 80, false)
  expect subject.offered(0)?.vector == 33

  subject.set_asserted(0, 80, true)
  expect not subject.raise(0, 80)
  subject.set_asserted(0, 80, false)
  expect subject.offered(0)?.vector == 80
  expect_done(subject.end_of_interrupt(0, subject.expect_acknowledge(0, 80)))
  expect subject.pending(0) == [33]
}

test "a hand-back restores a raise only if its acknowledge used one up" {
  var subject = Subject.new(is_shared: each(false, true))
  subject.set_asserted(0, 80, true)
  by_line = subject.expect_acknowledge(0, 80)
  subject.set_asserted(0, 80, false)
  expect_done(subject.hand_back(0, by_line))
  expect subject.pending(0).is_empty()

  subject.raise(0, 80)
  subject.set_asserted(0, 80, true)
  by_both = subject.expect_acknowledge(0, 80)
  subject.set_asserted(0, 80, false)
  expect_done(subject.hand_back(0, by_both))
  expect subject.pending(0) == [80]
  expect_done(subject.end_of_interrupt(0, subject.expect_acknowledge(0, 80)))
  expect subject.pending(0).is_empty()

  subject.set_asserted(0, 80, true)
  raised_since = subject.expect_acknowledge(0, 80)
  subject.raise(0, 80)
  subject.set_asserted(0, 80, false)
  expect_done(subject.hand_back(0, raised_since))
  expect subject.pending(0) == [80]
}

test "a line that doesn't exist is refused, and isn't asserted" {
  var subject = Subject.new(is_shared: each(false, true))
  subject.set_asserted(0, 80, true)
  before = subject.snapshots()
  is_asserted = each(true, false)
  for vector in [256, -1, (1 << 32) + 80, Int.min_value(), Int.max_value()] {
    expect subject.try_set_asserted(0, vector, is_asserted) fails :no_such_vector(_)
    expect not subject.is_asserted(0, vector)
  }

  for number in [2, -1, Int.min_value()] {
    expect subject.try_set_asserted(number, 80, is_asserted) fails :no_such_processor(_)
    expect Processors.is_asserted(number, 80) fails :no_such_processor(_)
  }

  expect subject.snapshots() == before
}

// Takes each of two offers, if there are any. It hands back the first and ends the second, and
// returns how many it ended.
fn run_guest() -> Int {
  if Processors.acknowledge(0) is some(first) { expect_done(Processors.hand_back(0, first)) }
  second = Processors.acknowledge(0) else return 0
  expect_done(Processors.end_of_interrupt(0, second))
  1
}

fn pulse_line() {
  expect Processors.set_asserted(0, 80, true)
  expect Processors.is_pending(0, 80)
  expect Processors.set_asserted(0, 80, false)
}

test "a line that races with the guest is pending while it's asserted, and leaves nothing behind" {
  simulate(only: [], () => cores.each(2, core => if core == 0 {
    _ = run_guest()
  } else {
    pulse_line()
  }))

  expect multicore.snapshot(0) == new_controller().snapshot()[0]
}

test "a raise that races with a line and the guest is either delivered or left waiting" {
  ended = simulate(only: [], () => cores.map([0, 1, 2], core => {
    if core == 0 { return run_guest() }
    if core == 1 { pulse_line() } else { _ = Processors.raise(0, 80) }
    0
  }))

  expect ended.sum() == 1 or Processors.is_pending(0, 80)
}

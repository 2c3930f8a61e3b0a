import cores
import vic { RangeError }
import vic/multicore { Processors }
import ./subject { Subject, new_controller }
import /test/endings { expect_done, expect_stale }

with Processors = multicore.share(new_controller())

test "the offer goes to the best vector that's enabled" {
  var subject = Subject.new(is_shared: each(false, true))
  for vector in [224, 81, 80] { subject.raise(vector) }
  expect not subject.is_disabled(224) and not subject.enable(224)
  expect subject.disable(224)
  expect not subject.disable(224)
  expect subject.is_disabled(224) and not subject.is_disabled(224, number: 1)
  subject.disable(80)
  outer = subject.expect_acknowledge(81)
  expect subject.enable(80)
  expect subject.offered() is none
  subject.enable(224)
  inner = subject.expect_acknowledge(224)

  // It still sets the running priority, and ends as usual.
  subject.disable(224)
  subject.raise(96)
  expect subject.offered() is none
  expect_done(subject.end_of_interrupt(inner))
  expect subject.offered() == 96
  expect_done(subject.end_of_interrupt(outer))
}

test "a disabled vector follows its line, and only competes again if it's still pending" {
  var subject = Subject.new(is_shared: each(false, true))
  subject.assert(80)
  interrupt = subject.expect_acknowledge(80)
  subject.disable(80)
  expect_done(subject.end_of_interrupt(interrupt))
  expect subject.pending() == [80]
  if subject.acknowledge() is some(taken) { panic("{taken.vector} was acknowledged") }
  subject.raise(33)
  expect subject.offered() == 33
  subject.deassert(80)
  subject.enable(80)
  expect subject.offered() == 33 and subject.pending() == [33]
}

test "a raise that's handed back to a disabled vector waits until it's enabled" {
  var subject = Subject.new(is_shared: each(false, true))
  subject.raise(80)
  interrupt = subject.expect_acknowledge(80)
  subject.disable(80)
  expect_done(subject.hand_back(interrupt))
  expect subject.offered() is none and not subject.raise(80)
  subject.enable(80)
  expect subject.offered() == 80
}

test "a vector that doesn't exist is refused, and isn't disabled" {
  var subject = Subject.new(is_shared: each(false, true))
  subject.disable(80)
  before = [subject.snapshot(0), subject.snapshot(1)]
  is_disabled = each(true, false)
  for vector in [256, -1, (1 << 32) + 80, Int.min_value(), Int.max_value()] {
    expect subject.set_disabled(0, vector, is_disabled) fails :no_such_vector(_)
    expect not subject.is_disabled(vector)
  }

  for number in [2, -1, Int.min_value()] {
    expect subject.set_disabled(number, 80, is_disabled) fails :no_such_processor(_)
    expect Processors.is_disabled(number, 80) fails :no_such_processor(_)
  }

  expect [subject.snapshot(0), subject.snapshot(1)] == before and subject.is_disabled(80)
}

fn message_of(call: fn() -> Bool fails RangeError) -> Text {
  _ = call() catch e { return "{e}" }
  panic("it didn't fail")
}

test "asserting and disabling name the number that's out of range" {
  var subject = Subject.new(is_shared: each(false, true))
  (number, vector, message) = each(
    (0, 256, "there is no vector 256"),
    (0, -1, "there is no vector -1"),
    (2, 80, "there is no processor 2"),
  )
  expect message_of(() => subject.set_asserted(number, vector, true)) == message
  expect message_of(() => subject.set_disabled(number, vector, true)) == message
}

test "a reset enables every vector of its processor, and leaves the lines alone" {
  var subject = Subject.new(is_shared: each(false, true))
  subject.assert(80)
  earlier = subject.expect_acknowledge(80)
  subject.raise(33)
  subject.assert(96)
  for vector in [96, 224] { subject.disable(vector) }
  subject.set_mask(7)
  subject.disable(96, number: 1)

  subject.reset()
  expect subject.pending() == [96, 80] and subject.active().is_empty()
  for vector in 0..256 { expect not subject.is_disabled(vector) }
  expect subject.snapshot().mask == 0 and subject.offered() == 96
  expect_stale(subject.hand_back(earlier))
  for vector in [96, 80] { subject.deassert(vector) }
  expect subject.pending().is_empty() and subject.is_disabled(96, number: 1)
}

test "the one enabled vector is found among 65,536 that are asserted" {
  with Processors = multicore.share(new_controller(256, 256)) {
    var subject = Subject.new(each(false, true), 256, 256)
    for vector in 0..65_536 {
      subject.assert(vector)
      if vector != 255 { subject.disable(vector) }
    }

    expect subject.offered() == 255
    subject.enable(65_535)
    expect subject.offered() == 65_535
    subject.deassert(65_535)
    expect subject.offered() == 255
    subject.disable(255)
    expect subject.offered() is none and subject.pending().size == 65_535
  }
}

// Core 0 runs the guest, core 1 is a device and core 2 a driver. Returns how many interrupts the
// core completed.
fn run_core(core: Int) -> Int {
  match core {
    0 => if Processors.acknowledge(0) is some(interrupt) {
      expect_done(Processors.end_of_interrupt(0, interrupt))
      return 1
    }
    1 => expect Processors.raise(0, 80)
    else => {
      expect Processors.set_disabled(0, 80, true)
      expect Processors.offered(0) is none
      expect Processors.set_disabled(0, 80, false)
    }
  }

  0
}

test "a raise that races with disabling and enabling is delivered exactly once" {
  completed = simulate(only: [], () => cores.map([0, 1, 2], core => run_core(core)))
  expect completed.sum() + run_core(0) == 1
  expect multicore.snapshot(0) == new_controller().snapshot()[0]
}

import cores
import vic/multicore { Processors }
import ./subject { Subject, failure_of, new_controller }
import ./endings { expect_done, expect_stale }

with Processors = multicore.share(new_controller())

test "the offer goes to the best vector that's enabled" {
  var subject = Subject.new(is_shared: each(false, true))
  for vector in [224, 81, 80] { subject.raise(0, vector) }
  expect not subject.is_disabled(0, 224) and not subject.set_disabled(0, 224, false)
  expect subject.set_disabled(0, 224, true)
  expect not subject.set_disabled(0, 224, true)
  expect subject.is_disabled(0, 224) and not subject.is_disabled(1, 224)
  subject.set_disabled(0, 80, true)
  outer = subject.expect_acknowledge(0, 81)
  expect subject.set_disabled(0, 80, false)
  expect subject.offered(0) is none
  subject.set_disabled(0, 224, false)
  inner = subject.expect_acknowledge(0, 224)

  // It still sets the running priority, and ends as usual.
  subject.set_disabled(0, 224, true)
  subject.raise(0, 96)
  expect subject.offered(0) is none
  expect_done(subject.end_of_interrupt(0, inner))
  expect subject.offered(0)?.vector == 96
  expect_done(subject.end_of_interrupt(0, outer))
}

test "a disabled vector follows its line, and only competes again if it's still pending" {
  var subject = Subject.new(is_shared: each(false, true))
  subject.set_asserted(0, 80, true)
  interrupt = subject.expect_acknowledge(0, 80)
  subject.set_disabled(0, 80, true)
  expect_done(subject.end_of_interrupt(0, interrupt))
  expect subject.pending(0) == [80]
  if subject.acknowledge(0) is some(taken) { panic("{taken.vector} was acknowledged") }
  subject.raise(0, 33)
  expect subject.offered(0)?.vector == 33
  subject.set_asserted(0, 80, false)
  subject.set_disabled(0, 80, false)
  expect subject.offered(0)?.vector == 33 and subject.pending(0) == [33]
}

test "a raise that's handed back to a disabled vector waits until it's enabled" {
  var subject = Subject.new(is_shared: each(false, true))
  subject.raise(0, 80)
  interrupt = subject.expect_acknowledge(0, 80)
  subject.set_disabled(0, 80, true)
  expect_done(subject.hand_back(0, interrupt))
  expect subject.offered(0) is none and not subject.raise(0, 80)
  subject.set_disabled(0, 80, false)
  expect subject.offered(0)?.vector == 80
}

test "a vector that doesn't exist is refused, and isn't disabled" {
  var subject = Subject.new(is_shared: each(false, true))
  subject.set_disabled(0, 80, true)
  before = subject.snapshots()
  is_disabled = each(true, false)
  for vector in [256, -1, (1 << 32) + 80, Int.min_value(), Int.max_value()] {
    expect subject.try_set_disabled(0, vector, is_disabled) fails :no_such_vector(_)
    expect not subject.is_disabled(0, vector)
  }

  for number in [2, -1, Int.min_value()] {
    expect subject.try_set_disabled(number, 80, is_disabled) fails :no_such_processor(_)
    expect Processors.is_disabled(number, 80) fails :no_such_processor(_)
  }

  expect subject.snapshots() == before and subject.is_disabled(0, 80)
}

test "asserting and disabling name the number that's out of range" {
  var subject = Subject.new(is_shared: each(false, true))
  (number, vector, message) = each(
    (0, 256, "there is no vector 256"),
    (0, -1, "there is no vector -1"),
    (2, 80, "there is no processor 2"),
  )
  expect failure_of(() => subject.try_set_asserted(number, vector, true)) == message
  expect failure_of(() => subject.try_set_disabled(number, vector, true)) == message
}

test "a reset enables every vector of its processor, and leaves the lines alone" {
  var subject = Subject.new(is_shared: each(false, true))
  subject.set_asserted(0, 80, true)
  earlier = subject.expect_acknowledge(0, 80)
  subject.raise(0, 33)
  subject.set_asserted(0, 96, true)
  for vector in [96, 224] { subject.set_disabled(0, vector, true) }
  subject.set_mask(0, 7)
  subject.set_disabled(1, 96, true)

  subject.reset(0)
  expect subject.pending(0) == [96, 80] and subject.active(0).is_empty()
  for vector in 0..256 { expect not subject.is_disabled(0, vector) }
  expect subject.snapshot(0).mask == 0 and subject.offered(0)?.vector == 96
  expect_stale(subject.hand_back(0, earlier))
  for vector in [96, 80] { subject.set_asserted(0, vector, false) }
  expect subject.pending(0).is_empty() and subject.is_disabled(1, 96)
}

test "the one enabled vector is found among 65,536 that are asserted" {
  with Processors = multicore.share(new_controller(256, 256)) {
    var subject = Subject.new(is_shared: each(false, true))
    for vector in 0..65_536 {
      subject.set_asserted(0, vector, true)
      if vector != 255 { subject.set_disabled(0, vector, true) }
    }

    expect subject.offered(0)?.vector == 255
    subject.set_disabled(0, 65_535, false)
    expect subject.offered(0)?.vector == 65_535
    subject.set_asserted(0, 65_535, false)
    expect subject.offered(0)?.vector == 255
    subject.set_disabled(0, 255, true)
    expect subject.offered(0) is none and subject.pending(0).size == 65_535
  }
}

// Core 0 runs the guest, core 1 is a device and core 2 a driver. Returns how many interrupts the
// core completed.
fn run_core(core: Int) -> Int {
  match core {
    0 => if Processors.acknowledge(0) is some(interrupt) {
      expect_done(Processors.end_of_interrupt(0, interrupt))
      return 1
    }
    1 => expect Processors.raise(0, 80)
    else => {
      expect Processors.set_disabled(0, 80, true)
      expect Processors.offered(0) is none
      expect Processors.set_disabled(0, 80, false)
    }
  }

  0
}

test "a raise that races with disabling and enabling is delivered exactly once" {
  completed = simulate(only: [], () => cores.map([0, 1, 2], core => run_core(core)))
  expect completed.sum() + run_core(0) == 1
  expect multicore.snapshot(0) == new_controller().snapshot()[0]
}

import vic { Acknowledged }
import vic/multicore { Processors }
import ./endings { expect_done, expect_refused }
import ./subject { Subject, new_controller }

// A vector's first digit is its level.
with Processors = multicore.share(new_controller(levels: 4, vectors_per_level: 10))

test "only a higher level preempts, even if a lower vector of the same level is pending" {
  var subject = Subject.new(is_shared: each(false, true))
  interrupt = subject.enter(0, 15)
  for vector in [9, 10, 15, 19] { subject.raise(0, vector) }
  expect subject.offered(0) is none
  subject.raise(0, 20)
  expect subject.offered(0)?.vector == 20
  expect_done(subject.end_of_interrupt(0, interrupt))
}

test "a vector that's raised while it's active is offered again after it ends" {
  var subject = Subject.new(is_shared: each(false, true))
  interrupt = subject.enter(0, 15)
  expect subject.raise(0, 15)
  expect subject.offered(0) is none
  expect_done(subject.end_of_interrupt(0, interrupt))
  expect subject.offered(0)?.vector == 15
}

test "a lower level can't end before the one that preempted it" {
  var subject = Subject.new(is_shared: each(false, true))
  low = subject.enter(0, 5)
  high = subject.enter(0, 35)
  still_active = expect_refused(subject.end_of_interrupt(0, low), :out_of_order)
  expect subject.active(0) == [5, 35]
  expect_done(subject.end_of_interrupt(0, high))
  expect_done(subject.end_of_interrupt(0, still_active))
}

test "nesting stops at the number of levels" {
  var subject = Subject.new(is_shared: each(false, true)), held = List<Acknowledged>()
  for vector in [9, 19, 29, 39] { held.push(subject.enter(0, vector)) }
  for vector in 0..40 { subject.raise(0, vector) }
  expect subject.offered(0) is none and subject.active(0) == [9, 19, 29, 39]
  held.reverse()
  for interrupt in take held { expect_done(subject.end_of_interrupt(0, interrupt)) }
}

test "an interrupt that's handed back is offered again" {
  var subject = Subject.new(is_shared: each(false, true))
  expect_done(subject.hand_back(0, subject.enter(0, 15)))
  expect subject.running(0) is none and subject.offered(0)?.vector == 15
}

test "an interrupt that's handed back has to win arbitration again" {
  var subject = Subject.new(is_shared: each(false, true))
  interrupt = subject.enter(0, 15)
  subject.raise(0, 12)
  expect_done(subject.hand_back(0, interrupt))
  expect subject.offered(0)?.vector == 12 and subject.is_pending(0, 15)
}

test "a preempted interrupt can't be handed back" {
  var subject = Subject.new(is_shared: each(false, true))
  low = subject.enter(0, 5)
  high = subject.enter(0, 35)
  still_active = expect_refused(subject.hand_back(0, low), :out_of_order)
  expect subject.active(0) == [5, 35] and not subject.is_pending(0, 5)
  expect_done(subject.hand_back(0, high))
  expect_done(subject.hand_back(0, still_active))
  expect subject.is_pending(0, 5) and subject.is_pending(0, 35)
}

test "an interrupt ends only under its own processor's number" {
  var subject = Subject.new(is_shared: each(false, true))
  interrupt = subject.enter(0, 35)
  ending = subject.end_or_hand_back(each(-2, -1, 1, 2), interrupt, hands_back: each(false, true))
  returned = expect_refused(ending, :wrong_processor)

  is_handed_back = each(false, true)
  expect_done(subject.end_or_hand_back(0, returned, is_handed_back))
  expect (subject.offered(0)?.vector == 35) == is_handed_back
  subject.set_mask(0, 4)
  expect subject.offered(0) is none
}

test "an interrupt can't end on another processor, even one that's running the same vector" {
  var subject = Subject.new(is_shared: each(false, true))
  on_first = subject.enter(0, 5)
  on_second = subject.enter(1, 5)
  still_active = expect_refused(subject.end_of_interrupt(1, on_first), :wrong_processor)
  expect subject.active(1) == [5]
  expect_done(subject.end_of_interrupt(0, still_active))
  expect_done(subject.end_of_interrupt(1, on_second))
}

test "an interrupt can't end on another controller, even one that's running the same vector" {
  is_shared = each(false, true)
  var first = Subject.new(is_shared)
  var on_first = first.enter(0, 5)
  with Processors = multicore.share(new_controller(levels: 4, vectors_per_level: 10)) {
    var second = Subject.new(is_shared)
    on_second = second.enter(0, 5)
    before = second.snapshots()
    ending = second.end_or_hand_back(0, on_first, hands_back: each(false, true))
    on_first = expect_refused(ending, :wrong_processor)
    expect second.snapshots() == before
    expect_done(second.end_of_interrupt(0, on_second))
  }

  expect_done(first.end_of_interrupt(0, on_first))
}

import tasks
import /test/endings { expect_done, expect_refused, expect_stale }

// Four levels of ten, so that a vector's first digit is its level.
fn new_processor(number: u32 = 0) -> Processor {
  Processor.new(tasks.Notify.new(), number, Layout.of(4, 10) else panic("the layout is too large"))
}

fn with_pending(vectors: [Int]) -> Processor {
  var processor = new_processor()
  for vector in vectors { processor.raise(vector) }
  processor
}

test "nothing is offered until something is raised" {
  expect new_processor().offered() is none
  expect with_pending([0]).offered() == Interrupt { vector: 0, level: 0 }
}

test "the highest level is offered, and a tie goes to the lower vector" {
  expect with_pending([3, 27, 21, 19, 29]).offered() == Interrupt { vector: 21, level: 2 }
}

test "raising a pending vector again adds nothing" {
  var processor = new_processor()
  expect processor.raise(5)
  expect not processor.raise(5)
}

test "the mask holds back the levels below it, and they stay pending" {
  var processor = with_pending([19])
  processor.set_mask(2)
  expect processor.offered() is none and processor.is_pending(19)
  processor.set_mask(1)
  expect processor.offered()?.vector == 19
}

test "the highest mask holds back everything" {
  var processor = with_pending([30, 39])
  processor.set_mask(4)
  expect processor.offered() is none
}

test "a vector that doesn't exist is refused" {
  var processor = new_processor()
  vector = each(-1, 40, 1 << 32, Int.min_value(), Int.max_value())
  expect processor.raise(vector) fails :no_such_vector(_)
  expect processor.offered() is none and not processor.is_pending(vector)
}

test "a mask that doesn't exist is refused" {
  var processor = new_processor()
  processor.set_mask(3)
  expect processor.set_mask(each(-1, 5, Int.max_value())) fails :no_such_mask(_)
  expect processor.mask == 3
}

// A test can't fail while it holds an Acknowledged, since that would drop it.
fn Processor.must_raise(edit self, vector: Int) -> ignorable Bool {
  @raise(vector) catch e { panic("{e}") }
}

// Raises a vector and acknowledges it.
fn Processor.enter(edit self, vector: Int) -> Acknowledged {
  @must_raise(vector)
  interrupt = @acknowledge() else panic("{vector} wasn't offered")
  if interrupt.vector != vector { panic("{interrupt.vector} was offered in place of {vector}") }
  interrupt
}

fn Processor.active_vectors(self) -> List<Int> { @active().map(entry => Int(entry.vector)) }

test "acknowledging moves the offer from pending to active" {
  var processor = with_pending([12, 25])
  interrupt = processor.acknowledge() else panic("nothing was offered")
  expect interrupt.vector == 25 and not processor.is_pending(25)
  expect processor.running() == Interrupt { vector: 25, level: 2 }
  expect_done(processor.end_of_interrupt(interrupt))
  expect processor.running() is none and processor.offered()?.vector == 12
}

test "a masked interrupt can't be acknowledged" {
  var processor = with_pending([12])
  processor.set_mask(2)
  if processor.acknowledge() is some(interrupt) { panic("{interrupt.vector} was acknowledged") }
  expect processor.is_pending(12)
}

test "only a higher level preempts, even if a lower vector of the same level is pending" {
  var processor = new_processor()
  interrupt = processor.enter(15)
  for vector in [9, 10, 15, 19] { processor.must_raise(vector) }
  expect processor.offered() is none
  processor.must_raise(20)
  expect processor.offered()?.vector == 20
  expect_done(processor.end_of_interrupt(interrupt))
}

test "a vector that's raised while it's active is offered again after it ends" {
  var processor = new_processor()
  interrupt = processor.enter(15)
  expect processor.must_raise(15)
  expect processor.offered() is none
  expect_done(processor.end_of_interrupt(interrupt))
  expect processor.offered()?.vector == 15
}

test "a lower level can't end before the one that preempted it" {
  var processor = new_processor()
  low = processor.enter(5)
  high = processor.enter(35)
  still_active = expect_refused(processor.end_of_interrupt(low), :out_of_order)
  expect processor.active_vectors() == [5, 35]
  expect_done(processor.end_of_interrupt(high))
  expect_done(processor.end_of_interrupt(still_active))
}

test "an interrupt can't end on another processor, even one that's running the same vector" {
  var first = new_processor(0), second = Processor.new(first.controller_id, 1, first.layout)
  on_first = first.enter(5)
  on_second = second.enter(5)
  still_active = expect_refused(second.end_of_interrupt(on_first), :wrong_processor)
  expect second.active_vectors() == [5]
  expect_done(first.end_of_interrupt(still_active))
  expect_done(second.end_of_interrupt(on_second))
}

test "nesting stops at the number of levels" {
  var processor = new_processor(), held = List<Acknowledged>()
  for vector in [9, 19, 29, 39] { held.push(processor.enter(vector)) }
  for vector in 0..40 { processor.must_raise(vector) }
  expect processor.offered() is none and processor.active_vectors() == [9, 19, 29, 39]
  held.reverse()
  for interrupt in take held { expect_done(processor.end_of_interrupt(interrupt)) }
}

test "an interrupt that's handed back is offered again" {
  var processor = new_processor()
  expect_done(processor.hand_back(processor.enter(15)))
  expect processor.running() is none and processor.offered()?.vector == 15
}

test "an interrupt that's handed back has to win arbitration again" {
  var processor = new_processor()
  interrupt = processor.enter(15)
  processor.must_raise(12)
  expect_done(processor.hand_back(interrupt))
  expect processor.offered()?.vector == 12 and processor.is_pending(15)
}

test "a preempted interrupt can't be handed back" {
  var processor = new_processor()
  low = processor.enter(5)
  high = processor.enter(35)
  still_active = expect_refused(processor.hand_back(low), :out_of_order)
  expect processor.active_vectors() == [5, 35] and not processor.is_pending(5)
  expect_done(processor.hand_back(high))
  expect_done(processor.hand_back(still_active))
  expect processor.is_pending(5) and processor.is_pending(35)
}

test "a reset still makes an interrupt stale when the count of resets wraps" {
  var processor = new_processor()
  processor.resets = u64.max_value()
  before = processor.enter(15)
  processor.reset()
  after = processor.enter(15)
  expect_stale(processor.end_of_interrupt(before))
  expect processor.active_vectors() == [15]
  expect_done(processor.end_of_interrupt(after))
}

test "a snapshot shows why a guest is stuck" {
  var processor = new_processor(7)
  low = processor.enter(5)
  high = processor.enter(25)
  for vector in [3, 21, 12, 20] { processor.must_raise(vector) }
  processor.set_mask(2) catch e { panic("{e}") }
  expect "{processor.snapshot()}" == """
    processor 7, mask 2
      pending: 20 (level 2), 21 (level 2), 12 (level 1), 3 (level 0)
      masked:  12 (level 1), 3 (level 0)
      active:  5 (level 0), 25 (level 2)
      offered: none
    """
  expect_done(processor.end_of_interrupt(high))
  expect "{processor.snapshot()}".ends_with("offered: 20 (level 2)")
  expect_done(processor.end_of_interrupt(low))
}

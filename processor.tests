import tasks
import /tests/endings { expect_done, expect_stale }

// Four levels of ten, so that a vector's first digit is its level.
fn new_processor() -> Processor {
  Processor.new(tasks.Notify.new(), 0, Layout.of(4, 10) else panic("the layout is too large"))
}

fn with_pending(vectors: [Int]) -> Processor {
  var processor = new_processor()
  for vector in vectors { processor.raise(vector) }
  processor
}

test "nothing is offered until something is raised" {
  expect new_processor().offered() is none
  expect with_pending([0]).offered() == Interrupt { vector: 0, level: 0 }
}

test "the highest level is offered, and a tie goes to the lower vector" {
  expect with_pending([3, 27, 21, 19, 29]).offered() == Interrupt { vector: 21, level: 2 }
}

test "raising a pending vector again adds nothing" {
  var processor = new_processor()
  expect processor.raise(5)
  expect not processor.raise(5)
}

test "the mask holds back the levels below it, and they stay pending" {
  var processor = with_pending([19])
  processor.set_mask(2)
  expect processor.offered() is none and processor.is_pending(19)
  processor.set_mask(1)
  expect processor.offered()?.vector == 19
}

test "the highest mask holds back everything" {
  var processor = with_pending([30, 39])
  processor.set_mask(4)
  expect processor.offered() is none
}

test "a vector that doesn't exist is refused" {
  var processor = new_processor()
  vector = each(-1, 40, 1 << 32, Int.min_value(), Int.max_value())
  expect processor.raise(vector) fails :no_such_vector(_)
  expect processor.offered() is none and not processor.is_pending(vector)
}

test "a mask that doesn't exist is refused" {
  var processor = new_processor()
  processor.set_mask(3)
  expect processor.set_mask(each(-1, 5, Int.max_value())) fails :no_such_mask(_)
  expect processor.mask == 3
}

test "acknowledging moves the offer from pending to active" {
  var processor = with_pending([12, 25])
  interrupt = processor.acknowledge() else panic("nothing was offered")
  expect interrupt.vector == 25 and not processor.is_pending(25)
  expect processor.running() == Interrupt { vector: 25, level: 2 }
  expect_done(processor.end_of_interrupt(interrupt))
  expect processor.running() is none and processor.offered()?.vector == 12
}

test "a masked interrupt can't be acknowledged" {
  var processor = with_pending([12])
  processor.set_mask(2)
  if processor.acknowledge() is some(interrupt) { panic("{interrupt.vector} was acknowledged") }
  expect processor.is_pending(12)
}

test "a reset still makes an interrupt stale when the count of resets wraps" {
  var processor = with_pending([15])
  processor.resets = u64.max_value()
  before = processor.acknowledge() else panic("nothing was offered")
  processor.reset()
  processor.raise(15) catch e { panic("{e}") }
  after = processor.acknowledge() else panic("nothing was offered")
  expect before.vector == 15 and after.vector == 15
  expect_stale(processor.end_of_interrupt(before))
  expect processor.active() == [Interrupt { vector: 15, level: 1 }]
  expect_done(processor.end_of_interrupt(after))
}

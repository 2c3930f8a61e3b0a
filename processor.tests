// Four levels of ten, so that a vector's first digit is its level.
fn new_processor(number: u32 = 0) -> Processor {
  Processor.new(number, Layout.of(4, 10) else panic("the layout is too large"))
}

fn with_pending(vectors: [Int]) -> Processor {
  var processor = new_processor()
  for vector in vectors { processor.raise(vector) }
  processor
}

test "nothing is offered until something is raised" {
  expect new_processor().offered() is none
  expect with_pending([0]).offered() == Interrupt { vector: 0, level: 0 }
}

test "the highest level is offered, and a tie goes to the lower vector" {
  expect with_pending([3, 27, 21, 19, 29]).offered() == Interrupt { vector: 21, level: 2 }
}

test "raising a pending vector again adds nothing" {
  var processor = new_processor()
  expect processor.raise(5)
  expect not processor.raise(5)
}

test "the mask holds back the levels below it, and they stay pending" {
  var processor = with_pending([19])
  processor.set_mask(2)
  expect processor.offered() is none and processor.is_pending(19)
  processor.set_mask(1)
  expect processor.offered()?.vector == 19
}

test "the highest mask holds back everything" {
  var processor = with_pending([30, 39])
  processor.set_mask(4)
  expect processor.offered() is none
}

test "a vector that doesn't exist is refused" {
  var processor = new_processor()
  vector = each(-1, 40, 1 << 32, Int.min_value(), Int.max_value())
  expect processor.raise(vector) fails :no_such_vector(_)
  expect processor.offered() is none and not processor.is_pending(vector)
}

test "a mask that doesn't exist is refused" {
  var processor = new_processor()
  processor.set_mask(3)
  expect processor.set_mask(each(-1, 5, Int.max_value())) fails :no_such_mask(_)
  expect processor.mask == 3
}

fn config(levels: Int, vectors_per_level: Int, processors: Int) -> Config {
  Config { levels, vectors_per_level, processors }
}

test "a controller has the processors, levels and vectors that were asked for" {
  controller = Controller.new(config(3, 5, 2))
  expect controller.processor_count() == 2
  number = each(0, 1)
  expect controller.processor(number) is some(cpu)
    and cpu.number == number
    and cpu.layout.levels == 3
    and cpu.layout.vectors_per_level == 5
}

test "a bad configuration is refused" {
  bad = each(0, -1, 1 << 32, Int.min_value(), Int.max_value())
  expect Controller.new(config(bad, 1, 1)) fails :bad_levels
  expect Controller.new(config(1, bad, 1)) fails :bad_vectors_per_level
  expect Controller.new(config(1, 1, bad)) fails :bad_processors
  expect Controller.new(config(1 << 16, 1 << 16, 1)) fails :too_many_vectors
}

fn failure_of_new(levels: Int, vectors_per_level: Int, processors: Int) -> Text {
  _ = Controller.new(config(levels, vectors_per_level, processors)) catch e { return "{e}" }
  panic("it didn't fail")
}

// A configuration with several faults is refused for the first.
test failure_of_new {
  0, 0, 0           => "levels must be from 1 to 4294967295"
  1, 0, 0           => "vectors_per_level must be from 1 to 4294967295"
  65_536, 65_536, 0 => "processors must be from 1 to 4294967295"
  65_536, 65_536, 1 => "levels times vectors_per_level can't be more than 4294967295"
}

test "an interrupt reaches only the processor that it was raised on" {
  var controller = Controller.new(config(16, 16, 3))
  controller.raise(1, 0x41)
  controller.set_mask(2, 16)
  expect controller.offered(0) is none and controller.offered(1)?.vector == 0x41
  expect controller.snapshot().map(state => state.offered)
    == [none, Interrupt { vector: 0x41, level: 4 }, none]
}

test "a raise says whether the vector is newly pending on that processor" {
  var controller = Controller.new(config(2, 2, 2))
  expect controller.raise(0, 3)
  expect not controller.raise(0, 3)
  expect controller.raise(1, 3)
  expect controller.raise(0, 4) fails :no_such_vector(4)
}

test "a processor that doesn't exist is refused" {
  var controller = Controller.new(config(1, 1, 2))
  number = each(-1, 2, 1 << 32)
  expect controller.processor(number) is none
  expect controller.raise(number, 0) fails :no_such_processor(_)
  expect controller.set_mask(number, 0) fails :no_such_processor(_)
  expect controller.offered(number) fails :no_such_processor(_)
}

test "a snapshot covers every processor" {
  var controller = Controller.new(config(2, 2, 2))
  controller.raise(1, 3)
  raised = Interrupt { vector: 3, level: 1 }
  expect controller.snapshot() == [
    Snapshot { processor: 0, mask: 0, pending: [], masked: [], active: [], offered: none },
    Snapshot { processor: 1, mask: 0, pending: [raised], masked: [], active: [], offered: raised },
  ]
}

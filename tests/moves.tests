import cores
import vic/multicore { Processors }
import ./subject { Subject, failure_of, handle_one, new_controller }
import ./endings { expect_done }

with Processors = multicore.share(new_controller(processors: 3))

fn all_pending(subject: Subject) -> List<List<u32>> {
  List.filled_by(3, number => subject.pending(number))
}

test "a move takes one vector off the first processor, and makes it pending on the second" {
  var subject = Subject.new(is_shared: each(false, true))
  subject.raise(0, 80)
  subject.raise(0, 33)
  expect subject.move_pending(0, 1, 80)
  expect subject.offered(0)?.vector == 33
    and subject.offered(1)?.vector == 80
    and subject.offered(2) is none
  expect all_pending(subject) == [[33], [80], []]
  expect not subject.move_pending(0, 1, 80)
  expect subject.move_pending(1, 2, 80)
  expect all_pending(subject) == [[33], [], [80]]
}

test "a moved raise and one that already waits count as one" {
  var subject = Subject.new(is_shared: each(false, true))
  subject.raise(0, 80)
  subject.raise(1, 80)
  expect subject.move_pending(0, 1, 80)
  interrupt = subject.expect_acknowledge(1, 80)
  expect_done(subject.end_of_interrupt(1, interrupt))
  expect all_pending(subject) == [[], [], []]
}

test "a masked and disabled vector moves, and leaves those settings behind" {
  var subject = Subject.new(is_shared: each(false, true))
  subject.raise(0, 80)
  subject.set_disabled(0, 80, true)
  subject.set_mask(0, 16)
  expect subject.move_pending(0, 1, 80)
  expect subject.offered(1)?.vector == 80
  expect subject.pending(0).is_empty()
    and subject.snapshot(0).mask == 16
    and subject.is_disabled(0, 80)
  expect not subject.is_disabled(1, 80) and subject.snapshot(1).mask == 0
}

test "a moved interrupt competes like any other on the second processor" {
  var subject = Subject.new(is_shared: each(false, true))
  subject.set_disabled(1, 96, true)
  subject.raise(1, 81)
  running = subject.expect_acknowledge(1, 81)
  for vector in [80, 96, 224] { subject.raise(0, vector) }
  for vector in [80, 96] { expect subject.move_pending(0, 1, vector) }
  expect subject.offered(1) is none
  subject.set_disabled(1, 96, false)
  expect subject.offered(1)?.vector == 96
  expect subject.move_pending(0, 1, 224)
  expect subject.offered(1)?.vector == 224
  expect_done(subject.end_of_interrupt(1, running))
}

test "the second processor's mask holds back a moved interrupt" {
  var subject = Subject.new(is_shared: each(false, true))
  subject.set_mask(0, 6)
  subject.raise(1, 80)
  expect subject.move_pending(1, 0, 80)
  expect subject.offered(0) is none and all_pending(subject) == [[80], [], []]
}

test "an active interrupt doesn't move, but a later raise of its vector does" {
  var subject = Subject.new(is_shared: each(false, true))
  subject.raise(0, 80)
  running = subject.expect_acknowledge(0, 80)
  expect not subject.move_pending(0, 1, 80)
  subject.raise(0, 80)
  expect subject.move_pending(0, 1, 80)
  expect subject.active(0) == [80] and subject.offered(1)?.vector == 80
  expect_done(subject.end_of_interrupt(0, running))
  expect subject.offered(0) is none
}

test "a hand-back restores its raise where it was acknowledged, from where it can move" {
  var subject = Subject.new(is_shared: each(false, true))
  subject.raise(0, 80)
  running = subject.expect_acknowledge(0, 80)
  subject.raise(0, 80)
  expect subject.move_pending(0, 1, 80)
  expect_done(subject.hand_back(0, running))
  expect all_pending(subject) == [[80], [80], []]
  expect subject.move_pending(0, 1, 80)
  expect all_pending(subject) == [[], [80], []]
}

test "a move to the same processor, or of a vector that isn't pending, changes nothing" {
  var subject = Subject.new(is_shared: each(false, true))
  subject.raise(0, 80)
  before = subject.snapshots()
  expect not subject.move_pending(0, 0, 80)
  expect subject.offered(0)?.vector == 80
  expect not subject.move_pending(0, 1, 81)
  expect subject.pending(1).is_empty() and subject.snapshots() == before
}

test "a move names the first number that's out of range, and changes nothing" {
  var subject = Subject.new(is_shared: each(false, true))
  for number in 0..each(0, 1, 3) { subject.raise(number, 80) }

  before = subject.snapshots()
  expect failure_of(() => subject.try_move_pending(3, 1, 80)) == "there is no processor 3"
  expect failure_of(() => subject.try_move_pending(0, -1, 80)) == "there is no processor -1"
  expect failure_of(() => subject.try_move_pending(0, 3, 80)) == "there is no processor 3"
  expect failure_of(() => subject.try_move_pending(-1, 3, 80)) == "there is no processor -1"
  expect failure_of(() => subject.try_move_pending(0, 1, 256)) == "there is no vector 256"
  expect failure_of(() => subject.try_move_pending(0, 0, 256)) == "there is no vector 256"
  expect failure_of(() => subject.try_move_pending(4, 5, 256)) == "there is no processor 4"
  expect failure_of(() => subject.try_move_pending(0, 5, 256)) == "there is no processor 5"

  // A port would take each of these for a processor that exists.
  for bad in [3, 4, -1, 1 << 32, Int.min_value(), Int.max_value()] {
    for (from, to) in [(bad, 0), (0, bad), (bad, bad)] {
      expect failure_of(() => subject.try_move_pending(from, to, 80))
        == "there is no processor {bad}"
    }
  }

  for bad in [-1, (1 << 32) + 80, Int.min_value(), Int.max_value()] {
    expect failure_of(() => subject.try_move_pending(0, 1, bad)) == "there is no vector {bad}"
  }

  expect subject.snapshots() == before
}

test "a vector that's pending only by its line doesn't move" {
  var subject = Subject.new(is_shared: each(false, true))
  subject.set_asserted(0, 80, true)
  before = subject.snapshots()
  expect not subject.move_pending(0, 1, 80)
  expect subject.snapshots() == before
}

test "a raise moves from under an asserted line, which stays and keeps the vector pending" {
  var subject = Subject.new(is_shared: each(false, true))
  subject.set_asserted(0, 80, true)
  subject.raise(0, 80)
  expect subject.move_pending(0, 1, 80)
  expect subject.offered(0)?.vector == 80 and subject.offered(1)?.vector == 80
  expect subject.is_asserted(0, 80) and not subject.is_asserted(1, 80)
  subject.set_asserted(0, 80, false)
  expect all_pending(subject) == [[], [80], []]
}

test "a raise that's moved to an asserted line outlasts it" {
  var subject = Subject.new(is_shared: each(false, true))
  subject.set_asserted(0, 80, true)
  subject.raise(1, 80)
  expect subject.move_pending(1, 0, 80)
  subject.set_asserted(0, 80, false)
  expect all_pending(subject) == [[80], [], []]
}

test "processors that share a lock keep their own states through a move and a reset" {
  with Processors = multicore.share(new_controller(processors: 258)) {
    var subject = Subject.new(is_shared: true)
    subject.raise(0, 80)
    subject.set_mask(256, 6)
    expect subject.move_pending(0, 256, 80)
    expect subject.pending(0).is_empty()

    subject.reset(0)
    state = subject.snapshot(256)
    expect state.mask == 6 and subject.pending(256) == [80] and state.masked == state.pending
    expect subject.offered(256) is none
    subject.set_mask(256, 5)
    expect subject.offered(256)?.vector == 80
  }
}

test "a move between two controllers' processors loses nothing if the second lacks the vector" {
  var mixed = multicore.share(new_controller())
  var smaller = multicore.share(new_controller(levels: 2))
  swap(edit mixed[1], edit smaller[1])
  with Processors = mixed {
    expect Processors.raise(0, 80)
    expect multicore.move_pending(0, 1, 80) fails :no_such_vector(80)
    expect Processors.is_pending(0, 80)
  }
}

// Returns the processors that have 80 pending, at a single moment.
fn holders() -> List<Int> {
  atomic Processors {
    [0, 1, 2].filter(number => Processors.is_pending(number, 80))
  }
}

test "when moves race, the raise is always on exactly one processor" {
  expect Processors.raise(0, 80)
  moves = [(0, 1), (1, 0), (0, 2)]
  simulate(only: [], () => cores.each(4, core => if moves.get(core) is some((from, to)) {
    multicore.move_pending(from, to, 80)
  } else {
    expect holders().size == 1
  }))

  expect holders().size == 1
}

test "an interrupt whose move races with both guests is handled exactly once" {
  expect Processors.raise(0, 80)
  answers = simulate(only: [], () => cores.map([0, 1, 2], core => {
    if core == 2 { multicore.move_pending(0, 1, 80) } else { handle_one(core) is not none }
  }))

  [on_first, on_second, is_moved] = answers else panic("a core didn't answer")
  expect on_first != is_moved
  expect [on_first, on_second, handle_one(1) is not none].count(is_handled => is_handled) == 1
  expect holders().is_empty()
}

test "a raise whose move races with a reset of the first processor is either wiped or moved" {
  expect Processors.raise(0, 80)
  answers = simulate(only: [], () => cores.map([0, 1], core => {
    if core == 0 { return multicore.move_pending(0, 1, 80) }
    Processors.reset(0)
    false
  }))

  expect not Processors.is_pending(0, 80) and Processors.is_pending(1, 80) == answers[0]
}

test "a raise that's being moved doesn't survive a reset of one processor and then the other" {
  expect Processors.raise(0, 80)
  simulate(only: [], () => cores.each(2, core => if core == 0 {
    multicore.move_pending(0, 1, 80)
  } else {
    for number in [0, 1] { Processors.reset(number) }
  }))

  expect holders().is_empty()
}

test "an interrupt isn't left behind when its move races with taking both processors offline" {
  expect Processors.raise(0, 80)
  simulate(only: [], () => cores.each(2, core => if core == 0 {
    multicore.move_pending(0, 1, 80)
  } else {
    for from in [0, 1] { multicore.move_pending(from, 2, 80) }
  }))

  expect holders() == [2]
}

test "a raise that's being moved doesn't survive a reset of both processors in one step" {
  expect Processors.raise(0, 80)
  simulate(only: [], () => cores.each(2, core => if core == 0 {
    multicore.move_pending(0, 1, 80)
  } else {
    atomic Processors[0, 1] {
      for number in [0, 1] { Processors.reset(number) }
    }
  }))

  expect holders().is_empty()
}

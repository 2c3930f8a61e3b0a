import cores
import random
import vic { Acknowledged, Controller, Interrupt, RangeError }
import vic/multicore { Processors }
import ./endings { expect_done }
import ./mix { Mix }
import ./subject { failure_of, handle_one, new_controller }

test "a processor that doesn't exist never stands for one that does" {
  number = each(-1, 2, 4, Int.min_value())
  with Processors = multicore.share(new_controller(2, 2)) {
    expect Processors.raise(0, 1)
    before = [multicore.snapshot(0), multicore.snapshot(1)]
    expect Processors.raise(number, 3) fails :no_such_processor(_)
    expect Processors.set_mask(number, 2) fails :no_such_processor(_)
    expect Processors.offered(number) fails :no_such_processor(_)
    expect Processors.reset(number) fails :no_such_processor(_)
    expect Processors.mask(number) fails :no_such_processor(_)
    expect Processors.running(number) fails :no_such_processor(_)
    expect Processors.is_pending(number, 1) fails :no_such_processor(_)
    expect multicore.snapshot(number) fails :no_such_processor(_)
    expect handle_one(number) fails :no_such_processor(_)
    expect [multicore.snapshot(0), multicore.snapshot(1)] == before
  }
}

test "processors that were put out of order are refused, and never mistaken for each other" {
  var reversed = multicore.share(new_controller(2, 2))
  reversed.reverse()
  with Processors = reversed {
    expect Processors.raise(0, 1) fails :no_such_processor(0)
    expect multicore.snapshot(1) fails :no_such_processor(1)
  }
}

fn expect_reads() {
  before = [multicore.snapshot(0), multicore.snapshot(1)]
  expect Processors.mask(0) == 3
  expect Processors.running(0) == Interrupt { vector: 80, level: 5 }
  expect Processors.is_pending(0, 33)
  for vector in [80, 256, -1, (1 << 32) + 33, Int.min_value(), Int.max_value()] {
    expect not Processors.is_pending(0, vector)
  }

  expect Processors.mask(1) == 0 and Processors.running(1) is none
  expect not Processors.is_pending(1, 33)
  expect Processors.mask(2) fails :no_such_processor(2)
  expect Processors.running(2) fails :no_such_processor(2)
  expect Processors.is_pending(2, 33) fails :no_such_processor(2)
  expect "{RangeError.no_such_processor(2)}" == "there is no processor 2"
  expect [multicore.snapshot(0), multicore.snapshot(1)] == before
}

test "the mask, the running interrupt and what's pending can be read without a snapshot" {
  with Processors = multicore.share(new_controller()) {
    for vector in [33, 80] { expect Processors.raise(0, vector) }
    Processors.set_mask(0, 3)
    interrupt = Processors.acknowledge(0) else panic("nothing was offered")
    expect_reads() catch e { panic("{e}") }
    expect_done(Processors.end_of_interrupt(0, interrupt))
  }
}

test "preparing a core changes no processor" {
  var controller = new_controller(2, 2)
  controller.raise(0, 0)
  controller.raise(1, 3)
  controller.set_asserted(0, 1, true)
  controller.set_disabled(0, 0, true)
  controller.set_mask(0, 1)
  interrupt = controller.acknowledge(1) else panic("nothing was offered")
  before = controller.snapshot()
  with Processors = multicore.share(controller) {
    cores.each(2, _ => multicore.prepare_core())
    expect_done(Processors.hand_back(1, interrupt))
    expect multicore.snapshot(0) == before[0]
    expect multicore.snapshot(1).pending == before[1].active
  }
}

test "the smallest controller works as usual after its core is prepared twice" {
  with Processors = multicore.share(new_controller(1, 1, processors: 1)) {
    expect Processors.raise(0, 0)
    for _ in 0..2 { multicore.prepare_core() }
    only = Interrupt { vector: 0, level: 0 }
    expect Processors.offered(0) == only
    expect not multicore.move_pending(0, 0, 0)
    expect failure_of(() => multicore.move_pending(0, 1, 0)) == "there is no processor 1"
    expect failure_of(() => Processors.set_mask(0, 2)) == "the priority mask can't be 2"

    Processors.set_mask(0, 1)
    state = multicore.snapshot(0)
    expect state.pending == [only] and state.masked == [only] and Processors.offered(0) is none
  }
}

// One interrupt, as the shared controller and a plain one each acknowledged it.
type Twins { number: Int, shared: Acknowledged, plain: Acknowledged }

// Makes the same random call on the shared controller and on a plain one.
fn take_step(edit plain: Controller, edit held: List<Twins>, mix: Mix, edit rng: random.Rng) {
  number = rng.below(plain.processor_count())
  match mix.draw(edit rng) {
    :delivery => take_delivery_step(edit plain, edit held, number, edit rng)
    :vector_change => take_vector_step(edit plain, number, edit rng)
    :move => take_move_step(edit plain, number, edit rng)
    :reset => {
      Processors.reset(number)
      plain.reset(number)
    }
  }

  expect_same_reads(plain, number, vector: rng.below(plain.layout.vector_count() + 2) - 1)
}

fn expect_same_reads(plain: Controller, number: Int, vector: Int) {
  expect Processors.offered(number) == plain.offered(number)
  cpu = plain.processor(number) else panic("there's no processor {number}")
  expect cpu.snapshot() == multicore.snapshot(number)
  expect Processors.mask(number) == cpu.mask and Processors.running(number) == cpu.running()
  expect Processors.is_pending(number, vector) == cpu.is_pending(vector)
  expect Processors.is_asserted(number, vector) == cpu.is_asserted(vector)
  expect Processors.is_disabled(number, vector) == cpu.is_disabled(vector)
}

fn take_delivery_step(
  edit plain: Controller,
  edit held: List<Twins>,
  number: Int,
  edit rng: random.Rng,
) {
  match rng.below(6) {
    0 | 1 => {
      vector = rng.below(plain.layout.vector_count())
      expect Processors.raise(number, vector) == plain.raise(number, vector)
    }
    2 => {
      mask = if rng.below(2) == 0 { 0 } else { rng.below(plain.layout.levels + 1) }
      Processors.set_mask(number, mask)
      plain.set_mask(number, mask)
    }
    3 | 4 => if Processors.offered(number) is not none {
      shared = Processors.acknowledge(number) else panic("nothing was offered")
      taken = plain.acknowledge(number) catch e { panic("{e}") }
      held.push(Twins { number, shared, plain: take taken else panic("only one had an offer") })
    }
    else => if held.size > 0 {
      end(edit plain, edit held, rng.below(held.size), rng.below(3) == 0)
    }
  }
}

// Half of the time it picks the vector that's offered, where a change matters most.
fn take_vector_step(edit plain: Controller, number: Int, edit rng: random.Rng) {
  vector = if plain.offered(number) is some(offer) and rng.below(2) == 0 {
    Int(offer.vector)
  } else {
    rng.below(plain.layout.vector_count())
  }

  is_on = rng.below(2) == 0
  if rng.below(2) == 0 {
    expect Processors.set_asserted(number, vector, is_on)
      == plain.set_asserted(number, vector, is_on)
  } else {
    expect Processors.set_disabled(number, vector, is_on)
      == plain.set_disabled(number, vector, is_on)
  }
}

// It picks a vector that's pending, if there is one.
fn take_move_step(edit plain: Controller, from: Int, edit rng: random.Rng) {
  to = rng.below(plain.processor_count())
  vector = rng.choice(multicore.snapshot(from).pending)?.vector else 0
  expect multicore.move_pending(from, to, vector) == plain.move_pending(from, to, vector)
  expect plain.processor(to)?.snapshot() == multicore.snapshot(to)
}

fn end(edit controller: Controller, edit held: List<Twins>, at: Int, hands_back: Bool) {
  Twins { number, shared, plain } = held.remove(at)
  endings = if hands_back {
    (Processors.hand_back(number, shared), controller.hand_back(number, plain))
  } else {
    (Processors.end_of_interrupt(number, shared), controller.end_of_interrupt(number, plain))
  }

  match take endings {
    (:refused(reason, shared_again), :refused(plain_reason, plain_again)) => {
      expect reason == plain_reason
      held.insert(at, Twins { number, shared: shared_again, plain: plain_again })
    }
    (:stale, :stale) => {}
    (shared_ending, plain_ending) => {
      expect_done(shared_ending)
      expect_done(plain_ending)
    }
  }
}

// Interrupts can pile up in the runs that have no resets.
const mixes = [
  Mix { deliveries: 1 },
  Mix { deliveries: 15, resets: 1 },
  Mix { deliveries: 5, vector_changes: 3, moves: 1 },
  Mix { deliveries: 25, vector_changes: 15, moves: 5, resets: 3 },
]

test "a shared controller agrees with a plain one" (seed: u32) {
  (levels, vectors_per_level, processors) = each((4, 3, 3), (70, 1, 1), (3, 2001, 2), (2, 2, 130))
  mix = each(mixes)
  var plain = new_controller(levels, vectors_per_level, processors), rng = random.new(seed)
  with Processors = multicore.share(new_controller(levels, vectors_per_level, processors)) {
    var held = List<Twins>()
    for _ in 0..200 {
      take_step(edit plain, edit held, mix, edit rng) catch e { panic("{e}") }
    }

    while held.size > 0 { end(edit plain, edit held, held.size - 1, false) }
    for twins in take held { panic("{twins.plain.vector} is still held") }
    expect List.filled_by(processors, number => multicore.snapshot(number)) == plain.snapshot()
  }
}

// What one core did, as pairs of a processor and a vector.
data Tally { raised: List<(Int, Int)> = [], handled: List<(Int, Int)> = [] }

fn Tally.raise(edit self, number: Int, vector: Int) {
  if Processors.raise(number, vector) { @raised.push((number, vector)) }
}

fn Tally.handle(edit self, number: Int) -> ignorable Bool {
  vector = handle_one(number) else return false
  @handled.push((number, vector))
  true
}

// Cores 0 and 1 run the guests, which interrupt each other. Core 2 is a device.
fn run_core(core: Int) -> Tally {
  var tally = Tally {}
  for vector in [1, 2, 1] {
    if core == 2 {
      for number in 0..2 { tally.raise(number, vector) }
    } else {
      tally.raise(1 - core, vector)
      tally.handle(core)
    }
  }

  tally
}

test "when cores race, each raise that made a vector pending is handled exactly once" {
  with Processors = multicore.share(new_controller(2, 2)) {
    var tallies = simulate(only: [], () => cores.map([0, 1, 2], core => run_core(core)))
    var leftovers = Tally {}
    for number in 0..2 {
      while leftovers.handle(number) {}
    }

    tallies.push(leftovers)
    raised = tallies.flat_map(tally => tally.raised).sorted()
    expect raised == tallies.flat_map(tally => tally.handled).sorted()
    expect Set.of(raised) == Set.of([(0, 1), (0, 2), (1, 1), (1, 2)])
  }
}

// The guest takes an interrupt and hands it back, so it's always either pending or active.
fn bounce() {
  for _ in 0..2 {
    interrupt = Processors.acknowledge(0) else panic("nothing was offered")
    expect_done(Processors.hand_back(0, interrupt))
  }
}

fn watch() {
  raised = Interrupt { vector: 3, level: 1 }
  for _ in 0..2 {
    state = multicore.snapshot(0)
    expect state.pending + state.active == [raised]
    expect state.offered == state.pending.first()
  }
}

test "a snapshot that races with the guest shows a single moment" {
  with Processors = multicore.share(new_controller(2, 2)) {
    expect Processors.raise(0, 3)
    simulate(only: [], () => cores.each(2, core => if core == 0 { bounce() } else { watch() }))
  }
}

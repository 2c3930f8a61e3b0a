// Compares the package, through its public calls, with a plain controller that's written from the
// words of the specification.

import random
import vic { Acknowledged, Config, Controller, Ending, Interrupt, RangeError, Snapshot }
import ./endings { expect_stale }
import ./mix { Mix }

type Model {
  config: Config,
  raised: Set<Int> = Set(),
  asserted: Set<Int> = Set(),
  disabled: Set<Int> = Set(),
  active: List<Int> = [],
  // The active vectors whose acknowledge used up a raise.
  used_raise: Set<Int> = Set(),
  mask: Int = 0,
}

fn Model.pending(self) -> Set<Int> { @raised.union(@asserted) }

fn Model.has_vector(self, vector: Int) -> Bool {
  0 <= vector < @config.levels * @config.vectors_per_level
}

fn Model.level(self, vector: Int) -> Int { vector / @config.vectors_per_level }

// Looks at one vector at a time, from the lowest, so that only a higher level displaces the best.
fn Model.offered(self) -> Int? {
  var best: Int? = none
  for vector in @pending().keys().sorted() {
    if @level(vector) < @mask or @disabled.has(vector) { continue }
    if best is some(rival) and @level(vector) <= @level(rival) { continue }
    best = vector
  }

  winner = try best
  if @active.last() is some(running) and @level(winner) <= @level(running) { none } else { winner }
}

// One processor, the interrupts that have been acknowledged on it, and what it should look like.
// Those from before its latest reset are in `stale`.
type Pair {
  number: Int,
  model: Model,
  held: List<Acknowledged> = [],
  stale: List<Acknowledged> = [],
}

fn Pair.raise(edit self, edit controller: Controller, vector: Int) {
  exists = @model.has_vector(vector)
  is_new = controller.raise(@number, vector) catch _ {
    expect not exists
    return
  }

  expect exists and is_new == not @model.pending().has(vector)
  @model.raised.add(vector)
}

fn Pair.set_asserted(edit self, edit controller: Controller, vector: Int, is_asserted: Bool) {
  exists = @model.has_vector(vector)
  is_changed = controller.set_asserted(@number, vector, is_asserted) catch _ {
    expect not exists
    return
  }

  expect exists and is_changed == (is_asserted != @model.asserted.has(vector))
  put(edit @model.asserted, vector, is_asserted)
}

fn Pair.set_disabled(edit self, edit controller: Controller, vector: Int, is_disabled: Bool) {
  exists = @model.has_vector(vector)
  is_changed = controller.set_disabled(@number, vector, is_disabled) catch _ {
    expect not exists
    return
  }

  expect exists and is_changed == (is_disabled != @model.disabled.has(vector))
  put(edit @model.disabled, vector, is_disabled)
}

fn put(edit vectors: Set<Int>, vector: Int, is_in: Bool) {
  if is_in { vectors.add(vector) } else { _ = vectors.swap_remove(vector) }
}

fn Pair.set_mask(edit self, edit controller: Controller, mask: Int) {
  exists = 0 <= mask <= @model.config.levels
  controller.set_mask(@number, mask) catch _ {
    expect not exists
    return
  }

  expect exists
  @model.mask = mask
}

fn Pair.acknowledge(edit self, edit controller: Controller) {
  taken = controller.acknowledge(@number) catch e { panic("{e}") }
  interrupt = take taken else {
    expect @model.offered() is none
    return
  }

  vector = Int(interrupt.vector)
  expect @model.offered() == vector
  put(edit @model.used_raise, vector, @model.raised.has(vector))
  _ = @model.raised.swap_remove(vector)
  @model.active.push(vector)
  @held.push(interrupt)
}

fn Pair.reset(edit self, edit controller: Controller) {
  controller.reset(@number) catch e { panic("{e}") }
  @model = Model { config: @model.config, asserted: @model.asserted }
  while @held.pop() is some(interrupt) { @stale.push(interrupt) }
}

fn Pair.submit(
  self,
  edit controller: Controller,
  take interrupt: Acknowledged,
  hands_back: Bool,
) -> Ending {
  if hands_back {
    controller.hand_back(@number, interrupt)
  } else {
    controller.end_of_interrupt(@number, interrupt)
  }
}

// Gives up any one of the stale interrupts, which leaves the model as it is.
fn Pair.give_up(edit self, edit controller: Controller, at: Int, hands_back: Bool) {
  interrupt = @stale.remove(at)
  expect_stale(@submit(edit controller, interrupt, hands_back))
}

// Tries to end the interrupt at any position of the nest.
fn Pair.end(edit self, edit controller: Controller, at: Int, hands_back: Bool) {
  is_latest = at == @model.active.size - 1
  interrupt = @held.remove(at)
  match @submit(edit controller, interrupt, hands_back) {
    :done => {
      expect is_latest
      vector = @model.active.remove(at)
      if hands_back and @model.used_raise.has(vector) { @model.raised.add(vector) }
    }
    :stale => panic("an active interrupt is stale")
    :refused(reason, returned) => {
      expect not is_latest and reason == :out_of_order
      @held.insert(at, returned)
    }
  }
}

fn Pair.take_delivery_step(edit self, edit controller: Controller, edit rng: random.Rng) {
  config = @model.config
  count = config.levels * config.vectors_per_level
  match rng.below(10) {
    0 | 1 => @raise(edit controller, rng.below(count + 2) - 1)
    // In a large layout, chance alone would seldom repeat an active vector or pick its neighbor.
    2 => @raise(edit controller, (rng.choice(@model.active) else 0) + rng.below(3) - 1)
    3 => @set_mask(
      edit controller,
      if rng.below(2) == 0 { 0 } else { rng.below(config.levels + 3) - 1 },
    )
    4..=6 => @acknowledge(edit controller)
    else => if @held.size > 0 {
      @end(edit controller, rng.below(@held.size), rng.below(4) == 0)
    }
  }
}

// Resets the processor, or gives up an interrupt that an earlier reset made stale.
fn Pair.take_reset_step(edit self, edit controller: Controller, edit rng: random.Rng) {
  if @stale.is_empty() or rng.below(2) == 0 {
    @reset(edit controller)
  } else {
    @give_up(edit controller, rng.below(@stale.size), rng.below(2) == 0)
  }
}

// Changes and then reads one vector, which is usually one that's already in use.
fn Pair.take_vector_step(edit self, edit controller: Controller, edit rng: random.Rng) {
  any_vector = rng.below(controller.layout.vector_count() + 2) - 1
  vector = match rng.below(5) {
    0 => rng.choice(@model.active) else any_vector
    1 => rng.choice(@model.pending().keys()) else any_vector
    2 => rng.choice(@model.disabled.keys()) else any_vector
    3 => @model.offered() else any_vector
    else => any_vector
  }

  match rng.below(5) {
    0 => @raise(edit controller, vector)
    1 | 2 => @set_asserted(edit controller, vector, rng.below(2) == 0)
    else => @set_disabled(edit controller, vector, rng.below(2) == 0)
  }

  expect controller.processor(@number) is some(cpu)
    and cpu.is_pending(vector) == @model.pending().has(vector)
    and cpu.is_asserted(vector) == @model.asserted.has(vector)
    and cpu.is_disabled(vector) == @model.disabled.has(vector)
}

// Moves a vector, which is usually one that's in use, between any two numbers.
fn take_move_step(edit pairs: List<Pair>, edit controller: Controller, edit rng: random.Rng) {
  (from, to) = if rng.below(4) == 0 {
    (rng.below(4) - 1, rng.below(4) - 1)
  } else if rng.below(2) == 0 {
    (0, 1)
  } else {
    (1, 0)
  }

  model = pairs[rng.below(2)].model
  vector = rng.choice(model.pending().keys() + model.active)
    else (rng.below(controller.layout.vector_count() + 2) - 1)
  error: RangeError? = if [from, to].first_where(number => pairs.get(number) is none) is some(bad) {
    :no_such_processor(bad)
  } else if not model.has_vector(vector) {
    :no_such_vector(vector)
  } else {
    none
  }

  is_moved = controller.move_pending(from, to, vector) catch e {
    expect error == e
    return
  }

  expect error is none and is_moved == (from != to and pairs[from].model.raised.has(vector))
  if is_moved {
    put(edit pairs[from].model.raised, vector, false)
    put(edit pairs[to].model.raised, vector, true)
  }
}

fn Model.interrupt(self, vector: Int) -> Interrupt {
  Interrupt { vector: u32(vector), level: u32(@level(vector)) }
}

fn Model.most_urgent_first(self, vectors: [Int]) -> List<Interrupt> {
  vectors.sorted_by(vector => (-@level(vector), vector)).map(vector => @interrupt(vector))
}

fn Model.snapshot(self, processor: u32) -> Snapshot {
  pending = @pending().keys()
  held_back = pending.filter(vector => @level(vector) < @mask or @disabled.has(vector))
  Snapshot {
    processor,
    mask: @mask,
    pending: @most_urgent_first(pending),
    masked: @most_urgent_first(held_back),
    active: @active.map(vector => @interrupt(vector)),
    offered: @offered().map(vector => @interrupt(vector)),
    asserted: @most_urgent_first(@asserted.keys()),
    disabled: @most_urgent_first(@disabled.keys()),
  }
}

// Runs random steps on two processors, and compares both with their models after each one.
fn compare(levels: Int, vectors_per_level: Int, mix: Mix, seed: u32) {
  config = Config { levels, vectors_per_level, processors: 2 }
  var controller = Controller.new(config), rng = random.new(seed), pairs = List<Pair>()
  for number in 0..2 { pairs.push(Pair { number, model: Model { config } }) }
  for _ in 0..300 {
    number = rng.below(2)
    match mix.draw(edit rng) {
      :delivery => pairs[number].take_delivery_step(edit controller, edit rng)
      :vector_change => pairs[number].take_vector_step(edit controller, edit rng)
      :move => take_move_step(edit pairs, edit controller, edit rng)
      :reset => pairs[number].take_reset_step(edit controller, edit rng)
    }

    expect controller.snapshot() == [pairs[0].model.snapshot(0), pairs[1].model.snapshot(1)]
  }

  for pair in take pairs { pair.finish(edit controller) }
}

// Whatever the guest has done, its interrupts can all be ended, from the most recent down.
fn Pair.finish(take self, edit controller: Controller) {
  while @held.size > 0 { @end(edit controller, @held.size - 1, false) }
  while @stale.size > 0 { @give_up(edit controller, 0, false) }
  expect controller.processor(@number) is some(cpu) and cpu.active().is_empty()
  for interrupt in take @held { panic("{interrupt.vector} is still held") }
  for interrupt in take @stale { panic("{interrupt.vector} is still held") }
}

// Interrupts can pile up in the runs that have no resets.
const mixes = [
  Mix { deliveries: 1 },
  Mix { deliveries: 7, resets: 1 },
  Mix { deliveries: 5, vector_changes: 3, moves: 1 },
  Mix { deliveries: 35, vector_changes: 21, moves: 7, resets: 9 },
]

type Small = Int where 1 <= it <= 9

test "small controllers agree with the model" (levels: Small, vectors_per_level: Small, seed: u32) {
  compare(levels, vectors_per_level, each(mixes), seed)
}

test "controllers that span many words agree with the model" (seed: u32) {
  (levels, vectors_per_level) = each((16, 16), (3, 65), (130, 1), (1, 8200), (7, 2001))
  compare(levels, vectors_per_level, each(mixes), seed)
}

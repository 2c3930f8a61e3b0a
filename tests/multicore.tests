import cores
import vic { Config, Controller, Ending, Interrupt }
import vic/multicore { Processors }

fn new_controller() -> Controller {
  Controller.new(Config { levels: 2, vectors_per_level: 2, processors: 2 })
}

fn expect_done(take ending: Ending) {
  if take ending is :refused(reason, interrupt) { panic("{interrupt.vector} is {reason}") }
}

test "a processor that doesn't exist never stands for one that does" {
  number = each(-1, 2, 4, Int.min_value())
  with Processors = multicore.share(new_controller()) {
    expect Processors.raise(0, 1)
    before = [multicore.snapshot(0), multicore.snapshot(1)]
    expect Processors.raise(number, 3) fails :no_such_processor(_)
    expect Processors.set_mask(number, 2) fails :no_such_processor(_)
    expect Processors.offered(number) fails :no_such_processor(_)
    expect multicore.snapshot(number) fails :no_such_processor(_)
    expect handle_one(number) fails :no_such_processor(_)
    expect [multicore.snapshot(0), multicore.snapshot(1)] == before
  }
}

test "an interrupt ends only under its own processor's number" {
  number = each(1, 2, -2)
  hands_back = each(false, true)
  with Processors = multicore.share(new_controller()) {
    expect Processors.raise(0, 3)
    interrupt = Processors.acknowledge(0) else panic("nothing was offered")
    ending = if hands_back {
      Processors.hand_back(number, interrupt)
    } else {
      Processors.end_of_interrupt(number, interrupt)
    }

    :refused(reason, returned) = take ending else panic("it wasn't refused")
    expect reason == :wrong_processor
    expect_done(Processors.hand_back(0, returned))
    expect Processors.offered(0)?.vector == 3
    Processors.set_mask(0, 2)
    expect Processors.offered(0) is none
  }
}

// Acknowledges and ends the offered interrupt, and returns its vector.
fn handle_one(number: Int) -> Int? {
  interrupt = try Processors.acknowledge(number)
  vector = Int(interrupt.vector)
  expect_done(Processors.end_of_interrupt(number, interrupt))
  vector
}

// What one core did, as pairs of a processor and a vector.
data Tally { raised: List<(Int, Int)> = [], handled: List<(Int, Int)> = [] }

fn Tally.raise(edit self, number: Int, vector: Int) {
  if Processors.raise(number, vector) { @raised.push((number, vector)) }
}

fn Tally.handle(edit self, number: Int) -> ignorable Bool {
  vector = handle_one(number) else return false
  @handled.push((number, vector))
  true
}

// Cores 0 and 1 run the guests, which interrupt each other. Core 2 is a device.
fn run_core(core: Int) -> Tally {
  var tally = Tally {}
  for vector in [1, 2, 1] {
    if core == 2 {
      for number in 0..2 { tally.raise(number, vector) }
    } else {
      tally.raise(1 - core, vector)
      tally.handle(core)
    }
  }

  tally
}

test "when cores race, each raise that made a vector pending is handled exactly once" {
  with Processors = multicore.share(new_controller()) {
    var tallies = simulate(only: [], () => cores.map([0, 1, 2], core => run_core(core)))
    var leftovers = Tally {}
    for number in 0..2 {
      while leftovers.handle(number) {}
    }

    tallies.push(leftovers)
    raised = tallies.flat_map(tally => tally.raised).sorted()
    expect raised == tallies.flat_map(tally => tally.handled).sorted()
    expect Set.of(raised) == Set.of([(0, 1), (0, 2), (1, 1), (1, 2)])
  }
}

// The guest takes an interrupt and hands it back, so it's always either pending or active.
fn bounce() {
  for _ in 0..2 {
    interrupt = Processors.acknowledge(0) else panic("nothing was offered")
    expect_done(Processors.hand_back(0, interrupt))
  }
}

fn watch() {
  raised = Interrupt { vector: 3, level: 1 }
  for _ in 0..2 {
    state = multicore.snapshot(0)
    expect state.pending + state.active == [raised]
    expect state.offered == state.pending.first()
  }
}

test "a snapshot that races with the guest shows a single moment" {
  with Processors = multicore.share(new_controller()) {
    expect Processors.raise(0, 3)
    simulate(only: [], () => cores.each(2, core => if core == 0 { bounce() } else { watch() }))
  }
}

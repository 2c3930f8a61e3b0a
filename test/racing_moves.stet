// Runs four guests on real threads, which move interrupts among their processors in every direction
// while they handle them. Each vector is raised once, and again only after it has been handled, so
// it has to end up pending on exactly one processor.

import cores
import random
import vic { Config, Controller }
import vic/multicore { Processors }
import /tests/endings { expect_done }

// Processors that are 256 apart share a lock, and a move between those mustn't wait for itself.
const guests = [0, 1, 256, 257]
const vectors = 4
const rounds = 200_000

// Handles any offer, and raises its vector again. The claims have to be in a program, because the
// package alone can't say who provides the port.
fn handle_offer(number: Int, to: Int) {
  claim never allocates
  claim never frees

  if Processors.acknowledge(number) is some(interrupt) {
    vector = interrupt.vector
    expect_done(Processors.end_of_interrupt(number, interrupt))
    if not Processors.raise(to, vector) { panic("an interrupt was duplicated") }
  }
}

// Returns how many interrupts it moved.
fn run_guest(number: Int) -> Int {
  var rng = random.new(number), moved = 0
  for _ in 0..rounds {
    from = guests[rng.below(guests.size)]
    to = guests[rng.below(guests.size)]
    if multicore.move_pending(from, to, rng.below(vectors)) { moved += 1 }
    handle_offer(number, to)
  }

  moved
}

fn main() -> u8 {
  var controller = Controller.new(Config { levels: vectors, vectors_per_level: 1, processors: 258 })
  for vector in 0..vectors { controller.raise(0, vector) }
  with Processors = multicore.share(controller) {
    moved = cores.map(guests, number => run_guest(number)).sum()
    pending = guests
      .flat_map(number => multicore.snapshot(number).pending)
      .map(interrupt => Int(interrupt.vector))
      .sorted()
    Console.print("{moved} moved, and {pending} still pending")
    if moved > 0 and pending == List.filled_by(vectors, vector => vector) { 0 } else { 1 }
  }
}

// Runs four guests on real threads, which interrupt each other while they nest their own handlers.
// They also disable and enable their vectors meanwhile, which mustn't lose or invent an interrupt.

import cores
import vic { Config, Controller }
import vic/multicore { Processors }
import /tests/endings { expect_done }

const guests = 4
const rounds = 100_000

// How many raises made a vector pending, and how many interrupts were completed.
data Tally { raised: Int = 0, completed: Int = 0 }

// Interrupts two other guests, and handles up to two nested interrupts. The claims have to be in a
// program, because the package alone can't say who provides the port.
fn run_round(number: Int, round: Int, edit tally: Tally) {
  claim never allocates
  claim never frees

  for target in [(number + 1) % guests, (number + 2) % guests] {
    if Processors.raise(target, round * 37 % 256) { tally.raised += 1 }
  }

  _ = Processors.set_disabled(number, round * 37 % 256, round % 3 == 0)
  Processors.set_mask(number, round % 3)
  if Processors.offered(number) is none { return }
  outer = Processors.acknowledge(number) else panic("an offer was withdrawn")
  inner = Processors.acknowledge(number) catch e { panic("{e}") }
  if take inner is some(interrupt) {
    expect_done(Processors.end_of_interrupt(number, interrupt))
    tally.completed += 1
  }

  expect_done(Processors.end_of_interrupt(number, outer))
  tally.completed += 1
}

fn run_guest(number: Int) -> Tally {
  var tally = Tally {}
  for round in 0..rounds { run_round(number, round, edit tally) }
  tally
}

fn main() -> u8 {
  controller = Controller.new(Config { levels: 16, vectors_per_level: 16, processors: guests })
  with Processors = multicore.share(controller) {
    numbers = List.filled_by(guests, number => number)
    tallies = cores.map(numbers, number => run_guest(number))
    raised = tallies.sum(tally => tally.raised)
    completed = tallies.sum(tally => tally.completed)
    pending = numbers.map(number => multicore.snapshot(number).pending.size).sum()
    Console.print("{raised} raised, {completed} completed and {pending} still pending")
    if completed > 0 and raised == completed + pending { 0 } else { 1 }
  }
}

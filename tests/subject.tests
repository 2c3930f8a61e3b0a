// Lets one test run on both a plain controller and a shared one. The test provides `Processors`,
// and that's the only place where it gives the sizes.
//
//     with Processors = multicore.share(new_controller(processors: 3))
//
//     test "a raise is offered" {
//       var subject = Subject.new(is_shared: each(false, true))
//       subject.raise(2, 80)
//       expect subject.offered(2)?.vector == 80
//     }
//
// A Subject's calls have the names and the arguments of a Controller's. They panic for a number
// that's out of range, since a failure would drop any interrupt that the test holds. To get the
// failure, put `try_` before the name.

import /multicore { Processors }
import ./endings { expect_done }
import /vic { Acknowledged, Config, Controller, Ending, Interrupt, Processor, RangeError, Snapshot }

pub fn new_controller(
  levels: Int = 16,
  vectors_per_level: Int = 16,
  processors: Int = 2,
) -> Controller {
  Controller.new(Config { levels, vectors_per_level, processors }) catch e { panic("{e}") }
}

// Returns what a call fails with, in words.
pub fn failure_of<T>(call: fn() -> T fails RangeError) -> Text {
  _ = call() catch e { return "{e}" }
  panic("it didn't fail")
}

// Acknowledges and ends a shared processor's offered interrupt, and returns its vector.
pub fn handle_one(number: Int) -> Int? {
  interrupt = try Processors.acknowledge(number)
  vector = Int(interrupt.vector)
  expect_done(Processors.end_of_interrupt(number, interrupt))
  vector
}

// If there's no plain controller, the calls go to the `Processors` port.
pub type Subject { plain: Controller? }

// Returns the controller that the test has shared, or else a new plain one of the same sizes.
pub fn Subject.new(is_shared: Bool) -> Subject {
  if is_shared { return Subject { plain: none } }
  layout = must(() => Processors.layout(0))
  Subject { plain: new_controller(layout.levels, layout.vectors_per_level, shared_count()) }
}

// The port doesn't say how many processors it has, but it refuses the number after the last.
fn shared_count() -> Int {
  var count = 0
  loop {
    _ = Processors.layout(count) catch _ { return count }
    count += 1
  }
}

fn must<T: Any>(call: fn() -> T fails RangeError) -> T {
  call() catch e { panic("{e}") }
}

pub fn Subject.try_raise(edit self, number: Int, vector: Int) -> Bool {
  edit plain = @plain else return Processors.raise(number, vector)
  plain.raise(number, vector)
}

pub fn Subject.try_move_pending(edit self, from: Int, to: Int, vector: Int) -> Bool {
  edit plain = @plain else return multicore.move_pending(from, to, vector)
  plain.move_pending(from, to, vector)
}

pub fn Subject.try_set_asserted(edit self, number: Int, vector: Int, is_asserted: Bool) -> Bool {
  edit plain = @plain else return Processors.set_asserted(number, vector, is_asserted)
  plain.set_asserted(number, vector, is_asserted)
}

pub fn Subject.try_set_disabled(edit self, number: Int, vector: Int, is_disabled: Bool) -> Bool {
  edit plain = @plain else return Processors.set_disabled(number, vector, is_disabled)
  plain.set_disabled(number, vector, is_disabled)
}

pub fn Subject.try_set_mask(edit self, number: Int, mask: Int) {
  edit plain = @plain else return Processors.set_mask(number, mask)
  plain.set_mask(number, mask)
}

pub fn Subject.try_offered(self, number: Int) -> Interrupt? {
  plain = @plain else return Processors.offered(number)
  plain.offered(number)
}

pub fn Subject.try_reset(edit self, number: Int) {
  edit plain = @plain else return Processors.reset(number)
  plain.reset(number)
}

pub fn Subject.raise(edit self, number: Int, vector: Int) -> ignorable Bool {
  must(() => @try_raise(number, vector))
}

pub fn Subject.move_pending(edit self, from: Int, to: Int, vector: Int) -> Bool {
  must(() => @try_move_pending(from, to, vector))
}

pub fn Subject.set_asserted(edit self, number: Int, vector: Int, is_on: Bool) -> ignorable Bool {
  must(() => @try_set_asserted(number, vector, is_on))
}

pub fn Subject.set_disabled(edit self, number: Int, vector: Int, is_on: Bool) -> ignorable Bool {
  must(() => @try_set_disabled(number, vector, is_on))
}

pub fn Subject.set_mask(edit self, number: Int, mask: Int) {
  must(() => @try_set_mask(number, mask))
}

pub fn Subject.offered(self, number: Int) -> Interrupt? { must(() => @try_offered(number)) }

pub fn Subject.reset(edit self, number: Int) { must(() => @try_reset(number)) }

pub fn Subject.acknowledge(edit self, number: Int) -> Acknowledged? {
  edit plain = @plain else return must(() => Processors.acknowledge(number))
  must(() => plain.acknowledge(number))
}

pub fn Subject.end_of_interrupt(edit self, number: Int, take interrupt: Acknowledged) -> Ending {
  edit plain = @plain else return Processors.end_of_interrupt(number, interrupt)
  plain.end_of_interrupt(number, interrupt)
}

pub fn Subject.hand_back(edit self, number: Int, take interrupt: Acknowledged) -> Ending {
  edit plain = @plain else return Processors.hand_back(number, interrupt)
  plain.hand_back(number, interrupt)
}

// These read one processor, as the port's calls of the same names do.

pub fn Subject.running(self, number: Int) -> Interrupt? {
  plain = @plain else return must(() => Processors.running(number))
  processor_of(plain, number).running()
}

pub fn Subject.is_pending(self, number: Int, vector: Int) -> Bool {
  plain = @plain else return must(() => Processors.is_pending(number, vector))
  processor_of(plain, number).is_pending(vector)
}

pub fn Subject.is_asserted(self, number: Int, vector: Int) -> Bool {
  plain = @plain else return must(() => Processors.is_asserted(number, vector))
  processor_of(plain, number).is_asserted(vector)
}

pub fn Subject.is_disabled(self, number: Int, vector: Int) -> Bool {
  plain = @plain else return must(() => Processors.is_disabled(number, vector))
  processor_of(plain, number).is_disabled(vector)
}

pub fn Subject.snapshot(self, number: Int) -> Snapshot {
  plain = @plain else return must(() => multicore.snapshot(number))
  plain.snapshot()[number]
}

fn processor_of(plain: Controller, number: Int) -> read Processor {
  plain.processor(number) else panic("there's no processor {number}")
}

// The rest are shorthands for the calls above.

pub fn Subject.expect_acknowledge(edit self, number: Int, vector: Int) -> Acknowledged {
  interrupt = @acknowledge(number) else panic("{vector} wasn't offered")
  expect interrupt.vector == vector
  interrupt
}

// Raises a vector that isn't pending, and acknowledges it.
pub fn Subject.enter(edit self, number: Int, vector: Int) -> Acknowledged {
  expect @raise(number, vector)
  @expect_acknowledge(number, vector)
}

pub fn Subject.end_or_hand_back(
  edit self,
  number: Int,
  take interrupt: Acknowledged,
  hands_back: Bool,
) -> Ending {
  if hands_back { @hand_back(number, interrupt) } else { @end_of_interrupt(number, interrupt) }
}

pub fn Subject.snapshots(self) -> List<Snapshot> {
  List.filled_by(@plain?.processor_count() else shared_count(), number => @snapshot(number))
}

pub fn Subject.pending(self, number: Int) -> List<u32> {
  @snapshot(number).pending.map(entry => entry.vector)
}

pub fn Subject.active(self, number: Int) -> List<u32> {
  @snapshot(number).active.map(entry => entry.vector)
}

test "both kinds of subject have the sizes that the test gave" {
  with Processors = multicore.share(new_controller(2, 3, processors: 4)) {
    var subject = Subject.new(is_shared: each(false, true))
    subject.raise(3, 5)
    expect subject.snapshots().size == 4 and subject.offered(3)?.level == 1
    expect subject.try_raise(3, 6) fails :no_such_vector(6)
  }
}

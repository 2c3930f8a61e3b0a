// Lets one test run on both a plain controller and a shared one.

import vic { Acknowledged, Config, Controller, Ending, Snapshot }
import vic/multicore { Processors }

// If there's no plain controller, the calls go to the `Processors` port.
pub type Subject { plain: Controller? }

pub fn new_controller(
  levels: Int = 16,
  vectors_per_level: Int = 16,
  processors: Int = 2,
) -> Controller {
  Controller.new(Config { levels, vectors_per_level, processors })
}

pub fn Subject.new(
  is_shared: Bool,
  levels: Int = 16,
  vectors_per_level: Int = 16,
  processors: Int = 2,
) -> Subject {
  Subject {
    plain: if is_shared { none } else { new_controller(levels, vectors_per_level, processors) },
  }
}

pub fn Subject.set_asserted(edit self, number: Int, vector: Int, is_asserted: Bool) -> Bool {
  edit plain = @plain else return Processors.set_asserted(number, vector, is_asserted)
  plain.set_asserted(number, vector, is_asserted)
}

pub fn Subject.set_disabled(edit self, number: Int, vector: Int, is_disabled: Bool) -> Bool {
  edit plain = @plain else return Processors.set_disabled(number, vector, is_disabled)
  plain.set_disabled(number, vector, is_disabled)
}

pub fn Subject.move_pending(edit self, from: Int, to: Int, vector: Int) -> Bool {
  edit plain = @plain else return multicore.move_pending(from, to, vector)
  plain.move_pending(from, to, vector)
}

// The rest can't fail, since their callers hold interrupts. They're on processor 0, unless they're
// given another number.

pub fn Subject.move(edit self, vector: Int, from: Int, to: Int) -> Bool {
  @move_pending(from, to, vector) catch e { panic("{e}") }
}

pub fn Subject.assert(edit self, vector: Int) -> ignorable Bool {
  @set_asserted(0, vector, true) catch e { panic("{e}") }
}

pub fn Subject.deassert(edit self, vector: Int) -> ignorable Bool {
  @set_asserted(0, vector, false) catch e { panic("{e}") }
}

pub fn Subject.disable(edit self, vector: Int, number: Int = 0) -> ignorable Bool {
  @set_disabled(number, vector, true) catch e { panic("{e}") }
}

pub fn Subject.enable(edit self, vector: Int, number: Int = 0) -> ignorable Bool {
  @set_disabled(number, vector, false) catch e { panic("{e}") }
}

pub fn Subject.set_mask(edit self, mask: Int) {
  (if edit @plain is some(plain) {
    plain.set_mask(0, mask)
  } else {
    Processors.set_mask(0, mask)
  }) catch e {
    panic("{e}")
  }
}

pub fn Subject.reset(edit self) {
  (if edit @plain is some(plain) { plain.reset(0) } else { Processors.reset(0) }) catch e {
    panic("{e}")
  }
}

pub fn Subject.raise(edit self, vector: Int, number: Int = 0) -> ignorable Bool {
  (if edit @plain is some(plain) {
    plain.raise(number, vector)
  } else {
    Processors.raise(number, vector)
  }) catch e {
    panic("{e}")
  }
}

pub fn Subject.acknowledge(edit self, number: Int = 0) -> Acknowledged? {
  (if edit @plain is some(plain) {
    plain.acknowledge(number)
  } else {
    Processors.acknowledge(number)
  }) catch e {
    panic("{e}")
  }
}

pub fn Subject.expect_acknowledge(edit self, vector: Int, number: Int = 0) -> Acknowledged {
  interrupt = @acknowledge(number) else panic("{vector} wasn't offered")
  expect interrupt.vector == vector
  interrupt
}

pub fn Subject.end_of_interrupt(
  edit self,
  take interrupt: Acknowledged,
  number: Int = 0,
) -> Ending {
  edit plain = @plain else return Processors.end_of_interrupt(number, interrupt)
  plain.end_of_interrupt(number, interrupt)
}

pub fn Subject.hand_back(edit self, take interrupt: Acknowledged) -> Ending {
  edit plain = @plain else return Processors.hand_back(0, interrupt)
  plain.hand_back(0, interrupt)
}

pub fn Subject.offered(self, number: Int = 0) -> u32? {
  offer = (if @plain is some(plain) {
    plain.offered(number)
  } else {
    Processors.offered(number)
  }) catch e {
    panic("{e}")
  }

  offer?.vector
}

pub fn Subject.is_asserted(self, vector: Int, number: Int = 0) -> Bool {
  plain = @plain else return Processors.is_asserted(number, vector) catch e { panic("{e}") }
  plain.processor(number)?.is_asserted(vector) else panic("there's no processor {number}")
}

pub fn Subject.is_disabled(self, vector: Int, number: Int = 0) -> Bool {
  plain = @plain else return Processors.is_disabled(number, vector) catch e { panic("{e}") }
  plain.processor(number)?.is_disabled(vector) else panic("there's no processor {number}")
}

pub fn Subject.snapshot(self, number: Int = 0) -> Snapshot {
  plain = @plain else return multicore.snapshot(number) catch e { panic("{e}") }
  plain.snapshot()[number]
}

pub fn Subject.pending(self, number: Int = 0) -> List<u32> {
  @snapshot(number).pending.map(entry => entry.vector)
}

pub fn Subject.active(self) -> List<u32> { @snapshot().active.map(entry => entry.vector) }

// Lets one function make a guest's calls on either a plain controller or a shared one. The compiler
// builds that function once for each, so its claims about the heap are checked for both.

import vic { Acknowledged, Controller, Ending, Interrupt, Processor, RangeError }
import vic/multicore { Processors }

pub trait GuestCalls {
  raise(edit self, number: Int, vector: Int) -> Bool fails RangeError
  move_pending(edit self, from: Int, to: Int, vector: Int) -> Bool fails RangeError
  set_asserted(edit self, number: Int, vector: Int, is_on: Bool) -> Bool fails RangeError
  set_disabled(edit self, number: Int, vector: Int, is_on: Bool) -> Bool fails RangeError
  set_mask(edit self, number: Int, mask: Int) fails RangeError
  offered(self, number: Int) -> Interrupt? fails RangeError
  acknowledge(edit self, number: Int) -> Acknowledged? fails RangeError
  end_of_interrupt(edit self, number: Int, take interrupt: Acknowledged) -> Ending
  hand_back(edit self, number: Int, take interrupt: Acknowledged) -> Ending
  reset(edit self, number: Int) fails RangeError
  mask(self, number: Int) -> Size fails RangeError
  running(self, number: Int) -> Interrupt? fails RangeError
  is_pending(self, number: Int, vector: Int) -> Bool fails RangeError
  is_asserted(self, number: Int, vector: Int) -> Bool fails RangeError
  is_disabled(self, number: Int, vector: Int) -> Bool fails RangeError
}

pub Controller is GuestCalls {
  fn raise(edit self, number: Int, vector: Int) -> Bool { @raise(number, vector) }

  fn move_pending(edit self, from: Int, to: Int, vector: Int) -> Bool {
    @move_pending(from, to, vector)
  }

  fn set_asserted(edit self, number: Int, vector: Int, is_on: Bool) -> Bool {
    @set_asserted(number, vector, is_on)
  }

  fn set_disabled(edit self, number: Int, vector: Int, is_on: Bool) -> Bool {
    @set_disabled(number, vector, is_on)
  }

  fn set_mask(edit self, number: Int, mask: Int) { @set_mask(number, mask) }
  fn offered(self, number: Int) -> Interrupt? { @offered(number) }
  fn acknowledge(edit self, number: Int) -> Acknowledged? { @acknowledge(number) }

  fn end_of_interrupt(edit self, number: Int, take interrupt: Acknowledged) -> Ending {
    @end_of_interrupt(number, interrupt)
  }

  fn hand_back(edit self, number: Int, take interrupt: Acknowledged) -> Ending {
    @hand_back(number, interrupt)
  }

  fn reset(edit self, number: Int) { @reset(number) }
  fn mask(self, number: Int) -> Size { cpu(self, number).mask }
  fn running(self, number: Int) -> Interrupt? { cpu(self, number).running() }
  fn is_pending(self, number: Int, vector: Int) -> Bool { cpu(self, number).is_pending(vector) }
  fn is_asserted(self, number: Int, vector: Int) -> Bool { cpu(self, number).is_asserted(vector) }
  fn is_disabled(self, number: Int, vector: Int) -> Bool { cpu(self, number).is_disabled(vector) }
}

fn cpu(controller: Controller, number: Int) -> read Processor fails RangeError {
  controller.processor(number) else fail :no_such_processor(number)
}

// Stands for whichever controller the caller has shared.
pub data Shared {}

pub Shared is GuestCalls {
  fn raise(edit self, number: Int, vector: Int) -> Bool { Processors.raise(number, vector) }

  fn move_pending(edit self, from: Int, to: Int, vector: Int) -> Bool {
    multicore.move_pending(from, to, vector)
  }

  fn set_asserted(edit self, number: Int, vector: Int, is_on: Bool) -> Bool {
    Processors.set_asserted(number, vector, is_on)
  }

  fn set_disabled(edit self, number: Int, vector: Int, is_on: Bool) -> Bool {
    Processors.set_disabled(number, vector, is_on)
  }

  fn set_mask(edit self, number: Int, mask: Int) { Processors.set_mask(number, mask) }
  fn offered(self, number: Int) -> Interrupt? { Processors.offered(number) }
  fn acknowledge(edit self, number: Int) -> Acknowledged? { Processors.acknowledge(number) }

  fn end_of_interrupt(edit self, number: Int, take interrupt: Acknowledged) -> Ending {
    Processors.end_of_interrupt(number, interrupt)
  }

  fn hand_back(edit self, number: Int, take interrupt: Acknowledged) -> Ending {
    Processors.hand_back(number, interrupt)
  }

  fn reset(edit self, number: Int) { Processors.reset(number) }
  fn mask(self, number: Int) -> Size { Processors.mask(number) }
  fn running(self, number: Int) -> Interrupt? { Processors.running(number) }
  fn is_pending(self, number: Int, vector: Int) -> Bool { Processors.is_pending(number, vector) }
  fn is_asserted(self, number: Int, vector: Int) -> Bool { Processors.is_asserted(number, vector) }
  fn is_disabled(self, number: Int, vector: Int) -> Bool { Processors.is_disabled(number, vector) }
}

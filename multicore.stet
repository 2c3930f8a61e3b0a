// Shares a controller among cores, so that any of them can raise an interrupt at any moment.
//
//     with Processors = multicore.share(controller) {
//       cores.each(4, number => {
//         multicore.prepare_core()
//         run_guest(number)
//       })
//     }
//
// Each operation of `Processors` takes a processor's number, and then does what Controller's method
// of that name does, or reads what a Processor has under that name. It holds that processor's lock
// for just the one call.

pub module

must not panic

part prepare_core

import ./processor { is_refusal }
import ./snapshot { Buffers, Outline }
import ./vic {
  Acknowledged, Controller, Ending, Interrupt, Layout, Processor, RangeError, Snapshot,
}

pub locked port Processors = SharedProcessor

// Its pub and internal methods run under the processor's lock. A guest's entry can wait for any of
// them, so none may allocate, free or loop forever, even if it's only for debugging. Each method
// has to claim that for itself, and test/lock_claims.stet fails if one doesn't.
pub unique port type SharedProcessor { internal readonly cpu: Processor }
  claim every method {
    @cpu.controller_id == old @cpu.controller_id
      and @cpu.number == old @cpu.number
      and @cpu.layout == old @cpu.layout
  }

pub fn share(take controller: Controller) -> List<SharedProcessor> {
  claim result.size == (old controller).processor_count()
  claim every number, shared in result {
    (old controller).processor(number) is some(cpu) and identical(shared.cpu, cpu)
  }

  var all = List<SharedProcessor>()
  for cpu in take controller.into_processors() { all.push(SharedProcessor { cpu }) }
  all
}

// Returns a processor's state as it was at one moment. It isn't an operation of the port, because
// it allocates. It holds the lock just to copy that state into buffers that it made beforehand.
pub fn snapshot(number: Int) -> Snapshot fails RangeError uses Processors {
  var buffers = Buffers.new(Processors.layout(number))
  outline = Processors.copy_to(
    number,
    edit buffers.raised,
    edit buffers.asserted,
    edit buffers.disabled,
    edit buffers.stack,
  )
  outline.snapshot(buffers.raised, buffers.asserted, buffers.disabled, buffers.stack)
}

// Does what `Controller.move_pending` does. It isn't an operation of the port, because it changes
// two processors. It holds both locks, so it's one step for other cores, and can't be stopped
// halfway. It can't be called inside another `atomic` block. That block is why a program has to
// mark the package as `trusted` to import this module.
pub fn move_pending(from: Int, to: Int, vector: Int) -> ignorable Bool fails RangeError
    uses Processors {
  atomic Processors[from, to] {
    // All that could fail is tested before the raise is removed, or a failure would lose it.
    from_layout = Processors.layout(from)
    to_layout = Processors.layout(to)
    if not (from_layout.has_vector(vector) and to_layout.has_vector(vector)) {
      fail :no_such_vector(vector)
    }

    if from == to or not Processors.remove_raise(from, vector) { return false }
    _ = Processors.raise(to, vector)
    true
  }
}

// A port picks from its list modulo the size. Without this test, a call for a processor that
// doesn't exist would reach one that does.
fn SharedProcessor.check_number(self, number: Int) fails RangeError {
  claim never allocates
  claim never frees
  claim terminates

  if number != @cpu.number { fail :no_such_processor(number) }
}

pub fn SharedProcessor.raise(edit self, number: Int, vector: Int) -> Bool fails RangeError {
  claim never allocates
  claim never frees
  claim terminates
  claim if fails { identical(self, old self) }
  claim if number != @cpu.number {
    fails :no_such_processor(number)
  } else if @cpu.layout.has_vector(vector) {
    succeeds and @cpu.is_after_raise(old @cpu, vector, result)
  } else {
    fails :no_such_vector(vector)
  }

  @check_number(number)
  @cpu.raise(vector)
}

pub fn SharedProcessor.set_asserted(edit self, number: Int, vector: Int, is_asserted: Bool) -> Bool
    fails RangeError {
  claim never allocates
  claim never frees
  claim terminates
  claim if fails { identical(self, old self) }
  claim if number != @cpu.number {
    fails :no_such_processor(number)
  } else if @cpu.layout.has_vector(vector) {
    succeeds and @cpu.is_after_set_asserted(old @cpu, vector, is_asserted, result)
  } else {
    fails :no_such_vector(vector)
  }

  @check_number(number)
  @cpu.set_asserted(vector, is_asserted)
}

pub fn SharedProcessor.set_disabled(edit self, number: Int, vector: Int, is_disabled: Bool) -> Bool
    fails RangeError {
  claim never allocates
  claim never frees
  claim terminates
  claim if fails { identical(self, old self) }
  claim if number != @cpu.number {
    fails :no_such_processor(number)
  } else if @cpu.layout.has_vector(vector) {
    succeeds and @cpu.is_after_set_disabled(old @cpu, vector, is_disabled, result)
  } else {
    fails :no_such_vector(vector)
  }

  @check_number(number)
  @cpu.set_disabled(vector, is_disabled)
}

pub fn SharedProcessor.set_mask(edit self, number: Int, mask: Int) fails RangeError {
  claim never allocates
  claim never frees
  claim terminates
  claim if fails { identical(self, old self) }
  claim if number != @cpu.number {
    fails :no_such_processor(number)
  } else if 0 <= mask <= @cpu.layout.levels {
    succeeds and @cpu.is_after_set_mask(old @cpu, mask)
  } else {
    fails :no_such_mask(mask)
  }

  @check_number(number)
  @cpu.set_mask(mask)
}

pub fn SharedProcessor.offered(self, number: Int) -> Interrupt? fails RangeError {
  claim never allocates
  claim never frees
  claim terminates
  claim if number == @cpu.number {
    succeeds and result == @cpu.offered()
  } else {
    fails :no_such_processor(number)
  }

  @check_number(number)
  @cpu.offered()
}

pub fn SharedProcessor.acknowledge(edit self, number: Int) -> Acknowledged? fails RangeError {
  claim never allocates
  claim never frees
  claim terminates
  claim if number == @cpu.number {
    succeeds and @cpu.is_after_acknowledge(old @cpu, result)
  } else {
    fails :no_such_processor(number) and identical(self, old self)
  }

  @check_number(number)
  @cpu.acknowledge()
}

// These two refuse a bad number and don't fail, since the caller has to get the interrupt back.
pub fn SharedProcessor.end_of_interrupt(
  edit self,
  number: Int,
  take interrupt: Acknowledged,
) -> Ending {
  claim never allocates
  claim never frees
  claim terminates
  claim if number == @cpu.number {
    @cpu.is_after_end_of_interrupt(old @cpu, old interrupt, result)
  } else {
    is_refusal(result, :wrong_processor, old interrupt) and identical(self, old self)
  }

  if number != @cpu.number { return :refused(:wrong_processor, interrupt) }
  @cpu.end_of_interrupt(interrupt)
}

pub fn SharedProcessor.hand_back(edit self, number: Int, take interrupt: Acknowledged) -> Ending {
  claim never allocates
  claim never frees
  claim terminates
  claim if number == @cpu.number {
    @cpu.is_after_hand_back(old @cpu, old interrupt, result)
  } else {
    is_refusal(result, :wrong_processor, old interrupt) and identical(self, old self)
  }

  if number != @cpu.number { return :refused(:wrong_processor, interrupt) }
  @cpu.hand_back(interrupt)
}

pub fn SharedProcessor.reset(edit self, number: Int) fails RangeError {
  claim never allocates
  claim never frees
  claim terminates
  claim if number == @cpu.number {
    succeeds and @cpu.is_after_reset(old @cpu)
  } else {
    fails :no_such_processor(number) and identical(self, old self)
  }

  @check_number(number)
  @cpu.reset()
}

pub fn SharedProcessor.mask(self, number: Int) -> Size fails RangeError {
  claim never allocates
  claim never frees
  claim terminates
  claim if number == @cpu.number {
    succeeds and result == @cpu.mask
  } else {
    fails :no_such_processor(number)
  }

  @check_number(number)
  @cpu.mask
}

pub fn SharedProcessor.running(self, number: Int) -> Interrupt? fails RangeError {
  claim never allocates
  claim never frees
  claim terminates
  claim if number == @cpu.number {
    succeeds and result == @cpu.running()
  } else {
    fails :no_such_processor(number)
  }

  @check_number(number)
  @cpu.running()
}

// A vector that's out of range isn't pending.
pub fn SharedProcessor.is_pending(self, number: Int, vector: Int) -> Bool fails RangeError {
  claim never allocates
  claim never frees
  claim terminates
  claim if number == @cpu.number {
    succeeds and result == @cpu.is_pending(vector)
  } else {
    fails :no_such_processor(number)
  }

  @check_number(number)
  @cpu.is_pending(vector)
}

// A vector that's out of range isn't asserted.
pub fn SharedProcessor.is_asserted(self, number: Int, vector: Int) -> Bool fails RangeError {
  claim never allocates
  claim never frees
  claim terminates
  claim if number == @cpu.number {
    succeeds and result == @cpu.is_asserted(vector)
  } else {
    fails :no_such_processor(number)
  }

  @check_number(number)
  @cpu.is_asserted(vector)
}

// A vector that's out of range isn't disabled.
pub fn SharedProcessor.is_disabled(self, number: Int, vector: Int) -> Bool fails RangeError {
  claim never allocates
  claim never frees
  claim terminates
  claim if number == @cpu.number {
    succeeds and result == @cpu.is_disabled(vector)
  } else {
    fails :no_such_processor(number)
  }

  @check_number(number)
  @cpu.is_disabled(vector)
}

// This is half of a move. By itself it would lose an interrupt, so users can't call it.
internal fn SharedProcessor.remove_raise(edit self, number: Int, vector: Int) -> Bool
    fails RangeError {
  claim never allocates
  claim never frees
  claim terminates
  claim if fails { identical(self, old self) }
  claim if number != @cpu.number {
    fails :no_such_processor(number)
  } else if @cpu.layout.has_vector(vector) {
    succeeds and @cpu.is_after_remove_raise(old @cpu, vector, result)
  } else {
    fails :no_such_vector(vector)
  }

  @check_number(number)
  @cpu.remove_raise(vector)
}

internal fn SharedProcessor.layout(self, number: Int) -> Layout fails RangeError {
  claim never allocates
  claim never frees
  claim terminates

  @check_number(number)
  @cpu.layout
}

// It takes slices, since a value that owns memory may be copied as it crosses a port.
internal fn SharedProcessor.copy_to(
  self,
  number: Int,
  edit raised: [u64],
  edit asserted: [u64],
  edit disabled: [u64],
  edit stack: [Interrupt],
) -> Outline fails RangeError {
  claim never allocates
  claim never frees
  claim terminates
  claim if number != @cpu.number { fails :no_such_processor(number) }

  @check_number(number)

  // Buffers that don't fit were made for some other processor.
  @cpu.copy_to(edit raised, edit asserted, edit disabled, edit stack)
    else fail :no_such_processor(number)
}

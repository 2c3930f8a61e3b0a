// Shares a controller among cores, so that any of them can raise an interrupt at any moment.
//
//     with Processors = multicore.share(controller) { cores.each(4, number => run_guest(number)) }
//
// Each operation of `Processors` takes a processor's number, and then does what that Processor's
// method does. It holds that processor's lock for just the one call.

pub module

must not panic

import ./vic { Acknowledged, Controller, Ending, Interrupt, Processor, RangeError, Snapshot }

pub locked port Processors = SharedProcessor {
  raise,
  set_mask,
  offered,
  acknowledge,
  end_of_interrupt,
  hand_back,
  snapshot,
}

pub unique type SharedProcessor { cpu: Processor }

pub fn share(take controller: Controller) -> List<SharedProcessor> {
  var all = List<SharedProcessor>()
  for cpu in take controller.into_processors() { all.push(SharedProcessor { cpu }) }
  all
}

// A port picks from its list modulo the size. Without this test, a call for a processor that
// doesn't exist would reach one that does.
fn SharedProcessor.check_number(self, number: Int) fails RangeError {
  if number != @cpu.number { fail :no_such_processor(number) }
}

fn SharedProcessor.raise(edit self, number: Int, vector: Int) -> Bool fails RangeError {
  claim never allocates
  claim never frees

  @check_number(number)
  @cpu.raise(vector)
}

fn SharedProcessor.set_mask(edit self, number: Int, mask: Int) fails RangeError {
  claim never allocates
  claim never frees

  @check_number(number)
  @cpu.set_mask(mask)
}

fn SharedProcessor.offered(self, number: Int) -> Interrupt? fails RangeError {
  claim never allocates
  claim never frees

  @check_number(number)
  @cpu.offered()
}

fn SharedProcessor.acknowledge(edit self, number: Int) -> Acknowledged? fails RangeError {
  claim never allocates
  claim never frees

  @check_number(number)
  @cpu.acknowledge()
}

// These two refuse a bad number and don't fail, since the caller has to get the interrupt back.
fn SharedProcessor.end_of_interrupt(
  edit self,
  number: Int,
  take interrupt: Acknowledged,
) -> Ending {
  claim never allocates
  claim never frees

  if number != @cpu.number { return :refused(:wrong_processor, interrupt) }
  @cpu.end_of_interrupt(interrupt)
}

fn SharedProcessor.hand_back(edit self, number: Int, take interrupt: Acknowledged) -> Ending {
  claim never allocates
  claim never frees

  if number != @cpu.number { return :refused(:wrong_processor, interrupt) }
  @cpu.hand_back(interrupt)
}

fn SharedProcessor.snapshot(self, number: Int) -> Snapshot fails RangeError {
  @check_number(number)
  @cpu.snapshot()
}

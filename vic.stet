// A virtual interrupt controller for a small hypervisor. Each virtual processor has its own pending
// interrupts, priority mask and nested active levels.
//
// `Controller.new` allocates and maps all the memory that raising, offering, acknowledging and
// ending interrupts, or resetting a processor, will ever need.

pub module

// A guest chooses most of the numbers that come here, and mustn't be able to crash its host.
must not panic

import tasks
import ./interrupt
import ./layout { max_count }
import ./processor { ControllerId, is_refusal }
import ./range_error
import ./snapshot

pub type Count = layout.Count
pub type Layout = layout.Layout
pub type Processor = processor.Processor
pub type Interrupt = interrupt.Interrupt
pub type Acknowledged = processor.Acknowledged
pub type Ending = processor.Ending
pub type Refusal = processor.Refusal
pub type RangeError = range_error.RangeError
pub type Snapshot = snapshot.Snapshot

// Level 0 has the first `vectors_per_level` vectors, level 1 the next, and so on. A higher level is
// more urgent. Processors are numbered from 0 too.
pub data Config { levels: Int, vectors_per_level: Int, processors: Int }

pub type ConfigError = bad_levels | bad_vectors_per_level | bad_processors | too_many_vectors

ConfigError is Shown {
  fn text(self) -> Text {
    match self {
      :bad_levels => "levels must be from 1 to {max_count}"
      :bad_vectors_per_level => "vectors_per_level must be from 1 to {max_count}"
      :bad_processors => "processors must be from 1 to {max_count}"
      :too_many_vectors => "levels times vectors_per_level can't be more than {max_count}"
    }
  }
}

pub unique type Controller {
  id: ControllerId,
  pub readonly layout: Layout,
  processors: List<Processor>,
}
  claim every number, cpu in @processors {
    cpu.controller_id == @id and cpu.number == number and cpu.layout == @layout
  }

  claim every method {
    @id == old @id and @layout == old @layout and @processors.size == old @processors.size
  }

// Every processor starts with nothing pending, active, masked or disabled.
pub fn Controller.new(config: Config) -> Controller fails ConfigError uses tasks {
  claim succeeds
    == (config.levels >= 1
      and config.vectors_per_level >= 1
      and config.levels * config.vectors_per_level <= 0xffff_ffff
      and 1 <= config.processors <= 0xffff_ffff)
  claim if succeeds {
    result.processors.size == config.processors
      and result.layout.levels == config.levels
      and result.layout.vectors_per_level == config.vectors_per_level
  }

  claim if succeeds {
    every cpu in result.processors {
      cpu.mask == 0
        and cpu.active().is_empty()
        and every vector: Int { not cpu.is_pending(vector) and not cpu.is_disabled(vector) }
    }
  }

  levels = Count.of(config.levels) else fail :bad_levels
  vectors_per_level = Count.of(config.vectors_per_level) else fail :bad_vectors_per_level
  count = Count.of(config.processors) else fail :bad_processors
  layout = Layout.of(levels, vectors_per_level) else fail :too_many_vectors
  id = tasks.Notify.new()
  Controller {
    id,
    layout,
    processors: List.filled_by(count, number => Processor.new(id, u32(number), layout)),
  }
}

pub fn Controller.processor_count(self) -> Size { @processors.size }

// Returns a processor to read, or none if there's no such processor. A caller that could edit it
// could swap it for another controller's.
pub fn Controller.processor(self, number: Int) -> read Processor? {
  claim (result is not none) == (0 <= number < @processor_count())
  claim if result is some(cpu) { identical(cpu, @processors[number]) }

  @processors.get(number)
}

// Makes a vector pending on a processor until it's acknowledged. Returns false if it already was
// pending, by a raise or by its line, in which case the guest gets one interrupt for both.
pub fn Controller.raise(edit self, number: Int, vector: Int) -> ignorable Bool fails RangeError {
  claim never allocates
  claim never frees
  claim @is_same_apart_from(number, old self)
  claim if fails { identical(self, old self) }
  claim if (old self).processor(number) is some(before) {
    if 0 <= vector < @layout.levels * @layout.vectors_per_level {
      succeeds and @processors[number].is_after_raise(before, vector, result)
    } else {
      fails :no_such_vector(vector)
    }
  } else {
    fails :no_such_processor(number)
  }

  edit cpu = @processors.get(number) else fail :no_such_processor(number)
  cpu.raise(vector)
}

// Moves a vector's waiting raise from one processor to another, and returns whether it moved one.
// If one already waits there, the two count as one. An asserted line belongs to its device and
// doesn't move, and nor does an active interrupt.
pub fn Controller.move_pending(edit self, from: Int, to: Int, vector: Int) -> ignorable Bool
    fails RangeError {
  claim never allocates
  claim never frees
  claim if fails or not result { identical(self, old self) }
  claim every other, cpu in @processors {
    other == from or other == to or identical(cpu, old @processors[other])
  }

  claim if not 0 <= from < @processor_count() {
    fails :no_such_processor(from)
  } else if not 0 <= to < @processor_count() {
    fails :no_such_processor(to)
  } else if not 0 <= vector < @layout.levels * @layout.vectors_per_level {
    fails :no_such_vector(vector)
  } else {
    succeeds and result == (from != to and (old @processors[from]).is_raised(vector))
  }

  claim if succeeds and result {
    spec is_new = not (old @processors[to]).is_pending(vector)
    @processors[from].is_after_remove_raise(old @processors[from], vector, true)
      and @processors[to].is_after_raise(old @processors[to], vector, is_new)
  }

  if not 0 <= from < @processors.size { fail :no_such_processor(from) }
  if not 0 <= to < @processors.size { fail :no_such_processor(to) }
  if not @layout.has_vector(vector) { fail :no_such_vector(vector) }
  if from == to or not @processors[from].remove_raise(vector) { return false }
  @processors[to].raise(vector)
  true
}

// Asserts or deasserts a vector's line on a processor, and returns whether that changed it. The
// vector is pending for as long as its line is asserted. Asserts aren't counted, so devices that
// share a line have to combine their states first.
pub fn Controller.set_asserted(
  edit self,
  number: Int,
  vector: Int,
  is_asserted: Bool,
) -> ignorable Bool fails RangeError {
  claim never allocates
  claim never frees
  claim @is_same_apart_from(number, old self)
  claim if fails { identical(self, old self) }
  claim if (old self).processor(number) is some(before) {
    if 0 <= vector < @layout.levels * @layout.vectors_per_level {
      succeeds and @processors[number].is_after_set_asserted(before, vector, is_asserted, result)
    } else {
      fails :no_such_vector(vector)
    }
  } else {
    fails :no_such_processor(number)
  }

  edit cpu = @processors.get(number) else fail :no_such_processor(number)
  cpu.set_asserted(vector, is_asserted)
}

// Disables or enables a vector on a processor, and returns whether that changed it. A disabled
// vector becomes pending as usual, but isn't offered until it's enabled.
pub fn Controller.set_disabled(
  edit self,
  number: Int,
  vector: Int,
  is_disabled: Bool,
) -> ignorable Bool fails RangeError {
  claim never allocates
  claim never frees
  claim @is_same_apart_from(number, old self)
  claim if fails { identical(self, old self) }
  claim if (old self).processor(number) is some(before) {
    if 0 <= vector < @layout.levels * @layout.vectors_per_level {
      succeeds and @processors[number].is_after_set_disabled(before, vector, is_disabled, result)
    } else {
      fails :no_such_vector(vector)
    }
  } else {
    fails :no_such_processor(number)
  }

  edit cpu = @processors.get(number) else fail :no_such_processor(number)
  cpu.set_disabled(vector, is_disabled)
}

// Holds back a processor's levels below `mask`. Their interrupts stay pending.
pub fn Controller.set_mask(edit self, number: Int, mask: Int) fails RangeError {
  claim never allocates
  claim never frees
  claim @is_same_apart_from(number, old self)
  claim if fails { identical(self, old self) }
  claim if (old self).processor(number) is some(before) {
    if 0 <= mask <= @layout.levels {
      succeeds and @processors[number].is_after_set_mask(before, mask)
    } else {
      fails :no_such_mask(mask)
    }
  } else {
    fails :no_such_processor(number)
  }

  edit cpu = @processors.get(number) else fail :no_such_processor(number)
  cpu.set_mask(mask)
}

// Returns the interrupt that a guest should take now, if there is one. Call it on guest entry.
pub fn Controller.offered(self, number: Int) -> Interrupt? fails RangeError {
  claim never allocates
  claim never frees
  claim if @processor(number) is some(cpu) {
    succeeds and result == cpu.offered()
  } else {
    fails :no_such_processor(number)
  }

  cpu = @processors.get(number) else fail :no_such_processor(number)
  cpu.offered()
}

// Makes the offered interrupt active, and uses up any raise of it. Returns none if nothing is
// offered, which a guest sees as a spurious interrupt. The offer may have changed since the caller
// last asked, so deliver the vector that this returns.
pub fn Controller.acknowledge(edit self, number: Int) -> Acknowledged? fails RangeError {
  claim never allocates
  claim never frees
  claim @is_same_apart_from(number, old self)
  claim if (old self).processor(number) is some(before) {
    succeeds and @processors[number].is_after_acknowledge(before, result)
  } else {
    fails :no_such_processor(number)
  }

  edit cpu = @processors.get(number) else fail :no_such_processor(number)
  cpu.acknowledge()
}

// Completes a processor's most recently activated interrupt. One from before that processor's
// latest reset is stale, and is used up. Any other is refused, and so is a bad number, since a
// failure couldn't give the interrupt back. Nothing changes unless the answer is `:done`.
pub fn Controller.end_of_interrupt(edit self, number: Int, take interrupt: Acknowledged) -> Ending {
  claim never allocates
  claim never frees
  claim @is_same_apart_from(number, old self)
  claim if (old self).processor(number) is some(before) {
    @processors[number].is_after_end_of_interrupt(before, old interrupt, result)
  } else {
    is_refusal(result, :wrong_processor, old interrupt)
  }

  edit cpu = @processors.get(number) else return :refused(:wrong_processor, interrupt)
  cpu.end_of_interrupt(interrupt)
}

// Undoes a processor's most recent `acknowledge`, for an interrupt that never reached the guest,
// and restores any raise that it used up. What's stale or refused is the same as for
// `end_of_interrupt`.
pub fn Controller.hand_back(edit self, number: Int, take interrupt: Acknowledged) -> Ending {
  claim never allocates
  claim never frees
  claim @is_same_apart_from(number, old self)
  claim if (old self).processor(number) is some(before) {
    @processors[number].is_after_hand_back(before, old interrupt, result)
  } else {
    is_refusal(result, :wrong_processor, old interrupt)
  }

  edit cpu = @processors.get(number) else return :refused(:wrong_processor, interrupt)
  cpu.hand_back(interrupt)
}

// Leaves a processor as it was when new, apart from its lines, which belong to the devices. Its
// interrupts that are still held become stale, and still have to be passed to `end_of_interrupt` or
// `hand_back`.
pub fn Controller.reset(edit self, number: Int) fails RangeError {
  claim never allocates
  claim never frees
  claim @is_same_apart_from(number, old self)
  claim if (old self).processor(number) is some(before) {
    succeeds and @processors[number].is_after_reset(before)
  } else {
    fails :no_such_processor(number) and identical(self, old self)
  }

  edit cpu = @processors.get(number) else fail :no_such_processor(number)
  cpu.reset()
}

// Returns each processor's snapshot, in order. It allocates.
pub fn Controller.snapshot(self) -> List<Snapshot> {
  claim result.size == @processors.size
  claim every number, cpu in @processors { cpu.is_shown_by(result[number]) }

  @processors.map(cpu => cpu.snapshot())
}

internal fn Controller.into_processors(take self) -> List<Processor> { take @processors }

// Whether every processor but one is just as it was.
pub spec fn Controller.is_same_apart_from(self, number: Int, before: Controller) -> Bool {
  @processors.size == before.processors.size and every other, cpu in @processors {
    other == number or identical(cpu, before.processors[other])
  }
}

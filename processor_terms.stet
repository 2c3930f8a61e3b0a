// The terms that the claims about a processor are written in. They're never compiled.

part of processor

// Whether a raise of a vector is waiting.
pub spec fn Processor.is_raised(self, vector: Int) -> Bool {
  @layout.has_vector(vector) and @requests.raised.has(@layout.rank_of(vector))
}

// Whether a vector is pending, enabled and unmasked, and outranks everything that's active.
pub spec fn Processor.can_interrupt(self, vector: Int) -> Bool {
  level = vector / @layout.vectors_per_level
  @is_pending(vector)
    and not @is_disabled(vector)
    and level >= @mask
    and every entry in @active() { level > entry.level }
}

// Whether an interrupt was acknowledged on this processor of this controller.
pub spec fn Processor.is_owner_of(self, interrupt: Acknowledged) -> Bool {
  interrupt.controller_id == @controller_id and interrupt.processor == @number
}

// Whether an interrupt was acknowledged on this processor before its latest reset.
pub spec fn Processor.is_stale(self, interrupt: Acknowledged) -> Bool {
  @is_owner_of(interrupt) and interrupt.resets != @resets
}

// Whether this is the processor's most recently activated interrupt.
pub spec fn Processor.is_running(self, interrupt: Acknowledged) -> Bool {
  @is_owner_of(interrupt)
    and not @is_stale(interrupt)
    and @active().last() is some(latest)
    and latest.vector == interrupt.vector
}

pub spec fn Processor.has_same_pending(self, other: Processor) -> Bool {
  every vector: Int { @is_pending(vector) == other.is_pending(vector) }
}

pub spec fn Processor.has_same_raises(self, other: Processor) -> Bool {
  every vector: Int { @is_raised(vector) == other.is_raised(vector) }
}

spec fn Processor.has_same_raises_plus(self, other: Processor, added: Int) -> Bool {
  every vector: Int {
    @is_raised(vector) == (vector == added or other.is_raised(vector))
  }
}

spec fn Processor.has_same_raises_minus(self, other: Processor, removed: Int) -> Bool {
  every vector: Int {
    @is_raised(vector) == (vector != removed and other.is_raised(vector))
  }
}

pub spec fn Processor.has_same_lines(self, other: Processor) -> Bool {
  every vector: Int { @is_asserted(vector) == other.is_asserted(vector) }
}

pub spec fn Processor.has_same_disabled(self, other: Processor) -> Bool {
  every vector: Int { @is_disabled(vector) == other.is_disabled(vector) }
}

// Whether a snapshot holds this processor's state, with nothing left out, added or repeated.
pub spec fn Processor.is_shown_by(self, snapshot: Snapshot) -> Bool {
  snapshot.processor == @number
    and snapshot.mask == @mask
    and @is_pending_list(snapshot.pending)
    and @is_list_of(snapshot.asserted, vector => @is_asserted(vector))
    and @is_list_of(snapshot.disabled, vector => @is_disabled(vector))
    and snapshot.masked
      == snapshot.pending.filter(entry => entry.level < @mask or @is_disabled(entry.vector))
    and snapshot.active == @active()
    and snapshot.offered == @offered()
}

pub spec fn Processor.is_pending_list(self, list: [Interrupt]) -> Bool {
  @is_list_of(list, vector => @is_pending(vector))
}

// Whether a list has just the vectors that belong in it, in the order of arbitration.
spec fn Processor.is_list_of(self, list: [Interrupt], belongs: fn(Int) -> Bool) -> Bool {
  (every entry in list {
    belongs(entry.vector) and entry.level == entry.vector / @layout.vectors_per_level
  })
    and (every vector: Int {
      if belongs(vector) {
        any entry in list { entry.vector == vector }
      }
    })
    and every later in 0..list.size {
      every earlier in 0..later { @layout.wins_over(list[earlier].vector, list[later].vector) }
    }
}

// The parts of a processor that a call can change.
type Part = raises | lines | disabled | mask | active | resets

// Whether every part that isn't listed is as it was.
spec fn Processor.differs_only_in(self, parts: [Part], before: Processor) -> Bool {
  (parts.has(:raises) or @has_same_raises(before))
    and (parts.has(:lines) or @has_same_lines(before))
    and (parts.has(:disabled) or @has_same_disabled(before))
    and (parts.has(:mask) or @mask == before.mask)
    and (parts.has(:active) or @active() == before.active())
    and (parts.has(:resets) or @resets == before.resets)
}

// Each of these says whether a processor is what one call should make of `before`, and whether that
// call gave the right result. It names the parts that the call changes, and then says how.

pub spec fn Processor.is_after_raise(self, before: Processor, vector: Int, is_new: Bool) -> Bool {
  @differs_only_in([:raises], before)
    and @has_same_raises_plus(before, vector)
    and is_new == not before.is_pending(vector)
}

pub spec fn Processor.is_after_remove_raise(
  self,
  before: Processor,
  vector: Int,
  was_raised: Bool,
) -> Bool {
  if not before.is_raised(vector) { return not was_raised and identical(self, before) }
  @differs_only_in([:raises], before) and @has_same_raises_minus(before, vector) and was_raised
}

pub spec fn Processor.is_after_set_asserted(
  self,
  before: Processor,
  vector: Int,
  is_asserted: Bool,
  is_changed: Bool,
) -> Bool {
  @differs_only_in([:lines], before)
    and is_changed == (is_asserted != before.is_asserted(vector))
    and every other: Int {
      @is_asserted(other) == if other == vector { is_asserted } else { before.is_asserted(other) }
    }
}

pub spec fn Processor.is_after_set_disabled(
  self,
  before: Processor,
  vector: Int,
  is_disabled: Bool,
  is_changed: Bool,
) -> Bool {
  @differs_only_in([:disabled], before)
    and is_changed == (is_disabled != before.is_disabled(vector))
    and every other: Int {
      @is_disabled(other) == if other == vector { is_disabled } else { before.is_disabled(other) }
    }
}

pub spec fn Processor.is_after_set_mask(self, before: Processor, mask: Int) -> Bool {
  @differs_only_in([:mask], before) and @mask == mask
}

pub spec fn Processor.is_after_acknowledge(self, before: Processor, taken: Acknowledged?) -> Bool {
  offer = before.offered() else return taken is none and identical(self, before)
  @differs_only_in([:raises, :active], before)
    and @has_same_raises_minus(before, offer.vector)
    and @active() == before.active() + [offer]
    and taken is some(interrupt)
    and interrupt.vector == offer.vector
    and interrupt.used_raise == before.is_raised(offer.vector)
    and @is_running(interrupt)
}

pub spec fn Processor.is_after_end_of_interrupt(
  self,
  before: Processor,
  interrupt: Acknowledged,
  ending: Ending,
) -> Bool {
  if before.is_stale(interrupt) { return ending is :stale and identical(self, before) }
  if not before.is_running(interrupt) { return @is_after_refusal(before, interrupt, ending) }
  @differs_only_in([:active], before)
    and @active() == before.active()[..before.active().size - 1]
    and ending is :done
}

pub spec fn Processor.is_after_hand_back(
  self,
  before: Processor,
  interrupt: Acknowledged,
  ending: Ending,
) -> Bool {
  // With no raise to restore, it's just an end of interrupt.
  if not (before.is_running(interrupt) and interrupt.used_raise) {
    return @is_after_end_of_interrupt(before, interrupt, ending)
  }

  @differs_only_in([:raises, :active], before)
    and @has_same_raises_plus(before, interrupt.vector)
    and @active() == before.active()[..before.active().size - 1]
    and ending is :done
}

pub spec fn Processor.is_after_reset(self, before: Processor) -> Bool {
  @differs_only_in([:raises, :disabled, :mask, :active, :resets], before)
    and (every vector: Int { not @is_raised(vector) and not @is_disabled(vector) })
    and @mask == 0
    and @active().is_empty()
    and @resets == before.resets +% 1
}

spec fn Processor.is_after_refusal(
  self,
  before: Processor,
  interrupt: Acknowledged,
  ending: Ending,
) -> Bool {
  reason: Refusal = if before.is_owner_of(interrupt) { :out_of_order } else { :wrong_processor }
  identical(self, before) and is_refusal(ending, reason, interrupt)
}

// Whether an ending gives this interrupt back, for this reason.
pub spec fn is_refusal(ending: Ending, reason: Refusal, interrupt: Acknowledged) -> Bool {
  ending is :refused(given, returned) and given == reason and identical(returned, interrupt)
}

// The interrupt state of one virtual processor.

import ./bitmap { Bitmap }
import ./layout { Layout }

pub data Interrupt { vector: u32, level: u32 }

// A number from a guest or a device that the configuration doesn't have.
pub type RangeError = no_such_vector(Int) | no_such_mask(Int)

RangeError is Shown {
  fn text(self) -> Text {
    match self {
      :no_such_vector(vector) => "there is no vector {vector}"
      :no_such_mask(mask) => "the priority mask can't be {mask}"
    }
  }
}

// It's unique because an interrupt that was raised on a copy would be lost.
pub unique type Processor {
  pub readonly number: u32,
  pub readonly layout: Layout,
  // The levels below this one are masked. So 0 masks nothing, and `layout.levels` masks everything.
  pub readonly mask: Size = 0,
  // It has a bit for each rank, and not for each vector.
  pending: Bitmap,
  // The lowest pending rank, or `pending.size` if there's none. It saves a search on guest entry.
  best_rank: Size,
}
  where mask <= layout.levels
    and best_rank <= pending.size
    and pending.size == layout.vector_count()
  claim @best_rank == @pending.size or @pending.has(@best_rank)
  claim every rank in 0..@best_rank { not @pending.has(rank) }

internal fn Processor.new(number: u32, layout: Layout) -> Processor {
  claim result.number == number and result.layout == layout and result.mask == 0
  claim every vector: Int { not result.is_pending(vector) }

  count = layout.vector_count()
  Processor { number, layout, pending: Bitmap.new(u32(count)), best_rank: count }
}

pub fn Processor.is_pending(self, vector: Int) -> Bool {
  @layout.has_vector(vector) and @pending.has(@layout.rank_of(vector))
}

// Makes a vector pending. Returns false if it already was, in which case the guest gets one
// interrupt for both.
pub fn Processor.raise(edit self, vector: Int) -> ignorable Bool fails RangeError {
  claim never allocates
  claim never frees
  claim fails == not @layout.has_vector(vector)
  claim if fails { identical(self, old self) } else { result == not (old self).is_pending(vector) }
  claim if succeeds {
    every other: Int {
      @is_pending(other) == (other == vector or (old self).is_pending(other))
    }
  }

  claim @mask == old @mask

  if not @layout.has_vector(vector) { fail :no_such_vector(vector) }
  rank = @layout.rank_of(vector)
  if @pending.has(rank) { return false }
  @pending.set(rank)
  @best_rank = min(@best_rank, rank)
  true
}

// Holds back the levels below `mask`. Their interrupts stay pending.
pub fn Processor.set_mask(edit self, mask: Int) fails RangeError {
  claim never allocates
  claim never frees
  claim fails == not (0 <= mask <= @layout.levels)
  claim @mask == if succeeds { mask } else { old @mask }
  claim every vector: Int { @is_pending(vector) == (old self).is_pending(vector) }

  if not 0 <= mask <= @layout.levels { fail :no_such_mask(mask) }
  @mask = mask
}

// Returns the interrupt that the guest should take now, if there is one. Call it on guest entry.
pub fn Processor.offered(self) -> Interrupt? {
  claim never allocates
  claim never frees
  claim if result is some(offer) {
    @can_interrupt(offer.vector) and offer.level == @layout.level_of(offer.vector)
  }

  claim every vector: Int {
    if @can_interrupt(vector) {
      result is some(offer) and (offer.vector == vector or @layout.wins_over(offer.vector, vector))
    }
  }

  if @best_rank >= @layout.ranks_from_level(@mask) { return none }
  vector = @layout.vector_at(@best_rank)
  Interrupt { vector: u32(vector), level: u32(@layout.level_of(vector)) }
}

// Whether a vector is pending and unmasked.
pub spec fn Processor.can_interrupt(self, vector: Int) -> Bool {
  @is_pending(vector) and vector / @layout.vectors_per_level >= @mask
}

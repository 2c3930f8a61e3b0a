// An interrupt as the package reports it, in an offer or a snapshot.

import ./layout { Layout }

pub data Interrupt { vector: u32, level: u32 }

internal fn interrupt_at(layout: Layout, rank: Int) -> Interrupt {
  require 0 <= rank < layout.vector_count()

  Interrupt { vector: u32(layout.vector_at(rank)), level: u32(layout.level_at(rank)) }
}

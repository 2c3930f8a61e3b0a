// A copy of one processor's state, for debugging a stuck guest.

import ./processor { Interrupt }

pub data Snapshot {
  processor: u32,
  // The levels below this one are masked.
  mask: Size,
  // Everything that's pending, with the most urgent first.
  pending: List<Interrupt>,
  // The pending interrupts that the mask holds back.
  masked: List<Interrupt>,
  // The most recently activated is last.
  active: List<Interrupt>,
  offered: Interrupt?,
}

Snapshot is Shown {
  fn text(self) -> Text {
    offered = if @offered is some(offer) { describe([offer]) } else { "none" }
    """
      processor {@processor}, mask {@mask}
        pending: {describe(@pending)}
        masked:  {describe(@masked)}
        active:  {describe(@active)}
        offered: {offered}
      """
  }
}

fn describe(interrupts: [Interrupt]) -> Text {
  if interrupts.is_empty() { return "none" }
  interrupts.map(interrupt => "{interrupt.vector} (level {interrupt.level})").join(", ")
}

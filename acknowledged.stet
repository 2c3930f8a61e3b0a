// An acknowledged interrupt, and the answers to ending one. This is a part of processor, so that no
// other module can make one or take one apart.

part of processor

// Tells controllers apart. Nothing waits on it. It's a Notify because no two of those are equal.
internal type ControllerId = tasks.Notify

// An interrupt that's active, or that was until a reset made it stale. It can't be copied or
// dropped, so its holder has to pass it to either `end_of_interrupt` or `hand_back`.
pub unique type Acknowledged {
  controller_id: ControllerId,
  // Its processor's count of resets when it was acknowledged.
  resets: u64,
  // Whether its acknowledge used up a raise, which a hand-back then restores.
  used_raise: Bool,
  pub readonly processor: u32,
  pub readonly vector: u32,
} must finish

// If an interrupt can't end yet, it's still active, so the caller gets it back. A stale one is
// from before its processor's latest reset, and is used up without changing anything.
pub type Ending = done | stale | refused(Refusal, Acknowledged)

// Another controller's processor is the wrong one, even if it has the same number.
pub type Refusal = out_of_order | wrong_processor

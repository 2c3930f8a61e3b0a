# Notes

## Open questions
- **Can a single vector be masked?** SPEC.md only has a priority mask, so no. A snapshot's "masked"
  state is that mask, and the pending vectors that it holds back.
- **Is a line that stays asserted raised again?** SPEC.md has no trigger modes, so every raise is an
  edge. A level-triggered device has to raise its vector again after the end of interrupt.

## Rules that must always hold
1. The guest is offered the most urgent pending interrupt that isn't masked, with ties going to the
   lower vector, and only if it outranks the one that's running.
2. Only the most recently activated interrupt can end. Any other end of interrupt changes nothing,
   and is refused unless it's stale (rule 7). One from another processor or another controller is
   always refused.
3. No vector is active twice at once, and nesting is never deeper than the number of levels.
4. No interrupt is lost or invented. One that's raised stays pending until it's acknowledged, and
   one that's acknowledged has to be completed or handed back. A reset is the one exception: it
   wipes what's pending and active on its processor. It's one step, so a raise that races with it is
   either wiped or left pending.
5. Entering and leaving the guest never allocates, frees or panics, whatever numbers the guest gives.
   Nor does it wait for a page to be mapped. The same goes for a reset, and for reading the mask,
   the running interrupt or whether a vector is pending.
6. What happens on one virtual processor, even a reset, never changes another, and each keeps its
   number and layout.
7. An interrupt that was acknowledged before its processor's latest reset is stale. It never ends,
   revives or disturbs anything, even if its vector has been acknowledged again. Its holder still
   has to give it up to that processor, in any order and at any time.
8. Nothing allocates, frees or loops forever under a processor's lock.

## Other rules
- A vector that's raised while it's active is both pending and active, and is offered again once it
  has ended. If it's handed back instead, the two count as one.
- The mask only holds back offers. An active interrupt can still end after its level is masked.
- Resets are counted modulo 2^64, since a reset can't panic, allocate or fail. So an interrupt would
  stop being stale if it were held over exactly 2^64 of them, which is 584 years at one a nanosecond.
- A snapshot lists the most urgent pending interrupt first, and the most recent active one last.

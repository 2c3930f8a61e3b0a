# Notes

## Open questions
- **Which way do levels count?** SPEC.md says that "a lower level never completes first", so a higher
  level is the more urgent one, and vectors fill the levels from 0 upward, as on an x86 APIC. Arm's
  GIC counts the other way, so its emulation has to turn the numbers around.
- **Can a single vector be masked?** SPEC.md only has a priority mask, so no. A snapshot's "masked"
  state is that mask, and the pending vectors that it holds back.
- **Is a line that stays asserted raised again?** SPEC.md has no trigger modes, so every raise is an
  edge. A level-triggered device has to raise its vector again after the end of interrupt.
- **Can levels differ in size?** SPEC.md has operators configure "the vectors in each". That's taken
  as one number for all levels, and not a list.
- **How long a pause is a stall?** SPEC.md gives no limit, and two pauses grow with the number of
  vectors. `acknowledge` searches for the next pending one, which can take 1 µs with 2^24 vectors
  and 0.3 ms with 2^32 − 1. A shared snapshot holds the lock while it copies, which is about 40 ms
  with 2^32 − 1. More layers of summary would bound the first, and a cap on vectors would bound both.
- **Should a processor have a reset?** SPEC.md has none. So if a host survives a panic that lost an
  `Acknowledged`, that interrupt stays active and holds back its level and those below for good. A
  reset would end interrupts out of order, and would have to refuse those that are still held.
- **Should a shared controller let a guest read its mask and running priority?** SPEC.md doesn't ask
  for that. Only a snapshot has them, and it allocates, so a host has to keep track of them itself.

## Rules that must always hold
1. The guest is offered the most urgent pending interrupt that isn't masked, with ties going to the
   lower vector, and only if it outranks the one that's running.
2. Only the most recently activated interrupt can end. Any other end of interrupt is refused, and
   changes nothing. That includes one from another processor or another controller.
3. No vector is active twice at once, and nesting is never deeper than the number of levels.
4. No interrupt is lost or invented. One that's raised stays pending until it's acknowledged, and
   one that's acknowledged has to be completed or handed back.
5. Entering and leaving the guest never allocates, frees or panics, whatever numbers the guest gives.
   Nor does it wait for a page to be mapped, or for a lock whose holder is allocating or freeing.
6. What happens on one virtual processor never changes another, and each keeps its number and
   layout.

## Other rules
- A vector that's raised while it's active is both pending and active, and is offered again once it
  has ended. If it's handed back instead, the two count as one.
- The mask only holds back offers. An active interrupt can still end after its level is masked.
- A snapshot lists the most urgent pending interrupt first, and the most recent active one last.

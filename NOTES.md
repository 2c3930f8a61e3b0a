# Notes

## Open questions
- **May a program that shares a controller be asked to trust the package?** Today it has to. A move
  that's one step needs both processors' locks, which takes an `atomic` block, and Stet only allows
  one in a package that's marked `trusted`. So a program that imports `multicore` needs that word in
  its package.stet, even if it never moves anything. A plain controller doesn't. There are two other
  ways, and the ticket on shared moves rules out both. Each caller could write the block around its
  moves. Or all processors could share one lock, which made calls that change one 3 to 5 times
  slower on four cores.

## Rules that must always hold
1. The guest is offered the most urgent pending interrupt that isn't masked or disabled, with ties
   going to the lower vector, and only if it outranks the one that's running.
2. Only the most recently activated interrupt can end. Any other end of interrupt changes nothing,
   and is refused unless it's stale (rule 7). One from another processor or another controller is
   always refused.
3. No vector is active twice at once, and nesting is never deeper than the number of levels.
4. No interrupt is lost or invented. A raise waits, on its processor or the one that it's moved to,
   until an acknowledge uses it up, and an interrupt that's acknowledged has to be completed or handed
   back. A hand-back restores a raise only if its acknowledge used one up. A reset is the one
   exception: it wipes the raises and active interrupts of its processor. It's one step, so a raise
   that races with it is either wiped or left pending.
5. Entering and leaving the guest never allocates, frees or panics, whatever numbers the guest
   gives. Nor does it wait for a page to be mapped. The same goes for a reset, for asserting,
   deasserting, disabling, enabling and moving, and for reading the mask, the running interrupt or a
   vector's state. It holds on any number of cores, once they have called `multicore.prepare_core`
   as README.md says.
6. What happens on one virtual processor, even a reset, never changes another, and each keeps its
   number and layout. A move changes no processor but the two that it names.
7. An interrupt that was acknowledged before its processor's latest reset is stale. It never ends,
   revives or disturbs anything, even if its vector has been acknowledged again. Its holder still
   has to give it up to that processor, in any order and at any time.
8. Nothing allocates, frees or loops forever under a processor's lock.
9. While a line is asserted its vector is pending, whatever the guest does, and even after a reset.
   Once it's deasserted, only a waiting raise keeps it so. Deasserting never removes a raise or ends
   an active interrupt.
10. A disabled vector is never offered or acknowledged, and disabling and enabling it loses and
    invents nothing.
11. Asking for the offer takes constant time. Passing over disabled vectors makes no call slower
    than an acknowledge's worst case.
12. A move changes no other vector, and no mask, line, disabled vector or active interrupt. One that
    fails or returns false changes nothing. It's one step: every core sees it as either not begun
    or finished, even if its caller is stopped.

## Other rules
- A vector that's raised or asserted while it's active is both pending and active, and is offered
  again once it has ended. If a hand-back restores a raise while another waits, the two count as one.
- Masking and disabling only hold back offers. An active interrupt whose level is masked, or whose
  vector is disabled, still sets the running priority, and can still end or be handed back.
- A raise moves even if its vector is masked, disabled or active on either processor. If one already
  waits on the second, the two count as one. A move from a processor to itself returns false.
- A move checks the first processor's number, then the second's and then the vector, even if it has
  nothing to move.
- A hand-back restores a raise on the processor that acknowledged it, whatever has moved since.
- Resets are counted modulo 2^64, since a reset can't panic, allocate or fail. So an interrupt would
  stop being stale if it were held over exactly 2^64 of them, which is 584 years at one a nanosecond.
- A snapshot lists the most recent active interrupt last. Its other lists have the most urgent first.
- A snapshot's masked list has each pending vector that's masked or disabled, once. Its disabled list
  has every disabled vector, pending or not. The asserted and disabled lists are printed last, each
  only if it isn't empty.

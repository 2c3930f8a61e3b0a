# Notes

## Rules that must always hold
1. **Offers.** The guest is offered the most urgent pending interrupt that isn't masked or disabled,
   with ties going to the lower vector, and only if it outranks the one that's running. It can
   acknowledge no other.
2. **Endings.** Only the most recently activated interrupt can end. Any other end of interrupt
   changes nothing, and is refused unless it's stale. One from another processor or another
   controller is always refused.
3. **Nesting.** No vector is active twice at once, and nesting is never deeper than the number of
   levels.
4. **No interrupt is lost or invented.** A raise waits until an acknowledge uses it up or a reset
   wipes it, even if its vector is disabled and enabled meanwhile. An interrupt that's acknowledged
   has to be completed or handed back, and a hand-back restores a raise only if its acknowledge used
   one up.
5. **Lines.** While a line is asserted its vector is pending, whatever the guest does, and even
   after a reset. Once it's deasserted, only a waiting raise keeps it so. Deasserting never removes
   a raise or ends an active interrupt.
6. **Resets.** A reset wipes its processor's raises and active interrupts in one step, so a raise
   that races with it is either wiped or left pending. An interrupt that was acknowledged before it
   is stale, and never ends, revives or disturbs anything, even if its vector has been acknowledged
   again. Its holder still has to give it up to that processor, in any order and at any time.
7. **Processors are separate, apart from moves.** A call changes only the processors that it names,
   and never their numbers or layouts. A move takes one vector's waiting raise from the first to the
   second and changes nothing else, or nothing at all if it fails or returns false. It's one step:
   every core sees it as either not begun or finished, even if its caller is stopped.
8. **Memory.** No call that enters or leaves a guest allocates, frees, panics or waits for a page to
   be mapped, whatever numbers it's given. That includes resetting, asserting, deasserting,
   disabling, enabling and moving, and reading the mask, the running interrupt or a vector's state.
   It holds on any number of cores, once they have called `multicore.prepare_core` as README.md
   says. Nothing allocates, frees or loops forever under a processor's lock, even for a snapshot.
9. **Time.** Asking for the offer takes constant time. Passing over disabled vectors makes no call
   slower than an acknowledge's worst case.

## Other rules
- A vector that's raised or asserted while it's active is both pending and active, and is offered
  again once it has ended. If a hand-back restores a raise while another waits, the two count as
  one.
- An active interrupt whose level is masked still sets the running priority, and can still end or be
  handed back.
- A raise moves even if its vector is active on either processor, or is masked or disabled on the
  second.
- Resets are counted modulo 2^64, since a reset can't panic, allocate or fail. So an interrupt would
  stop being stale if it were held over exactly 2^64 of them, which is 584 years at one a
  nanosecond.
- A snapshot lists the most recent active interrupt last. Its other lists have the most urgent
  first.
- A snapshot's masked list has each pending vector that's masked or disabled, once. Its disabled
  list has every disabled vector, pending or not. The asserted and disabled lists are printed last,
  each only if it isn't empty.

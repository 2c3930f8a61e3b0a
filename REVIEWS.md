# Reviews

## 2027-01-07, at 87ea706
One small bug, and no wrong answer. Everything was tried from a separate program that added the
package with `stet add`, on Linux with four x86-64 cores.

### Bug: on several cores, a shared guest's first calls wait for pages to be mapped
- **Input.** Share a controller of 16 levels of 16 vectors and 128 processors. Inside
  `cores.each(2, …)`, have one core call `Processors.offered(n)` for each n from 0 to 127. Count its
  page faults just before and after, as test/page_faults.stet does.
- **Right answer.** None. Rule 5 of NOTES.md says that entering and leaving the guest doesn't "wait
  for a page to be mapped", and README.md says that no guest has to.
- **What it did.** It took 4 page faults, in 20 runs of 20. `Processors.raise(n, 80)` in its place
  took 2. `offered` took none with 63 processors, 2 with 64, and 6 with 300 or 5,000. Two processors
  are enough if the program has shared another controller across cores before: `offered` then took 2,
  and `raise` 1.
- There are none on a second pass, without `cores.each`, or with the calls left out of the loop. The
  slowest `offered` took 3 to 5 µs, against 1 µs on the second pass, so the harm is small.

### Known gaps, for the owner to decide
README.md or NOTES.md names each of these. The worst is first. All use 16 levels of 16 vectors.
1. **Stopping a shared move loses the interrupt for good.** Raise 80, and move it back and forth
   between two processors inside `tasks.isolated` with `cpu: :total(50ms)`. After 40 of 100 stops it
   was pending on neither. README.md warns of this, but rule 4 says that only a reset loses a raise,
   and the open question in NOTES.md doesn't mention it. In an `atomic` block none was lost.
2. **Racing shared moves can strand an interrupt on an offline processor.** Raise 80 on 0. One core
   moves it from 0 to 1, while another takes both offline by moving it from 0 to 2 and then from 1 to
   2. In any order of those three calls it ends on 2, but in 21 of 200,000 races it stayed on 1. When
   the second core reset 0 and 1 instead, it survived on 1 in 6 of 200,000. Neither happened in
   `atomic` blocks.
3. **A move doesn't take a line's interrupt off its processor.** Assert 80 on 0 and move it to 1. The
   move returns false although 80 is pending, and the ticket says that a pending interrupt follows.
   Raise it too, and the move returns true and both processors are offered 80. So its handler runs on
   both, which the ticket set out to stop, though without the move the two would have counted as one.
4. **A CPU limit loses an `Acknowledged`, as a panic does.** README.md only names the panic. Stop
   `tasks.isolated` while it holds one, and the interrupt that it preempted is refused as
   `:out_of_order` until the processor is reset.

README.md's advice to call `Controller.new` inside `tasks.isolated` is also hard to follow, since
returning the controller from there doesn't compile. Passing it out through a locked port works, and
the limit did stop five configurations that didn't fit.

### Tried, with nothing wrong
- 2.7 million random calls of every kind, on a plain and a shared controller, against a model written
  for this review. They used nine layouts, vectors at the edges of words and levels, 1, 3 and 257
  processors, and stale, misdirected and out-of-order ends. Two layouts of 2^32 − 1 vectors got 3,000
  calls each.
- Moves in `atomic` blocks with bad numbers, or between processors that may share a lock.
- 400 controllers made on four cores, half of them inside `tasks.isolated`. Each refused all the
  others' interrupts.
- A guest against three cores that poll, raise or take snapshots without pause. It never starved.
- 13 ways to drop an `Acknowledged`, and calling half of a move. None compiles.
- A million processors, README.md's two examples, and the demo.

## 2027-01-07, at 904b208
No new bug. The code is the same as in the review above, so its bug and its gaps still stand. This
one looked at lock waits, memory, stopped calls and callers in other languages, from a separate
program on Linux with four x86-64 cores.

### Known gaps, for the owner to decide
README.md names each of these, but not how far it goes. The worst is first.
1. **A shared call can wait for many of another core's calls, and not just one.** One core calls
   `Processors.reset(0)` without pause, while another calls `Processors.offered(0)`. With 4,096 levels
   of 4,096, a reset took about 1 ms, and the offer took about 8 ms on average and 26 ms at worst.
   With 65,535 levels of 65,537, the slowest reset took 0.6 s and the slowest offer 4.5 s. So the
   table of pauses understates what a guest's entry can wait. With 257 processors at the first of
   those sizes, the same resets held up **processor 256** for up to 33 ms, since it shares a lock
   with 0. At 256 levels of 256, no wait reached 0.4 ms.
2. **Another core's reset crashes a hypervisor that copies the demo's slots.** Use the demo's `hold`
   with a shared controller. Core 0 acknowledges 80 and holds it. Core 1 resets processor 0 and
   raises 80. Core 0 acknowledges again, and panics with "is active twice". README.md says to empty
   the slots "when you reset", but they belong to core 0, and no call tells it of the reset until it
   tries to end the interrupt. The demo itself has one core and never resets.
3. **A snapshot can take far more memory than its controller.** README.md only says that it
   allocates. A processor of 4,096 levels of 4,096 takes 8 MB. If its guest disables every vector, a
   snapshot takes the process to 280 MB, and printing it to 1.4 GB. A shared snapshot of an idle
   processor with 2^32 − 1 vectors takes 2 GB more, and 2 s, to list nothing.

Two smaller things:
- test/racing_moves.stet uses processors 0, 1, 128 and 129 of 130 to try moves between two that share
  a lock. Going by who waits for a reset, none of those do. 0 and 256 do, and so do 1 and 257.
- README.md's memory for each processor leaves out about 400 bytes. So 100,000 processors with 16
  levels of 16 took 63 MB and not 25 MB, and 94 MB once they were shared.

### Tried, with nothing wrong
- 8 million rounds on four cores, mixing plain and `atomic` moves with masking, disabling, ending and
  handing back, on processors 0, 1, 256 and 257. Nothing was lost, duplicated or deadlocked.
- 320 stops by a CPU limit during shared snapshots, resets, offers and disabling, with and without a
  second core, and snapshots stopped by a memory limit. No lock stayed held, and no state was torn.
- Two shared controllers at once. One's resets never held up the other's guests.
- Page faults on one core after starting a child, sleeping, a snapshot or asking for huge pages, and
  with a controller that was made on another core or inside `tasks.isolated`. There were none.
- A live and a stale interrupt that were held across `share`, and numbers at the ends of `Int` or that
  wrap to a real processor, also as the keys of an `atomic` block.
- Each shared call's time with up to a million processors. It doesn't grow.
- Controllers made on many threads of a C and a Python host. Each refused all the others' interrupts.
- 33 ways to drop or forge an `Acknowledged` or to reach private state, including failures, cleanups,
  ports, tasks, JSON and `Bytes`. None compiles.
- `stet release` of the package, which passes.

# vic

A virtual interrupt controller for small hypervisors, as a Stet package. For each virtual processor
it offers the most urgent pending interrupt, tracks the nested active ones, and makes them end in
order. It allocates its memory once, so entering and leaving a guest never touches the heap.

Add it to a program with `stet add PATH/TO/THIS/FOLDER acme/vic`, under any scope that you like.
Then write `may use tasks` below its entry in package.stet. It starts no task, and only needs that
grant so that `Controller.new` can get an id that no other controller has.

**To share a controller among cores, write `trusted` at the end of that entry,** in place of the
grant. A shared move is an `atomic` block, which Stet only allows in a trusted package, so a program
that imports `multicore` doesn't compile otherwise. That gives the package all of your program's
rights, though it uses no more of them, and lets your proofs assume its claims.

```stet
import acme/vic { Config, Controller }

fn main() {
  var controller = Controller.new(Config { levels: 16, vectors_per_level: 16, processors: 4 })
  controller.raise(0, 0x21)  // Vector 33 is at level 2.
  controller.raise(0, 0x50)  // Vector 80 is at level 5.

  controller.set_mask(0, 3)
  while controller.acknowledge(0) is some(interrupt) {
    Console.print("the guest handles vector {interrupt.vector}")
    match controller.end_of_interrupt(0, interrupt) {
      :done => {}
      :stale => panic("nothing reset the processor")
      :refused(_, other) => panic("nothing preempted {other.vector}")
    }
  }

  Console.print("{controller.snapshot()[0]}")
}
```
```
the guest handles vector 80
processor 0, mask 3
  pending: 33 (level 2)
  masked:  33 (level 2)
  active:  none
  offered: none
```

A real guest ends its interrupts on later exits, and can't be trusted to name the right ones.
demo/main.stet is a toy hypervisor that handles both, and is the place to start. It also has a
device with a line. Build and run it with `stet build demo/main.stet -o tmp/demo && tmp/demo`.

## Calls
Level 0 has the first `vectors_per_level` vectors, level 1 the next, and so on. **A higher level is
more urgent.** `n` is a processor's number. A number that's out of range changes nothing, and fails
with a `RangeError`, except that `processor` returns none and the two calls that end an interrupt
refuse it.

| On a `Controller` | What it does |
|-|-|
| `raise(n, vector)` | Makes the vector pending until it's acknowledged. Returns false if it already was, by a raise or by its line. Two raises that wait count as one. |
| `move_pending(from, to, vector)` | Moves the vector's waiting raise from one processor to another. Returns whether it moved one. |
| `set_asserted(n, vector, is_asserted)` | Asserts or deasserts the vector's line. Returns whether that changed it. |
| `set_disabled(n, vector, is_disabled)` | Disables or enables the vector. Returns whether that changed it. |
| `set_mask(n, mask)` | Holds back the levels below `mask`. 0 masks nothing, and `levels` masks everything. |
| `offered(n)` | Returns the interrupt that the guest should take, if any. Call it on guest entry. |
| `acknowledge(n)` | Makes the offered interrupt active, uses up any raise of it and returns an `Acknowledged`, or returns none. |
| `end_of_interrupt(n, interrupt)` | Completes it if it's the most recently activated. Otherwise refuses, and returns it, unless it's stale. |
| `hand_back(n, interrupt)` | The same, for one that never reached the guest. Restores the raise that its acknowledge used up, if there was one. |
| `reset(n)` | Leaves the processor with nothing raised, active or disabled, and mask 0. Its lines stay as they are. |
| `processor(n)` | Returns the processor to read, by `mask`, `running()`, `active()`, `is_pending(vector)`, `is_asserted(vector)`, `is_disabled(vector)` or `snapshot()`. |
| `snapshot()` | Copies each processor's pending, masked and active interrupts, asserted lines and disabled vectors. It allocates. |

A program that drops, reuses or forges an `Acknowledged` doesn't compile. Any processor but its own
refuses it as `:wrong_processor`, even one with the same number in another controller. A panic does
lose one, and so does a limit that stops the task that holds it. So if your program survives that,
as with `tasks.isolated`, the interrupt stays active until you reset its processor.

An `Acknowledged` from before its processor's latest reset is stale. You still have to pass it to
`end_of_interrupt` or `hand_back` on that processor, which uses it up, changes nothing and returns
`:stale`. Do that in any order, at any time.

**Nothing tells you when another core resets your processor,** and you don't need to know. If you
keep a slot for each vector, expect any slot to be stale, as the demo does:
- If a vector is acknowledged while its slot is full, the old interrupt is stale. Give it up with
  `end_of_interrupt`, and keep the new one.
- If ending or handing back an interrupt returns `:stale`, the guest named one that isn't active.
- To shut down, end what's running until nothing is, and then give up whatever is left in the slots.

## Lines and disabled vectors
Every vector has a line on each processor, which starts deasserted. A vector is pending while its
line is asserted, or a raise of it is waiting, or both. Acknowledging leaves the line alone, so the
vector is offered again after each end of interrupt, until its device deasserts it. Deasserting never
removes a raise or ends an active interrupt.

**A line is simply on or off.** Asserts aren't counted, so devices that share one have to combine
their states first, as in `controller.set_asserted(0, 80, disk_is_waiting or serial_is_waiting)`.

Every vector starts enabled. A disabled one can be raised, asserted and deasserted, and is pending as
usual, but the offer goes to the best of the rest. Once it's enabled it competes again. If it's
active, it still sets the running priority, and ends or is handed back as usual.

## Moving a pending interrupt
When a guest points a device at another processor, or takes one offline, `move_pending(from, to,
vector)` makes the pending interrupt follow. It moves even if it's masked or disabled on `from`, and
then competes like any other on `to`. If a raise already waits there, the two count as one. Masks and
disabled vectors stay where they are, and an active interrupt ends where it was acknowledged. If you
hand one back, it's pending there again, so do that before you move it.

The call returns false and changes nothing if no raise is waiting on `from`, or if `from` is `to`. It
fails for the first of its three numbers that's out of range, whether or not anything is pending.

**An asserted line doesn't move.** It keeps its vector pending on `from`, even if a raise moves, and
by itself gives the call nothing to move. To point such a device at another processor, deassert its
old line and assert its new one.

## Several cores
To let devices and other processors raise interrupts from any thread, mark the package as `trusted`
(see above) and share the controller. The `Processors` port has the calls above, apart from
`move_pending`, `processor` and `snapshot`. To read a processor without allocating, it has
`mask(n)`, `running(n)`, `is_pending(n, vector)`, `is_asserted(n, vector)` and
`is_disabled(n, vector)`. They fail for a bad `n`, and a vector that's out of range isn't pending,
asserted or disabled. To move an interrupt, call `multicore.move_pending(from, to, vector)`, and to
take a snapshot, call `multicore.snapshot(n)`.

```stet
import acme/vic { Config, Controller }
import acme/vic/multicore { Processors }
import cores

fn main() {
  controller = Controller.new(Config { levels: 16, vectors_per_level: 16, processors: 4 })
  with Processors = multicore.share(controller) {
    cores.each(4, number => {
      multicore.prepare_core()
      _ = Processors.raise((number + 1) % 4, 0xf0)
    })

    Console.print("{multicore.snapshot(0)}")
  }
}
```

**Have each core call `multicore.prepare_core()` before it runs a guest,** in the task that will run
it, and again for each controller that you share. Otherwise the guest's first calls wait for the
system to map pages, and the core's first move allocates. It maps the locks, the code of the calls
and the next 64 KB of that task's stack, but not your own code or data. It changes no processor.
With more than 64 cores, also let all of them finish it before any runs a guest.

Each call holds its processor's lock, so it can wait for other cores' calls (see "Speed and size").
None of them allocates or frees while it holds the lock. A snapshot holds it only to copy three bits
for each vector and 8 bytes for each active interrupt, into memory that it allocated beforehand. An
`atomic` block of your own holds the lock too, so don't allocate or take a snapshot inside one.

**A shared move is one step.** It holds both processors' locks, so every core sees it as either not
begun or finished, even if a limit of `tasks.isolated` stops its caller. It's an `atomic` block
itself, so the compiler won't let you call it inside one of yours.

**That a shared move doesn't touch the heap is measured, and not proved.** Once cores or
`tasks.isolated` calls share the port, `stet prove` refuses `claim never allocates` and
`claim never frees` on any function of yours that leads to `multicore.move_pending`. Make the move
outside the function that has those claims, as test/racing_moves.stet does. They can still cover
every other call of a guest, and a plain move.

A reset is one step, so a raise that races with it is either wiped or left pending. Another core's
reset can withdraw an offer, or make the interrupt that a guest is handling stale. Deasserting,
disabling and moving can withdraw an offer too.

Waking a processor that's in its guest is your job: after you raise, assert, enable or move a
vector, see whether `offered` has something.

## Speed and size
These times are from bench/main.stet, on one x86-64 core with no locks.

| Levels × vectors in each | `offered` | Raise, offer, acknowledge and end |
|-|-:|-:|
| 16 × 16 | 3 ns | 15 ns |
| 256 × 256 | 3 ns | 19 ns |
| 1,024 × 1,024 | 3 ns | 90 ns |

`acknowledge` reads up to one word for every 4,096 vectors to find the next in line, however many are
disabled. Deasserting, disabling or moving the vector that's first in line makes the same search.
`reset` writes about three words for every 64 vectors. A guest's other calls take constant time. When
four cores do nothing but interrupt each other, a shared call takes about 300 ns.

So these pauses grow with the number of vectors, as does a shared snapshot's hold on the lock.
bench/pauses.stet times each on its worst input, with cold caches and the lock taken. These are the
slowest of 75 calls on one x86-64 core. They're measurements, and not bounds.

| Vectors | Levels × vectors in each | Acknowledge | Deassert | Disable | Move | Reset | Snapshot's hold |
|-|-|-:|-:|-:|-:|-:|-:|
| 2^16 | 256 × 256 | 3 µs | 5 µs | 3 µs | 4 µs | 10 µs | 11 µs |
| 2^16 | 65,536 × 1 | 13 µs | 2 µs | 5 µs | 18 µs | 12 µs | 0.12 ms |
| 2^24 | 4,096 × 4,096 | 10 µs | 19 µs | 19 µs | 47 µs | 0.99 ms | 1.4 ms |
| 2^24 | 16,777,216 × 1 | 11 µs | 13 µs | 15 µs | 27 µs | 1.4 ms | 27 ms |
| 2^32 − 1 | 65,535 × 65,537 | 1.7 ms | 1.8 ms | 1.8 ms | 2.2 ms | 269 ms | 313 ms |
| 2^32 − 1 | 16,843,009 × 255 | 1.9 ms | 2.2 ms | 2.0 ms | 1.7 ms | 255 ms | 332 ms |

The first four differ only by noise. Their medians are all about 1.2 ms at the largest size.

A snapshot's worst case has every level active, and each adds about 1.5 ns. So 2^32 − 1 levels of one
vector could hold the lock for some 7 s. That wasn't measured, since it takes over 64 GB.

**A shared call can wait for several of another core's calls,** and not just one, since cores don't
take turns at a lock. With 4,096 levels of 4,096 and a core that reset a processor without pause, no
reset took over 1.4 ms, but `offered` waited for 6.5 ms, and in some runs over 30 ms.

To keep one processor from holding up another:
- **Share at most 128 processors in one controller.** Each then has a lock of its own. Past that,
  two may share one, and each waits for the other's calls as if they were its own. Today those are
  the ones whose numbers differ by a multiple of 256, such as 0 and 256.
- **Don't move an interrupt to or from a processor that's being reset or snapshotted over and
  over.** A move can hold one processor's lock while it waits for the other's, so it passes the wait
  on.
- **If you need more processors, keep the calls short** by configuring no more vectors than you use.
  With 256 levels of 256, those waits were about 0.5 ms at worst.

There can be up to 2^32 − 1 vectors, and as many processors. Each processor takes about four bits for
each vector, which is 2.2 GB at most, and 8 bytes for each level. `Controller.new` writes to all of
that memory, so that no guest has to wait for a page to be mapped. If the system may swap, lock your
memory too. A configuration that doesn't fit can end the process, unless you call `Controller.new`
inside `tasks.isolated` with a limit on memory.

## What's proved and what's tested
Proved of a plain `Controller`, for every configuration and every order of calls:
- The offer is the pending, enabled, unmasked interrupt of the highest level, with ties going to the
  lower vector. There's an offer exactly when such an interrupt outranks everything that's active.
- An interrupt can end, or be handed back, exactly when it's the most recently activated one on that
  processor and isn't stale. So a lower level never completes first. A refusal changes nothing, gives
  the right reason and returns the interrupt.
- A reset leaves nothing raised, active, masked or disabled. An interrupt is stale exactly when its
  processor has been reset since it was acknowledged, provided that was fewer than 2^64 resets ago.
- Giving up a stale interrupt on its own processor returns `:stale` and changes nothing, even if its
  vector has been acknowledged again. Any other processor refuses it.
- No vector is active twice on a processor, and nesting is never deeper than the number of levels.
- Nothing starts out pending, active, masked or disabled. A vector is pending exactly when its line
  is asserted or a raise of it is waiting.
- A raise waits until its vector is acknowledged or moved, or its processor is reset. `raise` returns
  true exactly when the vector wasn't pending. Only `raise`, a move or a hand-back adds a raise, and
  a hand-back only restores the one that its acknowledge used up.
- A move returns true exactly when the two processors differ and a raise of the vector waits on the
  first. That raise then waits on the second and not on the first, and no other raise, line, mask,
  disabled vector, active interrupt or processor changes. A move that returns false changes nothing.
- Only `set_asserted` changes a line, and only `set_disabled` or a reset changes what's disabled.
  Each of the two calls sets that one thing for its vector, leaves all else alone, and returns true
  exactly when that was a change. So disabling and enabling loses and invents nothing.
- Processor n always has number n and the configured layout, and a call leaves alone the processors
  that it doesn't name.
- A call fails only for a number that's out of range. It then names the first such number, and
  changes nothing.
- A snapshot lists every pending interrupt, asserted line and disabled vector once, most urgent
  first, and has the right mask, masked interrupts, active interrupts and offer.
- The word-at-a-time search for the next pending vector finds what a vector-by-vector one does.
- Raising, asserting, deasserting, disabling, enabling, masking, offering, acknowledging, ending,
  handing back, moving and resetting never allocate, free, panic or loop forever.

Proved of a shared controller:
- `share` keeps every processor's state and place.
- A call of the `Processors` port does what the plain call does, once it reaches the processor that
  it names. Any other processor would refuse it. That includes the reads, such as `mask`.
- No call of the port allocates, frees, panics or loops forever under a lock. How long a core waits
  for one isn't proved.
- `multicore.move_pending` never panics. The two calls that it makes to remove the raise and to add
  it are each right.
- A snapshot that's built from what was copied under the lock shows the processor's state.

Only tested:
- That two controllers have different ids. The proofs rely on that to tell their interrupts apart.
- That a program doesn't compile if it drops, reuses or forges an `Acknowledged`, even a stale one, or
  swaps a plain controller's processors. The rules about ending an interrupt rely on that.
  test/misuse.sh tries each, and needs `stet` on the PATH.
- That the port passes each call to the right processor, and that `multicore.snapshot` and
  `multicore.move_pending` put the proved steps together properly. Random runs are compared with a
  plain controller.
- That cores which race lose no interrupt unless a reset wipes it, that a reset is one step, and
  that a snapshot shows a single moment.
- That a shared move is one step, so that it loses, strands and duplicates nothing when it races or
  is stopped, and that moves which cross never hang. tests/one_step.tests compares drawn races and
  stops with a plain controller, and test/racing_moves.stet and test/stopped_moves.stet try real
  ones.
- That a shared move never allocates or frees, once its core has called `prepare_core`.
  test/move_heap.sh watches the allocator while four cores make moves. It needs `stet` on the PATH,
  and is skipped without gdb.
- That no call of the port is left out of the proof about locks. test/lock_claims.stet checks that,
  and needs `stet` on the PATH.
- That a guest's calls never wait for a page to be mapped, which is only checked on Linux.
  test/page_faults.stet tries many layouts on one core, once the code has run. test/first_calls.stet
  tries a shared controller on up to 80 cores, after nothing but `prepare_core`.
- That `prepare_core` changes no processor.
- That a vector that's out of range reads as neither asserted nor disabled.
- That snapshots don't stall a guest on real threads, in test/snapshot_stall.stet.
- That a program can add the package and run the two examples above, and what it can prove of a
  shared move. test/as_a_package.sh tries that, and needs `stet` on the PATH.
- How a snapshot is printed, and which `ConfigError` a bad configuration gets.

tests/model.tests also compares random runs with a plain model of the specification. How long a call
takes is only measured.

# vic

This Stet package is a virtual interrupt controller for small hypervisors. Devices raise numbered
interrupts, which are called vectors, on a virtual processor. The controller offers the guest the
most urgent one, keeps track of the handlers that preempt each other, and makes them end in order.
It allocates its memory once, so entering and leaving a guest never touches the heap.

## Delivering an interrupt
Here two devices raise interrupts. The guest has masked the less urgent one, so it acknowledges the
other, handles it and ends it.

```stet
import acme/vic { Config, Controller }

fn main() {
  var controller = Controller.new(Config { levels: 16, vectors_per_level: 16, processors: 4 })
  controller.set_mask(0, 3)  // Processor 0 holds back the levels below 3.
  controller.raise(0, 33)    // Vector 33 is at level 2.
  controller.raise(0, 80)    // Vector 80 is at level 5.

  // Deliver at most one interrupt each time that you enter the guest.
  if controller.acknowledge(0) is some(interrupt) {
    Console.print("the guest handles vector {interrupt.vector}")
    match controller.end_of_interrupt(0, interrupt) {
      :done => {}
      :stale => panic("nothing reset the processor")
      :refused(_, other) => panic("nothing preempted {other.vector}")
    }
  }

  Console.print("{controller.snapshot()[0]}")
}
```
```
the guest handles vector 80
processor 0, mask 3
  pending: 33 (level 2)
  masked:  33 (level 2)
  active:  none
  offered: none
```

To run it, make a program and add this package to it, under any scope that you like:

```sh
stet new hypervisor tool empty
cd hypervisor
stet add PATH/TO/THIS/FOLDER acme/vic
echo "  may use tasks" >>package.stet
```

Then save the example as src/main.stet, and run `stet run src/main.stet`. The package starts no
task. It only needs `may use tasks` so that `Controller.new` can get an id that no other controller
has. A program that uses a plain controller, as this one does, doesn't have to trust the package.

A real guest ends its interrupts on later exits, and can't be trusted to name the right ones.
demo/main.stet is a toy hypervisor that handles both, and is the place to start your own. It also
has a device with a line. In this folder, run `stet build demo/main.stet -o tmp/demo && tmp/demo`.

## Calls
Level 0 has the first `vectors_per_level` vectors, level 1 the next, and so on. **A higher level is
more urgent.** `n` is a processor's number. A number that's out of range changes nothing, and fails
with a `RangeError`, except that `processor` returns none and the two calls that end an interrupt
refuse it.

| On a `Controller` | What it does |
|-|-|
| `raise(n, vector)` | Makes the vector pending until it's acknowledged. Returns false if it already was, by a raise or by its line. Two raises that wait count as one. |
| `move_pending(from, to, vector)` | Moves the vector's waiting raise from one processor to another. Returns whether it moved one. |
| `set_asserted(n, vector, is_asserted)` | Asserts or deasserts the vector's line. Returns whether that changed it. |
| `set_disabled(n, vector, is_disabled)` | Disables or enables the vector. Returns whether that changed it. |
| `set_mask(n, mask)` | Holds back the levels below `mask`. 0 masks nothing, and `levels` masks everything. |
| `offered(n)` | Returns the interrupt that the guest should take, if any. Call it on guest entry. |
| `acknowledge(n)` | Makes the offered interrupt active, uses up any raise of it and returns an `Acknowledged`, or returns none. |
| `end_of_interrupt(n, interrupt)` | Completes it if it's the most recently activated. Otherwise refuses, and returns it, unless it's stale. |
| `hand_back(n, interrupt)` | The same, for one that never reached the guest. Restores the raise that its acknowledge used up, if there was one. |
| `reset(n)` | Leaves the processor with nothing raised, active or disabled, and mask 0. Its lines stay as they are. |
| `processor(n)` | Returns the processor to read, by `mask`, `running()`, `active()`, `is_pending(vector)`, `is_asserted(vector)`, `is_disabled(vector)` or `snapshot()`. |
| `snapshot()` | Copies each processor's pending, masked and active interrupts, asserted lines and disabled vectors. It allocates, and can take far more memory than the controller does (see "Memory"). |

## Holding an interrupt
You have to give each `Acknowledged` back to its own processor. Any other refuses it as
`:wrong_processor`, even one with the same number in another controller. A program that drops,
reuses or forges one doesn't compile. A panic does lose one, and so does a limit that stops the task
that holds it. So if your program survives that, as with `tasks.isolated`, the interrupt stays
active until you reset its processor.

An `Acknowledged` from before its processor's latest reset is stale. You still have to pass it to
`end_of_interrupt` or `hand_back` on that processor, which uses it up, changes nothing and returns
`:stale`. Do that in any order, at any time.

**Nothing tells you when another core resets your processor,** and you don't need to know. If you
keep a slot for each vector, expect any slot to be stale, as the demo does:
- If a vector is acknowledged while its slot is full, the old interrupt is stale. Give it up with
  `end_of_interrupt`, and keep the new one.
- If ending or handing back an interrupt returns `:stale`, the guest named one that isn't active.
- To shut down, end what's running until nothing is, and then give up whatever is left in the slots.

## Lines and disabled vectors
Every vector has a line on each processor, which starts deasserted. A vector is pending while its
line is asserted, or a raise of it is waiting, or both. Acknowledging leaves the line alone, so the
vector is offered again after each end of interrupt, until its device deasserts it. Deasserting
never removes a raise or ends an active interrupt.

**Don't acknowledge in a loop until nothing is offered.** That loop never ends while a line stays
asserted.

**A line is simply on or off.** Asserts aren't counted, so devices that share one have to combine
their states first, as in `controller.set_asserted(0, 80, disk_is_waiting or serial_is_waiting)`.

Every vector starts enabled. A disabled one can be raised, asserted and deasserted, and is pending
as usual, but the offer goes to the best of the rest. Once it's enabled it competes again. If it's
active, it still sets the running priority, and ends or is handed back as usual.

## Moving a pending interrupt
When a guest points a device at another processor, or takes one offline,
`move_pending(from, to, vector)` makes the pending interrupt follow. It moves even if it's masked or
disabled on `from`, and then competes like any other on `to`. If a raise already waits there, the
two count as one. Masks and disabled vectors stay where they are, and an active interrupt ends where
it was acknowledged. If you hand one back, it's pending there again, so do that before you move it.

The call returns false and changes nothing if no raise is waiting on `from`, or if `from` is `to`.
It fails for the first of its three numbers that's out of range, whether or not anything is pending.

**An asserted line doesn't move.** It keeps its vector pending on `from`, even if a raise moves, and
by itself gives the call nothing to move. To point such a device at another processor, deassert its
old line and assert its new one.

## Several cores
To let devices and other processors raise interrupts from any thread, share the controller. Its
calls then go through the `Processors` port.

```stet
import acme/vic { Config, Controller }
import acme/vic/multicore { Processors }
import cores

fn main() {
  controller = Controller.new(Config { levels: 16, vectors_per_level: 16, processors: 4 })
  with Processors = multicore.share(controller) {
    cores.each(4, number => {
      multicore.prepare_core()
      _ = Processors.raise((number + 1) % 4, 0xf0)
    })

    Console.print("{multicore.snapshot(0)}")
  }
}
```
```
processor 0, mask 0
  pending: 240 (level 15)
  masked:  none
  active:  none
  offered: 240 (level 15)
```

**A program that shares a controller has to trust the package.** In package.stet, write `trusted` at
the end of its entry, in place of `may use tasks`. A shared move is an `atomic` block, which Stet
only allows in a trusted package, so a program that imports `multicore` doesn't compile otherwise,
even if it never moves anything. That gives the package all of your program's rights, though it uses
no more of them, and lets your proofs assume its claims.

The port has a controller's calls, apart from `move_pending`, `processor` and `snapshot`. To move an
interrupt, call `multicore.move_pending(from, to, vector)`, and to take a snapshot, call
`multicore.snapshot(n)`. To read a processor without allocating, the port has `mask(n)`,
`running(n)`, `is_pending(n, vector)`, `is_asserted(n, vector)` and `is_disabled(n, vector)`. They
fail for a bad `n`, and a vector that's out of range isn't pending, asserted or disabled.

**Have each core call `multicore.prepare_core()` before it runs a guest,** in the task that will run
it, and again for each controller that you share. Otherwise the guest's first calls wait for the
system to map pages, and the core's first move allocates. It maps the locks, the code of the calls
and the next 64 KB of that task's stack, but not your own code or data. It changes no processor.
With more than 64 cores, also let all of them finish it before any runs a guest.

**Waking a processor that's in its guest is your job.** After you raise, assert, enable or move a
vector, see whether `offered` has something.

A reset is one step, so a raise that races with it is either wiped or left pending. Another core's
reset can withdraw an offer, or make the interrupt that a guest is handling stale. Deasserting,
disabling and moving can withdraw an offer too.

**A shared move is one step.** It holds both processors' locks, so every core sees it as either not
begun or finished, even if a limit of `tasks.isolated` stops its caller. It's an `atomic` block
itself, so the compiler won't let you call it inside one of yours.

**That a shared move doesn't touch the heap is measured, and not proved.** Once cores or
`tasks.isolated` calls share the port, `stet prove` refuses `claim never allocates` and
`claim never frees` on any function of yours that leads to `multicore.move_pending`. Make the move
outside the function that has those claims, as test/racing_moves.stet does. They can still cover
every other call of a guest, and a plain move.

### Waiting for a lock
Each call holds its processor's lock, and none of them allocates or frees while it does. A snapshot
holds it only to copy three bits for each vector and 8 bytes for each active interrupt, into memory
that it allocated beforehand. An `atomic` block of your own holds the lock too, so don't allocate or
take a snapshot inside one.

**A shared call can wait for several of another core's calls,** and not just one, since cores don't
take turns at a lock. To keep one processor from holding up another:
- **Share at most 128 processors in one controller.** Each then has a lock of its own. Past that,
  two may share one, and each waits for the other's calls as if they were its own. Today those are
  the ones whose numbers differ by a multiple of 256, such as 0 and 256.
- **Don't move an interrupt to or from a processor that's being reset or snapshotted over and
  over.** A move can hold one processor's lock while it waits for the other's, so it passes the wait
  on.
- **If you need more processors, keep the calls short** by configuring no more vectors than you use.

## Memory
There can be up to 2^32 − 1 vectors, and as many processors. Each processor takes about four bits
for each vector, which is 2.2 GB at most, and 8 bytes for each level. It also takes about 400 bytes
whatever its size, and sharing it takes more. `Controller.new` writes to all of its memory, so that
no guest has to wait for a page to be mapped. If the system may swap, lock your memory too.

**A configuration that doesn't fit can end the process.** To find out beforehand, make a trial
controller inside `tasks.isolated`, with a limit on memory. A controller can't be returned from
there, so let that one be dropped, and then make the real one. Choose a limit well below the memory
that you have, since it's a loose cap, and the trial doesn't cover sharing or snapshots. A trial
that's stopped also writes a report to standard error.

```stet
import acme/vic { Config, Controller }
import tasks

fn fits(config: Config, bytes: Size) -> Bool {
  tasks.isolated(limits: tasks.Limits { memory: bytes }, () => {
    _ = Controller.new(config)
    true
  }) catch tasks.StopReport(_) {
    false
  }
}

fn main() {
  for processors in [4, 1_000_000] {
    config = Config { levels: 16, vectors_per_level: 16, processors }
    if fits(config, 64 << 20) {
      controller = Controller.new(config)
      Console.print("made {controller.processor_count()} processors")
    } else {
      Console.print("{processors} processors don't fit")
    }
  }
}
```
```
made 4 processors
1000000 processors don't fit
```

**A snapshot can take far more memory than its controller, and the guest decides how much.** It
lists each vector that's pending, asserted or disabled, and printing it takes several times as much
again. A shared snapshot first makes room to copy the processor, so it can take gigabytes even if it
lists nothing. The last table below has the figures.

## Measurements
These are measurements, and not bounds.

### Time
`acknowledge` reads up to one word for every 4,096 vectors to find the next in line, however many
are disabled. Deasserting, disabling or moving the vector that's first in line makes the same
search. `reset` writes about three words for every 64 vectors. A guest's other calls take constant
time.

These times are from bench/main.stet, on one x86-64 core with no locks.

| Levels × vectors in each | `offered` | Raise, offer, acknowledge and end |
|-|-:|-:|
| 16 × 16 | 3 ns | 15 ns |
| 256 × 256 | 3 ns | 19 ns |
| 1,024 × 1,024 | 3 ns | 90 ns |

When four cores do nothing but interrupt each other, a shared call takes about 300 ns.

The pauses below grow with the number of vectors. bench/pauses.stet times each on its worst input,
with cold caches and the lock taken. These are the slowest of 75 calls on one x86-64 core.

| Vectors | Levels × vectors in each | Acknowledge | Deassert | Disable | Move | Reset | Snapshot's hold |
|-|-|-:|-:|-:|-:|-:|-:|
| 2^16 | 256 × 256 | 3 µs | 5 µs | 3 µs | 4 µs | 10 µs | 11 µs |
| 2^16 | 65,536 × 1 | 13 µs | 2 µs | 5 µs | 18 µs | 12 µs | 0.12 ms |
| 2^24 | 4,096 × 4,096 | 10 µs | 19 µs | 19 µs | 47 µs | 0.99 ms | 1.4 ms |
| 2^24 | 16,777,216 × 1 | 11 µs | 13 µs | 15 µs | 27 µs | 1.4 ms | 27 ms |
| 2^32 − 1 | 65,535 × 65,537 | 1.7 ms | 1.8 ms | 1.8 ms | 2.2 ms | 269 ms | 313 ms |
| 2^32 − 1 | 16,843,009 × 255 | 1.9 ms | 2.2 ms | 2.0 ms | 1.7 ms | 255 ms | 332 ms |

The first four differ only by noise. Their medians are all about 1.2 ms at the largest size.

A snapshot's worst case has every level active, and each adds about 1.5 ns. So 2^32 − 1 levels of
one vector could hold the lock for some 7 s. That wasn't measured, since it takes over 64 GB.

A wait for a lock can be much longer than one call. With 4,096 levels of 4,096 and a core that reset
a processor without pause, no reset took over 1.4 ms, but `offered` waited for 6.5 ms, and in some
runs over 30 ms. With 256 levels of 256, those waits were about 0.5 ms at worst.

### Size
| What the process held | Its memory |
|-|-:|
| 100,000 processors with 16 levels of 16 | 63 MiB |
| The same, once they were shared | 93 MiB |
| One processor with 4,096 levels of 4,096, all disabled | 14 MiB |
| The same, with a snapshot of it | 268 MiB |
| The same, as that snapshot was printed | 1.4 GiB |
| A shared snapshot of an idle processor with 2^32 − 1 vectors | 2 GB more |

## What's proved and what's tested
These are proved of a plain `Controller`, for every configuration and every order of calls:
- The offer is the pending, enabled, unmasked interrupt of the highest level, with ties going to the
  lower vector. There's an offer exactly when such an interrupt outranks everything that's active.
- An interrupt can end, or be handed back, exactly when it's the most recently activated one on that
  processor and isn't stale. So a lower level never completes first. A refusal changes nothing,
  gives the right reason and returns the interrupt.
- A reset leaves nothing raised, active, masked or disabled. An interrupt is stale exactly when its
  processor has been reset since it was acknowledged, provided that was fewer than 2^64 resets ago.
- Giving up a stale interrupt on its own processor returns `:stale` and changes nothing, even if its
  vector has been acknowledged again. Any other processor refuses it.
- No vector is active twice on a processor, and nesting is never deeper than the number of levels.
- Nothing starts out pending, active, masked or disabled. A vector is pending exactly when its line
  is asserted or a raise of it is waiting.
- A raise waits until its vector is acknowledged or moved, or its processor is reset. `raise`
  returns true exactly when the vector wasn't pending. Only `raise`, a move or a hand-back adds a
  raise, and a hand-back only restores the one that its acknowledge used up.
- A move returns true exactly when the two processors differ and a raise of the vector waits on the
  first. That raise then waits on the second and not on the first, and no other raise, line, mask,
  disabled vector, active interrupt or processor changes. A move that returns false changes nothing.
- Only `set_asserted` changes a line, and only `set_disabled` or a reset changes what's disabled.
  Each of the two calls sets that one thing for its vector, leaves all else alone, and returns true
  exactly when that was a change. So disabling and enabling loses and invents nothing.
- Processor n always has number n and the configured layout, and a call leaves alone the processors
  that it doesn't name.
- A call fails only for a number that's out of range. It then names the first such number, and
  changes nothing.
- A snapshot lists every pending interrupt, asserted line and disabled vector once, most urgent
  first, and has the right mask, masked interrupts, active interrupts and offer.
- The word-at-a-time search for the next pending vector finds what a vector-by-vector one does.
- Raising, asserting, deasserting, disabling, enabling, masking, offering, acknowledging, ending,
  handing back, moving and resetting never allocate, free, panic or loop forever.

These are proved of a shared controller:
- `share` keeps every processor's state and place.
- A call of the `Processors` port does what the plain call does, once it reaches the processor that
  it names. Any other processor would refuse it. That includes the reads, such as `mask`.
- No call of the port allocates, frees, panics or loops forever under a lock. How long a core waits
  for one isn't proved.
- `multicore.move_pending` never panics. The two calls that it makes to remove the raise and to add
  it are each right.
- A snapshot that's built from what was copied under the lock shows the processor's state.

These are only tested:
- Two controllers have different ids. The proofs rely on that to tell their interrupts apart.
- A program doesn't compile if it drops, reuses or forges an `Acknowledged`, even a stale one, or
  swaps a plain controller's processors. The rules about ending an interrupt rely on that.
  test/misuse.sh tries each.
- The port passes each call to the right processor, and `multicore.snapshot` and
  `multicore.move_pending` put the proved steps together properly. Random runs are compared with a
  plain controller.
- Cores that race lose no interrupt unless a reset wipes it, a reset is one step, and a snapshot
  shows a single moment.
- A shared move is one step, so it loses, strands and duplicates nothing when it races or is
  stopped, and moves that cross never hang. tests/one_step.tests compares drawn races and stops with
  a plain controller, and test/racing_moves.stet and test/stopped_moves.stet try real ones.
- A shared move never allocates or frees, once its core has called `prepare_core`. test/move_heap.sh
  watches the allocator while four cores make moves, and is skipped without gdb.
- No call of the port is left out of the proof about locks. test/lock_claims.stet checks that.
- A guest's calls never wait for a page to be mapped, which is only checked on Linux.
  test/page_faults.stet tries many layouts on one core, once the code has run. test/first_calls.stet
  tries a shared controller on up to 80 cores, after nothing but `prepare_core`.
- `prepare_core` changes no processor.
- A vector that's out of range reads as neither asserted nor disabled.
- Asking for the offer takes constant time. test/offer_time.stet fails if it takes over 20 times as
  long with 2^24 vectors as with 256. How long the other calls take is only measured.
- Snapshots don't stall a guest on real threads, as test/snapshot_stall.stet shows.
- A program can add the package, and the three examples above print what's shown.
  test/as_a_package.sh tries that, and what such a program can't compile or prove.
- A snapshot is printed as shown, and each bad configuration gets the right `ConfigError`.

tests/model.tests also compares random runs with a plain model of the specification.

## Working on the package
Run `stet prove --thorough` and then `stet test --thorough --scripts`. Some of the scripts need
`stet` on the PATH. NOTES.md has the rules that a change has to keep.

| Where | What's there |
|-|-|
| vic.stet, multicore.stet | The plain controller and the shared one, which are all that users import |
| processor.stet | One processor's state and calls, which both controllers pass their calls to |
| requests.stet, bitmap.stet, layout.stet | What's pending, and which vector goes first |
| prepare_core.stet | The steps of `multicore.prepare_core` |
| processor_terms.stet, proved.stet | The terms that claims use, and the claims that span several calls |
| tests/ | The tests of several modules. subject.tests runs one test on both kinds of controller |
| test/ | The scripts, which need real cores, real memory or the compiler |

// A toy hypervisor with one guest, which plays back a list of the guest's exits. A disk interrupt
// is preempted by a timer, and the guest then tries to end the two in the wrong order. Then a
// serial port holds its line asserted, and its driver disables the vector while it works.

import vic { Acknowledged, Config, Controller }

// The number of the guest's one processor.
const cpu = 0

const keyboard = 0x21
const serial = 0x40
const disk = 0x50
const timer = 0xe0

// Why the guest stopped running.
type Exit =
  | device_raised(Int)
  | line_asserted(Int)
  | line_deasserted(Int)
  | guest_disabled(Int)
  | guest_enabled(Int)
  | guest_set_mask(Int)
  | guest_acknowledged
  | guest_ended(Int)
  // The guest exited again before this vector could be delivered.
  | delivery_failed(Int)

type Outcome = ok | delivered(u32) | spurious | not_active | out_of_order

// `held` keeps each acknowledged interrupt from one exit to the next. It has a slot for each
// vector, which is enough because no vector is active twice. Another core may reset the processor
// without telling this code, so the interrupt in any slot may be stale.
fn handle_exit(edit controller: Controller, edit held: [Acknowledged?], exit: Exit) -> Outcome {
  claim never allocates
  claim never frees

  match exit {
    :device_raised(vector) => controller.raise(cpu, vector)
    :line_asserted(vector) => controller.set_asserted(cpu, vector, true)
    :line_deasserted(vector) => controller.set_asserted(cpu, vector, false)
    :guest_disabled(vector) => controller.set_disabled(cpu, vector, true)
    :guest_enabled(vector) => controller.set_disabled(cpu, vector, false)
    :guest_set_mask(mask) => controller.set_mask(cpu, mask)
    :guest_acknowledged => {
      interrupt = controller.acknowledge(cpu) else return :spurious
      vector = interrupt.vector
      hold(edit controller, edit held, interrupt)
      return :delivered(vector)
    }
    :guest_ended(vector) | :delivery_failed(vector) => {
      // The guest can name any number at all.
      edit slot = held.get(vector) else return :not_active
      interrupt = slot.take() else return :not_active
      ending = if exit is :guest_ended(_) {
        controller.end_of_interrupt(cpu, interrupt)
      } else {
        controller.hand_back(cpu, interrupt)
      }

      match take ending {
        :done => {}
        :stale => return :not_active
        :refused(_, still_active) => {
          hold(edit controller, edit held, still_active)
          return :out_of_order
        }
      }
    }
  }

  :ok
}

// No vector is active twice, so an interrupt that's already in the slot is from before a reset.
fn hold(edit controller: Controller, edit held: [Acknowledged?], take interrupt: Acknowledged) {
  vector = interrupt.vector
  if replace(edit held[vector], interrupt) is some(earlier) {
    give_up_stale(edit controller, earlier)
  }
}

fn give_up_stale(edit controller: Controller, take interrupt: Acknowledged) {
  :stale = controller.end_of_interrupt(cpu, interrupt) else panic("it should have been stale")
}

fn play(edit controller: Controller, edit held: [Acknowledged?], exits: [Exit]) {
  for exit in exits {
    outcome = handle_exit(edit controller, edit held, exit) catch e {
      Console.print("{exit} was ignored, since {e}")
      continue
    }

    // This is where the guest is entered again.
    offered = controller.offered(cpu) catch e { panic("{e}") }
    offer = if offered is some(offer) { "{offer.vector}" } else { "nothing" }
    Console.print("{"{exit}".pad_end(22)}{"{outcome}".pad_end(16)}offering {offer}")
  }
}

// Whatever is active has to be ended, the most recent first. Any others that are held are stale.
fn shut_down(edit controller: Controller, take held: List<Acknowledged?>) {
  while controller.processor(cpu)?.running() is some(running) {
    play(edit controller, edit held, [:guest_ended(running.vector)])
  }

  for slot in take held {
    if take slot is some(interrupt) { give_up_stale(edit controller, interrupt) }
  }
}

fn main() {
  var controller = Controller.new(Config { levels: 16, vectors_per_level: 16, processors: 1 })
  var held = List<Acknowledged?>()
  for _ in 0..controller.layout.vector_count() { held.push(none) }

  play(edit controller, edit held, [
    :guest_set_mask(3),
    :device_raised(keyboard),
    :device_raised(disk),
    :guest_acknowledged,
    :device_raised(timer),
    :guest_acknowledged,
    :delivery_failed(timer),
    :guest_acknowledged,
    :guest_ended(disk),
    :guest_ended(keyboard),
  ])

  Console.print("\n{controller.snapshot()[cpu]}\n")
  play(edit controller, edit held, [
    :guest_ended(timer),
    :guest_set_mask(0),
    :guest_ended(disk),
    :guest_acknowledged,
  ])

  // The serial port has data. Its driver leaves the reading for later, so without disabling the
  // vector it would be interrupted again as soon as it ended the interrupt.
  play(edit controller, edit held, [
    :line_asserted(serial),
    :guest_acknowledged,
    :guest_disabled(serial),
    :guest_ended(serial),
  ])

  Console.print("\n{controller.snapshot()[cpu]}\n")

  // The driver has missed a byte, so the line is still asserted until it has been served again.
  play(edit controller, edit held, [
    :guest_enabled(serial),
    :guest_acknowledged,
    :line_deasserted(serial),
    :guest_ended(serial),
  ])

  // The guest is shut down inside a handler.
  shut_down(edit controller, held)
}

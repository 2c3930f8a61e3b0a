import system { FakeLog, FakeStdout }

test "the disk's interrupt can't end before the timer's, and a line is offered until it's served" {
  var stdout = FakeStdout.new()
  code = with Console = edit stdout, Log = FakeLog.new() { main() }
  expect code == 0
  expect stdout.out.utf8_lossy().trim_end() == """
    guest_set_mask(3)     ok              offering nothing
    device_raised(33)     ok              offering nothing
    device_raised(80)     ok              offering 80
    guest_acknowledged    delivered(80)   offering nothing
    device_raised(224)    ok              offering 224
    guest_acknowledged    delivered(224)  offering nothing
    delivery_failed(224)  ok              offering 224
    guest_acknowledged    delivered(224)  offering nothing
    guest_ended(80)       out_of_order    offering nothing
    guest_ended(33)       not_active      offering nothing

    processor 0, mask 3
      pending: 33 (level 2)
      masked:  33 (level 2)
      active:  80 (level 5), 224 (level 14)
      offered: none

    guest_ended(224)      ok              offering nothing
    guest_set_mask(0)     ok              offering nothing
    guest_ended(80)       ok              offering 33
    guest_acknowledged    delivered(33)   offering nothing
    line_asserted(64)     ok              offering 64
    guest_acknowledged    delivered(64)   offering nothing
    guest_disabled(64)    ok              offering nothing
    guest_ended(64)       ok              offering nothing

    processor 0, mask 0
      pending: 64 (level 4)
      masked:  64 (level 4)
      active:  33 (level 2)
      offered: none
      asserted: 64 (level 4)
      disabled: 64 (level 4)

    guest_enabled(64)     ok              offering 64
    guest_acknowledged    delivered(64)   offering nothing
    line_deasserted(64)   ok              offering nothing
    guest_ended(64)       ok              offering nothing
    guest_ended(33)       ok              offering nothing
    """
}

test "numbers that the guest makes up are refused" {
  var controller = Controller.new(Config { levels: 2, vectors_per_level: 2, processors: 1 })
  var held = List<Acknowledged?>()
  for _ in 0..4 { held.push(none) }
  for exit in [Exit.guest_ended(-1), :guest_ended(3), :guest_ended(4), :delivery_failed(4)] {
    outcome = handle_exit(edit controller, edit held, exit) catch e { panic("{e}") }
    expect outcome == :not_active
  }

  for slot in take held {
    if take slot is some(interrupt) { panic("{interrupt.vector} is held") }
  }
}

type Toy { controller: Controller, held: List<Acknowledged?> }

fn Toy.new(levels: Int = 16, vectors_per_level: Int = 16) -> Toy {
  controller = Controller.new(Config { levels, vectors_per_level, processors: 1 })
  var held = List<Acknowledged?>()
  for _ in 0..controller.layout.vector_count() { held.push(none) }
  Toy { controller, held }
}

fn Toy.exit(edit self, exit: Exit) -> Outcome {
  handle_exit(edit @controller, edit @held, exit) catch e { panic("{e}") }
}

fn Toy.deliver(edit self, vector: u32) {
  expect @exit(:device_raised(vector)) == :ok
  expect @exit(:guest_acknowledged) == :delivered(vector)
}

// The code that handles exits isn't told, as if another core had done it.
fn Toy.reset(edit self) {
  @controller.reset(cpu) catch e { panic("{e}") }
}

fn Toy.active(self) -> List<u32> {
  @controller.snapshot()[cpu].active.map(entry => entry.vector)
}

fn Toy.finish(take self) {
  var controller = take @controller
  with Console = FakeStdout.new() { shut_down(edit controller, take @held) }
  expect controller.snapshot()[cpu].active.is_empty()
}

test "a vector that was active before a reset is delivered again, and ends once" {
  var toy = Toy.new()
  toy.deliver(80)
  toy.reset()
  toy.deliver(80)
  expect toy.exit(:guest_ended(80)) == :ok
  expect toy.active().is_empty()
  expect toy.exit(:guest_ended(80)) == :not_active
  toy.finish()
}

test "an interrupt from before a reset isn't active" {
  var toy = Toy.new()
  for vector in [u32(80), 224] { toy.deliver(vector) }
  toy.reset()
  expect toy.exit(:guest_ended(80)) == :not_active
  toy.finish()
}

test "a guest can shut down after a reset, without ending what it had acknowledged" {
  var toy = Toy.new()
  toy.deliver(80)
  toy.reset()
  toy.finish()
}

test "numbers that are out of range are ignored, and a line doesn't keep a guest from stopping" {
  toy = Toy.new()
  var controller = take toy.controller, held = take toy.held, stdout = FakeStdout.new()
  with Console = edit stdout {
    play(edit controller, edit held, [
      :device_raised(256),
      :guest_set_mask(17),
      :guest_acknowledged,
      :line_asserted(64),
      :guest_acknowledged,
    ])
    shut_down(edit controller, held)
  }

  expect stdout.out.utf8_lossy().trim_end() == """
    device_raised(256) was ignored, since there is no vector 256
    guest_set_mask(17) was ignored, since the priority mask can't be 17
    guest_acknowledged    spurious        offering nothing
    line_asserted(64)     ok              offering 64
    guest_acknowledged    delivered(64)   offering nothing
    guest_ended(64)       ok              offering 64
    """
  expect controller.snapshot()[cpu].active.is_empty() and controller.offered(cpu)?.vector == 64
}

// There are few vectors, so that each comes up again after a reset.
type Vector = u32 where it < 4
type Step = deliver(Vector) | assert(Vector) | acknowledge | end(Vector) | undo(Vector) | reset

// These two judge an exit by the controller's state alone, and never look at the slots.
fn Toy.check_acknowledge(edit self) {
  before = @controller.snapshot()[cpu]
  outcome = @exit(:guest_acknowledged)
  if before.offered is some(offer) {
    expect outcome == :delivered(offer.vector)
    expect @controller.snapshot()[cpu].active == before.active + [offer]
  } else {
    expect outcome == :spurious and @controller.snapshot()[cpu] == before
  }
}

fn Toy.check_ending(edit self, vector: u32, exit: Exit) {
  before = @controller.snapshot()
  active = @active()
  outcome = @exit(exit)
  if active.last() == vector {
    expect outcome == :ok and @active() + [vector] == active
  } else {
    expect outcome == if active.has(vector) { Outcome.out_of_order } else { :not_active }
    expect @controller.snapshot() == before
  }
}

test "wherever resets come, the guest gets the controller's answers" (steps: List<Step>) {
  var toy = Toy.new(levels: 4, vectors_per_level: 1)
  for step in steps {
    match step {
      :deliver(vector) => {
        expect toy.exit(:device_raised(vector)) == :ok
        toy.check_acknowledge()
      }
      :assert(vector) => expect toy.exit(:line_asserted(vector)) == :ok
      :acknowledge => toy.check_acknowledge()
      :end(vector) => toy.check_ending(vector, :guest_ended(vector))
      :undo(vector) => toy.check_ending(vector, :delivery_failed(vector))
      :reset => toy.reset()
    }
  }

  toy.finish()
}

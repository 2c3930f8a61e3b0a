import cores
import vic/multicore { Processors }
import ./endings { expect_done }
import ./subject { Subject, new_controller }

with Processors = multicore.share(new_controller())

test "a snapshot shows why a guest is stuck" {
  with Processors = multicore.share(new_controller(4, 10, processors: 8)) {
    var subject = Subject.new(is_shared: each(false, true))
    low = subject.enter(7, 5)
    high = subject.enter(7, 25)
    for vector in [3, 21, 12, 20] { subject.raise(7, vector) }
    subject.set_mask(7, 2)
    expect "{subject.snapshot(7)}" == """
      processor 7, mask 2
        pending: 20 (level 2), 21 (level 2), 12 (level 1), 3 (level 0)
        masked:  12 (level 1), 3 (level 0)
        active:  5 (level 0), 25 (level 2)
        offered: none
      """
    expect_done(subject.end_of_interrupt(7, high))
    expect "{subject.snapshot(7)}".ends_with("offered: 20 (level 2)")
    expect_done(subject.end_of_interrupt(7, low))
  }
}

test "a snapshot shows the asserted lines, the disabled vectors and all that's held back" {
  var subject = Subject.new(is_shared: each(false, true))
  for vector in [80, 96] { subject.set_asserted(0, vector, true) }
  subject.raise(0, 33)
  for vector in [33, 96, 224] { subject.set_disabled(0, vector, true) }
  subject.raise(0, 34)
  subject.set_mask(0, 3)
  expect "{subject.snapshot(0)}" == """
    processor 0, mask 3
      pending: 96 (level 6), 80 (level 5), 33 (level 2), 34 (level 2)
      masked:  96 (level 6), 33 (level 2), 34 (level 2)
      active:  none
      offered: 80 (level 5)
      asserted: 96 (level 6), 80 (level 5)
      disabled: 224 (level 14), 96 (level 6), 33 (level 2)
    """
  expect "{subject.snapshot(1)}" == """
    processor 1, mask 0
      pending: none
      masked:  none
      active:  none
      offered: none
    """
}

test "either list is printed without the other" {
  var subject = Subject.new(is_shared: each(false, true))
  subject.set_asserted(0, 80, true)
  subject.set_disabled(1, 96, true)
  expect "{subject.snapshot(0)}".ends_with("offered: 80 (level 5)\n  asserted: 80 (level 5)")
  expect "{subject.snapshot(1)}".ends_with("offered: none\n  disabled: 96 (level 6)")
}

// Takes vector 80 through four states, which `watch` lists.
fn change_vector() {
  expect Processors.set_asserted(0, 80, true)
  expect Processors.set_disabled(0, 80, true)
  expect Processors.set_asserted(0, 80, false)
}

fn watch() {
  for _ in 0..2 {
    state = multicore.snapshot(0)
    expect state.pending == state.asserted
    seen = (state.asserted.size, state.disabled.size, state.masked.size, state.offered?.vector)
    expect seen is (0, 0, 0, none) | (1, 0, 0, some(80)) | (1, 1, 1, none) | (0, 1, 0, none)
  }
}

test "a snapshot that races with a device and a driver shows a single moment" {
  simulate(only: [], () => cores.each(2, core => if core == 0 { change_vector() } else { watch() }))
}

// What the tests, scripts and benchmarks expect when they end an interrupt or hand it back. Each of
// these panics on any other answer, since a failure would drop an interrupt that was refused.

import vic { Acknowledged, Ending, Refusal }

pub fn expect_done(take ending: Ending) {
  if was_stale(ending) { panic("it's stale") }
}

pub fn expect_stale(take ending: Ending) {
  if not was_stale(ending) { panic("it ended") }
}

// For an interrupt whose processor another core may have reset.
pub fn expect_done_or_stale(take ending: Ending) { _ = was_stale(ending) }

// Returns the interrupt, which its holder still has to give up.
pub fn expect_refused(take ending: Ending, expected: Refusal) -> Acknowledged {
  :refused(reason, interrupt) = take ending else panic("it wasn't refused")
  if reason != expected { panic("it was refused as {reason}") }
  interrupt
}

fn was_stale(take ending: Ending) -> Bool {
  match take ending {
    :done => false
    :stale => true
    :refused(reason, interrupt) => panic("{interrupt.vector} is {reason}")
  }
}

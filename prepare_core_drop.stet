// The one piece of prepare_core.stet that can't be in that file, since only the module that
// declares Acknowledged may take one apart.

part of processor

// Drops the answer of a call that was only rehearsed, on a controller that's about to be dropped
// too. That call is never refused, but the prover can't see so through a port, and the package may
// not panic. Anywhere else this would lose an interrupt, so nothing else may call it.
internal fn Ending.drop_after_rehearsal(take self) {
  if take self is :refused(_, interrupt) { Acknowledged { .. } = take interrupt }
}

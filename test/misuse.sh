#!/bin/sh
# Checks that the compiler refuses each way for a user of the package to misuse it. Each program
# has to be refused for the expected reason alone, so that a typo can't pass for a refusal.

set -eu
mkdir -p tmp
folder=$(mktemp -d tmp/misuse_XXXXXX)
trap 'rm -r "$folder"' EXIT

# Checks a program whose main has a `controller`, and goes on with the lines on standard input.
check() {
  cat >"$folder/main.stet" <<END
import vic

fn finish(take ending: vic.Ending) {
  if take ending is :refused(reason, interrupt) { panic("{interrupt.vector} is {reason}") }
}

fn main() {
  config = vic.Config { levels: 2, vectors_per_level: 2, processors: 2 }
  var controller = vic.Controller.new(config)
$(cat)
}
END
  stet check "$folder/main.stet" >"$folder/report" 2>&1
}

give_up() {
  echo "$1"
  cat "$folder/report"
  exit 1
}

accepts() { check || give_up "$1 should compile"; }

refuses() {
  if check; then give_up "$1 shouldn't compile"; fi
  codes=$(sed -n 's/.*: error: \([a-z-]*\):.*/\1/p' "$folder/report" | sort -u)
  [ "$codes" = "$2" ] || give_up "$1 should be refused as $2"
}

accepts "completing an interrupt" <<'END'
  interrupt = controller.acknowledge(0) else return
  finish(controller.end_of_interrupt(0, interrupt))
END

refuses "dropping an interrupt" not-finished <<'END'
  interrupt = controller.acknowledge(0) else return
  Console.print("{interrupt.vector}")
END

refuses "dropping an interrupt when another call fails" not-finished <<'END'
  interrupt = controller.acknowledge(0) else return
  controller.set_mask(0, 1)
  finish(controller.end_of_interrupt(0, interrupt))
END

refuses "dropping an interrupt whose end was refused" not-finished <<'END'
  interrupt = controller.acknowledge(0) else return
  _ = controller.end_of_interrupt(0, interrupt)
END

accepts "giving up a stale interrupt" <<'END'
  interrupt = controller.acknowledge(0) else return
  controller.reset(0) catch e { panic("{e}") }
  finish(controller.hand_back(0, interrupt))
END

refuses "dropping a stale interrupt" not-finished <<'END'
  interrupt = controller.acknowledge(0) else return
  controller.reset(0) catch e { panic("{e}") }
  Console.print("{interrupt.vector}")
END

refuses "taking an interrupt apart in place of ending it" not-yours <<'END'
  interrupt = controller.acknowledge(0) else return
  vic.Acknowledged { .. } = take interrupt
END

refuses "ending an interrupt twice" use-after-move <<'END'
  interrupt = controller.acknowledge(0) else return
  finish(controller.end_of_interrupt(0, interrupt))
  finish(controller.hand_back(0, interrupt))
END

refuses "forging an interrupt" private-field <<'END'
  finish(controller.end_of_interrupt(0, vic.Acknowledged { processor: 0, vector: 1 }))
END

refuses "changing an interrupt's vector" private-field <<'END'
  var interrupt = controller.acknowledge(0) else return
  interrupt.vector = 1
  finish(controller.end_of_interrupt(0, interrupt))
END

refuses "copying a controller" unmet-trait <<'END'
  var other = copy controller
  other.raise(0, 1)
END

refuses "swapping two controllers' processors" not-a-place <<'END'
  var other = vic.Controller.new(config)
  edit ours = controller.processor(0) else return
  edit theirs = other.processor(1) else return
  swap(edit ours, edit theirs)
END

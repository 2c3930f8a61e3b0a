#!/bin/sh
# Adds the package to a new program as README.md says to, and runs README.md's examples there. A
# package may do less than a project's own code, so no other test shows that its users can build it.

set -eu
package=$(pwd)
folder=$(mktemp -d)
trap 'rm -r "$folder"' EXIT
stet new "$folder/user" tool empty
cd "$folder/user"
stet add "$package" acme/vic
cp package.stet ../added

give_up() {
  echo "$1"
  cat ../report
  exit 1
}

# Runs README.md's example of this number, which has to print what the block after it shows.
run_example() {
  awk -v wanted="$1" '
    /^```stet$/ { examples++; fences = 0 }
    /^```/ { fences++; next }
    examples == wanted && fences == 1 { print >"src/main.stet" }
    examples == wanted && fences == 3 { print }
  ' "$package/README.md" >../shown
  stet run src/main.stet >../printed 2>../report || give_up "example $1 should run"
  diff ../shown ../printed >../report || give_up "example $1 should print what README.md shows"
}

# Writes a program that shares a controller among cores, whose `handle_exit` has the lines on
# standard input.
write_program() {
  cat >src/main.stet <<END
import acme/vic { Config, Controller }
import acme/vic/multicore { Processors }
import cores

fn handle_exit(number: Int) {
$(cat)
}

fn main() {
  controller = Controller.new(Config { levels: 16, vectors_per_level: 16, processors: 2 })
  with Processors = multicore.share(controller) {
    cores.each(2, number => {
      multicore.prepare_core()
      handle_exit(number)
      multicore.move_pending(number, 0, 80)
    })
  }
}
END
}

# The program has to be refused for the expected reason alone, so that a typo can't pass for that.
refuses() {
  write_program
  if stet check >../report 2>&1; then give_up "$1 shouldn't compile"; fi
  codes=$(sed -n 's/.*: error: \([a-z-]*\):.*/\1/p' ../report | sort -u)
  [ "$codes" = "$2" ] || give_up "$1 should be refused as $2"
}

# Tries to prove that this call leaves the heap alone.
prove_call() {
  write_program <<END
  claim never allocates
  claim never frees

  _ = $1
END
  stet prove >../report 2>&1
}

# A plain controller only needs a grant.
echo "  may use tasks" >>package.stet
run_example 1
run_example 3

refuses "importing multicore without trusting the package" package-declares <<'END'
  _ = Processors.raise(number, 80)
END

sed '/^package acme\/vic /s/$/ trusted/' ../added >package.stet
run_example 2

refuses "a shared move inside the program's own atomic block" provider-conflict <<'END'
  atomic Processors[number, 1] { multicore.move_pending(number, 1, 80) }
END

refuses "dropping an interrupt as prepare_core does" not-public <<'END'
  interrupt = Processors.acknowledge(number) else return
  Processors.hand_back(number, interrupt).drop_after_rehearsal()
END

prove_call "Processors.raise(number, 80)" || give_up "a raise should be proved not to allocate"
if prove_call "multicore.move_pending(number, 1, 80)" || ! grep -q may-allocate ../report; then
  give_up "README.md says that a shared move can't be proved not to allocate"
fi

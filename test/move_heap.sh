#!/bin/sh
# Checks that a shared move never touches the heap on several cores, which can't be proved. It runs
# test/every_move.stet under gdb, with a breakpoint on each function of the allocator. That also
# sees what the runtime allocates for itself, and a block that's freed again at once.

set -eu
if ! gdb -batch -nx -ex run -ex 'python assert gdb.parse_and_eval("$_exitcode") == 0' true; then
  echo "it needs gdb with Python, and the right to trace a program" >"$SKIP_FILE"
  exit 0
fi

mkdir -p tmp
folder=$(mktemp -d tmp/move_heap_XXXXXX)
trap 'rm -r "$folder"' EXIT
stet build test/every_move.stet -o "$folder/main"

cat >"$folder/watch.py" <<'END'
import re

uses = []

class HeapUse(gdb.Breakpoint):
    def stop(self):
        calls, frame = [], gdb.newest_frame()
        while frame:
            calls.append((frame.name() or "?").split("#")[0])
            frame = frame.older()
        if any(call.endswith("run_watched") for call in calls):
            uses.append(" < ".join(calls[:6]))
        return len(uses) >= 10

# `free_tab` only looks for an entry that isn't in use.
gdb.execute("starti")
functions = gdb.execute("info functions -q", to_string=True)
for address, name in re.findall(r"^(0x\w+) +(\S+)$", functions, re.M):
    if re.match(r"(rt|runtime|own)\..*(alloc|free(?!_tab)|reserve|with_zeros|Heap\.)", name):
        HeapUse("*" + address, internal=True)

gdb.execute("continue")
for use in uses:
    print(use)
print(f"{len(uses)} uses of the heap, and exit code {gdb.parse_and_eval('$_exitcode')}")
END

expect_report() {
  gdb -batch -nx -x "$folder/watch.py" --args "$folder/main" "$1" >"$folder/report" 2>&1 || true
  if ! grep -qx "$2" "$folder/report"; then
    echo "with $1, the report should end with: $2"
    cat "$folder/report"
    exit 1
  fi
}

# A snapshot allocates, so this shows that the count works.
expect_report snapshot "[1-9][0-9]* uses of the heap, .*"
expect_report moves "0 uses of the heap, and exit code 0"

// Checks that every method of SharedProcessor claims never to allocate, free or loop forever, so
// that `stet prove` holds it to that. No single claim can say so of all of a type's methods.
//
// It asks the compiler for the methods and their claims, and needs `stet` on the PATH.

import exec { any_argument }
import io
import json

const required = ["claim never allocates", "claim never frees", "claim terminates"]

fn source_files(folder: Path) -> List<Text> {
  io.list_names(folder).filter(name => name.ends_with(".stet") and name != "package.stet")
}

// It looks in every file, since multicore.stet could be split into parts.
fn shared_methods(folder: Path) -> List<Text> {
  var methods = List<Text>()
  for file in source_files(folder) {
    outline = json.parse(exec.output("stet doc {any_argument(file)} --json", exec.Start { folder }))
    for symbol in outline.at("files").item(0).at("symbols").items() {
      name = symbol.at("name").text()
      if name.starts_with("SharedProcessor.") { methods.push(name) }
    }
  }

  methods
}

// Returns each claim of multicore.stet, with the name of what makes it.
fn stated_claims(folder: Path) -> Set<(Text, Text)> {
  listing = exec.output("stet doc multicore.stet --list-claims --json", exec.Start { folder })
  var claims = Set<(Text, Text)>()
  for owner in json.parse(listing).at("claims").items() {
    for line in owner.at("lines").items() {
      claims.add((owner.at("name").text(), line.at("code").text()))
    }
  }

  claims
}

fn missing_claims(folder: Path) -> List<Text> {
  stated = stated_claims(folder)
  var missing = List<Text>()
  for method in shared_methods(folder) {
    for needed in required {
      if not stated.has((method, needed)) { missing.push("{method} needs `{needed}`") }
    }
  }

  missing
}

// Adds a method to a copy of the package, and checks that just the claims it lacks are reported.
fn expect_caught(visibility: Str, lacks: [Str]) {
  claims = required.filter(needed => not lacks.has(needed)).join("\n  ")
  method = """
    {visibility} fn SharedProcessor.pending_list(self, number: Int) -> List<Interrupt>
        fails RangeError \{
      {claims}
      @check_number(number)
      @cpu.snapshot().pending
    }
    """
  reported = io.with_temp_folder(folder => {
    for file in source_files(".") { io.copy_file("./{file}", "{folder}/{file}", durable: false) }
    io.save("{folder}/multicore.stet", "{io.read_text("multicore.stet")}\n{method}\n")
    missing_claims(folder)
  })

  if reported != lacks.map(needed => "SharedProcessor.pending_list needs `{needed}`") {
    panic("the check reported {reported} for this method:\n{method}")
  }
}

fn main() -> u8 {
  missing = missing_claims(".")
  for problem in missing {
    Console.print("{problem}, since it can run under a processor's lock")
  }

  if not missing.is_empty() { return 1 }

  for visibility in ["pub", "internal"] { expect_caught(visibility, lacks: required) }
  for needed in required { expect_caught("pub", lacks: [needed]) }
  0
}

// The text that the command prints for each outcome.
import ./balance { Outcome, Unsolved }
import ./job { Job }

pub fn text(job: Job, outcome: Outcome) -> Text {
  match outcome {
    :already_passes => "unchanged: every check already passes\n"
    :balanced(rom) => patch_text(job.rom, rom)
    :unsolved(unsolved) => unsolved_text(unsolved)
  }
}

fn patch_text(before: [u8], after: [u8]) -> Text {
  digits = (before.size - 1).hex(4).size
  var lines = "", count = 0
  for address, byte in after {
    if byte == before[address] { continue }
    lines.add("0x{address.hex(digits)}: {before[address].hex(2)} -> {byte.hex(2)}\n")
    count += 1
  }

  "{lines}balanced: every check passes with {count.with_noun("byte", "bytes")} changed\n"
}

fn unsolved_text(unsolved: Unsolved) -> Text {
  var lines = ""
  for goal in unsolved.unsatisfied {
    digits = 2 * goal.check.size
    lines.add("unsatisfied: {goal.check.name} computes 0x{goal.computed.hex(digits)}")
    lines.add(" but expects 0x{goal.expected.hex(digits)}\n")
  }

  for names in unsolved.conflicts {
    together = if names.size > 1 { " together" } else { "" }
    lines.add("impossible: no setting of the spare bits passes {listed(names)}{together}\n")
  }

  if not unsolved.timed_out.is_empty() {
    lines.add("timed out: a patch may still exist for {listed(unsolved.timed_out)}")
    lines.add(", so try more spare bytes or a longer --time-limit\n")
  }

  lines
}

fn listed(names: [Text]) -> Text {
  last = names.size - 1
  if last == 0 { return names[0] }
  "{names[..last].join(", ")} and {names[last]}"
}

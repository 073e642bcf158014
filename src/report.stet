// The text that the command prints for each outcome.
import ./balance { Outcome, Unsolved }
import ./board { Board }
import ./checks { Span }
import ./equations { Goal }
import ./job { Job }

pub fn text(job: Job, outcome: Outcome) -> Text {
  proved require if outcome is :balanced(rom) { rom.size == job.rom.size }
  claim tells(result, job, outcome)

  match outcome {
    :already_passes => "unchanged: every check already passes\n{burn_line(job, job.rom)}"
    :balanced(rom) => patch_text(job.rom, rom, job.board) + burn_line(job, rom)
    :unsolved(unsolved) => unsolved_text(unsolved) + kept_line(unsolved.held_back, job)
  }
}

pub spec fn tells(printed: [u8], job: Job, outcome: Outcome) -> Bool {
  match outcome {
    :already_passes => {
      printed == "unchanged: every check already passes\n".bytes + burn_line(job, job.rom).bytes
    }
    :balanced(rom) => {
      rom.size == job.rom.size
        and printed == patch(job.rom, rom, job.board) + burn_line(job, rom).bytes
    }
    :unsolved(unsolved) => {
      printed == explanation(unsolved) + kept_line(unsolved.held_back, job).bytes
    }
  }
}

// A patch has a line for each byte that differs, in order, and then only their count.
spec fn patch(before: [u8], after: [u8], board: Board) -> [u8] {
  require before.size == after.size

  count = range_list(0, after.size).count(at => before[at] != after[at])
  summary = "balanced: every check passes with {count.with_noun("byte", "bytes")} changed\n"
  patch_lines(before, after, board, after.size) + summary.bytes
}

// The lines for the addresses below `end`.
spec fn patch_lines(before: [u8], after: [u8], board: Board, end: Int) -> [u8] {
  require end <= before.size, end <= after.size

  if end <= 0 { return [] }
  at = end - 1
  earlier = patch_lines(before, after, board, at)
  if before[at] == after[at] { return earlier }
  place = span_text(Span { start: at, end }, board, (before.size - 1).hex(4).size)
  earlier + "{place}: {before[at].hex(2)} -> {after[at].hex(2)}\n".bytes
}

fn patch_text(before: [u8], after: [u8], board: Board) -> Text {
  proved require before.size == after.size
  claim result == patch(before, after, board)

  digits = address_digits(before.size)
  var lines = "", count = 0
  for address, byte in after {
    invariant lines == patch_lines(before, after, board, address)

    if byte == before[address] { continue }
    place = span_text(Span { start: address, end: address + 1 }, board, digits)
    lines.add("{place}: {before[address].hex(2)} -> {byte.hex(2)}\n")
    count += 1
  }

  "{lines}balanced: every check passes with {count.with_noun("byte", "bytes")} changed\n"
}

fn address_digits(file_size: Size) -> Size { (file_size - 1).hex(4).size }

fn burn_line(job: Job, rom: [u8]) -> Text {
  original = job.original else return ""
  names = job.board.chips_that_differ(original, rom).map(chip => chip.socket.name)
  if names.is_empty() { "" } else { "burn: {names.join(" ")}\n" }
}

// Only a conflict gets an "impossible" line, and checks that timed out get their own.
spec fn explanation(unsolved: Unsolved) -> [u8] {
  unsolved.unsatisfied.flat_map(goal => unsatisfied_line(goal).bytes)
    + unsolved.conflicts.flat_map(names => impossible_line(names).bytes)
    + if unsolved.timed_out.is_empty() { [] } else { timed_out_line(unsolved.timed_out).bytes }
}

fn unsolved_text(unsolved: Unsolved) -> Text {
  claim result == explanation(unsolved)

  var lines = ""
  for goal in unsolved.unsatisfied { lines.add(unsatisfied_line(goal)) }
  for names in unsolved.conflicts { lines.add(impossible_line(names)) }
  if not unsolved.timed_out.is_empty() { lines.add(timed_out_line(unsolved.timed_out)) }
  lines
}

fn unsatisfied_line(goal: Goal) -> Text {
  digits = 2 * goal.check.size
  "unsatisfied: {goal.check.name} computes 0x{goal.computed.hex(digits)}"
    + " but expects 0x{goal.expected.hex(digits)}\n"
}

fn impossible_line(names: [Text]) -> Text {
  together = if names.size > 1 { " together" } else { "" }
  "impossible: no setting of the spare bits passes {listed(names)}{together}\n"
}

fn timed_out_line(names: [Text]) -> Text {
  "timed out: a patch may still exist for {listed(names)}"
    + ", so try more spare bytes or a longer --time-limit\n"
}

fn kept_line(spans: [Span], job: Job) -> Text {
  if spans.is_empty() { return "" }
  digits = address_digits(job.rom.size)
  ranges = spans.map(span => span_text(span, job.board, digits))
  "kept: these spare bytes differ from --original: {ranges.join(" ")}\n"
}

// In a set, the span has to be within one chip, whose own size sets the digits.
fn span_text(span: Span, board: Board, rom_digits: Size) -> Text {
  claim if span.size() == 1 and not board.is_set() { result == "0x{span.start.hex(rom_digits)}" }

  claim every chip in board.chips {
    if span.size() == 1 and chip.span.has(span.start) {
      digits = (chip.span.size() - 1).hex(4).size
      result == "{chip.socket.name}:0x{(span.start - chip.span.start).hex(digits)}"
    }
  }

  chip = board.chip_holding(span.start) else return range_text(span, rom_digits)
  offsets = Span { start: span.start - chip.span.start, end: span.end - chip.span.start }
  "{chip.socket.name}:{range_text(offsets, address_digits(chip.span.size()))}"
}

fn range_text(span: Span, digits: Size) -> Text {
  first = "0x{span.start.hex(digits)}"
  if span.size() == 1 { first } else { "{first}-0x{(span.end - 1).hex(digits)}" }
}

fn listed(names: [Text]) -> Text {
  last = names.size - 1
  if last == 0 { return names[0] }
  "{names[..last].join(", ")} and {names[last]}"
}

// What the restorer asked for, and the final test of any answer. The solver only proposes a ROM:
// whether it's used is decided here.
import ./board { Board }
import ./checks { Check, Span }
import ./checksums
import ./description { Description, Spare }

pub type Job {
  pub readonly rom: List<u8>,
  pub readonly original: List<u8>?,  // the ROM from before the restorer's patch, if that's known
  pub readonly board: Board,         // the chips that the ROM was joined from
  pub readonly checks: List<Check>,
  pub readonly permitted: List<u8>,  // the bits that may change in each byte of the ROM

  // The addresses of the bytes that could change, if they didn't differ from the original.
  pub readonly held_back: List<Size>,
}
  claim @permitted.size == @rom.size
  claim if @original is some(bytes) { bytes.size == @rom.size }
  claim is_rising(@held_back) and every address in @held_back { address < @rom.size }

pub fn Job.new(take rom: List<u8>, take original: List<u8>?, description: Description) -> Job {
  require if original is some(bytes) { bytes.size == rom.size }
  claim result.rom == old rom and result.original == old original and result.obeys(description)

  // Whatever the description says, a byte that differs from the original can't change.
  claim if result.original is some(bytes) {
    every at, byte in bytes {
      if byte != result.rom[at] { result.permitted[at] == 0 }
    }
  }

  var permitted = spare_masks(description.spares, rom.size)
  forbid_spans(edit permitted, description.kept)
  held_back = if original is some(bytes) {
    forbid_differences(edit permitted, rom, bytes)
  } else {
    []
  }

  Job { rom, original, board: description.board, checks: description.checks, permitted, held_back }
}

// The job has all the checks, and may change just the spare bits outside the restorer's own patch.
pub spec fn Job.obeys(self, description: Description) -> Bool {
  original = @original else @rom
  if @checks != description.checks or @board != description.board { return false }
  original.size == @rom.size and every address in 0..@rom.size {
    spare = spare_bits(description.spares, address)
    has_keep_line = covers(description.kept, address)
    differs = @rom[address] != original[address]
    @permitted[address] == (if has_keep_line or differs { 0 } else { spare })
      and @held_back.has(address) == (spare != 0 and not has_keep_line and differs)
  }
}

// Recomputes every check from the candidate's bytes, with nothing kept from the search.
pub fn Job.accepts(self, candidate: [u8]) -> Bool {
  claim result
    == (@differs_as_permitted(candidate)
      and every check in @checks { checksums.holds(check, candidate) })

  // A byte with no permitted bits, such as one of the restorer's own, is kept exactly.
  claim if result {
    every address in 0..@rom.size {
      if @permitted[address] == 0 { candidate[address] == @rom[address] }
    }
  }

  if candidate.size != @rom.size { return false }
  for address, byte in candidate {
    if (byte ^ @rom[address]) & ~@permitted[address] != 0 { return false }
  }

  @checks.all(check => check.passes(candidate))
}

spec fn Job.differs_as_permitted(self, candidate: [u8]) -> Bool {
  candidate.size == @rom.size and every address in 0..@rom.size {
    (candidate[address] ^ @rom[address]) & ~@permitted[address] == 0
  }
}

// Returns the bytes that are held back, and have a say in a check with one of these names.
pub fn Job.held_back_from(self, names: [Text]) -> List<Span> {
  claim @lists_held_back(result, names)

  is_read = read_flags(@checks, names, @rom.size)
  join_neighbors(@held_back.filter(address => is_read[address]), @board)
}

pub spec fn Job.lists_held_back(self, spans: [Span], names: [Text]) -> Bool {
  are_joined(spans, @board) and every address: Size {
    covers(spans, address) == (@held_back.has(address) and any_reads(@checks, names, address))
  }
}

spec fn any_reads(checks: [Check], names: [Text], address: Int) -> Bool {
  any check in checks { names.has(check.name) and checksums.reads(check, address) }
}

fn read_flags(checks: [Check], names: [Text], rom_size: Size) -> List<Bool> {
  claim result.size == rom_size
  claim every address in 0..rom_size { result[address] == any_reads(checks, names, address) }

  named = Set.of(names)
  var flags = List.filled(rom_size, false)
  for done, check in checks {
    invariant every address in 0..rom_size {
      flags[address] == any_reads(checks[..done], names, address)
    }

    if named.has(check.name) { mark_spans(edit flags, check.footprint()) }
  }

  flags
}

fn mark_spans(edit flags: [Bool], spans: [Span]) {
  claim every address in 0..flags.size {
    flags[address] == ((old flags)[address] or covers(spans, address))
  }

  for span in spans { flags[span.start..span.end].fill(true) }
}

fn join_neighbors(addresses: [Size], board: Board) -> List<Span> {
  proved require is_rising(addresses)
  claim are_joined(result, board)
  claim every address: Size { covers(result, address) == addresses.has(address) }

  var spans = List<Span>()
  for address in addresses {
    if spans.last()?.end == address and not board.starts_chip(address) {
      spans[spans.size - 1].end += 1
    } else {
      spans.push(Span { start: address, end: address + 1 })
    }
  }

  spans
}

spec fn is_rising(addresses: [Size]) -> Bool {
  every j in 0..addresses.size {
    every i in 0..j { addresses[i] < addresses[j] }
  }
}

// The spans rise, and only touch where one chip's file meets the next. None runs across that.
spec fn are_joined(spans: [Span], board: Board) -> Bool {
  (every at in 1..spans.size {
    spans[at - 1].end < spans[at].start
      or (spans[at - 1].end == spans[at].start and board.starts_chip(spans[at].start))
  })
    and every span in spans {
      every chip in board.chips { not (span.start < chip.span.start < span.end) }
    }
}

spec fn covers(spans: [Span], address: Int) -> Bool {
  any span in spans { span.start <= address < span.end }
}

// The union of the masks of all the spare spans that hold this address.
spec fn spare_bits(spares: [Spare], address: Int) -> u8 {
  last = spares.last() else return 0
  earlier = spare_bits(spares[..spares.size - 1], address)
  if last.span.start <= address < last.span.end { earlier | last.mask } else { earlier }
}

fn spare_masks(spares: [Spare], rom_size: Size) -> List<u8> {
  claim result.size == rom_size
  claim every address in 0..rom_size { result[address] == spare_bits(spares, address) }

  var masks = List.filled(rom_size, u8(0))
  for spare in spares {
    for edit mask in masks[spare.span.start..spare.span.end] { mask |= spare.mask }
  }

  masks
}

fn forbid_spans(edit permitted: [u8], kept: [Span]) {
  claim every address in 0..permitted.size {
    permitted[address] == if covers(kept, address) { 0 } else { (old permitted)[address] }
  }

  for span in kept { permitted[span.start..span.end].fill(0) }
}

// Returns the addresses that had bits to lose.
fn forbid_differences(edit permitted: [u8], rom: [u8], original: [u8]) -> List<Size> {
  require rom.size == permitted.size, original.size == permitted.size
  claim every address in 0..permitted.size {
    permitted[address]
      == if rom[address] != original[address] { 0 } else { (old permitted)[address] }
  }

  claim is_rising(result) and every address in result { address < rom.size }
  claim every address in 0..permitted.size {
    result.has(address) == (rom[address] != original[address] and (old permitted)[address] != 0)
  }

  var held_back = List<Size>()
  for address in 0..permitted.size {
    if rom[address] != original[address] and permitted[address] != 0 {
      permitted[address] = 0
      held_back.push(address)
    }
  }

  held_back
}

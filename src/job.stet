// What the restorer asked for, and the final test of any answer. The solver only proposes a ROM:
// whether it's used is decided here.
import ./checks { Check, Span }
import ./checksums
import ./description { Description, Spare }

pub type Job {
  pub readonly rom: List<u8>,
  pub readonly checks: List<Check>,
  pub readonly permitted: List<u8>,  // the bits that may change in each byte of the ROM
}
  claim @permitted.size == @rom.size

// `original` is the ROM from before the restorer's patch. If that isn't known, pass `rom` again.
pub fn Job.new(rom: [u8], original: [u8], description: Description) -> Job {
  require original.size == rom.size
  claim result.rom == rom and result.obeys(description, original)

  var permitted = spare_masks(description.spares, rom.size)
  forbid_spans(edit permitted, description.kept)
  forbid_differences(edit permitted, rom, original)
  Job { rom, checks: description.checks, permitted }
}

// The job has all the checks, and may change just the spare bits outside the restorer's own patch.
pub spec fn Job.obeys(self, description: Description, original: [u8]) -> Bool {
  @checks == description.checks and original.size == @rom.size and every address in 0..@rom.size {
    is_own_patch = is_kept(description.kept, address) or @rom[address] != original[address]
    @permitted[address] == if is_own_patch { 0 } else { spare_bits(description.spares, address) }
  }
}

// Recomputes every check from the candidate's bytes, with nothing kept from the search.
pub fn Job.accepts(self, candidate: [u8]) -> Bool {
  claim result
    == (@differs_as_permitted(candidate)
      and every check in @checks { checksums.holds(check, candidate) })

  // A byte with no permitted bits, such as one of the restorer's own, is kept exactly.
  claim if result {
    every address in 0..@rom.size {
      if @permitted[address] == 0 { candidate[address] == @rom[address] }
    }
  }

  if candidate.size != @rom.size { return false }
  for address, byte in candidate {
    if (byte ^ @rom[address]) & ~@permitted[address] != 0 { return false }
  }

  @checks.all(check => check.passes(candidate))
}

spec fn Job.differs_as_permitted(self, candidate: [u8]) -> Bool {
  candidate.size == @rom.size and every address in 0..@rom.size {
    (candidate[address] ^ @rom[address]) & ~@permitted[address] == 0
  }
}

spec fn is_kept(kept: [Span], address: Int) -> Bool {
  any span in kept { span.start <= address < span.end }
}

// The union of the masks of all the spare spans that hold this address.
spec fn spare_bits(spares: [Spare], address: Int) -> u8 {
  last = spares.last() else return 0
  earlier = spare_bits(spares[..spares.size - 1], address)
  if last.span.start <= address < last.span.end { earlier | last.mask } else { earlier }
}

fn spare_masks(spares: [Spare], rom_size: Size) -> List<u8> {
  claim result.size == rom_size
  claim every address in 0..rom_size { result[address] == spare_bits(spares, address) }

  var masks = List.filled(rom_size, u8(0))
  for spare in spares {
    for edit mask in masks[spare.span.start..spare.span.end] { mask |= spare.mask }
  }

  masks
}

fn forbid_spans(edit permitted: [u8], kept: [Span]) {
  claim every address in 0..permitted.size {
    permitted[address] == if is_kept(kept, address) { 0 } else { (old permitted)[address] }
  }

  for span in kept { permitted[span.start..span.end].fill(0) }
}

fn forbid_differences(edit permitted: [u8], rom: [u8], original: [u8]) {
  require rom.size == permitted.size, original.size == permitted.size
  claim every address in 0..permitted.size {
    permitted[address]
      == if rom[address] != original[address] { 0 } else { (old permitted)[address] }
  }

  for address in 0..permitted.size {
    if rom[address] != original[address] { permitted[address] = 0 }
  }
}

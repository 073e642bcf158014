// A slow and obvious version of the checks, and random ones to try it on. It shares only types with
// the program.
import random
import ./checks { ByteOrder, Check, Crc, Expected, Finish, Formula, Span, Sum }

fn number(bytes: [u8], order: ByteOrder) -> Int {
  var value = 0
  for byte in if order == :big { copy bytes } else { bytes.reversed() } {
    value = value * 256 + byte
  }

  value
}

fn plain_crc(bytes: [u8], width: Int, init: Int, parameters: Crc) -> Int {
  var register = init
  for byte in bytes {
    for step in 0..8 {
      bit = (Int(byte) >> if parameters.is_reflected { step } else { 7 - step }) & 1
      top = register >> (width - 1)
      register = register * 2 % (1 << width)
      if top != bit { register ^= Int(parameters.poly) }
    }
  }

  if parameters.is_reflected {
    var mirrored = 0
    for bit in 0..width { mirrored = mirrored * 2 + ((register >> bit) & 1) }
    register = mirrored
  }

  register ^ Int(parameters.xor_out)
}

pub fn checksum(check: Check, rom: [u8]) -> Int {
  var bytes = List<u8>(), total = Int(check.init)
  for span in check.spans { bytes.extend(rom[span.start..span.end]) }
  modulus = 1 << (8 * check.size)
  match check.formula {
    :sum(sum) => {
      for word in bytes.chunks(sum.word_size) { total += number(word, check.order) }
      match sum.finish {
        :plain => total % modulus
        :negated => (-total).floor_mod(modulus)
        :inverted => modulus - 1 - total % modulus
      }
    }
    :xor => {
      for word in bytes.chunks(check.size) { total ^= number(word, check.order) }
      total
    }
    :crc(parameters) => plain_crc(bytes, 8 * check.size, total, parameters)
  }
}

pub fn passes(check: Check, rom: [u8]) -> Bool {
  checksum(check, rom) == match check.expected {
    :constant(value) => Int(value)
    :stored(start) => number(rom[start..start + check.size], check.order)
  }
}

// Makes any kind of check of up to `max_size` bytes, for a ROM that's at least that long.
pub fn random_check(edit rng: random.Rng, name: Str, rom_size: Int, max_size: Int) -> Check {
  size = 1 + rng.below(max_size)
  modulus = 1 << (8 * size)
  word_size = if rng.chance(0.3) { size } else { 1 }
  (formula, step) = match rng.below(4) {
    0 | 1 => (Formula.sum(Sum { word_size, finish: Finish.all[rng.below(3)] }), word_size)
    2 => (Formula.xor, size)
    else => {
      poly = u32(rng.below(modulus))
      xor_out = u32(rng.below(modulus))
      (Formula.crc(Crc { poly, is_reflected: rng.chance(0.5), xor_out }), 1)
    }
  }

  var spans = List<Span>()
  for _ in 0..1 + rng.below(2) {
    length = step * (1 + rng.below(rom_size / step))
    start = rng.below(rom_size - length + 1)
    spans.push(Span { start, end: start + length })
  }

  expected = if rng.chance(0.5) {
    Expected.constant(u32(rng.below(modulus)))
  } else {
    Expected.stored(rng.below(rom_size - size + 1))
  }

  order = ByteOrder.all[rng.below(2)]
  Check { name, formula, size, spans, expected, order, init: u32(rng.below(modulus)) }
}

// Tries every setting of the permitted bits.
pub fn can_pass(checks: [Check], rom: [u8], permitted: [u8]) -> Bool {
  var bits = List<(Int, u8)>()
  for address, mask in permitted {
    for bit in 0..8 {
      if (mask >> bit) & 1 == 1 { bits.push((address, u8(1) << bit)) }
    }
  }

  for setting in 0..1 << bits.size {
    var changed = copy rom
    for position, (address, bit) in bits {
      if (setting >> position) & 1 == 1 { changed[address] ^= bit }
    }

    if checks.all(check => passes(check, changed)) { return true }
  }

  false
}

// Makes a random check that this ROM passes. It sets `init` or `xor_out` to suit a stored value.
pub fn passing_check(edit rng: random.Rng, name: Str, rom: [u8], max_size: Int) -> Check {
  var check = random_check(edit rng, name, rom.size, max_size)
  computed = checksum(check, rom)
  :stored(start) = check.expected else return Check { ..check, expected: :constant(u32(computed)) }
  stored = number(rom[start..start + check.size], check.order)
  match check.formula {
    :sum(sum) => {
      shortfall = if sum.finish == :plain { stored - computed } else { computed - stored }
      check.init = u32((Int(check.init) + shortfall).floor_mod(1 << (8 * check.size)))
    }
    :xor => check.init ^= u32(stored ^ computed)
    :crc(crc) => check.formula = :crc(Crc { ..crc, xor_out: crc.xor_out ^ u32(stored ^ computed) })
  }

  check
}

pub data Puzzle { rom: List<u8>, permitted: List<u8>, checks: List<Check> }

// Makes a puzzle that's small enough for `can_pass`. It starts from a ROM that passes, and
// scrambles the permitted bits. Half of the time it flips one more bit, which often leaves no
// solution.
pub fn small_puzzle(edit rng: random.Rng) -> Puzzle {
  var rom = rng.bytes(6), permitted = List.filled(6, u8(0))
  checks = List.filled_by(1 + rng.below(4), i => passing_check(edit rng, "c{i}", rom, max_size: 2))
  while rng.chance(0.9) {
    address = rng.below(rom.size)
    mask = [u8(0xff), 0x0f, 0x01, 0x80, 0x12, 0x2c][rng.below(6)] & ~permitted[address]
    if permitted.sum(bits => bits.count_ones()) + mask.count_ones() > 10 { break }
    permitted[address] |= mask
    rom[address] ^= mask & u8(rng.below(256))
  }

  if rng.chance(0.5) { rom[rng.below(rom.size)] ^= u8(1) << rng.below(8) }
  Puzzle { rom, permitted, checks }
}

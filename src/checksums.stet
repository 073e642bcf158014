// What each checksum is, a byte or a bit at a time. None of this is built. The code in `checks` is
// proved to give the same values, so the two mustn't share any arithmetic.
import ./checks { ByteOrder, Check, Crc }
import ./ranges { Range, Strand }

pub spec fn holds(check: Check, rom: [u8]) -> Bool { computed(check, rom) == expected(check, rom) }

pub spec fn reads(check: Check, address: Int) -> Bool {
  (check.expected is :stored(stored) and is_in(stored, address))
    or any range in check.ranges { is_in(range, address) }
}

pub spec fn is_in(range: Range, address: Int) -> Bool {
  match range {
    :straight(span) => span.start <= address < span.end
    :woven(weave) => any strand in weave.strands { strand.span.start <= address < strand.span.end }
  }
}

// No other byte has a say in whether a check passes.
pub proof fn only_reads_matter(check: Check, one: [u8], other: [u8]) {
  require one.size == other.size
  require every at in 0..one.size {
    if reads(check, at) { one[at] == other[at] }
  }

  claim holds(check, one) == holds(check, other)

  if check.expected is :stored(stored) { same_bytes(stored, one, other) }
  prove every range in check.ranges { bytes_of(range, one) == bytes_of(range, other) } by {
    same_bytes(range, one, other)
  }
}

proof fn same_bytes(range: Range, one: [u8], other: [u8]) {
  require one.size == other.size
  require every at in 0..one.size {
    if is_in(range, at) { one[at] == other[at] }
  }

  claim bytes_of(range, one) == bytes_of(range, other)
}

pub spec fn expected(check: Check, rom: [u8]) -> Int {
  match check.expected {
    :constant(value) => Int(value)
    :stored(range) => {
      bytes = bytes_of(range, rom)
      if check.order == :big { big_endian(bytes) } else { little_endian(bytes) }
    }
  }
}

pub spec fn computed(check: Check, rom: [u8]) -> Int {
  total = Int(total_after(check, rom, check.ranges.size))
  modulus = 1 << (8 * check.size)
  match check.formula {
    :sum(sum) => match sum.finish {
      :plain => total % modulus
      :negated => (modulus - total % modulus) % modulus
      :inverted => modulus - 1 - total % modulus
    }
    :xor => total % modulus
    :crc(crc) => {
      register = total_after(check, rom, check.ranges.size)
      output = if crc.is_reflected { mirrored(register, check.size) } else { register }
      Int(output ^ crc.xor_out) % modulus
    }
  }
}

// The running total or the CRC's register, once the first `count` ranges have been read.
pub spec fn total_after(check: Check, rom: [u8], count: Int) -> u32 {
  require count <= check.ranges.size

  if count <= 0 { return check.init }
  earlier = total_after(check, rom, count - 1)
  bytes = bytes_of(check.ranges[count - 1], rom)
  match check.formula {
    :sum(sum) => words_after(
      Words { combining: :adding, size: sum.word_size, order: check.order },
      earlier,
      bytes,
      bytes.size,
    )
    :xor => words_after(
      Words { combining: :xoring, size: check.size, order: check.order },
      earlier,
      bytes,
      bytes.size,
    )
    :crc(crc) => register_after(crc, check.size, earlier, bytes, bytes.size)
  }
}

// A description never names a byte that's outside its ROM.
pub spec fn bytes_of(range: Range, rom: [u8]) -> [u8] {
  match range {
    :straight(span) => if span.end <= rom.size { rom[span.start..span.end] } else { [] }
    :woven(weave) => range_list(0, weave.size).map(place => byte_at(weave.strands, rom, place))
  }
}

pub spec fn byte_at(strands: [Strand], rom: [u8], place: Int) -> u8 {
  last = strands.last() else return 0
  address = address_at(last, place) else return byte_at(strands[..strands.size - 1], rom, place)
  rom.get(address) else 0
}

pub spec fn address_at(strand: Strand, place: Int) -> Int? {
  distance = place - strand.first
  if distance < 0 or distance % strand.step != 0 { return none }
  address = strand.span.start + distance / strand.step
  if address < strand.span.end { address } else { none }
}

pub type Combining = adding | xoring

pub spec fn Combining.apply(self, a: u32, b: u32) -> u32 {
  if self == :adding { a +% b } else { a ^ b }
}

pub data Words { combining: Combining, size: checks.WordSize, order: ByteOrder }

// What a byte is worth at this offset from the start of the first word.
pub spec fn Words.worth(self, byte: u32, offset: Int) -> u32 { in_place(byte, @place(offset)) }

// The lowest byte of a word has place 0.
pub spec fn Words.place(self, offset: Int) -> Int {
  if @order == :little { offset % @size } else { @size - 1 - offset % @size }
}

pub spec fn in_place(byte: u32, place: Int) -> u32 {
  match place {
    0 => byte
    1 => byte *% 0x100
    2 => byte *% 0x1_0000
    else => byte *% 0x100_0000
  }
}

pub spec fn words_after(words: Words, start: u32, bytes: [u8], count: Int) -> u32 {
  require count <= bytes.size

  if count <= 0 { return start }
  earlier = words_after(words, start, bytes, count - 1)
  words.combining.apply(earlier, words.worth(u32(bytes[count - 1]), count - 1))
}

// This is the shift register by which catalogs of CRCs define them.
pub spec fn register_after(
  crc: Crc,
  size: checks.WordSize,
  start: u32,
  bytes: [u8],
  count: Int,
) -> u32 {
  require count <= bytes.size

  if count <= 0 { return start }
  byte = bytes[count - 1]
  earlier = register_after(crc, size, start, bytes, count - 1)
  fed(earlier, if crc.is_reflected { byte.reverse_bits() } else { byte }, crc.poly, size)
}

pub spec fn fed(register: u32, byte: u8, poly: u32, size: checks.WordSize) -> u32 {
  shifted(register ^ (u32(byte) <<% (8 * size - 8)), poly, size, 8)
}

pub spec fn shifted(register: u32, poly: u32, size: checks.WordSize, bits: Int) -> u32 {
  if bits <= 0 { return register }
  shifted_once(shifted(register, poly, size, bits - 1), poly, size)
}

pub spec fn shifted_once(register: u32, poly: u32, size: checks.WordSize) -> u32 {
  if (register >> (8 * size - 1)) & 1 == 1 { (register <<% 1) ^ poly } else { register <<% 1 }
}

// Reverses the bits of the lowest `size` bytes, and drops the rest.
pub spec fn mirrored(value: u32, size: checks.WordSize) -> u32 {
  value.reverse_bits() >> (32 - 8 * size)
}

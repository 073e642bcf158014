// A ROM's self-tests, and how each one is computed.
part proofs/checks

import crc
import ./checksums { Combining, Words, in_place, mirrored }
import ./ranges { Range, spans_of }

// The addresses from `start` up to, but not including, `end`.
pub data Span { start: Size, end: Size } where start < end

pub fn Span.size(self) -> Size { @end - @start }

pub fn Span.has(self, address: Int) -> Bool { @start <= address < @end }

pub fn Span.overlaps(self, other: Span) -> Bool { @start < other.end and other.start < @end }

pub const max_word_size = 4  // in bytes

pub type WordSize = Int where 1 <= it <= max_word_size
pub type ByteOrder = big | little

// What's done to a sum before it's compared.
pub type Finish = plain | negated | inverted

// `word_size` is 1 for a sum of bytes, or else the size of the checksum itself.
pub data Sum { word_size: WordSize = 1, finish: Finish = :plain }

// These are written as catalogs of CRCs write them, so `poly` is never reflected.
pub data Crc { poly: u32, is_reflected: Bool = false, xor_out: u32 = 0 }

pub type Formula = sum(Sum) | xor | crc(Crc)

// A checksum is compared with a constant, or with the value that the ROM stores in as many bytes.
pub type Expected = constant(u32) | stored(Range)

pub data Check {
  name: Text,
  formula: Formula,
  size: WordSize,
  ranges: List<Range>,  // These are read in order, and may overlap. Each holds whole words.
  expected: Expected,
  order: ByteOrder = :big,  // of the words that are read, and of the stored value
  init: u32 = 0,
} where if expected is :stored(range) { range.size() == size }

pub fn Check.width(self) -> Int { 8 * @size }

// Returns how many bytes the formula reads at a time.
pub fn Check.word_size(self) -> WordSize {
  match @formula {
    :sum(sum) => sum.word_size
    :xor => @size
    :crc(_) => 1
  }
}

pub fn Check.stored_spans(self) -> List<Span> {
  :stored(range) = @expected else return []
  spans_of([range])
}

// Returns every span that has a say in whether the check passes.
pub fn Check.footprint(self) -> List<Span> {
  claim every address: Size {
    checksums.reads(self, address) == any span in result { span.start <= address < span.end }
  }

  spans_of(@ranges) + @stored_spans()
}

pub fn Check.passes(self, rom: [u8]) -> Bool {
  claim result == checksums.holds(self, rom)

  @computed_value(rom) == @expected_value(rom)
}

pub fn Check.expected_value(self, rom: [u8]) -> u32 {
  claim result == checksums.expected(self, rom)

  match @expected {
    :constant(value) => value
    :stored(range) => range.with_bytes(rom, bytes => @order.word_of(bytes))
  }
}

fn ByteOrder.word_of(self, bytes: [u8]) -> u32 {
  require 1 <= bytes.size <= max_word_size
  claim result == if self == :big { big_endian(bytes) } else { little_endian(bytes) }

  var value = u32(0)
  for offset, byte in bytes { value |= u32(byte) << @shift(offset, bytes.size) }
  value
}

pub fn Check.computed_value(self, rom: [u8]) -> u32 {
  claim result == checksums.computed(self, rom)

  value = match @formula {
    :sum(sum) => sum.finish.applied_to(@sum_total(sum, rom))
    :xor => @xor_value(rom)
    :crc(parameters) => {
      reflected = @reflected_register(parameters, rom)
      output = if parameters.is_reflected { reflected } else { reflect(reflected, @width()) }
      proof reflect_mirrors(reflected, @size)
      proof mirrors_back(checksums.total_after(self, rom, @ranges.size), parameters.xor_out, @size)
      output ^ parameters.xor_out
    }
  }

  proof mask_is_modulus(value, @size)
  proof finishes(checksums.total_after(self, rom, @ranges.size), @size)
  value & low_bits(@width())
}

// Returns how far left a byte is shifted in its word. `offset` counts from any word's start.
pub fn ByteOrder.shift(self, offset: Size, word_size: WordSize) -> Int {
  position = offset % word_size
  match self {
    :big => 8 * (word_size - 1 - position)
    :little => 8 * position
  }
}

pub fn low_bits(width: Int) -> u32 {
  require 1 <= width <= 32

  u32.max_value() >> (32 - width)
}

// Reverses the lowest `width` bits.
pub fn reflect(value: u32, width: Int) -> u32 {
  require 1 <= width <= 32

  value.reverse_bits() >> (32 - width)
}

fn Finish.applied_to(self, total: u32) -> u32 {
  match self {
    :plain => total
    :negated => u32(0) -% total
    :inverted => ~total
  }
}

fn Check.sum_total(self, sum: Sum, rom: [u8]) -> u32 {
  proved require @formula == :sum(sum)
  claim result == checksums.total_after(self, rom, @ranges.size)

  var total = @init
  for range in @ranges {
    total = range.with_bytes(rom, bytes => add_words(total, bytes, sum.word_size, @order))
  }

  total
}

fn Check.xor_value(self, rom: [u8]) -> u32 {
  proved require @formula == :xor
  claim result == checksums.total_after(self, rom, @ranges.size)

  var total = @init
  for range in @ranges {
    total = range.with_bytes(rom, bytes => xor_words(total, bytes, @size, @order))
  }

  total
}

fn add_words(start: u32, bytes: [u8], size: WordSize, order: ByteOrder) -> u32 {
  spec words = Words { combining: :adding, size, order }
  claim result == checksums.words_after(words, start, bytes, bytes.size)

  var total = start
  for lane, subtotal in add_lanes(bytes) {
    invariant total == merged(words, start, bytes, bytes.size, lane)

    proof shift_is_worth(words, subtotal, lane)
    if subtotal == 0 { continue }  // A short range leaves most lanes empty.
    total = total +% (subtotal <<% order.shift(lane, size))
  }

  proof merged_is_total(words, start, bytes, bytes.size)
  total
}

fn xor_words(start: u32, bytes: [u8], size: WordSize, order: ByteOrder) -> u32 {
  spec words = Words { combining: :xoring, size, order }
  claim result == checksums.words_after(words, start, bytes, bytes.size)

  var total = start
  for lane, subtotal in xor_lanes(bytes) {
    invariant total == merged(words, start, bytes, bytes.size, lane)

    proof shift_is_worth(words, u32(subtotal), lane)
    if subtotal == 0 { continue }
    total ^= u32(subtotal) <<% order.shift(lane, size)
  }

  proof merged_is_total(words, start, bytes, bytes.size)
  total
}

// Of std's CRCs, only the reflected `update_portable` is proved for any polynomial. So the other
// kind uses it too, on bytes that are reversed.
fn Check.reflected_register(self, parameters: Crc, rom: [u8]) -> u32 {
  proved require @formula == :crc(parameters)
  claim result == mirrored(checksums.total_after(self, rom, @ranges.size), @size)

  tables = crc.Crc.of(reflect(parameters.poly, @width()))
  var register = reflect(@init, @width())
  for done, range in @ranges {
    invariant register == mirrored(checksums.total_after(self, rom, done), @size)

    spec bytes = checksums.bytes_of(range, rom)
    spec earlier = checksums.total_after(self, rom, done)
    proof registers_mirror(parameters, @size, earlier, bytes, bytes.size)
    prove checksums.total_after(self, rom, done + 1)
      == checksums.register_after(parameters, @size, earlier, bytes, bytes.size)
    register = range.with_bytes(rom, fed => update(tables, register, fed, parameters.is_reflected))
  }

  register
}

fn update(tables: crc.Crc, start: u32, bytes: [u8], is_reflected: Bool) -> u32 {
  proved require tables.has_valid_tables()
  claim result
    == crc.Crc.register_after(start, tables.polynomial(), as_fed(bytes, is_reflected), bytes.size)

  if is_reflected { return tables.update_portable(start, bytes) }
  var register = start, at = 0
  while at < bytes.size {
    end = min(at + reversal_size, bytes.size)
    piece = reverse_each(bytes[at..end])
    proof piece_continues(start, tables.polynomial(), as_fed(bytes, false), at, piece, end - at)
    register = tables.update_portable(register, piece)
    at = end
  }

  register
}

const reversal_size = 4096  // This many bytes stay in the processor's cache.

simd fn reverse_each(bytes: [u8]) -> List<u8> {
  claim result == bytes.map(byte => byte.reverse_bits())

  var reversed = copy bytes
  for edit byte in reversed { byte = byte.reverse_bits() }
  reversed
}

// Bytes are combined in vector lanes. Every word size divides this count, so all the bytes in a
// lane have the same place in their words.
const lane_count = 96

simd fn add_lanes(bytes: [u8]) -> [u32; lane_count] {
  claim every lane in 0..lane_count { result[lane] == lane_after(:adding, bytes, lane, bytes.size) }

  var totals = [u32(0); lane_count], at = 0
  while at + lane_count <= bytes.size {
    invariant every lane in 0..lane_count { totals[lane] == lane_after(:adding, bytes, lane, at) }

    proof lanes_take_row(:adding, bytes, at, lane_count)
    for lane in 0..lane_count { totals[lane] = totals[lane] +% u32(bytes[at + lane]) }
    at += lane_count
  }

  proof lanes_take_row(:adding, bytes, at, bytes.size - at)
  for lane, byte in bytes[at..] { totals[lane] = totals[lane] +% u32(byte) }
  totals
}

simd fn xor_lanes(bytes: [u8]) -> [u8; lane_count] {
  claim every lane in 0..lane_count { result[lane] == lane_after(:xoring, bytes, lane, bytes.size) }

  var totals = [u8(0); lane_count], at = 0
  while at + lane_count <= bytes.size {
    invariant every lane in 0..lane_count { totals[lane] == lane_after(:xoring, bytes, lane, at) }

    proof lanes_take_row(:xoring, bytes, at, lane_count)
    for lane in 0..lane_count { totals[lane] ^= bytes[at + lane] }
    at += lane_count
  }

  proof lanes_take_row(:xoring, bytes, at, bytes.size - at)
  for lane, byte in bytes[at..] { totals[lane] ^= byte }
  totals
}

// A ROM's self-tests, and how each one is computed.
import crc

// The addresses from `start` up to, but not including, `end`.
pub data Span { start: Size, end: Size } where start < end

pub fn Span.has(self, address: Int) -> Bool { @start <= address < @end }

pub fn Span.overlaps(self, other: Span) -> Bool { @start < other.end and other.start < @end }

pub const max_word_size = 4  // in bytes

pub type WordSize = Int where 1 <= it <= max_word_size
pub type ByteOrder = big | little

// What's done to a sum before it's compared.
pub type Finish = plain | negated | inverted

// `word_size` is 1 for a sum of bytes, or else the size of the checksum itself.
pub data Sum { word_size: WordSize = 1, finish: Finish = :plain }

// These are written as catalogs of CRCs write them, so `poly` is never reflected.
pub data Crc { poly: u32, is_reflected: Bool = false, xor_out: u32 = 0 }

pub type Formula = sum(Sum) | xor | crc(Crc)

// A checksum is compared with a constant, or with the value that the ROM stores at an address.
pub type Expected = constant(u32) | stored(Size)

pub data Check {
  name: Text,
  formula: Formula,
  size: WordSize,
  spans: List<Span>,  // These are read in order, and may overlap. Each holds whole words.
  expected: Expected,
  order: ByteOrder = :big,  // of the words that are read, and of the stored value
  init: u32 = 0,
}

pub fn Check.width(self) -> Int { 8 * @size }

// Returns how many bytes the formula reads at a time.
pub fn Check.word_size(self) -> WordSize {
  match @formula {
    :sum(sum) => sum.word_size
    :xor => @size
    :crc(_) => 1
  }
}

pub fn Check.stored_span(self) -> Span? {
  :stored(start) = @expected else return none
  Span { start, end: start + @size }
}

// Returns every span that has a say in whether the check passes.
pub fn Check.footprint(self) -> List<Span> {
  var spans = copy @spans
  if @stored_span() is some(stored) { spans.push(stored) }
  spans
}

pub fn Check.passes(self, rom: [u8]) -> Bool { @computed_value(rom) == @expected_value(rom) }

pub fn Check.expected_value(self, rom: [u8]) -> u32 {
  match @expected {
    :constant(value) => value
    :stored(start) => {
      var value = u32(0)
      for offset, byte in rom[start..start + @size] {
        value |= u32(byte) << @order.shift(offset, @size)
      }

      value
    }
  }
}

pub fn Check.computed_value(self, rom: [u8]) -> u32 {
  value = match @formula {
    :sum(sum) => @sum_value(sum, rom)
    :xor => @xor_value(rom)
    :crc(parameters) => @crc_register(parameters, rom) ^ parameters.xor_out
  }

  value & low_bits(@width())
}

// Returns how far left a byte is shifted in its word. `offset` counts from any word's start.
pub fn ByteOrder.shift(self, offset: Size, word_size: WordSize) -> Int {
  position = offset % word_size
  match self {
    :big => 8 * (word_size - 1 - position)
    :little => 8 * position
  }
}

pub fn low_bits(width: Int) -> u32 {
  require 1 <= width <= 32

  u32.max_value() >> (32 - width)
}

// Reverses the lowest `width` bits.
pub fn reflect(value: u32, width: Int) -> u32 {
  require 1 <= width <= 32

  value.reverse_bits() >> (32 - width)
}

fn Check.sum_value(self, sum: Sum, rom: [u8]) -> u32 {
  var total = @init
  for span in @spans {
    for lane, subtotal in add_lanes(rom[span.start..span.end]) {
      total = total +% (subtotal <<% @order.shift(lane, sum.word_size))
    }
  }

  match sum.finish {
    :plain => total
    :negated => u32(0) -% total
    :inverted => ~total
  }
}

fn Check.xor_value(self, rom: [u8]) -> u32 {
  var total = @init
  for span in @spans {
    for lane, subtotal in xor_lanes(rom[span.start..span.end]) {
      total ^= u32(subtotal) << @order.shift(lane, @size)
    }
  }

  total
}

fn Check.crc_register(self, parameters: Crc, rom: [u8]) -> u32 {
  if parameters.is_reflected {
    tables = crc.Crc.of(reflect(parameters.poly, @width()))
    var register = reflect(@init, @width())
    for span in @spans {
      register = tables.update_raw(register, rom[span.start..span.end])
    }

    register
  } else {
    tables = crc.HighCrc.of(parameters.poly, @width())
    var register = @init
    for span in @spans {
      register = tables.update_raw(register, rom[span.start..span.end])
    }

    register
  }
}

// Bytes are combined in vector lanes. Every word size divides this count, so all the bytes in a
// lane have the same place in their words.
const lane_count = 96

simd fn add_lanes(bytes: [u8]) -> [u32; lane_count] {
  var totals = [u32(0); lane_count], at = 0
  while at + lane_count <= bytes.size {
    for lane in 0..lane_count { totals[lane] = totals[lane] +% u32(bytes[at + lane]) }
    at += lane_count
  }

  for lane, byte in bytes[at..] { totals[lane] = totals[lane] +% u32(byte) }
  totals
}

simd fn xor_lanes(bytes: [u8]) -> [u8; lane_count] {
  var totals = [u8(0); lane_count], at = 0
  while at + lane_count <= bytes.size {
    for lane in 0..lane_count { totals[lane] ^= bytes[at + lane] }
    at += lane_count
  }

  for lane, byte in bytes[at..] { totals[lane] ^= byte }
  totals
}

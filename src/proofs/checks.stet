// Why the vector lanes and the CRC's tables give the values that `checksums` defines.
part of checks

// What one lane holds after `count` bytes.
spec fn lane_after(combining: Combining, bytes: [u8], lane: Int, count: Int) -> u32 {
  require count <= bytes.size

  if count <= 0 { return 0 }
  earlier = lane_after(combining, bytes, lane, count - 1)
  if (count - 1) % lane_count == lane {
    combining.apply(earlier, u32(bytes[count - 1]))
  } else {
    earlier
  }
}

// A row of bytes gives one to each lane that it reaches.
proof fn lanes_take_row(combining: Combining, bytes: [u8], at: Int, count: Int) {
  require 0 <= at, at % lane_count == 0, 0 <= count <= lane_count, at + count <= bytes.size
  claim every lane in 0..lane_count {
    earlier = lane_after(combining, bytes, lane, at)
    lane_after(combining, bytes, lane, at + count)
      == if lane < count { combining.apply(earlier, u32(bytes[at + lane])) } else { earlier }
  }

  if count > 0 { lanes_take_row(combining, bytes, at, count - 1) }
}

// The total once the first `lanes` lanes, as they are after `count` bytes, have gone into it.
spec fn merged(words: Words, start: u32, bytes: [u8], count: Int, lanes: Int) -> u32 {
  require count <= bytes.size

  if lanes <= 0 { return start }
  subtotal = lane_after(words.combining, bytes, lanes - 1, count)
  words.combining.apply(
    merged(words, start, bytes, count, lanes - 1),
    words.worth(subtotal, lanes - 1),
  )
}

proof fn worth_distributes(words: Words, total: u32, a: u32, b: u32, offset: Int) {
  require 0 <= offset
  claim words.combining.apply(total, words.worth(words.combining.apply(a, b), offset))
    == words.combining.apply(
      words.combining.apply(total, words.worth(a, offset)),
      words.worth(b, offset),
    )

  place = words.place(offset)
  prove in_place(a ^ b, place) == in_place(a, place) ^ in_place(b, place) by bits
  regroup(words.combining, total, in_place(a, place), in_place(b, place))
}

proof fn regroup(combining: Combining, total: u32, a: u32, b: u32) {
  claim combining.apply(total, combining.apply(a, b))
    == combining.apply(combining.apply(total, a), b)
}

proof fn order_is_free(combining: Combining, total: u32, a: u32, b: u32) {
  claim combining.apply(combining.apply(total, a), b)
    == combining.apply(combining.apply(total, b), a)
}

proof fn merged_takes_byte(words: Words, start: u32, bytes: [u8], at: Int, lanes: Int) {
  require 0 <= at < bytes.size, 0 <= lanes
  claim merged(words, start, bytes, at + 1, lanes)
    == if at % lane_count < lanes {
      words.combining.apply(
        merged(words, start, bytes, at, lanes),
        words.worth(u32(bytes[at]), at % lane_count),
      )
    } else {
      merged(words, start, bytes, at, lanes)
    }

  if lanes > 0 {
    merged_takes_byte(words, start, bytes, at, lanes - 1)
    earlier = merged(words, start, bytes, at, lanes - 1)
    subtotal = lane_after(words.combining, bytes, lanes - 1, at)
    worth_distributes(words, earlier, subtotal, u32(bytes[at]), lanes - 1)
    order_is_free(
      words.combining,
      earlier,
      words.worth(u32(bytes[at]), at % lane_count),
      words.worth(subtotal, lanes - 1),
    )
  }
}

proof fn merged_nothing(words: Words, start: u32, bytes: [u8], lanes: Int) {
  claim merged(words, start, bytes, 0, lanes) == start

  if lanes > 0 { merged_nothing(words, start, bytes, lanes - 1) }
}

proof fn lanes_keep_places(words: Words, byte: u32, at: Int) {
  require 0 <= at
  claim words.worth(byte, at % lane_count) == words.worth(byte, at)

  prove at % lane_count % words.size == at % words.size
}

proof fn merged_is_total(words: Words, start: u32, bytes: [u8], count: Int) {
  require 0 <= count <= bytes.size
  claim merged(words, start, bytes, count, lane_count)
    == checksums.words_after(words, start, bytes, count)

  if count == 0 {
    merged_nothing(words, start, bytes, lane_count)
  } else {
    merged_is_total(words, start, bytes, count - 1)
    merged_takes_byte(words, start, bytes, count - 1, lane_count)
    lanes_keep_places(words, u32(bytes[count - 1]), count - 1)
  }
}

proof fn shift_is_worth(words: Words, value: u32, offset: Size) {
  claim value <<% words.order.shift(offset, words.size) == words.worth(value, offset)
}

// The bytes that std's CRC is given.
spec fn as_fed(bytes: [u8], is_reflected: Bool) -> [u8] {
  if is_reflected { bytes } else { bytes.map(byte => byte.reverse_bits()) }
}

proof fn reflect_mirrors(value: u32, size: WordSize) {
  claim reflect(value, 8 * size) == mirrored(value, size)
}

proof fn mirrors_back(value: u32, xor_out: u32, size: WordSize) {
  claim (mirrored(mirrored(value, size), size) ^ xor_out) & low_bits(8 * size)
    == (value ^ xor_out) & low_bits(8 * size) by bits
  claim (value ^ xor_out) & low_bits(8 * size) == Int(value ^ xor_out) % (1 << (8 * size))
}

proof fn mask_is_modulus(value: u32, size: WordSize) {
  claim value & low_bits(8 * size) == Int(value) % (1 << (8 * size))
}

proof fn finishes(total: u32, size: WordSize) {
  spec modulus = 1 << (8 * size)
  claim Int(u32(0) -% total) % modulus == (modulus - Int(total) % modulus) % modulus

  claim Int(~total) % modulus == modulus - 1 - Int(total) % modulus
}

proof fn piece_continues(start: u32, poly: u32, whole: [u8], at: Int, piece: [u8], count: Int) {
  require 0 <= at, 0 <= count <= piece.size, at + count <= whole.size
  require every i in 0..count { piece[i] == whole[at + i] }
  claim crc.Crc.register_after(crc.Crc.register_after(start, poly, whole, at), poly, piece, count)
    == crc.Crc.register_after(start, poly, whole, at + count)

  if count > 0 { piece_continues(start, poly, whole, at, piece, count - 1) }
}

proof fn shift_mirrors(register: u32, poly: u32, size: WordSize) {
  claim mirrored(checksums.shifted_once(register, poly, size), size)
      == crc.Crc.shift_one_bit(mirrored(register, size), mirrored(poly, size)) by {
    cases size
  }
}

proof fn shifts_mirror(register: u32, poly: u32, size: WordSize, bits: Int) {
  claim mirrored(checksums.shifted(register, poly, size, bits), size)
    == crc.Crc.shift_bits(mirrored(register, size), mirrored(poly, size), bits)

  if bits > 0 {
    shifts_mirror(register, poly, size, bits - 1)
    shift_mirrors(checksums.shifted(register, poly, size, bits - 1), poly, size)
  }
}

proof fn byte_mirrors(register: u32, byte: u8, size: WordSize) {
  claim mirrored(register ^ (u32(byte) <<% (8 * size - 8)), size)
    == mirrored(register, size) ^ u32(byte.reverse_bits()) by bits
  claim byte.reverse_bits().reverse_bits() == byte by bits
}

// std's register is the mirror image of a catalog's.
proof fn registers_mirror(parameters: Crc, size: WordSize, start: u32, bytes: [u8], count: Int) {
  require 0 <= count <= bytes.size

  spec input = as_fed(bytes, parameters.is_reflected)
  claim mirrored(checksums.register_after(parameters, size, start, bytes, count), size)
    == crc.Crc.register_after(mirrored(start, size), mirrored(parameters.poly, size), input, count)

  if count > 0 {
    registers_mirror(parameters, size, start, bytes, count - 1)
    earlier = checksums.register_after(parameters, size, start, bytes, count - 1)
    read = bytes[count - 1]
    byte = if parameters.is_reflected { read.reverse_bits() } else { read }
    byte_mirrors(earlier, read, size)
    byte_mirrors(earlier, byte, size)
    shifts_mirror(earlier ^ (u32(byte) <<% (8 * size - 8)), parameters.poly, size, 8)
  }
}

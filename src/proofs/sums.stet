// Why nothing that's known about the sums rules out a solution.
part of sums

proof fn reach_grows(before: Reach, after: Reach, cell: Cell, weight: u32, total: u32, byte: u8) {
  spec signed = Int(i32.wrap(weight))
  spec most = cell.units(0xff)
  spec at_lowest = if signed < 0 { most } else { u32(0) }

  require before.allows(total)
  require after.lowest == before.lowest +% weight *% (at_lowest -% cell.units(cell.value))
  require after.extent == min(Int(before.extent) + signed.abs() * most, u32.max_value())
  require after.fixed_bits == before.fixed_bits & ((weight -% 1) & ~weight)

  claim after.allows(total +% weight *% cell.change_to(byte))

  units = cell.units(byte)
  prove units <= most and most <= 255 by bits
  low_bits_stay_clear(before.fixed_bits, total, weight, cell.change_to(byte))
  steps = if signed < 0 { most - units } else { units }
  above = total -% before.lowest
  distributes(weight, units, cell.units(cell.value))
  distributes(weight, at_lowest, cell.units(cell.value))
  distributes(weight, units, at_lowest)
  offsets_cancel(
    total,
    before.lowest,
    weight *% units,
    weight *% at_lowest,
    weight *% cell.units(cell.value),
  )
  prove total +% weight *% cell.change_to(byte) -% after.lowest
    == above +% weight *% (units -% at_lowest)
  prove weight *% (units -% at_lowest) == u32.wrap(signed.abs() * steps) by { cases signed < 0 }
  prove 0 <= signed.abs() * steps <= signed.abs() * most
}

proof fn distributes(factor: u32, a: u32, b: u32) {
  claim factor *% (a -% b) == factor *% a -% factor *% b
}

proof fn offsets_cancel(total: u32, lowest: u32, a: u32, b: u32, offset: u32) {
  claim total +% (a -% offset) -% (lowest +% (b -% offset)) == (total -% lowest) +% (a -% b)
}

// A multiple of the weight has the weight's low zeros.
proof fn low_bits_stay_clear(fixed_bits: u32, total: u32, weight: u32, change: u32) {
  require fixed_bits & (fixed_bits +% 1) == 0, total & fixed_bits == 0
  claim (total +% weight *% change) & (fixed_bits & ((weight -% 1) & ~weight)) == 0

  if weight != 0 {
    twos = weight.trailing_zeros()
    scaled_by_twos(weight, change)
    shifted_is_clear(weight, (weight >> twos) *% change)
  }

  clear_bits_add(fixed_bits, (weight -% 1) & ~weight, total, weight *% change)
}

pub proof fn scaled_by_twos(weight: u32, change: u32) {
  require weight != 0

  spec twos = weight.trailing_zeros()
  claim twos < 32 and (weight >> twos) & 1 == 1
  claim weight *% change == ((weight >> twos) *% change) <<% twos

  prove twos < 32 and weight == (weight >> twos) <<% twos and (weight >> twos) & 1 == 1 by bits
  shift_is_product(weight >> twos, twos)
  shift_is_product((weight >> twos) *% change, twos)
  factors_swap(weight >> twos, u32(1) <<% twos, change)
}

proof fn shift_is_product(value: u32, count: Int) {
  require 0 <= count < 32
  claim value <<% count == value *% (u32(1) <<% count) by { cases count }
}

pub proof fn factors_swap(a: u32, b: u32, c: u32) { claim (a *% b) *% c == (a *% c) *% b }

proof fn shifted_is_clear(weight: u32, value: u32) {
  require weight != 0
  claim (value <<% weight.trailing_zeros()) & ((weight -% 1) & ~weight) == 0 by bits
}

proof fn clear_bits_add(low: u32, other_low: u32, a: u32, b: u32) {
  require low & (low +% 1) == 0, other_low & (other_low +% 1) == 0
  require a & low == 0, b & other_low == 0
  claim (a +% b) & (low & other_low) == 0 by bits
}

spec fn good_bits(round: Int) -> u32 {
  match round {
    0 => 0x3
    1 => 0xf
    2 => 0xff
    3 => 0xffff
    else => 0xffff_ffff
  }
}

proof fn odd_square(odd: u32) {
  require odd & 1 == 1
  claim (odd *% odd) & 0x3 == 1

  half = odd >> 1
  prove odd == half *% 2 +% 1
  prove odd *% odd == (half *% half +% half) *% 4 +% 1
}

// If the product is 1 + e, the next one is 1 - e^2.
proof fn inverse_improves(odd: u32, inverse: u32, round: Int) {
  require 0 <= round < 4, (odd *% inverse) & good_bits(round) == 1
  claim (odd *% (inverse *% (u32(2) -% odd *% inverse))) & good_bits(round + 1) == 1

  product = odd *% inverse
  unit = good_bits(round) +% 1
  excess = product / unit
  prove product == excess *% unit +% 1 by { cases round }
  prove odd *% (inverse *% (u32(2) -% product)) == product *% (u32(2) -% product)
  prove product *% (u32(2) -% product) == u32(1) -% (excess *% excess) *% (unit *% unit) by {
    cases round
  }

  prove (u32(1) -% (excess *% excess) *% (unit *% unit)) & good_bits(round + 1) == 1 by {
    cases round
  }
}

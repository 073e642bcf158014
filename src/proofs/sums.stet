// Why nothing that's known about the sums rules out a solution.
part of sums

proof fn reach_grows(before: Reach, after: Reach, cell: Cell, weight: u32, total: u32, byte: u8) {
  spec signed = Int(i32.wrap(weight))
  spec most = cell.units(0xff)
  spec at_lowest = if signed < 0 { most } else { u32(0) }

  require before.allows(total)
  require after.lowest == before.lowest +% weight *% (at_lowest -% cell.units(cell.value))
  require after.extent == min(Int(before.extent) + signed.abs() * most, u32.max_value())
  require after.fixed_bits == before.fixed_bits & ((weight -% 1) & ~weight)

  claim after.allows(total +% weight *% cell.change_to(byte))

  units = cell.units(byte)
  prove units <= most and most <= 255 by bits
  low_bits_stay_clear(before.fixed_bits, total, weight, cell.change_to(byte))
  steps = if signed < 0 { most - units } else { units }
  distributes(weight, units, cell.units(cell.value))
  distributes(weight, at_lowest, cell.units(cell.value))
  distributes(weight, units, at_lowest)
  offsets_cancel(
    total,
    before.lowest,
    weight *% units,
    weight *% at_lowest,
    weight *% cell.units(cell.value),
  )
  prove weight *% (units -% at_lowest) == u32.wrap(signed.abs() * steps)
  prove 0 <= signed.abs() * steps <= signed.abs() * most
}

proof fn distributes(factor: u32, a: u32, b: u32) {
  claim factor *% (a -% b) == factor *% a -% factor *% b
}

proof fn offsets_cancel(total: u32, lowest: u32, a: u32, b: u32, offset: u32) {
  claim total +% (a -% offset) -% (lowest +% (b -% offset)) == (total -% lowest) +% (a -% b)
}

// A multiple of the weight has the weight's low zeros.
proof fn low_bits_stay_clear(fixed_bits: u32, total: u32, weight: u32, change: u32) {
  require fixed_bits & (fixed_bits +% 1) == 0, total & fixed_bits == 0
  claim (total +% weight *% change) & (fixed_bits & ((weight -% 1) & ~weight)) == 0

  if weight != 0 {
    twos = weight.trailing_zeros()
    scaled_by_twos(weight, change)
    shifted_is_clear(weight, (weight >> twos) *% change)
  }

  clear_bits_add(fixed_bits, (weight -% 1) & ~weight, total, weight *% change)
}

pub proof fn scaled_by_twos(weight: u32, change: u32) {
  require weight != 0

  spec twos = weight.trailing_zeros()
  claim twos < 32 and (weight >> twos) & 1 == 1
  claim weight *% change == ((weight >> twos) *% change) <<% twos

  prove twos < 32 and weight == (weight >> twos) <<% twos and (weight >> twos) & 1 == 1 by bits
}

pub proof fn factors_swap(a: u32, b: u32, c: u32) { claim (a *% b) *% c == (a *% c) *% b }

proof fn shifted_is_clear(weight: u32, value: u32) {
  require weight != 0
  claim (value <<% weight.trailing_zeros()) & ((weight -% 1) & ~weight) == 0 by bits
}

proof fn clear_bits_add(low: u32, other_low: u32, a: u32, b: u32) {
  require low & (low +% 1) == 0, other_low & (other_low +% 1) == 0
  require a & low == 0, b & other_low == 0
  claim (a +% b) & (low & other_low) == 0 by bits
}

spec fn good_bits(round: Int) -> u32 {
  match round {
    0 => 0x3
    1 => 0xf
    2 => 0xff
    3 => 0xffff
    else => 0xffff_ffff
  }
}

proof fn odd_square(odd: u32) {
  require odd & 1 == 1
  claim (odd *% odd) & 0x3 == 1
}

// If the product is 1 + e, the next one is 1 - e^2.
proof fn inverse_improves(odd: u32, inverse: u32, round: Int) {
  require 0 <= round < 4, (odd *% inverse) & good_bits(round) == 1
  claim (odd *% (inverse *% (u32(2) -% odd *% inverse))) & good_bits(round + 1) == 1

  product = odd *% inverse
  unit = good_bits(round) +% 1
  excess = product / unit
  prove product == excess *% unit +% 1 by { cases round }
  prove odd *% (inverse *% (u32(2) -% product)) == product *% (u32(2) -% product)
  prove product *% (u32(2) -% product) == u32(1) -% (excess *% excess) *% (unit *% unit)

  prove (u32(1) -% (excess *% excess) *% (unit *% unit)) & good_bits(round + 1) == 1
}

proof fn total_grows(addends: [Addend], last: Addend, changes: [u32]) {
  claim total_for(addends + [last], changes)
    == total_for(addends, changes) +% last.part_for(changes)
}

proof fn total_scales(addends: [Addend], scaled: [Addend], factor: u32, changes: [u32]) {
  require scaled.size == addends.size
  require every at, addend in addends {
    scaled[at].cell == addend.cell and scaled[at].weight == addend.weight *% factor
  }

  claim total_for(scaled, changes) == total_for(addends, changes) *% factor

  if addends.size > 0 {
    last = addends.size - 1
    total_scales(addends[..last], scaled[..last], factor, changes)
    factors_swap(addends[last].weight, factor, changes.get(addends[last].cell) else 0)
    distributes_over_sum(
      factor,
      total_for(addends[..last], changes),
      addends[last].part_for(changes),
    )
  }
}

proof fn distributes_over_sum(factor: u32, a: u32, b: u32) {
  claim (a +% b) *% factor == a *% factor +% b *% factor
  claim factor *% (a +% b) == factor *% a +% factor *% b
}

proof fn negated_product(factor: u32, weight: u32, change: u32) {
  claim (u32(0) -% factor *% weight) *% change == u32(0) -% factor *% (weight *% change)
}

proof fn subtracts_one_more(
  tail: [Addend],
  other: [Addend],
  done: Int,
  factor: u32,
  changes: [u32],
) {
  require 0 <= done < other.size

  spec negated = Addend { ..other[done], weight: u32(0) -% factor *% other[done].weight }
  claim total_for(tail + [negated], changes) +% factor *% total_for(other[..done + 1], changes)
    == total_for(tail, changes) +% factor *% total_for(other[..done], changes)

  total_grows(tail, negated, changes)
  negated_product(factor, other[done].weight, changes.get(other[done].cell) else 0)
  distributes_over_sum(factor, total_for(other[..done], changes), other[done].part_for(changes))
}

// The total's lowest `twos` bits are 0, and the next is `bit`.
spec fn has_parity(total: u32, twos: Int, bit: u32) -> Bool {
  0 <= twos < 32 and (total >> twos) <<% twos == total and (total >> twos) & 1 == bit
}

proof fn parities_add(a: u32, b: u32, twos: Int, a_bit: u32, b_bit: u32) {
  require has_parity(a, twos, a_bit), has_parity(b, twos, b_bit)
  claim has_parity(a +% b, twos, a_bit ^ b_bit) by bits
}

proof fn product_parity(weight: u32, change: u32, twos: Int) {
  require 0 <= twos < 32, twos <= weight.trailing_zeros()
  claim has_parity(
    weight *% change,
    twos,
    if weight.trailing_zeros() == twos { change & 1 } else { 0 },
  )

  if weight != 0 {
    own_twos = weight.trailing_zeros()
    scaled_by_twos(weight, change)
    odd_keeps_parity(weight >> own_twos, change)
    shifted_parity((weight >> own_twos) *% change, own_twos, twos)
  }
}

proof fn odd_keeps_parity(odd: u32, value: u32) {
  require odd & 1 == 1
  claim (odd *% value) & 1 == value & 1
}

proof fn shifted_parity(value: u32, count: Int, twos: Int) {
  require 0 <= twos <= count < 32
  claim has_parity(value <<% count, twos, if count == twos { value & 1 } else { 0 }) by bits
}

proof fn lowest_flip_is_parity(cell: Cell, flips: u8) {
  claim cell.shift() < 8
    and cell.change_to(cell.value ^ flips) & 1 == u32((flips >> cell.shift()) & 1) by bits
}

proof fn only_bit_toggles(toggle: Toggle, bit: Int, flips: u8, bits: Int) {
  require 0 <= bit < 8, 0 <= bits <= 8
  require every at in 0..8 {
    toggle.by_bit[at] == if at == bit { 1 } else { 0 }
  }

  claim toggle.part_for(flips, bits) == if bit < bits { u32((flips >> bit) & 1) } else { 0 }

  if bits > 0 { only_bit_toggles(toggle, bit, flips, bits - 1) }
}

proof fn parity_grows(
  total: u32,
  twos: Int,
  before: [Toggle],
  after: [Toggle],
  addend: Addend,
  cells: [Cell],
  flips: [u8],
) {
  require has_parity(total, twos, toggled_by(before, flips)), twos <= addend.weight.trailing_zeros()
  require if addend.weight.trailing_zeros() == twos {
    addend.cell < cells.size
      and after.size == before.size + 1
      and after[..before.size] == before
      and after[before.size].cell == addend.cell
      and every at in 0..8 {
        after[before.size].by_bit[at] == if at == cells[addend.cell].shift() { 1 } else { 0 }
      }
  } else {
    after == before
  }

  claim has_parity(
    total +% addend.part_for(changes_by(cells, flips)),
    twos,
    toggled_by(after, flips),
  )

  change = changes_by(cells, flips).get(addend.cell) else 0
  product_parity(addend.weight, change, twos)
  bit = if addend.weight.trailing_zeros() == twos { change & 1 } else { 0 }
  parities_add(total, addend.weight *% change, twos, toggled_by(before, flips), bit)
  if addend.weight.trailing_zeros() == twos {
    own_flips = flips.get(addend.cell) else 0
    lowest_flip_is_parity(cells[addend.cell], own_flips)
    only_bit_toggles(after[before.size], cells[addend.cell].shift(), own_flips, 8)
  }
}

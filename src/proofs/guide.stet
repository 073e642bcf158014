// Why a pin never rules out a solution.
part of guide

proof fn pin_finds_change(pin: Pin, weight: u32, fixed_bits: u32, change: u32, rest: u32) {
  require pin.twos == weight.trailing_zeros(), fixed_bits.count_ones() >= pin.twos + 8
  require fixed_bits & (fixed_bits +% 1) == 0, rest & fixed_bits == 0
  require 0 <= pin.twos <= 24, (weight >> pin.twos) *% pin.inverse == 1
  claim pin.change(weight *% change +% rest) == u8.wrap(change)

  odd = weight >> pin.twos
  sums.scaled_by_twos(weight, change)
  byte_survives(odd *% change, pin.twos, fixed_bits, rest)
  low_bytes_multiply((weight *% change +% rest) >> pin.twos, odd *% change, pin.inverse)
  sums.factors_swap(odd, change, pin.inverse)
}

proof fn byte_survives(value: u32, twos: Int, fixed_bits: u32, rest: u32) {
  require 0 <= twos <= 24, fixed_bits.count_ones() >= twos + 8
  require fixed_bits & (fixed_bits +% 1) == 0, rest & fixed_bits == 0
  claim u8.wrap(((value <<% twos) +% rest) >> twos) == u8.wrap(value)

  prove rest & (u32.max_value() >> (24 - twos)) == 0 by bits
}

proof fn low_bytes_multiply(a: u32, b: u32, factor: u32) {
  require u8.wrap(a) == u8.wrap(b)
  claim u8.wrap(a *% factor) == u8.wrap(b *% factor)
}

// What the search needs to know about the sums at each cell: which values can't lead to a solution,
// and which of the others is likeliest to. Only the first affects whether an answer is right.
part proofs/guide

import ./budget { Budget }
import ./equations { Addend, Cell, SumEquation }
import ./linear { Freedom }
import ./sums { Reach }

// A cell's part in one sum, and what the cells after it can still add to that sum.
pub type Term {
  pub readonly sum: Size,
  pub readonly weight: u32,
  pub readonly later: Reach,
  center: u32,
  sharpness: F32,
  can_rest: Bool,  // whether the later cells are probably free to stay as they are
}

// Estimates how unlikely the later cells are to add exactly `rest`, as a negative logarithm. Forced
// bits fall at random, so the best chance is near the middle of what those cells can reach.
pub inline fn Term.risk(self, rest: u32) -> F32 {
  if rest == 0 and @can_rest { return 0.0 }
  distance = F32(i32.wrap(rest -% @center))
  distance * distance * @sharpness
}

// A sum that leaves a cell only one value, since no later cell can change those bits of it.
pub type Pin { pub readonly sum: Size, twos: Int, inverse: u32 }

// Returns the cell's change in units, modulo 256, given what the sum still lacks.
pub inline fn Pin.change(self, lack: u32) -> u8 { u8.wrap((lack >> @twos) *% @inverse) }

// A cell's terms are those from `first_term` up to `end_term`.
pub data Level { first_term: Size, end_term: Size, pin: Pin? }

pub data Guide { levels: List<Level>, terms: List<Term> }

pub fn Guide.new(
  cells: [Cell],
  freedoms: [Freedom],
  equations: [SumEquation],
  edit budget: Budget,
) -> Guide {
  // Each cell's terms go side by side, so room is made for them first.
  var term_counts = List.filled(cells.size, 0)
  for equation in equations {
    for addend in equation.addends { term_counts[addend.cell] += 1 }
  }

  var levels = List<Level>(), terms = List<Term>()
  for count in term_counts {
    budget.spend(1 + count)
    levels.push(Level { first_term: terms.size, end_term: terms.size, pin: none })
    terms.grow_by(count, Tail {}.term(sum: 0, weight: 0))
  }

  for sum, equation in equations {
    budget.spend(equation.addends.size)
    var tail = Tail {}
    for Addend { cell, weight } in reverse equation.addends {
      edit level = levels[cell]
      terms[level.end_term] = tail.term(sum, weight)
      level.end_term += 1
      if level.pin is none { level.pin = tail.pin(sum, weight) }
      tail.add(cells[cell], weight, forced_bits: cells[cell].mask & ~freedoms[cell].free_bits)
    }
  }

  Guide { levels, terms }
}

// What the last few cells add to one sum, if each of their bits is set by the toss of a coin.
type Tail {
  reach: Reach = Reach.new(),
  mean: u32 = 0,
  variance: F64 = 0.0,
  forced_bit_count: Int = 0,
}

// With a deviation of a quarter of the modulus or more, all totals are about as likely.
const flat_variance = F64(1 << 60)

fn Tail.add(edit self, cell: Cell, weight: u32, forced_bits: u8) {
  signed = Int(i32.wrap(weight))
  most_units = Int(cell.units(0xff))
  @reach.add(cell, weight)
  @mean = @mean +% u32.wrap(signed * (most_units - 2 * Int(cell.units(cell.value))) / 2)
  @variance += F64(signed) * F64(signed) * F64(most_units * (most_units + 2)) / 12.0
  @forced_bit_count += forced_bits.count_ones()
}

fn Tail.term(self, sum: Size, weight: u32) -> Term {
  sharpness = if 0.0 < @variance < flat_variance { F32(0.5 / @variance) } else { F32(0) }

  // One forced bit is the sum's own parity, which is already right if the sum is.
  Term { sum, weight, later: @reach, center: @mean, sharpness, can_rest: @forced_bit_count <= 1 }
}

fn Tail.pin(self, sum: Size, weight: u32) -> Pin? {
  // Whatever the later cells add, this cell's change can be read from the total.
  claim if result is some(pin) {
    pin.sum == sum and every change: u32 {
      every rest: u32 {
        if @reach.allows(rest) { pin.change(weight *% change +% rest) == u8.wrap(change) }
      }
    }
  }

  twos = weight.trailing_zeros()
  if @reach.fixed_bits.count_ones() < twos + 8 { return none }
  pin = Pin { sum, twos, inverse: sums.odd_inverse(weight >> twos) }
  prove every change: u32 {
    every rest: u32 {
      if @reach.allows(rest) { pin.change(weight *% change +% rest) == u8.wrap(change) }
    }
  } by {
    pin_finds_change(pin, weight, @reach.fixed_bits, change, rest)
  }

  pin
}

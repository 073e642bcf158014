// What can be known about the additive conditions before searching: the further equations that they
// imply, and the totals that a set of cells can reach.
part proofs/sums

import ./budget { Budget }
import ./equations {
  Addend, Cell, SumEquation, Toggle, XorEquation, changes_by, combined, toggled_by, total_for,
}

// Returns the equations, and after them some that they imply.
//
// Where several sums end on the same cells, those cells can't mend them all, so the earlier cells
// have to get the differences right. Eliminating cells from the last to the first makes each such
// difference an equation of its own, which the search can test as soon as it's settled.
pub fn with_implied(
  equations: [SumEquation],
  cell_count: Size,
  edit budget: Budget,
) -> List<SumEquation> {
  claim if succeeds {
    every equation in result { follows(equation, equations) }
  }

  var all = copy equations
  var rows = Rows { ending_at: List.filled(cell_count, List<Row>()) }
  for equation in equations {
    invariant rows.follow(equations)

    rows.file(Row { equation })
  }

  for cell in reverse 0..cell_count {
    invariant rows.follow(equations) and every equation in all { follows(equation, equations) }

    var ending_here = replace(edit rows.ending_at[cell], [])

    // The weight with the fewest factors of 2 divides the others. A short row keeps them short.
    chosen = ending_here.find_min_by(row => (row.last_weight().trailing_zeros(), -row.first_cell()))
      else continue
    var pivot = ending_here.swap_remove(chosen)
    twos = pivot.last_weight().trailing_zeros()
    budget.spend(pivot.equation.addends.size)

    // Dividing out the odd factor often leaves small weights, whose reach is a useful bound.
    pivot.multiply(odd_inverse(pivot.last_weight() >> twos))
    if pivot.is_implied { all.push(pivot.equation) }
    while ending_here.pop() is some(row) {
      invariant rows.follow(equations) and all_follow(ending_here, equations)

      factor = row.last_weight() >> twos
      rows.file(row.minus(pivot, factor, edit budget))
    }

    // An even weight can't change the low bits of its sum, which are left to the earlier cells.
    if twos > 0 {
      pivot.multiply(u32(1) << (32 - twos))
      pivot.is_implied = true
      rows.file(pivot)
    }
  }

  all.append(take rows.contradictions)
  all
}

// Any changes that meet all of the given equations meet this one too.
spec fn follows(equation: SumEquation, given: [SumEquation]) -> Bool {
  every changes: List<u32> {
    if every known in given { known.is_met_by(changes) } { equation.is_met_by(changes) }
  }
}

spec fn all_follow(rows: [Row], given: [SumEquation]) -> Bool {
  every row in rows { follows(row.equation, given) }
}

spec fn Rows.follow(self, given: [SumEquation]) -> Bool {
  (every rows in @ending_at { all_follow(rows, given) })
    and every equation in @contradictions { follows(equation, given) }
}

type Row { equation: SumEquation, is_implied: Bool = false }

// Each row waits under its last cell. One with no cells can only be met if its target is 0.
type Rows { ending_at: List<List<Row>>, contradictions: List<SumEquation> = [] }

fn Rows.file(edit self, take row: Row) {
  claim every given: List<SumEquation> {
    if (old self).follow(given) and follows(row.equation, given) { @follow(given) }
  }

  if row.equation.addends.last()?.cell is some(cell) {
    @ending_at[cell].push(row)
  } else if row.equation.target != 0 {
    @contradictions.push(row.equation)
  }
}

fn Row.first_cell(self) -> Size { @equation.addends[0].cell }

fn Row.last_weight(self) -> u32 { @equation.addends[@equation.addends.size - 1].weight }

// Only the addends from the other row's first cell on are visited, so a short one costs little.
fn Row.minus(take self, other: Row, factor: u32, edit budget: Budget) -> Row {
  claim if succeeds {
    every changes: List<u32> {
      if @equation.is_met_by(changes) and other.equation.is_met_by(changes) {
        result.equation.is_met_by(changes)
      }
    }
  }

  var equation = take @equation
  start = equation.addends.partition_point(addend => addend.cell < other.first_cell())
  var tail = equation.addends.split_off(start)
  spec own_tail = tail
  for done, addend in other.equation.addends {
    invariant every changes: List<u32> {
      total_for(tail, changes)
        == total_for(own_tail, changes)
          -% factor *% total_for(other.equation.addends[..done], changes)
    }

    prove every changes: List<u32> {
      total_for(tail + [Addend { ..addend, weight: u32(0) -% factor *% addend.weight }], changes)
        == total_for(own_tail, changes)
          -% factor *% total_for(other.equation.addends[..done + 1], changes)
    } by {
      subtracts_one_more(tail, other.equation.addends, done, factor, changes)
    }

    tail.push(Addend { ..addend, weight: u32(0) -% factor *% addend.weight })
  }

  budget.spend(tail.size)
  equation.addends.append(combined(tail))
  equation.target = equation.target -% factor *% other.equation.target
  Row { equation, is_implied: true }
}

fn Row.multiply(edit self, factor: u32) {
  claim every changes: List<u32> {
    if (old self).equation.is_met_by(changes) { @equation.is_met_by(changes) }
  }

  for edit addend in @equation.addends { addend.weight = addend.weight *% factor }
  prove every changes: List<u32> {
    total_for(@equation.addends, changes)
      == total_for((old self).equation.addends, changes) *% factor
  } by {
    total_scales((old self).equation.addends, @equation.addends, factor, changes)
  }

  @equation.addends.retain(addend => addend.weight != 0)
  @equation.target = @equation.target *% factor
}

// Returns the number whose product with `odd` is 1, modulo 2^32. Each round doubles the good bits.
pub fn odd_inverse(odd: u32) -> u32 {
  require odd & 1 == 1
  claim odd *% result == 1

  var inverse = odd
  proof odd_square(odd)
  for round in 0..4 {
    // The product is 1 in these low bits.
    invariant (odd *% inverse) & good_bits(round) == 1

    proof inverse_improves(odd, inverse, round)
    inverse = inverse *% (u32(2) -% odd *% inverse)
  }

  inverse
}

// The lowest bit that a sum's cells can change has no carry into it, so it's an XOR condition too.
pub fn parity(equation: SumEquation, cells: [Cell]) -> XorEquation? {
  claim if result is some(condition) {
    every flips: List<u8> {
      if equation.is_met_by(changes_by(cells, flips)) { condition.is_met_by(flips) }
    }
  }

  twos = try equation.addends.map(addend => addend.weight.trailing_zeros()).min()
  var toggles = List<Toggle>()
  for done, addend in equation.addends {
    invariant every flips: List<u8> {
      twos >= 32
        or has_parity(
          total_for(equation.addends[..done], changes_by(cells, flips)),
          twos,
          toggled_by(toggles, flips),
        )
    }

    spec earlier = toggles
    if addend.weight.trailing_zeros() == twos {
      var by_bit = [u32(0); 8]
      by_bit[cells[addend.cell].shift()] = 1
      toggles.push(Toggle { cell: addend.cell, by_bit })
    }

    prove every flips: List<u8> {
      twos >= 32
        or has_parity(
          total_for(equation.addends[..done + 1], changes_by(cells, flips)),
          twos,
          toggled_by(toggles, flips),
        )
    } by {
      if twos < 32 {
        parity_grows(
          total_for(equation.addends[..done], changes_by(cells, flips)),
          twos,
          earlier,
          toggles,
          addend,
          cells,
          flips,
        )
      }
    }
  }

  XorEquation { toggles, target: (equation.target >> twos) & 1 }
}

// The totals that some cells can add to a sum.
pub type Reach {
  lowest: u32 = 0,
  extent: u32 = 0,  // how far the highest is above the lowest, or all ones if they go right around
  pub readonly fixed_bits: u32 = 0xffff_ffff,  // the low bits that are 0 in every total
}
  claim @fixed_bits & (@fixed_bits +% 1) == 0

// With no cells, the only total is 0.
pub fn Reach.new() -> Reach {
  claim every total: u32 { result.allows(total) == (total == 0) }

  Reach {}
}

// This may allow a total that the cells can't make, but never refuses one that they can.
pub inline fn Reach.allows(self, total: u32) -> Bool {
  (total & @fixed_bits == 0) & (total -% @lowest <= @extent)
}

pub fn Reach.add(edit self, cell: Cell, weight: u32) {
  claim every total: u32 {
    every byte: u8 {
      if (old self).allows(total) { @allows(total +% weight *% cell.change_to(byte)) }
    }
  } by {
    reach_grows(old self, self, cell, weight, total, byte)
  }

  signed = Int(i32.wrap(weight))
  most_units = cell.units(0xff)
  units_at_lowest = if signed < 0 { most_units } else { 0 }
  @lowest = @lowest +% weight *% (units_at_lowest -% cell.units(cell.value))
  @extent = u32(min(Int(@extent) + signed.abs() * most_units, u32.max_value()))
  @fixed_bits &= (weight -% 1) & ~weight
}

// What can be known about the additive conditions before searching: the further equations that they
// imply, and the totals that a set of cells can reach.
import ./budget { Budget }
import ./equations { Cell, SumEquation, Toggle, XorEquation }

// Returns the equations, and after them some that they imply.
//
// Where several sums end on the same cells, those cells can't mend them all, so the earlier cells
// have to get the differences right. Eliminating cells from the last to the first makes each such
// difference an equation of its own, which the search can test as soon as it's settled.
pub fn with_implied(
  equations: [SumEquation],
  cell_count: Size,
  edit budget: Budget,
) -> List<SumEquation> {
  var all = copy equations
  var rows = equations.map(equation => Row.new(equation))
  for cell in reverse 0..cell_count {
    budget.spend(1 + rows.size)

    // The weight with the fewest factors of 2 divides the others. A short row keeps them short.
    chosen = rows.find_min_by(row => (row.twos_at(cell), -row.first)) else break
    twos = rows[chosen].twos_at(cell)
    if twos == 32 { continue }

    var pivot = rows.swap_remove(chosen)
    budget.spend(cell_count)

    // Dividing out the odd factor often leaves small weights, whose reach is a useful bound.
    pivot.multiply(odd_inverse(pivot.equation.weights[cell] >> twos))
    if pivot.is_implied { all.push(pivot.equation) }
    for edit row in rows {
      if row.equation.weights[cell] == 0 { continue }
      budget.spend(cell - pivot.first)
      row.subtract(pivot, factor: row.equation.weights[cell] >> twos, last: cell)
    }

    // An even weight can't change the low bits of its sum, which are left to the earlier cells.
    if twos > 0 {
      pivot.multiply(u32(1) << (32 - twos))
      pivot.is_implied = true
      if pivot.equation.weights.any(weight => weight != 0) or pivot.equation.target != 0 {
        rows.push(pivot)
      }
    }
  }

  // These have no cells left, so a target other than 0 is a contradiction.
  for row in rows {
    if row.is_implied and row.equation.target != 0 { all.push(row.equation) }
  }

  all
}

// Every weight before `first` is 0.
type Row { equation: SumEquation, first: Size, is_implied: Bool = false }

fn Row.new(equation: SumEquation) -> Row {
  first = equation.weights.find_where(weight => weight != 0) else equation.weights.size
  Row { equation, first }
}

fn Row.twos_at(self, cell: Size) -> Int { @equation.weights[cell].trailing_zeros() }

fn Row.subtract(edit self, other: Row, factor: u32, last: Size) {
  for cell in other.first..=last {
    @equation.weights[cell] = @equation.weights[cell] -% factor *% other.equation.weights[cell]
  }

  @equation.target = @equation.target -% factor *% other.equation.target
  @first = min(@first, other.first)
  @is_implied = true
}

fn Row.multiply(edit self, factor: u32) {
  for edit weight in @equation.weights { weight = weight *% factor }
  @equation.target = @equation.target *% factor
}

// Returns the number whose product with `odd` is 1, modulo 2^32. Each round doubles the good bits.
pub fn odd_inverse(odd: u32) -> u32 {
  require odd & 1 == 1

  var inverse = odd
  for _ in 0..4 { inverse = inverse *% (u32(2) -% odd *% inverse) }
  inverse
}

// The lowest bit that a sum's cells can change has no carry into it, so it's an XOR condition too.
pub fn parity(equation: SumEquation, cells: [Cell]) -> XorEquation? {
  twos = try equation.weights.map(weight => weight.trailing_zeros()).min()
  if twos == 32 { return none }

  var toggles = List<Toggle>()
  for index, cell in cells {
    if equation.weights[index].trailing_zeros() != twos { continue }
    var by_bit = [u32(0); 8]
    by_bit[cell.shift()] = 1
    toggles.push(Toggle { cell: index, by_bit })
  }

  XorEquation { toggles, target: (equation.target >> twos) & 1 }
}

// The totals that some cells can add to a sum.
pub type Reach {
  lowest: u32 = 0,
  extent: u32 = 0,  // how far the highest is above the lowest, or all ones if they go right around
  pub readonly fixed_bits: u32 = 0xffff_ffff,  // the low bits that are 0 in every total
}

// With no cells, the only total is 0.
pub fn Reach.new() -> Reach { Reach {} }

// This may allow a total that the cells can't make, but never refuses one that they can.
pub inline fn Reach.allows(self, total: u32) -> Bool {
  (total & @fixed_bits == 0) & (total -% @lowest <= @extent)
}

pub fn Reach.add(edit self, cell: Cell, weight: u32) {
  signed = Int(i32.wrap(weight))
  most_units = cell.units(0xff)
  units_at_lowest = if signed < 0 { most_units } else { 0 }
  @lowest = @lowest +% weight *% (units_at_lowest -% cell.units(cell.value))
  @extent = u32(min(Int(@extent) + signed.abs() * most_units, u32.max_value()))
  @fixed_bits &= (weight -% 1) & ~weight
}

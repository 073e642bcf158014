// Solves the cyclic and XOR conditions, by Gaussian elimination over single bits.
//
// Cells are eliminated from the last to the first, so each permitted bit is either free, or forced
// by the free bits of its own cell and earlier ones. A search that goes from the first cell to the
// last, and only chooses free bits, then visits every solution and nothing else.
//
// The forced flips are kept in a list of words, where each cell with forced bits has a one-byte
// lane.
import ./budget { Budget }
import ./equations { Cell, XorEquation }

// Flipping a free bit toggles these bits in one word of the forced flips.
data Effect { word: Size, bits: u64 }

pub type Freedom {
  pub readonly free_bits: u8 = 0,
  lane: Size? = none,
  own_flips: [u8; 8] = [0; 8],  // what each free bit flips in this cell, including itself
  first_effect: Size,
  effect_ends: [u32; 8] = [0; 8],  // where each bit's effects end, counted from `first_effect`
}

pub type Solutions {
  pub readonly freedoms: List<Freedom>,  // one for each cell
  pub readonly first_forced: List<u64>,  // the forced flips if no free bit is flipped
  effects: List<Effect>,
}

// Returns the flips that earlier cells have forced on this one.
pub inline fn Freedom.forced_flips(self, forced: [u64]) -> u8 {
  lane = @lane else return 0
  u8.wrap(forced[lane >> 3] >> (8 * (lane & 7)))
}

// Returns all that is flipped in this cell when the free bits in `choice` are.
pub inline fn Freedom.chosen_flips(self, choice: u8) -> u8 {
  if @lane is none { return choice }
  var flips = u8(0)
  each_set_bit(choice, bit => flips ^= @own_flips[bit])
  flips
}

// Updates the forced flips after the cell's free bits in `change` have been toggled.
pub inline fn Solutions.toggle(self, cell: Size, change: u8, edit forced: [u64]) {
  freedom = @freedoms[cell]
  each_set_bit(change, bit => {
    start = freedom.first_effect + if bit == 0 { 0 } else { Int(freedom.effect_ends[bit - 1]) }
    for effect in @effects[start..freedom.first_effect + freedom.effect_ends[bit]] {
      forced[effect.word] ^= effect.bits
    }
  })
}

inline fn each_set_bit(bits: u8, visit: fn(Int)) {
  var left = bits
  while left != 0 {
    visit(left.trailing_zeros())
    left &= left - 1
  }
}

// Returns none if the equations contradict each other.
pub fn solve(cells: [Cell], equations: [XorEquation], edit budget: Budget) -> Solutions? {
  var columns = Columns.new(equations)
  var basis = Basis { rows: List.filled(32 * equations.size, none) }
  var row = Row { toggled: List.filled(equations.size, u32(0)), flips: [0] }
  var freedoms = List<Freedom>(), effects = List<Effect>(), lane_count = 0
  for index, cell in reverse cells {
    var freedom = Freedom { first_effect: effects.size }
    own_lane = lane_count  // The cell only takes this lane if it turns out to have a forced bit.
    row.flips.grow_to(own_lane / 8 + 1, 0)
    columns.move_to(index)
    for bit in 0..8 {
      own_bit = u8(1) << bit
      if cell.mask & own_bit != 0 {
        row.toggled.fill(0)
        row.flips.fill(0)
        columns.write(bit, edit row.toggled)
        if basis.reduce(edit row, edit budget) is some(position) {
          row.flips[own_lane / 8] ^= u64(own_bit) << (8 * (own_lane % 8))
          basis.rows[position] = copy row
          freedom.lane = own_lane
          lane_count = own_lane + 1
        } else {
          freedom.free_bits |= own_bit
          freedom.own_flips[bit] = own_bit | freedom.forced_flips(row.flips)
          for word, bits in row.flips {
            if bits != 0 { effects.push(Effect { word, bits }) }
          }
        }
      }

      freedom.effect_ends[bit] = u32(effects.size - freedom.first_effect)
    }

    freedoms.push(freedom)
  }

  var targets = Row {
    toggled: equations.map(equation => equation.target),
    flips: List.filled(row.flips.size, u64(0)),
  }

  if basis.reduce(edit targets, edit budget) is not none { return none }
  freedoms.reverse()
  Solutions { freedoms, first_forced: take targets.flips, effects }
}

// A set of forced flips, and what's still toggled in each equation once they've been made.
type Row { toggled: List<u32>, flips: List<u64> }

// Each row is filed under its lowest toggled bit, at 32 positions for each equation.
type Basis { rows: List<Row?> }

// Cancels what it can of the row's toggles. Returns the first position that it can't cancel.
fn Basis.reduce(self, edit row: Row, edit budget: Budget) -> Size? {
  steps_per_pass = 2 + (row.toggled.size + row.flips.size) / 8
  budget.spend(2 * steps_per_pass)
  for equation in 0..row.toggled.size {
    while row.toggled[equation] != 0 {
      budget.spend(steps_per_pass)
      position = 32 * equation + row.toggled[equation].trailing_zeros()
      pivot = @rows[position] else return position
      for at in equation..row.toggled.size { row.toggled[at] ^= pivot.toggled[at] }
      for at, bits in pivot.flips { row.flips[at] ^= bits }
    }
  }

  none
}

data Entry { cell: Size, equation: Size, by_bit: [u32; 8] }

// The equations' toggles, sorted by cell. `start` and `end` enclose those of the current cell.
type Columns { entries: List<Entry>, start: Size, end: Size }

fn Columns.new(equations: [XorEquation]) -> Columns {
  var entries = List<Entry>()
  for index, equation in equations {
    for toggle in equation.toggles {
      entries.push(Entry { cell: toggle.cell, equation: index, by_bit: toggle.by_bit })
    }
  }

  entries.sort_by_int(entry => entry.cell)
  count = entries.size
  Columns { entries, start: count, end: count }
}

// The cells have to be visited from the last to the first.
fn Columns.move_to(edit self, cell: Size) {
  @end = @start
  while @start > 0 and @entries[@start - 1].cell == cell { @start -= 1 }
}

fn Columns.write(self, bit: Int, edit toggled: [u32]) {
  for entry in @entries[@start..@end] { toggled[entry.equation] ^= entry.by_bit[bit] }
}

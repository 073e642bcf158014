// Turns checks into equations on a few spare bytes. Each equation is about the change from the ROM
// as it is, so the bytes that stay the same drop out.
import ./budget { Budget }
import ./checks { Check, Crc, Span, Sum, low_bits, reflect }
import ./checksums
import ./ranges { Range }

// A byte that the search may change. `value` is what it holds now.
pub data Cell { address: Size, value: u8, mask: u8 } where mask != 0

// Returns the position of the lowest bit that may change.
pub fn Cell.shift(self) -> Int { @mask.trailing_zeros() }

// Returns the permitted bits of `byte`, counted in units of the lowest.
pub fn Cell.units(self, byte: u8) -> u32 { u32(byte & @mask) >> @shift() }

pub inline fn Cell.change_to(self, byte: u8) -> u32 { @units(byte) -% @units(@value) }

// One byte of a patch.
pub data Change { cell: Cell, flips: u8 }

// Flipping bit b of the cell at this position toggles `by_bit[b]`.
pub data Toggle { cell: Size, by_bit: [u32; 8] }

// All that the flipped bits toggle must XOR to the target.
pub data XorEquation { toggles: List<Toggle>, target: u32 }

pub spec fn XorEquation.is_met_by(self, flips: [u8]) -> Bool {
  toggled_by(@toggles, flips) == @target
}

pub spec fn toggled_by(toggles: [Toggle], flips: [u8]) -> u32 {
  last = toggles.last() else return 0
  toggled_by(toggles[..toggles.size - 1], flips) ^ last.part_for(flips.get(last.cell) else 0, 8)
}

// What the lowest `bits` of the cell's flips toggle.
pub spec fn Toggle.part_for(self, flips: u8, bits: Int) -> u32 {
  require bits <= 8

  if bits <= 0 { return 0 }
  lower = @part_for(flips, bits - 1)
  if (flips >> (bits - 1)) & 1 == 1 { lower ^ @by_bit[bits - 1] } else { lower }
}

// The cell at this position adds its change in units, times the weight.
pub data Addend { cell: Size, weight: u32 }

// The addends must come to the target modulo 2^32. A narrower sum is shifted into the high bits, so
// that all sums have the same modulus. The addends are as `combined` returns them.
pub data SumEquation { addends: List<Addend>, target: u32 }

// What these addends come to, given each cell's change in units.
pub spec fn total_for(addends: [Addend], changes: [u32]) -> u32 {
  u32.wrap(addends.sum(addend => Int(addend.part_for(changes))))
}

pub spec fn Addend.part_for(self, changes: [u32]) -> u32 { @weight *% (changes.get(@cell) else 0) }

pub spec fn SumEquation.is_met_by(self, changes: [u32]) -> Bool {
  total_for(@addends, changes) == @target
}

// Each cell's change in units, if these of its bits are flipped.
pub spec fn changes_by(cells: [Cell], flips: [u8]) -> [u32] {
  claim result.size == cells.size
  claim every at, cell in cells {
    result[at] == cell.change_to(cell.value ^ (flips.get(at) else 0))
  }

  range_list(0, cells.size).map(at => cells[at].change_to(cells[at].value ^ (flips.get(at) else 0)))
}

// Returns at most one addend for each cell, in the cells' order, and none with a weight of 0.
pub fn combined(take addends: List<Addend>) -> List<Addend> {
  claim every changes: List<u32> {
    total_for(result, changes) == total_for(old addends, changes)
  }

  addends.sort_by_int(addend => addend.cell)
  var totals = List<Addend>()
  for done, addend in addends {
    invariant every changes: List<u32> {
      total_for(totals, changes) == total_for(addends[..done], changes)
    }

    if edit totals.last() is some(last) and last.cell == addend.cell {
      spec before = totals
      last.weight = last.weight +% addend.weight
      prove every changes: List<u32> {
        total_for(totals, changes) == total_for(before, changes) +% addend.part_for(changes)
      } by {
        merge_adds(before, totals, addend, changes)
      }
    } else {
      totals.push(addend)
    }
  }

  totals.retain(total => total.weight != 0)
  totals
}

proof fn merge_adds(before: [Addend], after: [Addend], addend: Addend, changes: [u32]) {
  spec last = before.size - 1

  require last >= 0, before[last].cell == addend.cell
  require after
    == before.with_item_at(last, Addend { ..addend, weight: before[last].weight +% addend.weight })

  claim total_for(after, changes) == total_for(before, changes) +% addend.part_for(changes)

  prove after[last].part_for(changes) == before[last].part_for(changes) +% addend.part_for(changes)
}

pub data System { cells: List<Cell>, xors: List<XorEquation> = [], sums: List<SumEquation> = [] }

// A check, with its values in the ROM as it is.
pub data Goal { check: Check, computed: u32, expected: u32 }

pub fn Goal.new(check: Check, rom: [u8]) -> Goal {
  claim result.check == check and result.is_true_of(rom)

  Goal { check, computed: check.computed_value(rom), expected: check.expected_value(rom) }
}

pub spec fn Goal.is_true_of(self, rom: [u8]) -> Bool {
  @computed == checksums.computed(@check, rom) and @expected == checksums.expected(@check, rom)
}

pub fn Goal.is_met(self) -> Bool { @computed == @expected }

pub fn System.new(goals: [Goal], cells: [Cell], edit budget: Budget) -> System {
  claim if succeeds { Budget.spend never failed }

  var system = System { cells }
  index = CellIndex.new(cells)
  for goal in goals {
    match goal.check.formula {
      :sum(sum) => system.sums.push(sum_equation(goal, sum, cells, index, edit budget))
      :xor => {
        toggles = word_toggles(goal.check, goal.check.ranges, index, edit budget)
        system.xors.push(xor_equation(goal, toggles, index, edit budget))
      }
      :crc(crc) => {
        toggles = crc_toggles(goal.check, crc, index, edit budget)
        system.xors.push(xor_equation(goal, toggles, index, edit budget))
      }
    }
  }

  system
}

// The cells' addresses in order, each with its cell's position.
type CellIndex { entries: List<(Size, Size)> }

fn CellIndex.new(cells: [Cell]) -> CellIndex {
  var entries = List<(Size, Size)>()
  for position, cell in cells { entries.push((cell.address, position)) }
  entries.sort_by_int(((address, _)) => address)
  CellIndex { entries }
}

const steps_per_lookup = 20

// Returns the position of each cell in the range and its offset there, from the range's end back.
fn CellIndex.cells_in(self, range: Range, edit budget: Budget) -> List<(Size, Size)> {
  claim if succeeds { Budget.spend never failed }

  match range {
    :straight(span) => @cells_in_span(span, edit budget)
    :woven(weave) => {
      var found = List<(Size, Size)>()
      for strand in weave.strands {
        for (cell, offset) in @cells_in_span(strand.span, edit budget) {
          found.push((cell, strand.place_of(strand.span.start + offset)))
        }
      }

      found.sort_by_int(((_, offset)) => -offset)
      found
    }
  }
}

fn CellIndex.cells_in_span(self, span: Span, edit budget: Budget) -> List<(Size, Size)> {
  first = @entries.partition_point(((address, _)) => address < span.start)
  end = @entries.partition_point(((address, _)) => address < span.end)
  budget.spend(steps_per_lookup + end - first)
  var found = List<(Size, Size)>()
  for (address, cell) in reverse @entries[first..end] { found.push((cell, address - span.start)) }
  found
}

fn sum_equation(
  goal: Goal,
  sum: Sum,
  cells: [Cell],
  index: CellIndex,
  edit budget: Budget,
) -> SumEquation {
  check = goal.check
  one = u32(1) << (32 - check.width())
  minus_one = u32(0) -% one
  sign = if sum.finish == :plain { one } else { minus_one }
  var addends = List<Addend>()
  for range in check.ranges {
    for (cell, offset) in index.cells_in(range, edit budget) {
      addends.push(Addend { cell, weight: sign <<% check.order.shift(offset, sum.word_size) })
    }
  }

  if check.expected is :stored(stored) {
    for (cell, offset) in index.cells_in(stored, edit budget) {
      addends.push(Addend { cell, weight: minus_one <<% check.order.shift(offset, check.size) })
    }
  }

  for edit addend in addends { addend.weight = addend.weight <<% cells[addend.cell].shift() }
  SumEquation { addends: combined(addends), target: (goal.expected -% goal.computed) *% one }
}

// `toggles` says how the computed value changes. This adds how the stored one does.
fn xor_equation(
  goal: Goal,
  take toggles: List<Toggle>,
  index: CellIndex,
  edit budget: Budget,
) -> XorEquation {
  if goal.check.expected is :stored(stored) {
    toggles.append(word_toggles(goal.check, [stored], index, edit budget))
  }

  XorEquation { toggles, target: goal.computed ^ goal.expected }
}

fn word_toggles(
  check: Check,
  ranges: [Range],
  index: CellIndex,
  edit budget: Budget,
) -> List<Toggle> {
  var toggles = List<Toggle>()
  for range in ranges {
    for (cell, offset) in index.cells_in(range, edit budget) {
      var by_bit = [u32(0); 8]
      for bit in 0..8 {
        by_bit[bit] = u32(1) << (bit + check.order.shift(offset, check.size))
      }

      toggles.push(Toggle { cell, by_bit })
    }
  }

  toggles
}

// Flipping a bit that has n more bits after it toggles x^(n + width), modulo the polynomial.
fn crc_toggles(check: Check, crc: Crc, index: CellIndex, edit budget: Budget) -> List<Toggle> {
  modulus = Modulus { poly: crc.poly, width: check.width() }
  var toggles = List<Toggle>(), bytes_in_later_ranges = 0, exponent = 0, power = u32(1)
  for range in reverse check.ranges {
    length = range.size()
    for (cell, offset) in index.cells_in(range, edit budget) {
      // The power that one byte leaves is the one that the byte before it needs.
      wanted = 8 * (bytes_in_later_ranges + length - 1 - offset) + modulus.width
      budget.spend(if wanted == exponent { 8 } else { 500 })
      if wanted != exponent { power = modulus.power_of_x(wanted) }
      var by_bit = [u32(0); 8]
      for bit in 0..8 {
        if crc.is_reflected {
          by_bit[7 - bit] = reflect(power, modulus.width)
        } else {
          by_bit[bit] = power
        }

        power = modulus.times_x(power)
      }

      exponent = wanted + 8
      toggles.push(Toggle { cell, by_bit })
    }

    bytes_in_later_ranges += length
  }

  toggles
}

// The polynomial x^width + poly, with one bit for each coefficient.
type Modulus { poly: u32, width: Int } where 1 <= width <= 32

fn Modulus.times_x(self, value: u32) -> u32 {
  carry = value >> (@width - 1)
  ((value <<% 1) & low_bits(@width)) ^ (@poly *% carry)
}

fn Modulus.square(self, value: u32) -> u32 {
  var product = u32(0)
  for bit in reverse 0..@width {
    product = @times_x(product) ^ (value *% ((value >> bit) & 1))
  }

  product
}

fn Modulus.power_of_x(self, exponent: Int) -> u32 {
  var power = u32(1)
  for bit in reverse 0..u64(exponent).bit_width() {
    power = @square(power)
    if (exponent >> bit) & 1 == 1 { power = @times_x(power) }
  }

  power
}

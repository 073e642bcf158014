// Looks for a patch that changes one byte in each bank that fails, and nothing else. Banks are
// checks that share no spare bytes with each other, so no patch can be smaller.
//
// A bank has few ways to be mended by one byte, but which of them is right depends on all the other
// banks, and a depth-first search seldom gets back to the first. So this lists what each half of
// the banks can do to the other checks, and looks for two entries that fit. It tries no other kind
// of patch, so finding none says nothing about whether there is one.
import ./budget { Budget }
import ./equations { Cell, Change, Goal, System }

pub fn one_byte_each(
  banks: [Goal],
  others: [Goal],
  cells: [Cell],
  edit budget: Budget,
) -> List<Change>? {
  outer = conditions_of(others, cells, edit budget)
  var choices = List<List<Mend>>()
  for bank in conditions_of(banks, cells, edit budget) {
    if bank.target == 0 { continue }
    mends = bank.mends(cells, outer, edit budget)
    if mends.is_empty() { return none }
    choices.push(mends)
  }

  half = choices.size / 2
  first = patches_by_effect(choices[..half], outer, edit budget)
  for effect, changes in patches_by_effect(choices[half..], outer, edit budget) {
    lack = List.filled_by(outer.size, at => outer[at].lack_after(effect[at]))
    if first.get(lack) is some(earlier) { return earlier + changes }
  }

  none
}

// An equation of either kind, as what flipping each bit of each cell adds to it or toggles in it.
type Condition { is_sum: Bool, target: u32, by_cell: Map<Size, [u32; 8]> = Map() }

fn conditions_of(goals: [Goal], cells: [Cell], edit budget: Budget) -> List<Condition> {
  system = System.new(goals, cells, edit budget)
  var conditions = List<Condition>()
  for equation in system.sums {
    var condition = Condition { is_sum: true, target: equation.target }
    for addend in equation.addends {
      cell = cells[addend.cell]
      var by_bit = [u32(0); 8]
      for bit in 0..8 {
        by_bit[bit] = addend.weight *% cell.change_to(cell.value ^ (u8(1) << bit))
      }

      condition.by_cell[addend.cell] = by_bit
    }

    conditions.push(condition)
  }

  for equation in system.xors {
    var condition = Condition { is_sum: false, target: equation.target }
    for toggle in equation.toggles {
      edit by_bit = condition.by_cell.get_or_insert(toggle.cell, [0; 8])
      for bit in 0..8 { by_bit[bit] ^= toggle.by_bit[bit] }
    }

    conditions.push(condition)
  }

  conditions
}

fn Condition.joined(self, one: u32, other: u32) -> u32 {
  if @is_sum { one +% other } else { one ^ other }
}

fn Condition.lack_after(self, effect: u32) -> u32 {
  if @is_sum { @target -% effect } else { @target ^ effect }
}

fn Condition.effect_of(self, by_bit: [u32; 8], flips: u8) -> u32 {
  var effect = u32(0)
  for bit in 0..8 {
    effect = @joined(effect, by_bit[bit] *% u32((flips >> bit) & 1))
  }

  effect
}

// A change that meets one bank, and what it does to each of the other checks.
data Mend { change: Change, effect: List<u32> }

// Of the changes that have the same effect, this returns only the first.
fn Condition.mends(self, cells: [Cell], outer: [Condition], edit budget: Budget) -> List<Mend> {
  var mends = Map<List<u32>, Mend>()
  for at, by_bit in @by_cell {
    budget.spend(256)
    cell = cells[at]
    for flips in u8(1)..=cell.mask {
      if flips & ~cell.mask != 0 or @effect_of(by_bit, flips) != @target { continue }
      budget.spend(steps_per_entry + outer.size)
      effect = outer.map(other => other.effect_of(other.by_cell.get(at) else [0; 8], flips))
      if not mends.has(effect) {
        mends[effect] = Mend { change: Change { cell, flips }, effect }
      }
    }
  }

  mends.values()
}

const steps_per_entry = 50

// Takes one mend from each list, and returns a patch for each effect that they can have together.
fn patches_by_effect(
  choices: [List<Mend>],
  outer: [Condition],
  edit budget: Budget,
) -> Map<List<u32>, List<Change>> {
  var patches = Map<List<u32>, List<Change>>()
  patches[List.filled(outer.size, u32(0))] = []
  for mends in choices {
    var longer = Map<List<u32>, List<Change>>()
    for effect, changes in patches {
      for mend in mends {
        budget.spend(steps_per_entry + outer.size + changes.size)
        total = List.filled_by(outer.size, at => outer[at].joined(effect[at], mend.effect[at]))
        if not longer.has(total) { longer[total] = changes + [mend.change] }
      }
    }

    patches = longer
  }

  patches
}

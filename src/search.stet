// Searches the solutions of the XOR conditions for one that also meets the sums.
//
// The search is depth first, a cell at a time. It only skips values that can't lead to a solution,
// so if it ends without one, there is none.
import ./budget { Budget }
import ./equations { Cell, SumEquation, System, changes_by, total_for }
import ./guide { Guide, Term }
import ./linear { Solutions }
import ./sums { Reach }

// Returns the bits to flip in each cell, or none if these cells can't meet the equations.
// `favorites` has the flips to try first in each cell, where the sums have no better idea.
pub fn solve(take system: System, favorites: [u8], edit budget: Budget) -> List<u8>? {
  require favorites.size == system.cells.size

  // Running out of steps or time is never reported as "none".
  claim if succeeds { Budget.spend never failed }

  var search = try Search.new(system, favorites, edit budget)
  search.run(edit budget)
}

fn is_in_reach(equation: SumEquation, cells: [Cell]) -> Bool {
  claim every flips: List<u8> {
    if equation.is_met_by(changes_by(cells, flips)) { result }
  }

  var reach = Reach.new()
  for done, addend in equation.addends {
    invariant every flips: List<u8> {
      reach.allows(total_for(equation.addends[..done], changes_by(cells, flips)))
    }

    reach.add(cells[addend.cell], addend.weight)
  }

  reach.allows(equation.target)
}

// A cell keeps to its favorite choice unless another has this much less risk.
const favoritism = F32(1)

// The search's place in one cell. A choice is a set of the cell's free bits to flip.
type Frame {
  forced_flips: u8 = 0,
  first_choice: u8 = 0,
  offset: u8 = 0,  // The next choice is the first one with these bits toggled.
  has_more: Bool = true,
  is_only_choice: Bool = false,

  // These are the cell's current part in the search's `forced` and `lacks`.
  choice: u8 = 0,
  flips: u8 = 0,
  change: u32 = 0,
}

type Search {
  cells: List<Cell>,
  solutions: Solutions,
  guide: Guide,
  favorites: List<u8>,
  lacks: List<u32>,  // what each sum still needs from the later cells
  forced: List<u64>,
  frames: List<Frame>,
}

// Returns none if the equations can be ruled out without a search.
fn Search.new(take system: System, favorites: [u8], edit budget: Budget) -> Search? {
  claim if succeeds { Budget.spend never failed }

  cells = system.cells
  all_sums = sums.with_implied(system.sums, cells.size, edit budget)
  for equation in all_sums {
    budget.spend(equation.addends.size)
    if not is_in_reach(equation, cells) { return none }
    if sums.parity(equation, cells) is some(condition) { system.xors.push(condition) }
  }

  solutions = try linear.solve(cells, system.xors, edit budget)
  Search {
    guide: Guide.new(cells, solutions.freedoms, all_sums, edit budget),
    lacks: all_sums.map(equation => equation.target),
    forced: solutions.first_forced,
    frames: List.filled(cells.size, Frame {}),
    favorites,
    cells,
    solutions,
  }
}

fn Search.run(edit self, edit budget: Budget) -> List<u8>? {
  claim if succeeds { Budget.spend never failed }

  var depth = 0
  while depth < @cells.size {
    @enter(depth, edit budget)
    while not @advance(depth, edit budget) {
      if depth == 0 { return none }
      depth -= 1
    }

    depth += 1
  }

  @frames.map(frame => frame.flips)
}

inline fn Search.enter(edit self, depth: Size, edit budget: Budget) {
  freedom = @solutions.freedoms[depth]
  cell = @cells[depth]
  forced_flips = freedom.forced_flips(@forced)
  var frame = Frame { forced_flips }
  if freedom.free_bits == 0 {
    frame.is_only_choice = true
  } else if @guide.levels[depth].pin is some(pin) {
    units = u8(cell.units(cell.value)) +% pin.change(@lacks[pin.sum])
    frame.first_choice = ((units <<% cell.shift()) ^ cell.value) & freedom.free_bits
    frame.is_only_choice = true
  } else if @best_choice(depth, forced_flips, edit budget) is some(choice) {
    frame.first_choice = choice
  } else {
    frame.has_more = false
  }

  @frames[depth] = frame
}

// Moves the cell on to its next possible choice. Returns false if it has no more.
inline fn Search.advance(edit self, depth: Size, edit budget: Budget) -> Bool {
  freedom = @solutions.freedoms[depth]
  level = @guide.levels[depth]
  terms = @guide.terms[level.first_term..level.end_term]
  edit frame = @frames[depth]
  if frame.change != 0 {
    for term in terms {
      @lacks[term.sum] = @lacks[term.sum] +% term.weight *% frame.change
    }

    frame.change = 0
  }

  while frame.has_more {
    budget.spend(1 + terms.size)
    choice = frame.first_choice ^ frame.offset
    frame.offset = next_subset(frame.offset, freedom.free_bits)
    frame.has_more = frame.offset != 0 and not frame.is_only_choice
    flips = frame.forced_flips ^ freedom.chosen_flips(choice)
    change = change_in_units(@cells[depth], flips)
    if not is_possible(terms, @lacks, change) { continue }

    for term in terms { @lacks[term.sum] = @lacks[term.sum] -% term.weight *% change }
    @solutions.toggle(depth, choice ^ frame.choice, edit @forced)
    (frame.choice, frame.flips, frame.change) = (choice, flips, change)
    return true
  }

  @solutions.toggle(depth, frame.choice, edit @forced)
  frame.choice = 0
  false
}

// Returns the choice with the least risk, or none if no choice is possible.
fn Search.best_choice(self, depth: Size, forced_flips: u8, edit budget: Budget) -> u8? {
  freedom = @solutions.freedoms[depth]
  level = @guide.levels[depth]
  terms = @guide.terms[level.first_term..level.end_term]
  var best: u8? = none, least_risk = F32.infinity(), offset = u8(0)
  loop {
    budget.spend(1 + terms.size)
    choice = (@favorites[depth] & freedom.free_bits) ^ offset
    flips = forced_flips ^ freedom.chosen_flips(choice)
    change = change_in_units(@cells[depth], flips)
    if is_possible(terms, @lacks, change) {
      var risk = if offset == 0 { F32(0) } else { favoritism }
      for term in terms { risk += term.risk(@lacks[term.sum] -% term.weight *% change) }
      if best is none or risk < least_risk { (best, least_risk) = (choice, risk) }
    }

    offset = next_subset(offset, freedom.free_bits)
    if offset == 0 or least_risk <= favoritism { return best }
  }
}

inline fn is_possible(terms: [Term], lacks: [u32], change: u32) -> Bool {
  terms.all(term => term.later.allows(lacks[term.sum] -% term.weight *% change))
}

inline fn change_in_units(cell: Cell, flips: u8) -> u32 { cell.change_to(cell.value ^ flips) }

// Counts through the subsets of `bits` in order, and comes back to 0 after the last.
inline fn next_subset(subset: u8, bits: u8) -> u8 {
  require subset & ~bits == 0
  claim result & ~bits == 0
  claim every other: u8 {
    if other & ~bits == 0 and other > subset { subset < result <= other }
  }

  (subset -% bits) & bits
}

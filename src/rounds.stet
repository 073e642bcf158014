// Searches one group in rounds. The first has a few cells and a few steps, and later ones have
// more.
import ./budget { Budget, Stopped }
import ./equations { Cell, Goal, System }
import ./groups { Group }
import ./search

pub data Change { cell: Cell, flips: u8 }

pub type Finding = undecided | solved(List<Change>) | impossible

pub type Rounds {
  pub readonly group: Group,
  pub readonly finding: Finding = :undecided,
  pub readonly steps: Int = 200_000,
  run_limit: Int = 4,
  variation: Int = 0,
}

pub fn Rounds.new(take group: Group) -> Rounds { Rounds { group } }

// Returns false if time ran out.
pub fn Rounds.run_next(edit self, rom: [u8], deadline: MonotonicTime) -> Bool {
  require @finding is :undecided

  cells = @group.cells(rom, @run_limit, @variation)
  var budget = Budget.new(@steps, deadline)
  answer = changes_for(@group.goals, cells, edit budget) catch stopped {
    if stopped == :out_of_time { return false }
    @try_harder(cells.size)
    return true
  }

  if answer is some(changes) {
    @finding = :solved(changes)
  } else if cells.size == @group.spare_byte_count() {
    @finding = :impossible
  } else {
    @run_limit *= 2
  }

  true
}

// More cells give the search more room, but only add them while it has the steps to use them.
const steps_per_cell = 4000

fn Rounds.try_harder(edit self, cell_count: Size) {
  @steps += @steps / 2
  @variation += 1
  if cell_count < @group.spare_byte_count() and cell_count < @steps / steps_per_cell {
    @run_limit *= 2
  }
}

// Returns none if these cells can't meet the goals.
pub fn changes_for(goals: [Goal], cells: [Cell], edit budget: Budget) -> List<Change>?
    fails Stopped {
  all_flips = try search.solve(System.new(goals, cells, edit budget), edit budget)
  var changes = List<Change>()
  for index, flips in all_flips {
    if flips != 0 { changes.push(Change { cell: cells[index], flips }) }
  }

  changes
}

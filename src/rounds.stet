// Searches one group in rounds. The first has a few cells and a few steps, and later ones have
// more.
import random
import ./budget { Budget, Stopped }
import ./equations { Cell, Goal, System }
import ./groups { Group }
import ./search

pub data Change { cell: Cell, flips: u8 }

pub type Finding = undecided | solved(List<Change>) | impossible

pub type Rounds {
  pub readonly group: Group,
  pub readonly finding: Finding = :undecided,
  steps: Int = 200_000,
  run_limit: Int = 4,
  variation: Int = 0,
}

pub fn Rounds.new(take group: Group) -> Rounds { Rounds { group } }

// Returns false if time ran out.
pub fn Rounds.run_next(edit self, rom: [u8], deadline: MonotonicTime) -> Bool {
  require @finding is :undecided

  // Only a search that ran to its end, and had as many cells as the group, can show this.
  claim if @finding is :impossible {
    Budget.spend never failed and any changes_for(_, searched, _, _) returned none {
      searched.size == @group.spare_byte_count()
    }
  }

  cells = @group.cells(rom, @run_limit, @variation)
  var budget = Budget.new(@steps + cells.size * @steps_per_cell(), deadline)
  answer = changes_for(@group.goals, cells, @favorites(cells), edit budget) catch stopped {
    if stopped == :out_of_time { return false }
    @try_harder(cells.size, budget.spent)
    return true
  }

  if answer is some(changes) {
    @finding = :solved(changes)
  } else if cells.size == @group.spare_byte_count() {
    @finding = :impossible
  } else {
    @run_limit *= 2
  }

  true
}

// This is about what it takes to eliminate a cell and pass through it once.
fn Rounds.steps_per_cell(self) -> Int { 4000 + 100 * @group.goals.size }

// Favoring no flips gives small patches. But a search seldom gets back to its earliest choices, so
// in case those are a dead end, every other round starts from random ones.
fn Rounds.favorites(self, cells: [Cell]) -> List<u8> {
  if @variation % 2 == 0 { return List.filled(cells.size, u8(0)) }
  var rng = random.new(@variation)
  rng.bytes(cells.size)
}

fn Rounds.try_harder(edit self, cell_count: Size, spent: Int) {
  @steps += spent / 4
  @variation += 1

  // More cells give the search more room, but setting them up mustn't take most of its time.
  if cell_count < @group.spare_byte_count() and cell_count < @steps / @steps_per_cell() {
    @run_limit *= 2
  }
}

// Returns none if these cells can't meet the goals.
pub fn changes_for(
  goals: [Goal],
  cells: [Cell],
  favorites: [u8],
  edit budget: Budget,
) -> List<Change>? fails Stopped {
  claim if succeeds { Budget.spend never failed }

  all_flips = try search.solve(System.new(goals, cells, edit budget), favorites, edit budget)
  var changes = List<Change>()
  for index, flips in all_flips {
    if flips != 0 { changes.push(Change { cell: cells[index], flips }) }
  }

  changes
}

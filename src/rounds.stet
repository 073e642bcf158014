// Searches one group in rounds. The first has a few cells and a few steps, and later ones have
// more.
import random
import ./banks
import ./budget { Budget, Stopped }
import ./equations { Cell, Goal, System }
import ./groups { Group }
import ./job { Job }
import ./search
import ./slicing { Grain, grains_for }

pub data Change { cell: Cell, flips: u8 }

pub type Finding = undecided | solved(List<Change>) | impossible

pub type Rounds {
  pub readonly group: Group,
  pub readonly finding: Finding = :undecided,
  steps: Int = 200_000,
  run_limit: Int = 4,
  variation: Int = 0,
  grain: Grain = :bytes,
}

pub fn Rounds.new(take group: Group) -> Rounds { Rounds { group } }

// These are checks of the job, with their values in its ROM.
pub spec fn are_goals_of(job: Job, goals: [Goal]) -> Bool {
  every goal in goals { job.checks.has(goal.check) and goal.is_true_of(job.rom) }
}

pub spec fn is_group_of(job: Job, group: Group) -> Bool {
  are_goals_of(job, group.goals) and group.is_whole(job.permitted)
}

// A search of these cells leaves out nothing that could help the goals.
pub spec fn is_whole_search(job: Job, goals: [Goal], cells: [Cell]) -> Bool {
  are_goals_of(job, goals) and groups.are_all_spare_bytes(cells, goals, job.rom, job.permitted)
}

// A whole search for just these goals has run to its end, and found nothing.
pub spec fn was_refuted(job: Job, goals: [Goal]) -> Bool {
  any changes_for(searched, cells, _, _, _) returned none {
    searched == goals and is_whole_search(job, goals, cells)
  }
}

// Returns false if time ran out.
pub fn Rounds.run_next(edit self, job: Job, deadline: MonotonicTime) -> Bool {
  require @finding is :undecided
  proved require is_group_of(job, @group)
  claim @group == old @group
  claim if @finding is :impossible { Budget.spend never failed and was_refuted(job, @group.goals) }

  cell_count = @group.cell_count(@run_limit)
  var budget = Budget.new(@steps + cell_count * @steps_per_cell(), deadline)
  answer = {
    cells = @group.cells(job, @run_limit, @variation, edit budget)
    changes_for(@group.goals, cells, @favorites(cells), @grain, edit budget)
  } catch stopped {
    if stopped == :out_of_time { return false }
    @try_harder(cell_count, budget.spent)
    return true
  }

  if answer is some(changes) {
    @finding = :solved(changes)
  } else if @group.has_no_run_over(@run_limit) {
    @finding = :impossible
  } else {
    @run_limit *= 2
    @grain = :bytes
  }

  true
}

// These keep the try at one byte for each bank to a tenth of a second, and to far less if there's
// already a patch.
const most_bank_cells = 16_384
const bank_steps = 30_000_000
const bank_steps_with_patch = 2_000_000

// If the group has several banks, and one byte in each would mend it, that becomes its patch.
// Running out of steps or time here only means that the group stays as it is.
pub fn Rounds.try_banks(edit self, job: Job, edit budget: Budget) {
  proved require is_group_of(job, @group)
  claim @group == old @group
  claim @finding == old @finding or @finding is :solved(_)

  if @finding is :impossible or @group.cell_count(1) > most_bank_cells { return }
  (inner, outer) = @group.banks_and_others()
  fewest = inner.count(goal => not goal.is_met())
  if inner.size < 2 or (@finding is :solved(changes) and changes.size == fewest) { return }

  var run_limit = most_bank_cells
  while @group.cell_count(run_limit) > most_bank_cells { run_limit /= 2 }
  steps = if @finding is :undecided { bank_steps } else { bank_steps_with_patch }
  answer = {
    budget.spend(1)  // Once it's used up, no more trials begin.
    budget.trial(steps, (edit trial) => {
      cells = @group.cells(job, run_limit, variation: 0, edit trial)
      banks.one_byte_each(inner, outer, cells, edit trial)
    })
  } catch _ {
    none
  }

  if answer is some(changes) { @finding = :solved(changes) }
}

// This is about what it takes to eliminate a cell and pass through it once.
fn Rounds.steps_per_cell(self) -> Int { 4000 + 100 * @group.goals.size }

// Favoring no flips gives small patches. But a search seldom gets back to its earliest choices, so
// in case those are a dead end, every other round starts from random ones.
pub fn Rounds.starts_at_random(self) -> Bool { @variation % 2 == 1 }

fn Rounds.favorites(self, cells: [Cell]) -> List<u8> {
  if not @starts_at_random() { return List.filled(cells.size, u8(0)) }
  var rng = random.new(@variation)
  rng.bytes(cells.size)
}

fn Rounds.try_harder(edit self, cell_count: Size, spent: Int) {
  // The same cells are tried by bits before anything else changes.
  if @grain == :bytes and grains_for(@group.goals).has(:bits) {
    @grain = :bits
    return
  }

  @grain = :bytes
  @steps += spent / 4
  @variation += 1

  // More cells give the search more room, but setting them up mustn't take most of its time.
  if cell_count < @group.spare_byte_count() and cell_count < @steps / @steps_per_cell() {
    @run_limit *= 2
  }
}

// Returns none if these cells can't meet the goals.
pub fn changes_for(
  goals: [Goal],
  cells: [Cell],
  favorites: [u8],
  grain: Grain,
  edit budget: Budget,
) -> List<Change>? fails Stopped {
  // Only the budget knows the time, and running out of it is never taken for an answer.
  claim never uses Clock except [Budget.spend]
  claim if succeeds { Budget.spend never failed }
  claim if succeeds and result is none { search.solve returned none }

  system = System.new(goals, cells, edit budget)
  all_flips = try match grain {
    :bytes => search.solve(system, favorites, edit budget)
    :bits => slicing.solve(system, favorites, edit budget)
  }

  var changes = List<Change>()
  for index, flips in all_flips {
    if flips != 0 { changes.push(Change { cell: cells[index], flips }) }
  }

  changes
}

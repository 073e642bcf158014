// Searches one group in rounds. The first has a few cells and a few steps, and later ones have
// more.
import random
import ./budget { Budget, Stopped }
import ./equations { Cell, Change, Goal, System }
import ./groups { Group }
import ./job { Job }
import ./search
import ./slicing { Grain, Weighting }

pub type Finding = undecided | solved(List<Change>) | impossible

pub const first_run_limit = 4

pub type Rounds {
  pub readonly group: Group,
  pub readonly weighting: Weighting,
  pub readonly finding: Finding = :undecided,
  steps: Int = 200_000,
  run_limit: Int = first_run_limit,
  variation: Int = 0,
  grain: Grain = :bytes,
}

pub fn Rounds.new(take group: Group) -> Rounds {
  Rounds { weighting: slicing.weighting_of(group.goals), group }
}

// These are checks of the job, with their values in its ROM.
pub spec fn are_goals_of(job: Job, goals: [Goal]) -> Bool {
  every goal in goals { job.checks.has(goal.check) and goal.is_true_of(job.rom) }
}

pub spec fn is_group_of(job: Job, group: Group) -> Bool {
  are_goals_of(job, group.goals) and group.is_whole(job.permitted)
}

// A search of these cells leaves out nothing that could help the goals.
pub spec fn is_whole_search(job: Job, goals: [Goal], cells: [Cell]) -> Bool {
  are_goals_of(job, goals) and groups.are_all_spare_bytes(cells, goals, job.rom, job.permitted)
}

// A whole search for just these goals has run to its end, and found nothing.
pub spec fn was_refuted(job: Job, goals: [Goal]) -> Bool {
  any changes_for(searched, cells, _, _, _) returned none {
    searched == goals and is_whole_search(job, goals, cells)
  }
}

// Returns false if time ran out.
pub fn Rounds.run_next(edit self, job: Job, deadline: MonotonicTime) -> Bool {
  require @finding is :undecided
  proved require is_group_of(job, @group)
  claim @group == old @group
  claim if @finding is :impossible { Budget.spend never failed and was_refuted(job, @group.goals) }

  cell_count = @group.cell_count(@run_limit)
  var budget = Budget.new(@steps + cell_count * @steps_per_cell(), deadline)
  answer = {
    cells = @group.cells(job, @run_limit, @variation, edit budget)
    changes_for(@group.goals, cells, @favorites(cells), @grain, edit budget)
  } catch stopped {
    if stopped == :out_of_time { return false }
    @try_harder(cell_count, budget.spent)
    return true
  }

  if answer is some(changes) {
    @finding = :solved(changes)
  } else if @group.has_no_run_over(@run_limit) {
    @finding = :impossible
  } else {
    @run_limit *= 2
    @grain = :bytes
  }

  true
}

// Takes a patch that was found some other way, in place of any that the rounds have found.
pub fn Rounds.adopt(edit self, take changes: List<Change>) { @finding = :solved(changes) }

// This is about what it takes to eliminate a cell and pass through it once.
fn Rounds.steps_per_cell(self) -> Int { 4000 + 100 * @group.goals.size }

// Favoring no flips gives small patches. But a search seldom gets back to its earliest choices, so
// in case those are a dead end, every other round starts from random ones.
pub fn Rounds.starts_at_random(self) -> Bool { @variation % 2 == 1 }

fn Rounds.favorites(self, cells: [Cell]) -> List<u8> {
  if not @starts_at_random() { return List.filled(cells.size, u8(0)) }
  var rng = random.new(@variation)
  rng.bytes(cells.size)
}

fn Rounds.try_harder(edit self, cell_count: Size, spent: Int) {
  // The same cells are tried by bits before anything else changes.
  if @grain == :bytes and @weighting.grains.has(:bits) {
    @grain = :bits
    return
  }

  @grain = :bytes
  @steps += spent / 4
  @variation += 1

  // More cells give the search more room, but setting them up mustn't take most of its time.
  if cell_count < @group.spare_byte_count() and cell_count < @steps / @steps_per_cell() {
    @run_limit *= 2
  }
}

// Returns none if these cells can't meet the goals.
pub fn changes_for(
  goals: [Goal],
  cells: [Cell],
  favorites: [u8],
  grain: Grain,
  edit budget: Budget,
) -> List<Change>? fails Stopped {
  // Only the budget knows the time, and running out of it is never taken for an answer.
  claim never uses Clock except [Budget.spend]
  claim if succeeds { Budget.spend never failed }
  claim if succeeds and result is none { search.solve returned none }

  system = System.new(goals, cells, edit budget)
  all_flips = try slicing.solve(system, favorites, grain, edit budget)
  var changes = List<Change>()
  for index, flips in all_flips {
    if flips != 0 { changes.push(Change { cell: cells[index], flips }) }
  }

  changes
}

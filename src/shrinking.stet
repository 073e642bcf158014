// Makes an answer smaller, once there is one. Running out of steps or time here only means that the
// answer stays as it is.
import ./budget { Budget, Stopped }
import ./equations { Cell, Change, Goal }
import ./groups { Group, Spares }
import ./job { Job }
import ./rounds { Rounds, are_goals_of, changes_for, is_group_of, was_refuted }
import ./slicing

// The total for one pass is about half a second's work. No one trial may take much of it.
const total_steps = 150_000_000
const trial_steps = 1_000_000
const trial_steps_per_cell = 1000

// This is a stored value and a few more bytes. In a larger patch, most cells weigh the same.
const most_cells_in_short_patch = 8

// Solves the goals again with fewer and fewer of the cells that were changed.
pub fn smaller_patch(search: Rounds, deadline: MonotonicTime) -> List<Change> {
  :solved(changes) = search.finding else panic("only a group that was solved has a patch")
  fewer = reduce_from(:no_flips, search, changes, deadline)
  if not search.starts_at_random() { return fewer }

  // Starting afresh drops the most cells at once, but it has already failed on this group. So
  // nearly every cell may still be changed, while the answer itself needs only a little mending.
  reduce_from(:last_answer, search, fewer, deadline)
}

type Start = no_flips | last_answer

fn reduce_from(
  start: Start,
  search: Rounds,
  changes: [Change],
  deadline: MonotonicTime,
) -> List<Change> {
  var budget = Budget.new(total_steps, deadline)
  reduce(changes, kept => {
    cells = kept.map(change => change.cell)
    favorites = match start {
      :no_flips => no_flips(cells)
      :last_answer => kept.map(change => change.flips)
    }

    is_short = cells.size <= most_cells_in_short_patch
    grains = if is_short { search.weighting.short_patch_grains } else { search.weighting.grains }
    for grain in grains {
      answer = budget.trial(steps_for(cells), (edit trial) => {
        changes_for(search.group.goals, cells, favorites, grain, edit trial)
      })

      if answer is not none { return answer }
    }

    none
  })
}

// Given goals that can't all be met, returns as few of them as can be shown to conflict.
pub fn smaller_conflict(
  goals: [Goal],
  job: Job,
  spares: Spares,
  deadline: MonotonicTime,
) -> List<Goal> {
  proved require are_goals_of(job, goals) and spares.permitted == job.permitted
  claim result == goals or was_refuted(job, result)

  var budget = Budget.new(total_steps, deadline)
  reduce(goals, rest => conflict_among(rest, job, spares, edit budget))
}

fn conflict_among(goals: [Goal], job: Job, spares: Spares, edit budget: Budget) -> List<Goal>? {
  proved require are_goals_of(job, goals) and spares.permitted == job.permitted
  claim if succeeds and result is some(found) {
    are_goals_of(job, found) and was_refuted(job, found)
  }

  budget.spend(spares.spans.size * goals.size)
  for group in groups.split(goals, spares) {
    if not group.is_met() and is_refuted(group, job, edit budget) { return group.goals }
  }

  none
}

// Returns true only if a search of all the group's spare bytes ends without a solution.
fn is_refuted(group: Group, job: Job, edit budget: Budget) -> Bool {
  proved require is_group_of(job, group)
  claim if succeeds and result { was_refuted(job, group.goals) }

  budget.spend(group.spare_byte_count())
  cells = group.cells(job, run_limit: job.rom.size, variation: 0, edit budget)
  for grain in slicing.weighting_of(group.goals).grains {
    answer = budget.trial(steps_for(cells), (edit trial) => {
      changes_for(group.goals, cells, no_flips(cells), grain, edit trial) is none
    })

    if answer is some(has_no_solution) { return has_no_solution }
  }

  false
}

fn steps_for(cells: [Cell]) -> Int { trial_steps + cells.size * trial_steps_per_cell }

fn no_flips(cells: [Cell]) -> List<u8> { List.filled(cells.size, u8(0)) }

// Leaves out half of the items at a time, then a quarter, and so on down to one. `retry` is given
// the rest, and returns those that it needs, or none if they won't do. This is inline to keep
// the proof of `smaller_conflict` short.
inline fn reduce<T: Copy + Owned>(
  take items: List<T>,
  retry: fn([T]) -> List<T>? fails Stopped,
) -> List<T> {
  var count = items.size
  while count > 1 {
    count = min(count, items.size).ceil_div(2)
    var start = 0
    while start < items.size {
      rest = items[..start] + items[min(start + count, items.size)..]
      needed = retry(rest) catch _ { return items }
      if needed is some(fewer) { items = fewer } else { start += count }
    }
  }

  items
}

// Makes an answer smaller, once there is one. Running out of steps or time here only means that the
// answer stays as it is.
import ./budget { Budget, Stopped }
import ./equations { Cell, Goal }
import ./groups { Group, Spares }
import ./rounds { Change, changes_for }

// The total is about half a second's work. No one trial may take much of it.
const total_steps = 150_000_000
const trial_steps = 1_000_000
const trial_steps_per_cell = 1000

// Solves the goals again with fewer and fewer of the cells that were changed.
pub fn smaller_patch(goals: [Goal], changes: [Change], deadline: MonotonicTime) -> List<Change> {
  var budget = Budget.new(total_steps, deadline)
  reduce(changes, kept => {
    cells = kept.map(change => change.cell)
    budget.trial(
      steps_for(cells),
      (edit trial) => changes_for(goals, cells, no_flips(cells), edit trial),
    )
  })
}

// Given goals that can't all be met, returns as few of them as can be shown to conflict.
pub fn smaller_conflict(
  goals: [Goal],
  rom: [u8],
  spares: Spares,
  deadline: MonotonicTime,
) -> List<Goal> {
  var budget = Budget.new(total_steps, deadline)
  reduce(goals, kept => {
    budget.spend(spares.spans.size * kept.size)
    for group in groups.split(kept, spares) {
      if not group.is_met() and is_refuted(group, rom, edit budget) { return group.goals }
    }

    none
  })
}

// Returns true only if a search of all the group's spare bytes ends without a solution.
fn is_refuted(group: Group, rom: [u8], edit budget: Budget) -> Bool {
  budget.spend(group.spare_byte_count())
  cells = group.cells(rom, run_limit: rom.size, variation: 0)
  answer = budget.trial(steps_for(cells), (edit trial) => {
    changes_for(group.goals, cells, no_flips(cells), edit trial) is none
  })

  answer == true
}

fn steps_for(cells: [Cell]) -> Int { trial_steps + cells.size * trial_steps_per_cell }

fn no_flips(cells: [Cell]) -> List<u8> { List.filled(cells.size, u8(0)) }

// Leaves out half of the items at a time, then a quarter, and so on down to one. `retry` is given
// the rest, and returns those that it needs, or none if they won't do.
fn reduce<T: Copy + Owned>(
  take items: List<T>,
  retry: fn([T]) -> List<T>? fails Stopped,
) -> List<T> {
  var count = items.size
  while count > 1 {
    count = min(count, items.size).ceil_div(2)
    var start = 0
    while start < items.size {
      rest = items[..start] + items[min(start + count, items.size)..]
      needed = retry(rest) catch _ { return items }
      if needed is some(fewer) { items = fewer } else { start += count }
    }
  }

  items
}

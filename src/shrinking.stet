// Makes an answer smaller, once there is one. Running out of steps or time here only means that the
// answer stays as it is.
import ./budget { Budget, Stopped }
import ./equations { Goal }
import ./rounds { Change, changes_for }

// The total is about half a second's work. No one trial may take much of it.
const total_steps = 150_000_000
const trial_steps = 1_000_000
const trial_steps_per_cell = 1000

// Solves the goals again with fewer and fewer of the cells that were changed.
pub fn smaller_patch(goals: [Goal], changes: [Change], deadline: MonotonicTime) -> List<Change> {
  var budget = Budget.new(total_steps, deadline)
  reduce(changes, kept => {
    cells = kept.map(change => change.cell)
    no_flips = List.filled(cells.size, u8(0))
    steps = trial_steps + cells.size * trial_steps_per_cell
    budget.trial(steps, (edit trial) => changes_for(goals, cells, no_flips, edit trial))
  })
}

// Leaves out half of the items at a time, then a quarter, and so on down to one. `retry` is given
// the rest, and returns those that it needs, or none if they won't do.
fn reduce<T: Copy + Owned>(
  take items: List<T>,
  retry: fn([T]) -> List<T>? fails Stopped,
) -> List<T> {
  var count = items.size
  while count > 1 {
    count = min(count, items.size).ceil_div(2)
    var start = 0
    while start < items.size {
      rest = items[..start] + items[min(start + count, items.size)..]
      needed = retry(rest) catch _ { return items }
      if needed is some(fewer) { items = fewer } else { start += count }
    }
  }

  items
}

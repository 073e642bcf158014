// After a group's first round, tries for a small patch in a way that only suits some groups. A
// shortcut only proposes a patch. If it finds none, or runs out of steps or time, the rounds go on
// as if it hadn't been tried.
import ./banks
import ./budget { Budget }
import ./equations { Change }
import ./job { Job }
import ./rounds { Rounds, changes_for, is_group_of }
import ./slicing { Weighting }

type Shortcut = heaviest_bytes | banks

table shortcut_for(weighting: Weighting) -> Shortcut {
  :uneven          => :heaviest_bytes
  :plain or :words => :banks
}

// A shortcut gets about a tenth of a second, and far less where that's unlikely to pay. Shrinking
// tries the heaviest bytes itself, so a group that has a patch skips that one.
table steps_for(shortcut: Shortcut, has_patch: Bool) -> Int? {
  :banks          | false => 30_000_000
  :banks          | true  => 2_000_000
  :heaviest_bytes | false => 2_000_000
  :heaviest_bytes | true  => none
}

pub fn attempt(edit search: Rounds, job: Job, edit budget: Budget) {
  proved require is_group_of(job, search.group)
  claim search.group == old search.group
  claim search.finding == old search.finding or search.finding is :solved(_)

  if search.finding is :impossible { return }
  budget.spend(1) catch _ { return }  // Once it's used up, no more trials begin.

  shortcut = shortcut_for(search.weighting)
  steps = steps_for(shortcut, has_patch: search.finding is :solved(_)) else return
  answer = budget.trial(steps, (edit trial) => match shortcut {
    :heaviest_bytes => try_heaviest_bytes(search, job, edit trial)
    :banks => try_banks(search, job, edit trial)
  }) catch _ {
    none
  }

  if answer is some(changes) { search.adopt(changes) }
}

// Starting with few cells keeps the patch small, since shrinking can't bring in an unchanged one.
fn try_heaviest_bytes(search: Rounds, job: Job, edit budget: Budget) -> List<Change>? {
  proved require is_group_of(job, search.group)

  group = search.group
  var run_limit = rounds.first_run_limit
  loop {
    cells = group.cells(job, run_limit, variation: 0, edit budget)
    no_flips = List.filled(cells.size, u8(0))
    answer = changes_for(group.goals, cells, no_flips, :heaviest_bytes, edit budget)
    if answer is not none or group.has_no_run_over(run_limit) { return answer }
    run_limit *= 2
  }
}

const most_bank_cells = 16_384

fn try_banks(search: Rounds, job: Job, edit budget: Budget) -> List<Change>? {
  proved require is_group_of(job, search.group)

  group = search.group
  if group.cell_count(1) > most_bank_cells { return none }
  (inner, outer) = group.banks_and_others()
  fewest = inner.count(goal => not goal.is_met())
  is_smallest = search.finding is :solved(changes) and changes.size == fewest
  if inner.size < 2 or is_smallest { return none }

  var run_limit = most_bank_cells
  while group.cell_count(run_limit) > most_bank_cells { run_limit /= 2 }
  cells = group.cells(job, run_limit, variation: 0, edit budget)
  banks.one_byte_each(inner, outer, cells, edit budget)
}

// Finds a ROM that passes every check, or says which checks stand in the way.
import ./budget { Budget }
import ./checks { Span }
import ./checksums
import ./equations { Goal }
import ./groups { Spares }
import ./job { Job }
import ./ordering
import ./rounds { Rounds, is_group_of, was_refuted }
import ./shortcuts
import ./shrinking

pub data Unsolved {
  // These are the checks that failed in the given ROM, and that no patch was found for.
  unsatisfied: List<Goal> = [],

  // Each of these names checks that can't all pass.
  conflicts: List<List<Text>> = [],

  // These name the unsatisfied checks whose search was still going when time ran out.
  timed_out: List<Text> = [],

  // These are the spare bytes that the original kept from the checks that are blamed.
  held_back: List<Span> = [],
}

// Returns the names of the checks that are in a conflict, or that timed out.
fn Unsolved.blamed(self) -> List<Text> {
  claim every name: Text {
    result.has(name) == (@timed_out.has(name) or any names in @conflicts { names.has(name) })
  }

  @conflicts.flat_map(names => names) + @timed_out
}

pub type Outcome = already_passes | balanced(List<u8>) | unsolved(Unsolved)

pub spec fn Outcome.is_sound(self, job: Job) -> Bool {
  match self {
    :already_passes => job.accepts(job.rom)
    :balanced(rom) => job.accepts(rom)
    :unsolved(unsolved) => {
      all_fail(job, unsolved.unsatisfied)
        and job.lists_held_back(unsolved.held_back, unsolved.blamed())
    }
  }
}

spec fn all_fail(job: Job, goals: [Goal]) -> Bool {
  rounds.are_goals_of(job, goals)
    and every goal in goals { not checksums.holds(goal.check, job.rom) }
}

pub spec fn Outcome.has_grounds(self, job: Job) -> Bool {
  if self is :unsolved(unsolved) {
    every names in unsolved.conflicts { is_conflict(job, names) }
  }
}

// A whole search for just the checks with these names has run to its end, and found nothing.
spec fn is_conflict(job: Job, names: [Text]) -> Bool {
  any rounds.changes_for(goals, cells, _, _, _) returned none {
    names == goals.map(goal => goal.check.name) and rounds.is_whole_search(job, goals, cells)
  }
}

pub fn balance(job: Job, deadline: MonotonicTime) -> Outcome {
  claim result.has_grounds(job)
  claim result.is_sound(job)
  claim (result is :already_passes) == every check in job.checks { checksums.holds(check, job.rom) }

  if job.accepts(job.rom) { return :already_passes }

  plan = ordering.plan(job.checks, job.permitted)
  goals = plan.to_solve.map(index => Goal.new(job.checks[index], job.rom))
  spares = Spares.new(job.permitted)
  var searches = List<Rounds>()
  for group in groups.split(goals, spares) {
    if not group.is_met() { searches.push(Rounds.new(group)) }
  }

  take_turns(edit searches, job, deadline)
  if searches.any(search => search.finding is not :solved(_)) {
    return :unsolved(explain(searches, job, spares, deadline))
  }

  var rom = copy job.rom
  for search in searches {
    for change in shrinking.smaller_patch(search, deadline) {
      rom[change.cell.address] ^= change.flips
    }
  }

  plan.store_values(job.checks, edit rom)
  if not job.accepts(rom) { panic("the patch that was found failed its final check") }
  :balanced(rom)
}

// This is about a third of a second's work, however many groups there are.
const steps_for_all_shortcuts = 100_000_000

// Each group gets a round in turn, so that a hard one can't use up the time of an easy one.
fn take_turns(edit searches: [Rounds], job: Job, deadline: MonotonicTime) {
  proved require every search in searches {
    search.finding is :undecided and is_group_of(job, search.group)
  }

  claim every search in searches { is_justified(job, search) }

  var shortcut_budget = Budget.new(steps_for_all_shortcuts, deadline)
  for edit search in searches {
    if not search.run_next(job, deadline) { return }
    shortcuts.attempt(edit search, job, edit shortcut_budget)
  }

  while searches.any(search => search.finding is :undecided) {
    for edit search in searches {
      if search.finding is :undecided and not search.run_next(job, deadline) { return }
    }
  }
}

spec fn is_justified(job: Job, search: Rounds) -> Bool {
  is_group_of(job, search.group)
    and if search.finding is :impossible { was_refuted(job, search.group.goals) }
}

fn explain(searches: [Rounds], job: Job, spares: Spares, deadline: MonotonicTime) -> Unsolved {
  proved require spares.permitted == job.permitted
  proved require every search in searches { is_group_of(job, search.group) }
  claim all_fail(job, result.unsatisfied)
  claim job.lists_held_back(result.held_back, result.blamed())
  claim every names in result.conflicts {
    is_conflict(job, names) or any search in searches {
      search.finding is :impossible and names == search.group.goals.map(goal => goal.check.name)
    }
  }

  claim (not result.conflicts.is_empty()) == searches.any(search => search.finding is :impossible)

  var unsolved = Unsolved {}
  for search in searches {
    failing = search.group.goals.filter(goal => not goal.is_met())
    match search.finding {
      :solved(_) => continue
      :undecided => unsolved.timed_out.append(failing.map(goal => goal.check.name))
      :impossible => {
        conflict = shrinking.smaller_conflict(search.group.goals, job, spares, deadline)
        unsolved.conflicts.push(conflict.map(goal => goal.check.name))
      }
    }

    unsolved.unsatisfied.append(failing)
  }

  unsolved.held_back = job.held_back_from(unsolved.blamed())
  unsolved
}

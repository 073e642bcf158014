// Splits the checks into groups that share no spare bytes, and picks the cells for a group's
// search.
import graph
import random
import ./checks { Span }
import ./description { Spare }
import ./equations { Cell, Goal }

// Spare bytes in a row, which have the same mask and matter to the same checks. `goals` has
// positions in the group's list.
data Run { span: Span, mask: u8, goals: List<Size> = [] }

// A group's runs hold every spare byte that any of its checks depends on.
pub type Group { pub readonly goals: List<Goal> = [], runs: List<Run> = [] }

// Lists the permitted bits as spans that are in order and don't overlap.
pub fn spare_spans(permitted: [u8]) -> List<Spare> {
  var spares = List<Spare>(), start = 0
  while start < permitted.size {
    mask = permitted[start]
    end = start
      + (permitted[start..].find_where(other => other != mask) else permitted.size - start)
    if mask != 0 { spares.push(Spare { span: Span { start, end }, mask }) }
    start = end
  }

  spares
}

// `spares` is as `spare_spans` returns it.
pub fn split(goals: [Goal], spares: [Spare]) -> List<Group> {
  runs = runs_of(goals, spares)
  var links = graph.UnionFind.new()
  for run in runs {
    for goal in run.goals { _ = links.union(run.goals[0], goal) }
  }

  roots = links.labels(goals.size)
  var groups = Map<Size, Group>(), new_positions = List<Size>()
  for index, goal in goals {
    edit group = groups.get_or_insert(roots[index], Group {})
    new_positions.push(group.goals.size)
    group.goals.push(goal)
  }

  for run in runs {
    edit group = groups.get(roots[run.goals[0]]) else panic("every goal has a group")
    group.runs.push(Run { ..run, goals: run.goals.map(goal => new_positions[goal]) })
  }

  groups.values()
}

// Cuts the spare spans wherever a check begins or ends, and drops the runs that none depends on.
fn runs_of(goals: [Goal], spares: [Spare]) -> List<Run> {
  var edges = List<Size>()
  for goal in goals {
    for span in goal.check.footprint() { edges.extend([span.start, span.end]) }
  }

  edges.sort()
  edges.dedup()
  var runs = List<Run>()
  for spare in spares {
    var start = spare.span.start
    for edge in edges[edges.partition_point(at => at <= spare.span.start)..] {
      if edge >= spare.span.end { break }
      runs.push(Run { span: Span { start, end: edge }, mask: spare.mask })
      start = edge
    }

    runs.push(Run { span: Span { start, end: spare.span.end }, mask: spare.mask })
  }

  for index, goal in goals {
    for span in goal.check.footprint() {
      first = runs.partition_point(run => run.span.start < span.start)
      end = runs.partition_point(run => run.span.start < span.end)
      for edit run in runs[first..end] {
        if run.goals.last() != index { run.goals.push(index) }
      }
    }
  }

  runs.retain(run => not run.goals.is_empty())
  runs
}

pub fn Group.is_met(self) -> Bool { @goals.all(goal => goal.is_met()) }

pub fn Group.spare_byte_count(self) -> Int { @runs.sum(run => run.span.end - run.span.start) }

// Returns up to `run_limit` cells from the start of each run, in the order to search them.
//
// The check with the fewest bits left to place goes next, so that checks are settled one at a time
// and a wrong choice shows soon. Its largest run goes last, to leave the most room for mending it.
// Each `variation` other than 0 blurs those sizes differently, to get a search out of a bad order.
pub fn Group.cells(self, rom: [u8], run_limit: Int, variation: Int) -> List<Cell> {
  var rng = random.new(variation)
  sizes = @runs.map(run => {
    blur = if variation == 0 { 1 } else { 1 << rng.below(4) }
    blur * run.mask.count_ones() * min(run.span.end - run.span.start, run_limit)
  })

  var runs_by_goal = List.filled(@goals.size, List<Size>()), left = List.filled(@goals.size, 0)
  for index, run in @runs {
    for goal in run.goals {
      runs_by_goal[goal].push(index)
      left[goal] += sizes[index]
    }
  }

  var cells = List<Cell>(), is_placed = List.filled(@runs.size, false)
  while left.find_min_by(size => (size == 0, size)) is some(next) and left[next] > 0 {
    for index in runs_by_goal[next].filter(at => not is_placed[at]).sorted_by(at => sizes[at]) {
      run = @runs[index]
      is_placed[index] = true
      for goal in run.goals { left[goal] -= sizes[index] }
      for address in run.span.start..min(run.span.end, run.span.start + run_limit) {
        cells.push(Cell { address, value: rom[address], mask: run.mask })
      }
    }
  }

  cells
}

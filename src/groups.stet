// Splits the checks into groups that share no spare bytes, and picks the cells for a group's
// search.
import graph
import random
import ./board { Board }
import ./budget { Budget }
import ./checks { Span }
import ./checksums
import ./description { Spare }
import ./equations { Cell, Goal }
import ./job { Job }

// Spare bytes in a row, which have the same mask and matter to the same checks. `goals` has
// positions in the group's list.
data Run { span: Span, mask: u8, goals: List<Size> = [] }

pub type Group { pub readonly goals: List<Goal> = [], runs: List<Run> = [] }

// The group's runs hold every spare byte that any of its checks reads, with that byte's mask.
pub spec fn Group.is_whole(self, permitted: [u8]) -> Bool {
  (every run in @runs { has_mask(run.span, run.mask, permitted) })
    and every goal in @goals { runs_cover(@runs, goal, permitted) }
}

spec fn runs_cover(runs: [Run], goal: Goal, permitted: [u8]) -> Bool {
  every address in 0..permitted.size {
    if matters(address, goal, permitted) {
      any run in runs { run.span.has(address) }
    }
  }
}

spec fn matters(address: Int, goal: Goal, permitted: [u8]) -> Bool {
  0 <= address < permitted.size and permitted[address] != 0 and checksums.reads(goal.check, address)
}

spec fn has_mask(span: Span, mask: u8, permitted: [u8]) -> Bool {
  span.end <= permitted.size
    and every address in span.start..span.end { permitted[address] == mask }
}

// The spans are in order, don't overlap, and hold just the permitted bits that are below `end`.
spec fn lists_below(spans: [Spare], permitted: [u8], end: Int) -> Bool {
  (every spare in spans {
    spare.span.end <= end and has_mask(spare.span, spare.mask, permitted)
  })
    and (every j in 0..spans.size {
      every i in 0..j { spans[i].span.end <= spans[j].span.start }
    })
    and every address in 0..min(end, permitted.size) {
      if permitted[address] != 0 {
        any spare in spans { spare.span.start <= address < spare.span.end }
      }
    }
}

// The permitted bits as spans, which are far fewer than the ROM's bytes.
pub type Spares { pub readonly spans: List<Spare>, pub readonly permitted: ProofOnly<List<u8>> }
  claim lists_below(@spans, @permitted, @permitted.size)

pub fn Spares.new(permitted: [u8]) -> Spares {
  claim result.permitted == permitted

  var spans = List<Spare>(), start = 0
  while start < permitted.size {
    invariant lists_below(spans, permitted, start)

    mask = permitted[start]
    end = start
      + (permitted[start..].find_where(other => other != mask) else permitted.size - start)
    if mask != 0 { spans.push(Spare { span: Span { start, end }, mask }) }
    start = end
  }

  Spares { spans, permitted: proof_only(permitted) }
}

pub fn split(goals: [Goal], spares: Spares) -> List<Group> {
  claim every group in result { group.is_whole(spares.permitted) }
  claim every group in result {
    every goal in group.goals { goals.has(goal) }
  }

  runs = runs_of(goals, spares)
  roots = linked(goals.size, runs)
  var groups = Map<Size, Group>(), new_positions = List<Size>()
  for index, goal in goals {
    invariant every root, group in groups {
      group.runs.is_empty() and every member in group.goals {
        any at in 0..index { roots[at] == root and goals[at] == member }
      }
    }

    edit group = groups.get_or_insert(roots[index], Group {})
    new_positions.push(group.goals.size)
    group.goals.push(goal)
  }

  for done, run in runs {
    invariant every root, group in groups {
      every member in group.goals {
        any at in 0..goals.size { roots[at] == root and goals[at] == member }
      }
    }

    invariant every _, group in groups {
      every own in group.runs { has_mask(own.span, own.mask, spares.permitted) }
    }

    invariant every root, group in groups {
      every at in 0..done {
        if roots[runs[at].goals[0]] == root {
          any own in group.runs { own.span == runs[at].span }
        }
      }
    }

    edit group = groups.get(roots[run.goals[0]]) else panic("every goal has a group")
    group.runs.push(Run { ..run, goals: run.goals.map(goal => new_positions[goal]) })
  }

  groups.values()
}

// Gives each goal a label, which is the same for any that share a run.
fn linked(goal_count: Size, runs: [Run]) -> List<Size> {
  claim result.size == goal_count
  claim every run in runs {
    every goal in run.goals {
      goal < goal_count and run.goals[0] < goal_count and result[goal] == result[run.goals[0]]
    }
  }

  var links = graph.UnionFind.new()
  for run in runs {
    for goal in run.goals { _ = links.union(run.goals[0], goal) }
  }

  // The library has no claims, so its answer is checked.
  roots = links.labels(goal_count)
  is_right = roots.size == goal_count
    and runs.all(run => run.goals.all(goal => roots[goal] == roots[run.goals[0]]))
  if not is_right {
    panic("checks that share a spare byte were put in different groups")
  }

  roots
}

// Cuts the spare spans wherever a check begins or ends, and drops the runs that none depends on.
fn runs_of(goals: [Goal], spares: Spares) -> List<Run> {
  claim every run in result {
    not run.goals.is_empty() and has_mask(run.span, run.mask, spares.permitted)
  }

  claim every index, goal in goals {
    every address in 0..spares.permitted.size {
      if matters(address, goal, spares.permitted) {
        any run in result { run.span.has(address) and run.goals.has(index) }
      }
    }
  }

  footprints = goals.map(goal => goal.check.footprint())
  pieces = cut(spares, edges_of(footprints))
  var runs = pieces.map(piece => Run { span: piece.span, mask: piece.mask })
  for index, footprint in footprints {
    invariant runs.size == pieces.size
      and every at, run in runs { run.span == pieces[at].span and run.mask == pieces[at].mask }
    invariant every earlier in 0..index {
      every span in footprints[earlier] {
        every run in runs {
          if span.has(run.span.start) { run.goals.has(earlier) }
        }
      }
    }

    mark(edit runs, footprint, index)
  }

  runs.retain(run => not run.goals.is_empty())
  runs
}

fn edges_of(footprints: [List<Span>]) -> List<Size> {
  claim every j in 0..result.size {
    every i in 0..j { result[i] < result[j] }
  }

  claim every footprint in footprints {
    every span in footprint { result.has(span.start) }
  }

  var edges = List<Size>()
  for footprint in footprints {
    for span in footprint { edges.extend([span.start, span.end]) }
  }

  edges.sort()
  edges.dedup()
  edges
}

fn cut(spares: Spares, edges: [Size]) -> List<Spare> {
  proved require every j in 0..edges.size {
    every i in 0..j { edges[i] < edges[j] }
  }

  claim lists_below(result, spares.permitted, spares.permitted.size)
  claim every piece in result {
    every edge in edges { not (piece.span.start < edge < piece.span.end) }
  }

  var pieces = List<Spare>()
  for spare in spares.spans {
    var start = spare.span.start
    while start < spare.span.end {
      invariant spare.span.start <= start <= spare.span.end
        and lists_below(pieces, spares.permitted, start)

      next_edge = edges.get(edges.partition_point(edge => edge <= start))
      end = min(next_edge else spare.span.end, spare.span.end)
      pieces.push(Spare { span: Span { start, end }, mask: spare.mask })
      start = end
    }
  }

  pieces
}

// Adds the goal to each run that starts in its footprint.
fn mark(edit runs: [Run], footprint: [Span], goal: Size) {
  proved require every j in 0..runs.size {
    every i in 0..j { runs[i].span.start < runs[j].span.start }
  }

  claim every at, run in runs { extends(run, (old runs)[at]) }
  claim every span in footprint {
    every run in runs {
      if span.has(run.span.start) { run.goals.has(goal) }
    }
  }

  for span in footprint {
    first = runs.partition_point(run => run.span.start < span.start)
    end = runs.partition_point(run => run.span.start < span.end)
    for edit run in runs[first..end] {
      if run.goals.last() != goal { run.goals.push(goal) }
    }
  }
}

spec fn extends(run: Run, earlier: Run) -> Bool {
  run.span == earlier.span
    and run.mask == earlier.mask
    and every goal in earlier.goals { run.goals.has(goal) }
}

pub fn Group.is_met(self) -> Bool { @goals.all(goal => goal.is_met()) }

pub fn Group.spare_byte_count(self) -> Int { @runs.sum(run => run.span.size()) }

pub fn Group.cell_count(self, run_limit: Int) -> Int {
  @runs.sum(run => min(run.span.size(), run_limit))
}

pub fn Group.has_no_run_over(self, run_limit: Int) -> Bool {
  @runs.all(run => run.span.size() <= run_limit)
}

// Returns some goals that share no spare bytes with each other, and then the rest. Those with the
// fewest spare bytes are taken first, since a check of the whole ROM would rule out all others.
pub fn Group.banks_and_others(self) -> (List<Goal>, List<Goal>) {
  var by_goal = List.filled(@goals.size, List<Size>())
  for index, run in @runs {
    for goal in run.goals { by_goal[goal].push(index) }
  }

  sizes = by_goal.map(own => own.sum(at => @runs[at].span.size()))
  var banks = List<Goal>(), others = List<Goal>(), is_taken = List.filled(@runs.size, false)
  for goal in List.filled_by(@goals.size, index => index).sorted_by(index => sizes[index]) {
    if by_goal[goal].any(at => is_taken[at]) {
      others.push(@goals[goal])
    } else {
      banks.push(@goals[goal])
      for at in by_goal[goal] { is_taken[at] = true }
    }
  }

  (banks, others)
}

// Each cell is a byte of the ROM with just its permitted bits, and no byte that matters is left
// out.
pub spec fn are_all_spare_bytes(cells: [Cell], goals: [Goal], rom: [u8], permitted: [u8]) -> Bool {
  (every cell in cells { is_spare_byte(cell, rom, permitted) }) and every goal in goals {
    every address in 0..permitted.size {
      if matters(address, goal, permitted) {
        any cell in cells { cell.address == address }
      }
    }
  }
}

spec fn is_spare_byte(cell: Cell, rom: [u8], permitted: [u8]) -> Bool {
  rom.get(cell.address) == cell.value and permitted.get(cell.address) == cell.mask
}

// Returns up to `run_limit` cells from the start of each run, in the order to search them.
pub fn Group.cells(
  self,
  job: Job,
  run_limit: Int,
  variation: Int,
  edit budget: Budget,
) -> List<Cell> {
  proved require @is_whole(job.permitted)
  claim if succeeds {
    every cell in result { is_spare_byte(cell, job.rom, job.permitted) }
  }

  claim if succeeds and @has_no_run_over(run_limit) {
    are_all_spare_bytes(result, @goals, job.rom, job.permitted)
  }

  var cells = List<Cell>(), is_placed = List.filled(@runs.size, false)
  stretches = @stretches(job.board)
  for next in @search_order(stretches, run_limit, variation, edit budget) {
    invariant every at, run in @runs {
      if is_placed[at] {
        has_cells(cells, run.span.start, min(run.span.end, run.span.start + run_limit))
      }
    }

    stretch = stretches[next]
    cells.append(@cells_in(stretch, job, run_limit))
    is_placed[stretch.first] = true
    for index in stretch.others { is_placed[index] = true }
  }

  if is_placed.has(false) { panic("a run of spare bytes was left out of the search") }
  cells
}

spec fn has_cells(cells: [Cell], start: Int, end: Int) -> Bool {
  every address in start..end {
    any cell in cells { cell.address == address }
  }
}

fn Group.cells_in(self, stretch: Stretch, job: Job, run_limit: Int) -> List<Cell> {
  proved require @is_whole(job.permitted)
  claim every cell in result { is_spare_byte(cell, job.rom, job.permitted) }
  claim every at, run in @runs {
    if at == stretch.first or stretch.others.has(at) {
      has_cells(result, run.span.start, min(run.span.end, run.span.start + run_limit))
    }
  }

  var cells = List<Cell>()
  @runs[stretch.first].add_cells(edit cells, job, run_limit)
  if stretch.others.is_empty() { return cells }

  for index in stretch.others { @runs[index].add_cells(edit cells, job, run_limit) }
  cells.sort_by_int(cell => job.board.cpu_address_of(cell.address))
  cells
}

fn Run.add_cells(self, edit cells: List<Cell>, job: Job, run_limit: Int) {
  proved require has_mask(@span, @mask, job.permitted)
  claim (old cells).is_prefix_of(cells)
  claim every at in old cells.size..cells.size { is_spare_byte(cells[at], job.rom, job.permitted) }
  claim has_cells(cells, @span.start, min(@span.end, @span.start + run_limit))

  for address in @span.start..min(@span.end, @span.start + run_limit) {
    cells.push(Cell { address, value: job.rom[address], mask: @mask })
  }
}

// The positions of runs that would be one, if they weren't split between chips. A sum of words is
// hard to meet unless the bytes of each word are searched together.
// Most have only `first`, and then allocate nothing.
data Stretch { first: Size, others: List<Size> = [] }

fn Group.stretches(self, board: Board) -> List<Stretch> {
  positions = List.filled_by(@runs.size, index => Size(index))
  if not board.is_set() { return positions.map(index => Stretch { first: index }) }

  // For each mask and list of goals, this has the latest stretch, and its last CPU address.
  var latest = Map<(u8, List<Size>), (Size, Int)>(), stretches = List<Stretch>()
  for index in positions.sorted_by(at => board.cpu_address_of(@runs[at].span.start)) {
    Run { span, mask, goals } = @runs[index]
    (first, last) = (board.cpu_address_of(span.start), board.cpu_address_of(span.end - 1))
    if latest.get((mask, goals)) is some((at, reach)) and first <= reach + 1 {
      stretches[at].others.push(index)
      latest[(mask, goals)] = (at, max(reach, last))
    } else {
      latest[(mask, goals)] = (stretches.size, last)
      stretches.push(Stretch { first: index })
    }
  }

  stretches
}

// The check with the fewest bits left to place goes next, so that checks are settled one at a time
// and a wrong choice shows soon. Its largest stretch goes last, to leave the most room for mending
// it. Each `variation` other than 0 blurs those sizes differently, to get a search out of a bad
// order.
fn Group.search_order(
  self,
  stretches: [Stretch],
  run_limit: Int,
  variation: Int,
  edit budget: Budget,
) -> List<Size> {
  var rng = random.new(variation)
  sizes = stretches.map(stretch => {
    blur = if variation == 0 { 1 } else { 1 << rng.below(4) }
    run = @runs[stretch.first]
    other_bytes = stretch.others.sum(at => min(@runs[at].span.size(), run_limit))
    blur * run.mask.count_ones() * (min(run.span.size(), run_limit) + other_bytes)
  })

  var by_goal = List.filled(@goals.size, List<Size>()), left = List.filled(@goals.size, 0)
  for index, stretch in stretches {
    for goal in @runs[stretch.first].goals {
      by_goal[goal].push(index)
      left[goal] += sizes[index]
    }
  }

  var order = List<Size>(), is_placed = List.filled(stretches.size, false)
  while left.find_min_by(size => (size == 0, size)) is some(next) and left[next] > 0 {
    budget.spend(left.size)
    for index in by_goal[next].filter(at => not is_placed[at]).sorted_by(at => sizes[at]) {
      order.push(index)
      is_placed[index] = true
      for goal in @runs[stretches[index].first].goals { left[goal] -= sizes[index] }
    }
  }

  order
}

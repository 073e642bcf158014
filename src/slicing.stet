// Rearranges the cells for a search. Mainly, it cuts the last few cells of each sum into single
// bits, and puts the least significant ones first.
//
// A search by whole bytes only meets a sum of words together with an XOR or a CRC by luck, since it
// learns that a word was wrong at the very end. By bits, it works as long addition does: each
// column is settled before the next, and a CRC's forced bits are confined to the top few columns.
import ./budget { Budget }
import ./equations { Addend, Cell, Goal, SumEquation, System, Toggle, XorEquation, combined }
import ./ranges { spans_of }
import ./search

// Whether a search takes a byte at a time, a bit at a time, or the bytes of one sum from the
// heaviest down. Any finds a solution if there is one, but each is quick on some jobs that the
// others can't finish.
pub type Grain = bytes | bits | heaviest_bytes

// How the bytes of a group's sums are weighted, and the grains that are then worth trying, in
// order. Every round tries `grains`, and shrinking tries `short_patch_grains` on a short patch.
pub table Weighting | grains: List<Grain> | short_patch_grains: List<Grain> {
  plain             | [:bytes]            | [:bytes]
  words             | [:bytes, :bits]     | [:bytes, :bits]
  uneven            | [:bytes]            | [:bytes, :heaviest_bytes]
}

pub fn weighting_of(goals: [Goal]) -> Weighting {
  has_words = goals.any(goal => goal.check.formula is :sum(sum) and sum.word_size > 1)
  if has_words { :words } else if has_uneven_weights(goals) { :uneven } else { :plain }
}

// Whether the goals are one sum of bytes that reads its own stored value. Each byte of that value
// then counts some 256 times as much as the next, so the order that they're searched in matters.
fn has_uneven_weights(goals: [Goal]) -> Bool {
  [Goal { check, .. }] = goals else return false
  stored = check.stored_spans()
  check.formula is :sum(sum)
    and sum.word_size < check.size
    and spans_of(check.ranges).any(span => stored.any(own => own.overlaps(span)))
}

// Takes and returns the same as `search.solve`.
pub fn solve(take system: System, favorites: [u8], grain: Grain, edit budget: Budget) -> List<u8>? {
  require favorites.size == system.cells.size
  require if grain == :heaviest_bytes { not system.sums.is_empty() }
  claim if succeeds { Budget.spend never failed }
  claim if succeeds and result is none { search.solve returned none }

  pieces = match grain {
    :bytes => return search.solve(system, favorites, edit budget)
    :bits => pieces_of(system, edit budget)

    // Only uneven weights get this grain, and they come from just one sum.
    :heaviest_bytes => pieces_by_weight(system.cells, system.sums[0])
  }

  piece_flips = try search.solve(
    sliced(system, pieces, edit budget),
    pieces.map(piece => favorites[piece.source]),
    edit budget,
  )

  var flips = List.filled(system.cells.size, u8(0))
  for index, piece in pieces { flips[piece.source] |= piece_flips[index] }
  flips
}

// Three of the widest words can make any carries, and a fourth leaves room for a CRC. Taller
// columns would only add choices to go back through after a wrong carry.
const cells_to_slice = 16

// Some of the permitted bits of the cell at `source`. Pieces are searched in the order of `place`.
data Piece { source: Size, mask: u8, place: (Int, Int) }

// Keeps each cell whole. What the lighter cells can reach then leaves each heavy one few values.
fn pieces_by_weight(cells: [Cell], sum: SumEquation) -> List<Piece> {
  var weights = List.filled(cells.size, 0)
  for addend in sum.addends { weights[addend.cell] = Int(i32.wrap(addend.weight)).abs() }
  var pieces = List<Piece>()
  for source, cell in cells {
    pieces.push(Piece { source, mask: cell.mask, place: (-weights[source], source) })
  }

  pieces.sort_by(piece => piece.place)
  pieces
}

// Every permitted bit is in exactly one piece.
fn pieces_of(system: System, edit budget: Budget) -> List<Piece> {
  ends = earliest_ends(system, edit budget)
  var pieces = List<Piece>()
  for source, column in lowest_columns(system.sums, ends) {
    budget.spend(8)
    cell = system.cells[source]
    lowest = column else {
      pieces.push(Piece { source, mask: cell.mask, place: (source, -1) })
      continue
    }

    for bit in 0..8 {
      mask = cell.mask & (u8(1) << bit)
      if mask == 0 { continue }
      pieces.push(Piece { source, mask, place: (ends[source], lowest + bit - cell.shift()) })
    }
  }

  pieces.sort_by(piece => piece.place)
  pieces
}

// Returns, for each cell, the first position at which an equation that has it ends. Its bits
// mustn't be put off beyond that, or the checks would no longer be settled one at a time.
fn earliest_ends(system: System, edit budget: Budget) -> List<Size> {
  var ends = List.filled(system.cells.size, Size(system.cells.size))
  for equation in system.sums {
    end_together(equation.addends.map(addend => addend.cell), edit ends, edit budget)
  }

  for equation in system.xors {
    end_together(equation.toggles.map(toggle => toggle.cell), edit ends, edit budget)
  }

  ends
}

fn end_together(cells: [Size], edit ends: [Size], edit budget: Budget) {
  budget.spend(cells.size)
  last = cells.max() else return
  for cell in cells { ends[cell] = min(ends[cell], last) }
}

// Returns, for each cell that's to be cut, the lowest bit of a sum that it can change.
fn lowest_columns(sums: [SumEquation], ends: [Size]) -> List<Int?> {
  var columns: List<Int?> = List.filled(ends.size, none)
  for equation in sums {
    last = equation.addends.last() else continue
    for Addend { cell, weight } in equation.addends.last_items(cells_to_slice) {
      column = weight.trailing_zeros()
      if ends[cell] == last.cell { columns[cell] = min(column, columns[cell] else column) }
    }
  }

  columns
}

// Returns the same equations, with a cell for each piece.
fn sliced(system: System, pieces: [Piece], edit budget: Budget) -> System {
  cells = pieces.map(piece => Cell { ..system.cells[piece.source], mask: piece.mask })
  var positions = List.filled(system.cells.size, List<Size>()), result = System { cells }
  for at, piece in pieces { positions[piece.source].push(at) }
  for equation in system.sums {
    var addends = List<Addend>()
    for Addend { cell, weight } in equation.addends {
      for at in positions[cell] {
        shift = cells[at].shift() - system.cells[cell].shift()
        addends.push(Addend { cell: at, weight: weight <<% shift })
      }
    }

    budget.spend(addends.size)
    result.sums.push(SumEquation { addends: combined(addends), target: equation.target })
  }

  for equation in system.xors {
    toggles = equation.toggles.flat_map(toggle => {
      positions[toggle.cell].map(at => Toggle { ..toggle, cell: at })
    })

    budget.spend(toggles.size)
    result.xors.push(XorEquation { toggles, target: equation.target })
  }

  result
}

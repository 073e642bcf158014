import random
import ./description
import ./helpers { ample_budget }
import ./model { Planted, Puzzle, Shape, cells_of }

fn system_of(puzzle: Puzzle, cells: [Cell]) -> System {
  var budget = ample_budget()
  System.new(puzzle.checks.map(check => Goal.new(check, puzzle.rom)), cells, edit budget)
}

// Returns each piece's address and mask, in the order of the search.
fn order_for(text: Str, permitted: [u8]) -> List<(Size, u8)> {
  rom = List.filled(permitted.size, u8(0))
  puzzle = Puzzle { rom, permitted, checks: description.parse(text, rom.size).checks }
  var budget = ample_budget()
  cells = cells_of(puzzle)
  pieces = pieces_of(system_of(puzzle, cells), edit budget)
  pieces.map(piece => (cells[piece.source].address, piece.mask))
}

test "a column's bits come together, from the lowest column up" {
  expect order_for("check a sum16 words over 0-3 equals 1", [0x01, 0x82, 0x01, 0x03])
    == [(3, 0x01), (1, 0x02), (3, 0x02), (1, 0x80), (0, 0x01), (2, 0x01)]
}

test "a check that ends sooner is settled first, and only a sum's cells are cut" {
  checks = "check inner xor8 over 0-1 equals 1\ncheck outer sum16 words over 0-3 equals 1"
  expect order_for(checks, [0x03, 0x03, 0x01, 0x03])
    == [(0, 0x03), (1, 0x03), (3, 0x01), (3, 0x02), (2, 0x01)]
}

test "finds a solution exactly when trying every setting does" (
  seed: u32,
  favorite: u8,
  shape: Shape,
) {
  var rng = random.new(seed), budget = ample_budget()
  puzzle = model.small_puzzle(edit rng, shape)
  cells = cells_of(puzzle)
  has_sum = puzzle.checks.any(check => check.formula is :sum(_))
  grain = if has_sum { each(Grain.bits, Grain.heaviest_bytes) } else { Grain.bits }
  answer = solve(system_of(puzzle, cells), List.filled(cells.size, favorite), grain, edit budget)
  expect (answer is not none) == model.can_pass(puzzle.checks, puzzle.rom, puzzle.permitted)
  flips = answer else return
  var rom = copy puzzle.rom
  for index, cell in cells {
    expect flips[index] & ~cell.mask == 0
    rom[cell.address] ^= flips[index]
  }

  expect puzzle.checks.all(check => model.passes(check, rom))
}

// "Impossible" rests on this, for jobs that are too large for trying every setting.
test "no bit is lost, and a known solution still meets every equation" (seed: u32) {
  var rng = random.new(seed), budget = ample_budget()
  Planted { puzzle, solution } = model.planted_puzzle(edit rng, rom_size: 100, max_spares: 96)
  var cells = cells_of(puzzle)
  if rng.chance(0.5) { rng.shuffle(edit cells) }
  whole = system_of(puzzle, cells)
  system = sliced(whole, pieces_of(whole, edit budget), edit budget)
  var permitted = List.filled(puzzle.rom.size, u8(0))
  for cell in system.cells {
    expect cell.value == puzzle.rom[cell.address] and permitted[cell.address] & cell.mask == 0
    permitted[cell.address] |= cell.mask
  }

  expect permitted == puzzle.permitted
  expect system.sums.size == whole.sums.size and system.xors.size == whole.xors.size
  for equation in system.sums {
    total = equation.addends.sum(addend => {
      cell = system.cells[addend.cell]
      Int(addend.weight *% cell.change_to(solution[cell.address]))
    })

    expect u32.wrap(total) == equation.target
  }

  for equation in system.xors {
    var toggled = u32(0)
    for toggle in equation.toggles {
      cell = system.cells[toggle.cell]
      flips = (cell.value ^ solution[cell.address]) & cell.mask
      for bit in 0..8 {
        if (flips >> bit) & 1 == 1 { toggled ^= toggle.by_bit[bit] }
      }
    }

    expect toggled == equation.target
  }
}

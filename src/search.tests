import random
import ./checks { Check, Expected, Formula, Sum }
import ./equations { Goal }
import ./helpers { ample_budget }
import ./ranges { Range }
import ./model { Planted, Puzzle, Shape, cells_of }

// Returns the mended ROM.
fn solved(puzzle: Puzzle, steps: Int = 1 << 30, favorite: u8 = 0) -> List<u8>? {
  var budget = Budget.new(steps, MonotonicTime.distant_future())
  cells = cells_of(puzzle)
  goals = puzzle.checks.map(check => Goal.new(check, puzzle.rom))
  favorites = List.filled(cells.size, favorite)
  flips = try solve(System.new(goals, cells, edit budget), favorites, edit budget)
  var rom = copy puzzle.rom
  for index, cell in cells { rom[cell.address] ^= flips[index] }
  rom
}

fn sum_puzzle(rom: [u8], total: u32) -> Puzzle {
  ranges: List<Range> = [model.straight(0, rom.size)]
  check = Check { name: "sum", formula: :sum(Sum {}), size: 2, ranges, expected: :constant(total) }
  Puzzle { rom, permitted: List.filled(rom.size, u8(0xff)), checks: [check] }
}

test "finds a solution exactly when trying every setting does" (
  seed: u32,
  favorite: u8,
  shape: Shape,
) {
  var rng = random.new(seed)
  puzzle = model.small_puzzle(edit rng, shape)
  answer = solved(puzzle, favorite: favorite)
  expect (answer is not none) == model.can_pass(puzzle.checks, puzzle.rom, puzzle.permitted)
  if answer is some(rom) {
    expect puzzle.checks.all(check => model.passes(check, rom))
    for address, mask in puzzle.permitted {
      expect (rom[address] ^ puzzle.rom[address]) & ~mask == 0
    }
  }
}

// Runs through one cell's choices and gives up, as the search does at a dead end.
fn Search.exhaust(edit self, depth: Size, edit budget: Budget) {
  @enter(depth, edit budget)
  while @advance(depth, edit budget) {}
}

// This leads the search by the hand, so it tries the pruning on jobs that it could never finish.
test "the search never rules out a step toward a known solution" (seed: u32) {
  var rng = random.new(seed), budget = ample_budget()
  for max_spares in [2, 4, 4, 8, 8, 16, 96] {
    Planted { puzzle, solution } = model.planted_puzzle(edit rng, 4 + max_spares, max_spares)
    var cells = cells_of(puzzle)
    if rng.chance(0.5) { rng.shuffle(edit cells) }
    goals = puzzle.checks.map(check => Goal.new(check, puzzle.rom))
    system = System.new(goals, cells, edit budget)
    var search = Search.new(system, rng.bytes(cells.size), edit budget)
      else panic("the job was ruled out before its search began")

    for depth, cell in cells {
      search.enter(depth, edit budget)
      loop {
        expect search.advance(depth, edit budget)
        if cell.value ^ search.frames[depth].flips == solution[cell.address] { break }
        if depth + 1 < cells.size and rng.chance(0.03) { search.exhaust(depth + 1, edit budget) }
      }
    }
  }
}

test "a sum of wide words can be pushed to either end of its reach, and no further" {
  size = each(3, 4)
  rom = List.filled(2 * size, u8(0x5a))

  // There are two words, and the top byte of each is fixed.
  permitted = List.filled_by(rom.size, at => if at % size == 0 { u8(0) } else { 0xff })
  lowest = 2 * (0x5a << (8 * size - 8))
  highest = lowest + 2 * ((1 << (8 * size - 8)) - 1)
  ranges: List<Range> = [model.straight(0, rom.size)]
  formula = Formula.sum(Sum { word_size: size })
  for total in [lowest - 1, lowest, highest, highest + 1] {
    expected = Expected.constant(u32(total))
    checks: List<Check> = [Check { name: "sum", formula, size, ranges, expected }]
    answer = solved(Puzzle { rom, permitted, checks })
    expect (answer is not none) == (lowest <= total <= highest)
  }
}

test "a sum can be pushed to the very end of its reach, and no further" {
  expect solved(sum_puzzle([1, 2, 3], 765)) == [255, 255, 255]
  expect solved(sum_puzzle([1, 2, 3], 766)) is none
}

test "cells are left alone if their sum is already right" {
  expect solved(sum_puzzle([10, 200, 30, 7], 247)) == [10, 200, 30, 7]
}

test "a search that's cut short fails, wherever that happens" {
  puzzle = sum_puzzle([1, 2, 3], 600)
  var steps = 0
  loop {
    answer = solved(puzzle, steps) catch :out_of_steps {
      steps += 7
      continue
    }

    expect steps > 0 and answer is not none
    break
  }
}

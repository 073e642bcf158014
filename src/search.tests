import random
import ./checks { Check, Span, Sum }
import ./equations { Goal }
import ./model { Puzzle }

// Returns the mended ROM.
fn solved(puzzle: Puzzle, steps: Int = 1 << 30, favorite: u8 = 0) -> List<u8>? {
  var cells = List<Cell>(), budget = Budget.new(steps, MonotonicTime.distant_future())
  for address, mask in puzzle.permitted {
    if mask != 0 {
      cells.push(Cell { address, value: puzzle.rom[address], mask })
    }
  }

  goals = puzzle.checks.map(check => Goal.new(check, puzzle.rom))
  favorites = List.filled(cells.size, favorite)
  flips = try solve(System.new(goals, cells, edit budget), favorites, edit budget)
  var rom = copy puzzle.rom
  for index, cell in cells { rom[cell.address] ^= flips[index] }
  rom
}

fn sum_puzzle(rom: [u8], total: u32) -> Puzzle {
  spans: List<Span> = [Span { start: 0, end: rom.size }]
  check = Check { name: "sum", formula: :sum(Sum {}), size: 2, spans, expected: :constant(total) }
  Puzzle { rom, permitted: List.filled(rom.size, u8(0xff)), checks: [check] }
}

test "finds a solution exactly when trying every setting does" (seed: u32, favorite: u8) {
  var rng = random.new(seed)
  puzzle = model.small_puzzle(edit rng)
  answer = solved(puzzle, favorite: favorite)
  expect (answer is not none) == model.can_pass(puzzle.checks, puzzle.rom, puzzle.permitted)
  if answer is some(rom) {
    expect puzzle.checks.all(check => model.passes(check, rom))
    for address, mask in puzzle.permitted {
      expect (rom[address] ^ puzzle.rom[address]) & ~mask == 0
    }
  }
}

test "a sum can be pushed to the very end of its reach, and no further" {
  expect solved(sum_puzzle([1, 2, 3], 765)) == [255, 255, 255]
  expect solved(sum_puzzle([1, 2, 3], 766)) is none
}

test "cells are left alone if their sum is already right" {
  expect solved(sum_puzzle([10, 200, 30, 7], 247)) == [10, 200, 30, 7]
}

test "a search that's cut short fails, wherever that happens" {
  puzzle = sum_puzzle([1, 2, 3], 600)
  var steps = 0
  loop {
    answer = solved(puzzle, steps) catch :out_of_steps {
      steps += 7
      continue
    }

    expect steps > 0 and answer is not none
    break
  }
}

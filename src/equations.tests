import random
import ./helpers { ample_budget }
import ./model

fn system_for(check: Check, rom: [u8], cells: [Cell]) -> System {
  var budget = ample_budget()
  System.new([Goal.new(check, rom)], cells, edit budget)
}

test "a stored sum inside its own range has both weights" {
  ranges: List<Range> = [model.straight(0, 3)]
  check = Check {
    name: "own",
    formula: :sum(Sum {}),
    size: 2,
    ranges,
    expected: :stored(model.straight(1, 3)),
  }

  cells = [Cell { address: 0, value: 5, mask: 0xf0 }, Cell { address: 1, value: 0, mask: 0xff }]
  addends: List<Addend> = [
    Addend { cell: 0, weight: 16 << 16 },
    Addend { cell: 1, weight: u32.wrap(-255 << 16) },
  ]
  expect system_for(check, [5, 0, 0], cells).sums
    == [SumEquation { addends, target: u32.wrap(-5 << 16) }]
}

test "addends are put in order, and those that cancel are dropped" {
  given = [(7, 1), (2, 5), (4, 3), (7, 1), (4, -3)]
  expect combined(given.map(((cell, weight)) => Addend { cell, weight: u32.wrap(weight) }))
    == [Addend { cell: 2, weight: 5 }, Addend { cell: 7, weight: 2 }]
}

// What the equation still lacks after a change has to be just what the changed ROM lacks.
test "an equation predicts the effect of any change on its check" (seed: u32, is_woven: Bool) {
  var rng = random.new(seed)
  before = rng.bytes(4 + rng.below(60))
  var check = model.random_check(edit rng, "test", before.size, max_size: 4)
  if is_woven { check = model.woven(edit rng, check, before.size) }
  var cells = List<Cell>(), after = copy before
  for address, value in before {
    mask = u8(rng.below(256))
    if mask == 0 or rng.chance(0.3) { continue }
    cells.push(Cell { address, value, mask })
    after[address] ^= mask & u8(rng.below(256))
  }

  if rng.chance(0.5) { rng.shuffle(edit cells) }
  system = system_for(check, before, cells)
  expect system.sums.size + system.xors.size == 1

  computed = u32(model.checksum(check, after))
  expected = check.expected_value(after)
  for equation in system.sums {
    var lack = equation.target
    for addend in equation.addends {
      cell = cells[addend.cell]
      change = cell.units(after[cell.address]) -% cell.units(cell.value)
      lack = lack -% addend.weight *% change
    }

    expect lack == (expected -% computed) <<% (32 - check.width())
  }

  for equation in system.xors {
    var lack = equation.target
    for toggle in equation.toggles {
      cell = cells[toggle.cell]
      for bit in 0..8 {
        if ((after[cell.address] ^ cell.value) >> bit) & 1 == 1 { lack ^= toggle.by_bit[bit] }
      }
    }

    expect lack == expected ^ computed
  }
}

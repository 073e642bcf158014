import random
import ./equations { Toggle }
import ./helpers { ample_budget }

fn satisfies(equation: XorEquation, flips: [u8]) -> Bool {
  var toggled = u32(0)
  for toggle in equation.toggles {
    for bit in 0..8 {
      if (flips[toggle.cell] >> bit) & 1 == 1 { toggled ^= toggle.by_bit[bit] }
    }
  }

  toggled == equation.target
}

// Lists every way to pick some of the bits of each mask.
fn subsets(masks: [u8]) -> List<List<u8>> {
  var lists: List<List<u8>> = [[]]
  for mask in masks {
    var longer = List<List<u8>>()
    for bits in 0..=Int(mask) {
      if u8(bits) & ~mask == 0 { longer.append(lists.map(list => list + [u8(bits)])) }
    }

    lists = longer
  }

  lists
}

fn flips_for(solutions: Solutions, choices: [u8]) -> List<u8> {
  var forced = copy solutions.first_forced, flips = List<u8>()
  for cell, freedom in solutions.freedoms {
    flips.push(freedom.forced_flips(forced) ^ freedom.chosen_flips(choices[cell]))
    solutions.toggle(cell, choices[cell], edit forced)
  }

  flips
}

fn random_equation(edit rng: random.Rng, cell_count: Int, used_bits: u32) -> XorEquation {
  var toggles = List<Toggle>()
  for _ in 0..2 * cell_count {
    var by_bit = [u32(0); 8]
    for bit in 0..8 { by_bit[bit] = u32.wrap(rng.next()) & used_bits }
    toggles.push(Toggle { cell: rng.below(cell_count), by_bit })
  }

  XorEquation { toggles, target: u32.wrap(rng.next()) & used_bits }
}

fn solutions_for(masks: [u8], equations: [XorEquation]) -> Solutions? {
  var budget = ample_budget()
  solve(masks.map(mask => Cell { address: 0, value: 0, mask }), equations, edit budget)
}

test "the free bits give every solution once, and nothing else" (seed: u32) {
  var rng = random.new(seed)
  masks = List.filled_by(1 + rng.below(3), _ => [u8(0x01), 0x0e, 0x90, 0x45][rng.below(4)])
  equations = List.filled_by(rng.below(4), _ => random_equation(edit rng, masks.size, 0x8000_0001))
  expected = subsets(masks).filter(flips => equations.all(equation => satisfies(equation, flips)))
  solutions = solutions_for(masks, equations) else {
    expect expected.is_empty()
    return
  }

  choices = subsets(solutions.freedoms.map(freedom => freedom.free_bits))
  expect choices.map(choice => flips_for(solutions, choice)).sorted() == expected.sorted()
}

test "forced bits may fill many words" {
  var rng = random.new(1)
  masks = List.filled(60, u8(0x3c))
  equations = List.filled_by(4, _ => random_equation(edit rng, masks.size, 0xffff_ffff))
  solutions = solutions_for(masks, equations) else panic("240 bits can meet 128 conditions")
  flips = flips_for(solutions, solutions.freedoms.map(it => it.free_bits & u8(rng.below(256))))
  expect equations.all(equation => satisfies(equation, flips))
  expect flips.all(bits => bits & ~0x3c == 0)
}
